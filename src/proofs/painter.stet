// Why a painter draws exactly the positions that are hit.
part of painter

spec fn LoadedBatch.is_of(self, stage: Stage, batch: Batch) -> Bool {
  opaque
  Batch { swarm, sparks, ages } = batch
  @frames.first == swarm.birth(sparks.first) + ages.first
    and @frames.end == swarm.birth(sparks.end - 1) + ages.end
    and @sprite == swarm.sprite
    and match @layout {
      :lanes(lanes) => lanes.batch == batch
      :visits(visits) => are_visits(stage, batch, visits)
    }
}

spec fn are_batches(danger: Danger, batches: Map<BatchKey, LoadedBatch>) -> Bool {
  every key, loaded in batches {
    danger.has_key(key) and loaded.is_of(danger.stage, danger.batch_for(key))
  }
}

// A window runs a little into the next, for the frames that are drawn together with its last.
spec fn is_in_window(window: Int, frame: Int) -> Bool {
  0 <= frame - window * window_length < window_length + frames_at_once - 1
}

// Whether each batch that burns in the window is there.
spec fn has_window(danger: Danger, batches: Map<BatchKey, LoadedBatch>, window: Int) -> Bool {
  first = window * window_length
  end = min(first + window_length + frames_at_once - 1, danger.stage.frames)
  every key: BatchKey {
    if danger.burns_during(key, first, end) { batches.has(key) }
  }
}

// The boards, and a stamp that has been placed but not yet pressed.
spec data Easel<n> { boards: List<Board>, waiting: Stamp?, places: Places<n> }

spec fn Easel.holds<n>(self, index: Int, x: Int, y: Int) -> Bool {
  board = @boards.get(index) else return false
  board.holds(x, y)
    or (index < n
      and @waiting is some(stamp)
      and stamp.any_covers(board.stride, @places.used, @places.on_board[index], x, y))
}

spec fn Canvas.is_on<n>(self, easel: Easel<n>) -> Bool {
  @boards.size == n
    and easel.boards.size == n
    and (every index in 0..n { easel.boards[index].is_like(@boards[index]) })
    and if easel.waiting is some(stamp) { easel.places.suit(stamp) }
}

// Whether this pixel of this board has to be right.
spec fn Canvas.wants(self, index: Int, x: Int, y: Int) -> Bool {
  @fits() and 0 <= index < @boards.size and @first + index < @stage.frames and @wanted.holds(x, y)
}

// Whether the easel has gained just the hits of the batches with these keys.
spec fn Canvas.shows<n>(self, danger: Danger, easel: Easel<n>, keys: [BatchKey]) -> Bool {
  opaque

  claim if result { @is_on(easel) }

  @is_on(easel) and every index in 0..n {
    every x: Int {
      every y: Int {
        if @wants(index, x, y) {
          easel.holds(index, x, y)
            == (@boards[index].holds(x, y) or any key in keys {
              danger.key_hits(key, @first + index, @origin.x + x, @origin.y + y)
            })
        }
      }
    }
  }
}

// Whether it has gained just one batch's hits.
spec fn Canvas.adds_batch<n>(self, before: Easel<n>, after: Easel<n>, batch: Batch) -> Bool {
  opaque
  @is_on(after) and every index in 0..n {
    every x: Int {
      every y: Int {
        if @wants(index, x, y) {
          after.holds(index, x, y)
            == (before.holds(index, x, y)
              or batch_hits(@stage, batch, @first + index, @origin.x + x, @origin.y + y))
        }
      }
    }
  }
}

// Whether it has gained just the first `count` pieces of the batch's shadows.
spec fn Canvas.adds_stamps<n>(
  self,
  before: Easel<n>,
  after: Easel<n>,
  batch: Batch,
  pieces: [Stamp],
  count: Int,
) -> Bool {
  opaque

  claim if result { @is_on(after) }

  @is_on(after) and every index in 0..n {
    every x: Int {
      every y: Int {
        if @wants(index, x, y) {
          after.holds(index, x, y)
            == (before.holds(index, x, y) or any piece, stamp in pieces {
              piece < count
                and is_stamped(batch, stamp, @first + index, @origin.x + x, @origin.y + y)
            })
        }
      }
    }
  }
}

spec fn casts_shadow(visit: Visit, shadow: Shadow, frame: Int, x: Int, y: Int) -> Bool {
  Visit { spark, ages } = visit
  age = frame - spark.born
  ages.holds(age) and shadow.holds(x - spark.x.course().pixel(age), y - spark.y.course().pixel(age))
}

// Whether a board has gained just the shadows of these sparks.
spec fn has_gained(
  before: Board,
  after: Board,
  visits: [Visit],
  shadow: Shadow,
  frame: Int,
  origin: Point,
) -> Bool {
  after.is_like(before)
    and if shadow.pixels.is_trimmed() {
      every x in 0..after.width {
        every y in 0..after.height {
          after.holds(x, y)
            == (before.holds(x, y) or any visit in visits {
              casts_shadow(visit, shadow, frame, origin.x + x, origin.y + y)
            })
        }
      }
    }
}

proof fn stamp_is_in_range(look: Look, sprite: Shape, player: Shape, piece: Size) {
  require look.is_of(sprite, player), piece < look.stamps.size
  claim max(look.stamps[piece].corner.x.abs(), look.stamps[piece].corner.y.abs()) <= 3 * max_side
}

proof fn adds_no_stamps<n>(canvas: Canvas, easel: Easel<n>, batch: Batch, pieces: [Stamp]) {
  require canvas.is_on(easel)
  claim canvas.adds_stamps(easel, easel, batch, pieces, 0)
}

proof fn adds_next_stamp<n>(
  canvas: Canvas,
  before: Easel<n>,
  so_far: Easel<n>,
  after: Easel<n>,
  batch: Batch,
  pieces: [Stamp],
  done: Size,
) {
  require done < pieces.size, canvas.adds_stamps(before, so_far, batch, pieces, done)
  require is_flushed(so_far, after.boards),
    after.waiting == pieces[done],
    after.places.suit(pieces[done])
  require every index in 0..n {
    every x: Int {
      every y: Int {
        if canvas.wants(index, x, y) {
          pieces[done].any_covers(
            canvas.boards[0].stride,
            after.places.used,
            after.places.on_board[index],
            x,
            y,
          )
            == is_stamped(
              batch,
              pieces[done],
              canvas.first + index,
              canvas.origin.x + x,
              canvas.origin.y + y,
            )
        }
      }
    }
  }

  claim canvas.adds_stamps(before, after, batch, pieces, done + 1)

  flushes(canvas, so_far, after.boards)
  unfold canvas.adds_stamps(before, so_far, batch, pieces, done)
  unfold canvas.adds_stamps(before, after, batch, pieces, done + 1)
}

// Whether these are the easel's boards, once any waiting stamp has been pressed.
spec fn is_flushed<n>(easel: Easel<n>, boards: [Board]) -> Bool {
  stamp = easel.waiting else return boards == easel.boards
  stamp.is_pressed(easel.places, easel.places.used, easel.boards, boards)
}

proof fn flushes<n>(canvas: Canvas, easel: Easel<n>, boards: [Board]) {
  require canvas.is_on(easel), is_flushed(easel, boards)
  claim boards.size == n and every index in 0..n { boards[index].is_like(canvas.boards[index]) }
  claim every index in 0..n {
    every x: Int {
      every y: Int {
        if canvas.wants(index, x, y) { boards[index].holds(x, y) == easel.holds(index, x, y) }
      }
    }
  }
}

proof fn adds_all_stamps<n>(
  canvas: Canvas,
  before: Easel<n>,
  after: Easel<n>,
  batch: Batch,
  look: Look,
) {
  spec stage = canvas.stage

  require is_batch(stage, batch), look.is_of(stage.sprites[batch.swarm.sprite], stage.player)
  require canvas.adds_stamps(before, after, batch, look.stamps, look.stamps.size)

  claim canvas.adds_batch(before, after, batch)

  prove every index in 0..n {
    every x: Int {
      every y: Int {
        if canvas.wants(index, x, y) {
          after.holds(index, x, y)
            == (before.holds(index, x, y)
              or batch_hits(
                stage,
                batch,
                canvas.first + index,
                canvas.origin.x + x,
                canvas.origin.y + y,
              ))
        }
      }
    }
  } by {
    stamps_are_hits(
      stage,
      batch,
      look,
      canvas.first + index,
      canvas.origin.x + x,
      canvas.origin.y + y,
    )
  }
}

proof fn stamps_are_hits(stage: Stage, batch: Batch, look: Look, frame: Int, x: Int, y: Int) {
  require is_batch(stage, batch), look.is_of(stage.sprites[batch.swarm.sprite], stage.player)
  claim batch_hits(stage, batch, frame, x, y)
    == any stamp in look.stamps { is_stamped(batch, stamp, frame, x, y) }

  prove every number in batch.sparks.first..batch.sparks.end {
    (batch.is_burning(number, frame) and spark_hits(stage, batch.swarm, number, frame, x, y))
      == any stamp in look.stamps { puts_pixel(batch, number, stamp, frame, x, y) }
  } by {
    look_is_touch(
      look,
      stage.sprites[batch.swarm.sprite],
      stage.player,
      x - batch.x(number, frame),
      y - batch.y(number, frame),
    )
  }
}

// This holds for offsets of any size, and not just those that fit in an Int.
proof fn look_is_touch(look: Look, sprite: Shape, player: Shape, dx: Int, dy: Int) {
  require look.is_of(sprite, player)
  claim rules.touches(player, sprite, -dx, -dy) == look.shadow.holds(dx, dy)
  claim stamps.any_holds(look.stamps, dx, dy) == look.shadow.holds(dx, dy)
}

proof fn adds_visits<n>(
  canvas: Canvas,
  before: Easel<n>,
  boards: [Board],
  batch: Batch,
  look: Look,
  visits: [Visit],
) {
  spec stage = canvas.stage
  spec after = Easel { ..before, boards }

  require is_batch(stage, batch), look.is_of(stage.sprites[batch.swarm.sprite], stage.player)
  require are_visits(stage, batch, visits)
  require canvas.is_on(before), canvas.first >= 0, boards.size == n
  require every index, board in boards {
    has_gained(
      before.boards[index],
      board,
      visits,
      look.shadow,
      canvas.first + index,
      canvas.origin,
    )
  }

  claim canvas.adds_batch(before, after, batch)

  prove look.shadow.pixels.is_trimmed() by {
    unfold look.is_of(stage.sprites[batch.swarm.sprite], stage.player)
  }

  prove every index in 0..n {
    every x: Int {
      every y: Int {
        if canvas.wants(index, x, y) {
          after.holds(index, x, y)
            == (before.holds(index, x, y)
              or batch_hits(
                stage,
                batch,
                canvas.first + index,
                canvas.origin.x + x,
                canvas.origin.y + y,
              ))
        }
      }
    }
  } by {
    shadows_are_hits(
      stage,
      batch,
      look,
      visits,
      canvas.first + index,
      canvas.origin.x + x,
      canvas.origin.y + y,
    )
  }

  unfold canvas.adds_batch(before, after, batch)
}

proof fn shadows_are_hits(
  stage: Stage,
  batch: Batch,
  look: Look,
  visits: [Visit],
  frame: Int,
  x: Int,
  y: Int,
) {
  require is_batch(stage, batch), look.is_of(stage.sprites[batch.swarm.sprite], stage.player)
  require are_visits(stage, batch, visits)
  require 0 <= frame < stage.frames, 0 <= x < stage.width, 0 <= y < stage.height
  claim batch_hits(stage, batch, frame, x, y)
    == any visit in visits { casts_shadow(visit, look.shadow, frame, x, y) }
}

proof fn shows_nothing<n>(canvas: Canvas, danger: Danger, easel: Easel<n>) {
  require easel.boards == canvas.boards, easel.boards.size == n, easel.waiting is none
  claim canvas.shows(danger, easel, [])
}

proof fn shows_batch<n>(
  canvas: Canvas,
  danger: Danger,
  before: Easel<n>,
  after: Easel<n>,
  keys: [BatchKey],
  key: BatchKey,
) {
  require canvas.stage == danger.stage, danger.has_key(key), canvas.shows(danger, before, keys)
  require canvas.adds_batch(before, after, danger.batch_for(key))
  claim canvas.shows(danger, after, keys + [key])
}

proof fn skips_batch<n>(
  canvas: Canvas,
  danger: Danger,
  easel: Easel<n>,
  keys: [BatchKey],
  key: BatchKey,
) {
  require canvas.stage == danger.stage, danger.has_key(key), canvas.shows(danger, easel, keys)

  spec batch = danger.batch_for(key)

  require canvas.first + n <= batch.swarm.birth(batch.sparks.first) + batch.ages.first
    or batch.swarm.birth(batch.sparks.end - 1) + batch.ages.end <= canvas.first

  claim canvas.shows(danger, easel, keys + [key])
}

proof fn shows_all<n>(
  canvas: Canvas,
  painter: Painter,
  easel: Easel<n>,
  boards: [Board],
  keys: [BatchKey],
) {
  require canvas.stage == painter.danger.stage, canvas.first >= 0
  require painter.window is some(window)
    and is_in_window(window, canvas.first)
    and is_in_window(window, canvas.first + n - 1)
  require canvas.shows(painter.danger, easel, keys), is_flushed(easel, boards)
  require every key, _ in painter.batches { keys.has(key) }
  claim every index, board in boards { canvas.is_painted(index, board) }

  prove every index in 0..n {
    every x: Int {
      every y: Int {
        if canvas.wants(index, x, y) {
          easel.holds(index, x, y)
            == (canvas.boards[index].holds(x, y)
              or is_hit(
                canvas.stage,
                canvas.first + index,
                canvas.origin.x + x,
                canvas.origin.y + y,
              ))
        }
      }
    }
  } by {
    batches_are_hits(painter, keys, canvas.first + index, canvas.origin.x + x, canvas.origin.y + y)
  }
}

proof fn batches_are_hits(painter: Painter, keys: [BatchKey], frame: Int, x: Int, y: Int) {
  spec (danger, stage) = (painter.danger, painter.danger.stage)

  require 0 <= frame < stage.frames, 0 <= x < stage.width, 0 <= y < stage.height
  require painter.window is some(window) and is_in_window(window, frame)
  require every key, _ in painter.batches { keys.has(key) }

  spec is_drawn = any key in keys { danger.key_hits(key, frame, x, y) }
  claim is_hit(stage, frame, x, y) == is_drawn

  hits_are_in_batches(danger, frame, x, y)
}
