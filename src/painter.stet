// Rasterizes a stage's danger: for each frame, a board of the positions where the player is hit.
part proofs/painter

import ./batch { Batch }
import ./board { Board }
import ./danger {
  BatchKey, Danger, Look, Visit, are_visits, batch_hits, hits_are_in_batches, is_batch,
  window_length,
}
import ./geometry { Area, Point, max_side }
import ./lanes { Lanes, is_stamped, puts_pixel }
import ./rules { is_hit, spark_hits }
import ./shape { Shadow, Shape }
import ./span { Span }
import ./stage { Stage }
import ./stamps { Places, Stamp }
import ./swarm { Frame }

// It's fastest to draw this many frames together, if their boards all fit in the nearest cache.
pub const frames_at_once = 4

// A batch that's ready to draw, and the frames in which it matters.
type LoadedBatch { frames: Span, sprite: Size, layout: Layout }

type Layout =
  | lanes(Lanes)
  | visits(List<Visit>)  // for sparks that go too far for lanes

// Draws frames in any order, and is fastest if each is next to the last. It holds only the sparks
// that are near the field in one window of frames.
pub type Painter {
  pub readonly danger: read Danger,
  window: Int? = none,
  batches: Map<BatchKey, LoadedBatch> = Map(),
}
  claim are_batches(@danger, @batches)
  claim if @window is some(window) { has_window(@danger, @batches, window) }

pub fn Painter.new(danger: Danger) -> Painter { Painter { danger } }

// What a painter is asked to draw, and the boards as they were before.
pub spec data Canvas { stage: Stage, first: Int, origin: Point, wanted: Area, boards: List<Board> }

// Whether the boards are alike, and the wanted part is on them and on the field.
pub spec fn Canvas.fits(self) -> Bool {
  model = @boards.first() else return false
  (every board in @boards { board.is_like(model) })
    and 0 <= @origin.x
    and 0 <= @wanted.left <= @wanted.right < min(model.width, @stage.width - @origin.x)
    and 0 <= @origin.y
    and 0 <= @wanted.top <= @wanted.bottom < min(model.height, @stage.height - @origin.y)
}

// Whether one of the boards has gained exactly the hit positions, in the part that's wanted.
pub spec fn Canvas.is_painted(self, index: Int, board: Board) -> Bool {
  before = @boards.get(index) else return false
  board.is_like(before)
    and if @fits() and @first + index < @stage.frames {
      every x in @wanted.left..@wanted.right + 1 {
        every y in @wanted.top..@wanted.bottom + 1 {
          board.holds(x, y)
            == (before.holds(x, y) or is_hit(@stage, @first + index, @origin.x + x, @origin.y + y))
        }
      }
    }
}

// Adds to each board the positions that are hit in one frame, from `first` on. The boards show the
// field from `origin`, and only have to be right in the part of them that's `wanted`.
pub fn Painter.draw_part(
  edit self,
  first: Frame,
  origin: Point,
  wanted: Area,
  edit boards: [Board],
) {
  require first < @danger.stage.frames, 1 <= boards.size <= frames_at_once
  spec canvas = Canvas { stage: old @danger.stage, first, origin, wanted, boards: old boards }
  claim every index, board in boards { canvas.is_painted(index, board) }

  if @window != first / window_length { @move_to(first / window_length) }
  if boards.size == frames_at_once {
    @add_sparks<frames_at_once>(first, origin, wanted, edit boards)
  } else {
    for index in 0..boards.size {
      invariant every each, board in boards {
        if each < index {
          canvas.is_painted(each, board)
        } else {
          identical(board, (old boards)[each])
        }
      }

      @add_sparks<1>(first + index, origin, wanted, edit boards[index..index + 1])
    }
  }

  for index in 0..boards.size { boards[index].trim() }
}

// Whether the board has exactly the positions that are hit in this frame.
pub spec fn has_hits(stage: Stage, frame: Int, board: Board) -> Bool {
  every x in 0..stage.width {
    every y in 0..stage.height { board.holds(x, y) == is_hit(stage, frame, x, y) }
  }
}

// Like `draw_part`, for the whole field.
pub fn Painter.draw(edit self, first: Frame, edit boards: [Board]) {
  spec stage = old @danger.stage
  spec are_whole = every board in old boards { board.has_size(stage.width, stage.height) }
  claim every index, board in boards { board.is_like((old boards)[index]) }
  claim every index in 0..min(boards.size, stage.frames - first) {
    if are_whole and (old boards)[index].is_blank() {
      has_hits(stage, first + index, boards[index])
    }
  }

  @draw_part(first, Point { x: 0, y: 0 }, boards[0].area(), edit boards)
}

fn Painter.move_to(edit self, window: Int) {
  proved require window >= 0
  claim @window == window

  first = window * window_length
  end = min(first + window_length + frames_at_once - 1, @danger.stage.frames)
  frames = Span { first, end }
  @batches.retain((_, loaded) => loaded.frames.overlaps(frames))

  keys = @danger.batches_during(frames)
  for done, key in keys {
    invariant are_batches(@danger, @batches) and every each in 0..done { @batches.has(keys[each]) }

    _ = @batches.get_or_insert_by(key, () => LoadedBatch.new(@danger, key))
  }

  @window = window
}

fn LoadedBatch.new(danger: Danger, key: BatchKey) -> LoadedBatch {
  proved require danger.has_key(key)
  claim result.is_of(danger.stage, danger.batch_for(key))

  batch = danger.batch(key)
  layout = if lanes.can_hold(batch.swarm, batch.ages.end) {
    Layout.lanes(Lanes.new(batch))
  } else {
    Layout.visits(danger.visits(key))
  }

  frames = batch.swarm.frames_of(batch.sparks, batch.ages)
  LoadedBatch { frames, sprite: batch.swarm.sprite, layout }
}

fn Painter.add_sparks<n>(self, first: Frame, origin: Point, wanted: Area, edit boards: [Board]) {
  proved require boards.size == n
  proved require @window is some(window)
    and is_in_window(window, first)
    and is_in_window(window, first + n - 1)
  spec canvas = Canvas { stage: @danger.stage, first, origin, wanted, boards: old boards }
  claim every index, board in boards { canvas.is_painted(index, board) }

  // Each stamp is pressed only after the next has been placed, so that it needn't wait for its
  // places.
  var places = [Places<n> {}; 2], turn = 0, waiting: read Stamp? = none
  spec var easel = Easel { boards, waiting, places: places[1] }
  spec var drawn: List<BatchKey> = []
  proof shows_nothing(canvas, @danger, easel)
  for _key, loaded in @batches {
    invariant 0 <= turn <= 1 and easel == Easel { boards, waiting, places: places[1 - turn] }
    invariant canvas.shows(@danger, easel, drawn)
    invariant every key: BatchKey { drawn.has(key) == (@batches.has(key) and not _rest.has(key)) }

    spec (batch, before, earlier_keys) = (@danger.batch_for(_key), easel, drawn)
    spec drawn = drawn + [_key]
    proof unfold loaded.is_of(canvas.stage, batch)
    if not loaded.frames.overlaps(Span { first, end: first + n }) {
      proof skips_batch(canvas, @danger, easel, earlier_keys, _key)
      continue
    }

    look = @danger.look(loaded.sprite)
    match loaded.layout {
      :lanes(lanes) => {
        spec sprite = canvas.stage.sprites[loaded.sprite]
        proof adds_no_stamps(canvas, easel, batch, look.stamps)
        for done, stamp in look.stamps {
          invariant 0 <= turn <= 1 and easel == Easel { boards, waiting, places: places[1 - turn] }
          invariant canvas.adds_stamps(before, easel, batch, look.stamps, done)

          lanes.place(first, stamp, origin, wanted, boards[0].stride, edit places[turn])
          turn = 1 - turn
          if waiting is some(earlier) { earlier.press(places[turn], edit boards) }
          waiting = stamp

          spec so_far = easel
          spec easel = Easel { boards, waiting, places: places[1 - turn] }
          proof stamp_is_in_range(look, sprite, canvas.stage.player, done)
          proof adds_next_stamp(canvas, before, so_far, easel, batch, look.stamps, done)
        }

        proof adds_all_stamps(canvas, before, easel, batch, look)
      }
      :visits(visits) => {
        add_visits(visits, look.shadow, first, origin, edit boards)
        spec easel = Easel { ..before, boards }
        proof adds_visits(canvas, before, boards, batch, look, visits)
      }
    }

    proof shows_batch(canvas, @danger, before, easel, earlier_keys, _key)
  }

  if waiting is some(earlier) { earlier.press(places[1 - turn], edit boards) }
  proof shows_all(canvas, self, easel, boards, drawn)
}

simd fn add_visits(
  visits: [Visit],
  shadow: Shadow,
  first: Frame,
  origin: Point,
  edit boards: [Board],
) {
  claim every index, board in boards {
    has_gained((old boards)[index], board, visits, shadow, first + index, origin)
  }

  for done, visit in visits {
    invariant every index, board in boards {
      has_gained((old boards)[index], board, visits[..done], shadow, first + index, origin)
    }

    add_visit(visit, shadow, first, origin, edit boards)
  }
}

inline fn add_visit(
  visit: Visit,
  shadow: Shadow,
  first: Frame,
  origin: Point,
  edit boards: [Board],
) {
  claim every index, board in boards {
    has_gained((old boards)[index], board, [visit], shadow, first + index, origin)
  }

  age = first - visit.spark.born
  for index in max(visit.ages.first - age, 0)..min(visit.ages.end - age, boards.size) {
    corner = visit.spark.position(age + index).plus(shadow.area.corner())
    boards[index].stamp(shadow.pixels, corner.minus(origin))
  }
}

// Returns one frame's hit positions.
pub fn draw_frame(danger: Danger, frame: Frame) -> Board {
  spec stage = danger.stage
  claim result.has_size(stage.width, stage.height) and has_hits(stage, frame, result)

  var painter = Painter.new(danger)
  painter.hit_board(frame)
}

pub fn Painter.hit_board(edit self, frame: Frame) -> Board {
  spec stage = old @danger.stage
  claim result.has_size(stage.width, stage.height) and has_hits(stage, frame, result)

  var boards = List.filled(1, @danger.stage.empty_board())
  @draw(frame, edit boards)
  boards.swap_remove(0)
}
