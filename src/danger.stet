// Rasterizes a stage's danger: for each frame, a board of the positions where the player is hit.
part proofs/layers, proofs/painter

import parallel
import ./board { Board }
import ./flock { Flock, is_stamped, puts_pixel }
import ./geometry { Area, Point, max_side }
import ./rules { is_hit, spark_hits }
import ./shape { Shadow, Shape }
import ./stage { Stage }
import ./stamps { Places, Stamp }
import ./swarm { Cohort, Frame, Spark, Swarm, never_returns }

// A painter takes on and drops sparks once in this many frames.
const window_length = 64

// It's fastest to draw this many frames together, if their boards all fit in the nearest cache.
pub const frames_at_once = 4

// Following a spark for this many frames too long costs only a few times as much as making it.
const spare_life = 256

// A painter passes over this many layers with one test, if they're all over.
const group_size = 64

type Look { shadow: Shadow, stamps: List<Stamp> }

// Consecutive sparks of one swarm, numbered from `first` up to `end`, that last about as long.
type Layer {
  swarm: Size,  // an index into the stage's swarms
  first: Int,
  end: Int,
  life: Int,  // By this age, none of them can ever touch the player again.
}

pub type Danger {
  pub readonly stage: read Stage,
  looks: List<Look?>,   // one for each sprite that a swarm uses
  layers: List<Layer>,  // in the order that they begin
  all_gone: List<u32>,  // for each group of layers, the frame by which they're all over
}
  claim has_looks(@stage, @looks, @stage.swarms.size)
  claim are_layers(@stage, @layers) and begin_in_order(@stage, @layers)
  claim are_gone_by(@stage, @layers, @all_gone)

pub fn Danger.new(stage: Stage) -> Danger {
  looks = make_looks(stage)
  layers = make_layers(stage, looks)
  Danger { stage, looks, all_gone: find_all_gone(stage, layers), layers }
}

fn make_looks(stage: Stage) -> List<Look?> {
  claim has_looks(stage, result, stage.swarms.size)

  var looks: List<Look?> = List.filled(stage.sprites.size, none)
  for swarm in stage.swarms {
    if looks[swarm.sprite] is none {
      looks[swarm.sprite] = Look.new(stage.sprites[swarm.sprite], stage.player)
    }
  }

  looks
}

fn Look.new(sprite: Shape, player: Shape) -> Look {
  claim result.is_of(sprite, player)

  shadow = Shadow.new(sprite, player)
  Look { stamps: stamps.cut(shadow), shadow }
}

fn make_layers(stage: Stage, looks: [Look?]) -> List<Layer> {
  proved require has_looks(stage, looks, stage.swarms.size)
  claim are_layers(stage, result) and begin_in_order(stage, result)

  by_swarm = parallel.filled_by(stage.swarms.size, index => layers_of(stage, index, looks))
  var layers = List<Layer>()
  for index, own in by_swarm {
    invariant every layer in layers { layer.is_valid(stage) }
    invariant every done in 0..index { has_sparks(stage, layers, done, stage.swarms[done].size()) }

    layers.extend(own)
  }

  layers.sort_by_int(layer => stage.swarms[layer.swarm].born(layer.first))
  layers
}

fn find_all_gone(stage: Stage, layers: [Layer]) -> List<u32> {
  claim are_gone_by(stage, layers, result)

  var all_gone = List.filled(layers.size.ceil_div(group_size), u32(0))
  for number, layer in layers {
    edit latest = all_gone[number / group_size]
    latest = max(latest, u32(stage.swarms[layer.swarm].born(layer.end - 1) + layer.life))
  }

  all_gone
}

fn look_of(looks: [Look?], sprite: Size) -> read Look {
  looks[sprite] else panic("each swarm's sprite has a look")
}

// Most swarms are one layer. One is cut up if some of its sparks would otherwise be followed long
// after they've left, for the sake of others that stay.
fn layers_of(stage: Stage, index: Size, looks: [Look?]) -> List<Layer> {
  require index < stage.swarms.size
  proved require has_looks(stage, looks, stage.swarms.size)
  claim every layer in result { layer.is_valid(stage) }
  claim has_sparks(stage, result, index, stage.swarms[index].size())

  swarm = stage.swarms[index]
  shadow = look_of(looks, swarm.sprite).shadow.area
  range = Area {
    left: -shadow.right,
    top: -shadow.bottom,
    right: stage.width - 1 - shadow.left,
    bottom: stage.height - 1 - shadow.top,
  }

  proof hits_only_in_range(stage, swarm, look_of(looks, swarm.sprite), range)
  fired = swarm.fired_before(stage.frames)
  var layers = List<Layer>(), shortest = 0
  for batch in 0..fired.ceil_div(flock.max_size) {
    spec done = min(batch * flock.max_size, fired)

    invariant every layer in layers { layer.swarm == index and layer.is_valid(stage) }
    invariant has_sparks(stage, layers, index, done)
    invariant if layers.last() is some(layer) { layer.end == done }

    first = batch * flock.max_size
    end = min(first + flock.max_size, fired)
    life = life_of(stage, swarm, first, end, range)
    shortest = min(shortest, life)
    if edit layers.last() is some(layer) and max(layer.life, life) <= 2 * shortest + spare_life {
      (layer.end, layer.life) = (end, max(layer.life, life))
    } else {
      layers.push(Layer { swarm: index, first, end, life })
      shortest = life
    }
  }

  layers.retain(layer => layer.life > 0)
  layers.shrink_to_fit()
  layers
}

// Returns an age by which each of these sparks has burned out, or has left the range for good. It
// may be a little more than the least such age.
fn life_of(stage: Stage, swarm: Swarm, first: Int, end: Int, range: Area) -> Int {
  proved require is_range(stage, swarm, range)
  claim 0 <= result <= swarm.life
    and every number in first..end { is_over(stage, swarm, number, result) }

  // Only a spark that outlasts all the earlier ones takes more than one test.
  var life = 0
  swarm.each_numbered(first, end, (number, spark) => {
    spec before = life
    limit = min(swarm.life, stage.frames - spark.born)
    while life < limit and not spark.has_left(life, range) {
      invariant before <= life <= swarm.life

      life = min(life + frames_at_once + life / 16, limit)
    }

    proof is_gone_for_good(stage, swarm, number, spark, life, range)
  })

  life
}

// Consecutive sparks of one layer, which matter from frame `first` up to `end`.
type Batch { first: Int, end: Int, sprite: Size, sparks: Sparks }

type Sparks =
  | near(Flock)
  | far(List<Spark>, life: Int)  // These go too far for a flock's lanes.

// Draws frames in any order, and is fastest if each is next to the last. It holds only the sparks
// that are in flight in one window of frames. Their key is a layer's number, and which 64 of its
// swarm's sparks they are.
pub type Painter {
  pub readonly danger: read Danger,
  window: Int? = none,
  batches: Map<(Int, Int), Batch> = Map(),
}
  claim are_batches(@danger, @batches)
  claim if @window is some(window) { has_window(@danger, @batches, window, @danger.layers.size) }

pub fn Painter.new(danger: Danger) -> Painter { Painter { danger } }

// What a painter is asked to draw, and the boards as they were before.
pub spec data Canvas { stage: Stage, first: Int, origin: Point, wanted: Area, boards: List<Board> }

// Whether the boards are alike, and the wanted part is on them and on the field.
pub spec fn Canvas.fits(self) -> Bool {
  model = @boards.first() else return false
  (every board in @boards { board.is_like(model) })
    and 0 <= @origin.x
    and 0 <= @wanted.left <= @wanted.right < min(model.width, @stage.width - @origin.x)
    and 0 <= @origin.y
    and 0 <= @wanted.top <= @wanted.bottom < min(model.height, @stage.height - @origin.y)
}

// Whether one of the boards has gained exactly the hit positions, in the part that's wanted.
pub spec fn Canvas.is_painted(self, index: Int, board: Board) -> Bool {
  before = @boards.get(index) else return false
  board.is_like(before)
    and if @fits() and @first + index < @stage.frames {
      every x in @wanted.left..@wanted.right + 1 {
        every y in @wanted.top..@wanted.bottom + 1 {
          board.holds(x, y)
            == (before.holds(x, y) or is_hit(@stage, @first + index, @origin.x + x, @origin.y + y))
        }
      }
    }
}

// Adds to each board the positions that are hit in one frame, from `first` on. The boards show the
// field from `origin`, and only have to be right in the part of them that's `wanted`.
pub fn Painter.draw_part(
  edit self,
  first: Frame,
  origin: Point,
  wanted: Area,
  edit boards: [Board],
) {
  require first < @danger.stage.frames, 1 <= boards.size <= frames_at_once
  spec canvas = Canvas { stage: old @danger.stage, first, origin, wanted, boards: old boards }
  claim every index, board in boards { canvas.is_painted(index, board) }

  if @window != first / window_length { @move_to(first / window_length) }
  if boards.size == frames_at_once {
    @add_sparks<frames_at_once>(first, origin, wanted, edit boards)
  } else {
    for index in 0..boards.size {
      invariant every each, board in boards {
        if each < index {
          canvas.is_painted(each, board)
        } else {
          identical(board, (old boards)[each])
        }
      }

      @add_sparks<1>(first + index, origin, wanted, edit boards[index..index + 1])
    }
  }

  for index in 0..boards.size { boards[index].trim() }
}

// Whether the board has exactly the positions that are hit in this frame.
pub spec fn has_hits(stage: Stage, frame: Int, board: Board) -> Bool {
  every x in 0..stage.width {
    every y in 0..stage.height { board.holds(x, y) == is_hit(stage, frame, x, y) }
  }
}

// Like `draw_part`, for the whole field.
pub fn Painter.draw(edit self, first: Frame, edit boards: [Board]) {
  spec stage = old @danger.stage
  spec are_whole = every board in old boards { board.has_size(stage.width, stage.height) }
  claim every index, board in boards { board.is_like((old boards)[index]) }
  claim every index in 0..min(boards.size, stage.frames - first) {
    if are_whole and (old boards)[index].is_blank() {
      has_hits(stage, first + index, boards[index])
    }
  }

  @draw_part(first, Point { x: 0, y: 0 }, boards[0].area(), edit boards)
}

fn Painter.move_to(edit self, window: Int) {
  proved require window >= 0
  claim @window == window

  first = window * window_length
  end = min(first + window_length + frames_at_once - 1, @danger.stage.frames)
  @batches.retain((_, batch) => batch.first < end and first < batch.end)

  for group, gone in @danger.all_gone {
    invariant are_batches(@danger, @batches)
    invariant has_window(@danger, @batches, window, group * group_size)

    if gone <= first { continue }
    leader = @danger.layers[group * group_size]
    if @danger.stage.swarms[leader.swarm].born(leader.first) >= end { break }

    for number in group * group_size..min((group + 1) * group_size, @danger.layers.size) {
      invariant are_batches(@danger, @batches) and has_window(@danger, @batches, window, number)

      layer = @danger.layers[number]
      swarm = @danger.stage.swarms[layer.swarm]
      oldest = max(swarm.fired_before(first - layer.life + 1), layer.first)
      unborn = min(swarm.fired_before(end), layer.end)
      if oldest >= unborn { continue }
      for part in oldest / flock.max_size..(unborn - 1) / flock.max_size + 1 {
        invariant are_batches(@danger, @batches) and has_window(@danger, @batches, window, number)
        invariant every done in oldest / flock.max_size..part { @batches.has((number, done)) }

        _ = @batches.get_or_insert_by((number, part), () => layer.batch(swarm, part))
      }
    }
  }

  @window = window
}

fn Layer.batch(self, swarm: Swarm, part: Int) -> Batch {
  claim result.is_of(@cohort(swarm, part))

  first = part * flock.max_size
  end = min(first + flock.max_size, @end)
  sparks = if flock.can_hold(swarm, @life) {
    Sparks.near(Flock.new(swarm, first, end, @life))
  } else {
    var list = List<Spark>()
    swarm.each_numbered(first, end, (number, spark) => {
      invariant list.size == number - first and are_sparks(swarm, first, list)

      list.push(spark)
    })

    Sparks.far(list, @life)
  }

  Batch { first: swarm.born(first), end: swarm.born(end - 1) + @life, sprite: swarm.sprite, sparks }
}

fn Painter.add_sparks<n>(self, first: Frame, origin: Point, wanted: Area, edit boards: [Board]) {
  proved require boards.size == n
  proved require @window is some(window)
    and is_in_window(window, first)
    and is_in_window(window, first + n - 1)
  spec canvas = Canvas { stage: @danger.stage, first, origin, wanted, boards: old boards }
  claim every index, board in boards { canvas.is_painted(index, board) }

  // Each stamp is pressed only after the next has been placed, so that it needn't wait for its
  // places.
  var places = [Places<n> {}; 2], turn = 0, waiting: read Stamp? = none
  spec var easel = Easel { boards, waiting, places: places[1] }
  spec var drawn: List<(Int, Int)> = []
  proof shows_nothing(canvas, @danger, easel)
  for _key, batch in @batches {
    invariant 0 <= turn <= 1 and easel == Easel { boards, waiting, places: places[1 - turn] }
    invariant canvas.shows(@danger, easel, drawn)
    invariant every key: (Int, Int) { drawn.has(key) == (@batches.has(key) and not _rest.has(key)) }

    spec (cohort, before, earlier_keys) = (@danger.cohort(_key), easel, drawn)
    spec drawn = drawn + [_key]
    proof unfold batch.is_of(cohort)
    if first + n <= batch.first or batch.end <= first {
      proof skips_batch(canvas, @danger, easel, earlier_keys, _key)
      continue
    }

    look = look_of(@danger.looks, batch.sprite)
    match batch.sparks {
      :near(sparks) => {
        spec sprite = canvas.stage.sprites[batch.sprite]
        proof adds_no_stamps(canvas, easel, cohort, look.stamps)
        for done, stamp in look.stamps {
          invariant 0 <= turn <= 1 and easel == Easel { boards, waiting, places: places[1 - turn] }
          invariant canvas.adds_stamps(before, easel, cohort, look.stamps, done)

          sparks.place(first, stamp, origin, wanted, boards[0].stride, edit places[turn])
          turn = 1 - turn
          if waiting is some(earlier) { earlier.press(places[turn], edit boards) }
          waiting = stamp

          spec so_far = easel
          spec easel = Easel { boards, waiting, places: places[1 - turn] }
          proof stamp_is_in_range(look, sprite, canvas.stage.player, done)
          proof adds_next_stamp(canvas, before, so_far, easel, cohort, look.stamps, done)
        }

        proof adds_all_stamps(canvas, before, easel, cohort, look)
      }
      :far(sparks, life) => {
        add_far_frames(sparks, life, look.shadow, first, origin, edit boards)
        spec easel = Easel { ..before, boards }
        proof adds_far_sparks(canvas, before, boards, cohort, look, sparks)
      }
    }

    proof shows_batch(canvas, @danger, before, easel, earlier_keys, _key)
  }

  if waiting is some(earlier) { earlier.press(places[1 - turn], edit boards) }
  proof shows_all(canvas, self, easel, boards, drawn)
}

fn add_far_frames(
  sparks: [Spark],
  life: Int,
  shadow: Shadow,
  first: Frame,
  origin: Point,
  edit boards: [Board],
) {
  claim every index, board in boards {
    has_gained((old boards)[index], board, sparks, life, shadow, first + index, origin)
  }

  for index in 0..boards.size {
    add_far_sparks(sparks, life, shadow, first + index, origin, edit boards[index])
  }
}

simd fn add_far_sparks(
  sparks: [Spark],
  life: Int,
  shadow: Shadow,
  frame: Size,  // It can be a little past the longest stage's end.
  origin: Point,
  edit board: Board,
) {
  claim has_gained(old board, board, sparks, life, shadow, frame, origin)

  for spark in sparks {
    if not (0 <= frame - spark.born < life) { continue }
    board.stamp(
      shadow.pixels,
      spark.position(frame - spark.born).plus(shadow.area.corner()).minus(origin),
    )
  }
}

// Returns one frame's hit positions.
pub fn Danger.hit_board(self, frame: Frame) -> Board {
  claim result.has_size(@stage.width, @stage.height) and has_hits(@stage, frame, result)

  var painter = Painter.new(self)
  painter.hit_board(frame)
}

pub fn Painter.hit_board(edit self, frame: Frame) -> Board {
  spec stage = old @danger.stage
  claim result.has_size(stage.width, stage.height) and has_hits(stage, frame, result)

  var boards = List.filled(1, @danger.stage.empty_board())
  @draw(frame, edit boards)
  boards.swap_remove(0)
}
