// Rasterizes a stage's danger: for each frame, a board of the positions where the player is hit.
part proofs/layers, proofs/painter

import parallel
import ./batch { Batch, batch_size, sparks_of_batch }
import ./board { Board }
import ./geometry { Area, Point, max_side }
import ./lanes { Lanes, is_stamped, puts_pixel }
import ./rules { is_hit, spark_hits }
import ./shape { Shadow, Shape }
import ./span { Span }
import ./stage { Stage }
import ./stamps { Places, Stamp }
import ./swarm { Frame, Spark, Swarm }

// A painter takes on and drops sparks once in this many frames.
const window_length = 64

// It's fastest to draw this many frames together, if their boards all fit in the nearest cache.
pub const frames_at_once = 4

// Following a spark for this many frames too long costs only a few times as much as making it.
const spare_frames = 256

// A painter passes over this many layers with one test, if they're all over.
const group_size = 64

// The cores share this many of a swarm's batches at a time, to find when they're near the field.
const batches_at_once = 1024

type Look { shadow: Shadow, stamps: List<Stamp> }

// Consecutive sparks of one swarm, which are near the field at about the same ages. Sparks that
// leave and come back can be in several layers.
type Layer {
  swarm: Size,  // an index into the stage's swarms
  sparks: Span,
  ages: Span,
}

fn Layer.frames(self, stage: Stage) -> Span { stage.swarms[@swarm].frames_of(@sparks, @ages) }

fn Layer.sparks_during(self, stage: Stage, frames: Span) -> Span {
  stage.swarms[@swarm].sparks_during(frames, @ages).intersection(@sparks)
}

pub type Danger {
  pub readonly stage: read Stage,
  looks: List<Look?>,   // one for each sprite that a swarm uses
  layers: List<Layer>,  // in the order that they begin
  all_gone: List<u32>,  // for each group of layers, the frame by which they're all over
}
  claim has_looks(@stage, @looks, @stage.swarms.size)
  claim are_layers(@stage, @layers) and begin_in_order(@stage, @layers)
  claim are_gone_by(@stage, @layers, @all_gone)

pub fn Danger.new(stage: Stage) -> Danger {
  looks = make_looks(stage)
  layers = make_layers(stage, looks)
  Danger { stage, looks, all_gone: find_all_gone(stage, layers), layers }
}

fn make_looks(stage: Stage) -> List<Look?> {
  claim has_looks(stage, result, stage.swarms.size)

  var looks: List<Look?> = List.filled(stage.sprites.size, none)
  for swarm in stage.swarms {
    if looks[swarm.sprite] is none {
      looks[swarm.sprite] = Look.new(stage.sprites[swarm.sprite], stage.player)
    }
  }

  looks
}

fn Look.new(sprite: Shape, player: Shape) -> Look {
  claim result.is_of(sprite, player)

  shadow = Shadow.new(sprite, player)
  Look { stamps: stamps.cut(shadow), shadow }
}

fn make_layers(stage: Stage, looks: [Look?]) -> List<Layer> {
  proved require has_looks(stage, looks, stage.swarms.size)
  claim are_layers(stage, result) and begin_in_order(stage, result)

  by_swarm = parallel.filled_by(stage.swarms.size, index => layers_of(stage, index, looks))
  var layers = List<Layer>()
  for index, own in by_swarm {
    invariant every layer in layers { layer.is_valid(stage) }
    invariant every done in 0..index { has_sparks(stage, layers, done, stage.swarms[done].size()) }

    layers.extend(own)
  }

  layers.sort_by_int(layer => layer.frames(stage).first)
  layers
}

fn find_all_gone(stage: Stage, layers: [Layer]) -> List<u32> {
  claim are_gone_by(stage, layers, result)

  var all_gone = List.filled(layers.size.ceil_div(group_size), u32(0))
  for number, layer in layers {
    edit latest = all_gone[number / group_size]
    latest = max(latest, u32(layer.frames(stage).end))
  }

  all_gone
}

fn look_of(looks: [Look?], sprite: Size) -> read Look {
  looks[sprite] else panic("each swarm's sprite has a look")
}

// Returns the area that a spark has to be in, to touch a player who's on the field.
fn range_of(stage: Stage, index: Size, looks: [Look?]) -> Area {
  require index < stage.swarms.size
  proved require has_looks(stage, looks, stage.swarms.size)
  claim is_range(stage, stage.swarms[index], result)

  shadow = look_of(looks, stage.swarms[index].sprite).shadow.area
  Area {
    left: -shadow.right,
    top: -shadow.bottom,
    right: stage.width - 1 - shadow.left,
    bottom: stage.height - 1 - shadow.top,
  }
}

// A layer that the next batch may join, and the length of the shortest span that has gone into it.
type Opening { layer: Size, shortest: Int }

// Most swarms are one layer. One is cut up if some of its sparks would otherwise be followed for
// long while they're far off.
fn layers_of(stage: Stage, index: Size, looks: [Look?]) -> List<Layer> {
  require index < stage.swarms.size
  proved require has_looks(stage, looks, stage.swarms.size)
  claim every layer in result { layer.is_valid(stage) }
  claim has_sparks(stage, result, index, stage.swarms[index].size())

  swarm = stage.swarms[index]
  range = range_of(stage, index, looks)
  fired = swarm.fired_before(stage.frames)
  var layers = List<Layer>(), openings = List<Opening>(), done = 0
  while done * batch_size < fired {
    invariant done >= 0 and has_batches(stage, layers, index, done, fired)

    found = ages_of_batches(stage, swarm, done, fired, range)
    for each, spans in found {
      invariant has_batches(stage, layers, index, done + each, fired)

      openings = add_batch(edit layers, openings, index, sparks_of_batch(done + each, fired), spans)
    }

    done += found.size
  }

  layers.shrink_to_fit()
  layers
}

// Adds a batch's sparks to their swarm's layers, at each of these spans of ages. Returns the layers
// that the next batch may join.
fn add_batch(
  edit layers: List<Layer>,
  openings: [Opening],
  swarm: Size,
  sparks: Span,
  spans: [Span],
) -> List<Opening> {
  claim every stage: Stage {
    if can_add(stage, old layers, swarm, sparks, spans) {
      (every layer in layers { layer.is_of(stage, swarm, sparks.end) })
        and has_sparks(stage, layers, swarm, sparks.end)
    }
  }

  var next = List<Opening>()
  for count, ages in spans {
    invariant every stage: Stage {
      if can_add(stage, old layers, swarm, sparks, spans) {
        (every layer in layers { layer.is_of(stage, swarm, sparks.end) })
          and (every layer in layers { layer.sparks.first <= sparks.first })
          and has_sparks(stage, layers, swarm, sparks.first)
          and every each in 0..count {
            includes(layers, Layer { swarm, sparks, ages: spans[each] })
          }
      }
    }

    next.push(add_layer(edit layers, openings, Layer { swarm, sparks, ages }))
  }

  next
}

// Adds one batch's layer to its swarm's, or joins it to an open one that has nearly the same ages.
fn add_layer(edit layers: List<Layer>, openings: [Opening], added: Layer) -> Opening {
  for opening in openings {
    edit layer = layers[opening.layer]
    ages = layer.ages.joined(added.ages)
    shortest = min(opening.shortest, added.ages.length())
    if ages.length() <= 2 * shortest + spare_frames {
      (layer.sparks.end, layer.ages) = (added.sparks.end, ages)
      return Opening { ..opening, shortest }
    }
  }

  layers.push(added)
  Opening { layer: layers.size - 1, shortest: added.ages.length() }
}

// Returns `ages_in_range` for some batches from this one on, of the swarm's first `fired` sparks.
fn ages_of_batches(
  stage: Stage,
  swarm: Swarm,
  batch: Size,
  fired: Int,
  range: Area,
) -> List<List<Span>> {
  proved require is_range(stage, swarm, range)
  claim are_ages(stage, swarm, batch, fired, result)
  claim (batch + result.size - 1) * batch_size < fired

  parallel.filled_by(min(batches_at_once, fired.ceil_div(batch_size) - batch), each => {
    ages_in_range(stage, swarm, sparks_of_batch(batch + each, fired), range)
  })
}

// Returns spans, in order, that have every age at which one of these sparks burns in the range.
fn ages_in_range(stage: Stage, swarm: Swarm, sparks: Span, range: Area) -> List<Span> {
  proved require is_range(stage, swarm, range)
  claim every span in result { span.is_within(0, swarm.life) }
  claim every number in sparks.first..sparks.end {
    has_ages(stage, swarm, number, result, swarm.life)
  }

  var spans = List<Span>()
  swarm.each_numbered(sparks.first, sparks.end, (number, spark) => {
    invariant every done in sparks.first..number { has_ages(stage, swarm, done, spans, swarm.life) }

    // Only the gaps between the spans so far are searched, so most sparks take one test.
    limit = min(swarm.life, stage.frames - spark.born)
    var age = 0
    while age < limit {
      invariant every done in sparks.first..number {
        has_ages(stage, swarm, done, spans, swarm.life)
      }

      invariant has_ages(stage, swarm, number, spans, age)

      known = spans.first_where(span => span.end > age) else Span { first: limit, end: limit }
      if spark.next_stay(age, min(known.first, limit), range) is some(stay) {
        // Rounding leaves no gap before sparks that are fired from just off the field.
        add_span(edit spans, Span { ..stay, first: stay.first.round_down(window_length) })
        age = stay.end
      } else {
        age = known.end
      }
    }
  })

  spans
}

// Joins a span to those that are close to it, and keeps them all in order.
fn add_span(edit spans: List<Span>, added: Span) {
  claim every age: Int {
    if added.holds(age) or has_age(old spans, age) { has_age(spans, age) }
  }

  claim every end: Int {
    if added.is_within(0, end) and every span in old spans { span.is_within(0, end) } {
      every span in spans { span.is_within(0, end) }
    }
  }

  var whole = added
  for span in spans {
    if span.gap_to(added) <= spare_frames { whole = whole.joined(span) }
  }

  spans.retain(span => span.gap_to(added) > spare_frames)
  spans.insert(spans.count(span => span.first < whole.first), whole)
}

// Names one of a layer's batches. `index` says which of its swarm's that is.
pub data BatchKey { layer: Int, index: Int }

// Lists each batch that has a spark near the field in any of these frames.
pub fn Danger.batches_during(self, frames: Span) -> List<BatchKey> {
  claim every key in result { @has_key(key) }
  claim @lists_batches(result, frames, @layers.size)

  var keys = List<BatchKey>()
  for group, gone in @all_gone {
    invariant every key in keys { @has_key(key) }
    invariant @lists_batches(keys, frames, group * group_size)

    if gone <= frames.first { continue }
    if @layers[group * group_size].frames(@stage).first >= frames.end { break }

    for layer in group * group_size..min((group + 1) * group_size, @layers.size) {
      invariant every key in keys { @has_key(key) }
      invariant @lists_batches(keys, frames, layer)

      sparks = @layers[layer].sparks_during(@stage, frames)
      if sparks.is_empty() { continue }
      for index in sparks.first / batch_size..sparks.end.ceil_div(batch_size) {
        invariant every key in keys { @has_key(key) }
        invariant @lists_batches(keys, frames, layer)
        invariant every done in sparks.first / batch_size..index {
          keys.has(BatchKey { layer, index: done })
        }

        keys.push(BatchKey { layer, index })
      }
    }
  }

  keys
}

pub fn Danger.batch(self, key: BatchKey) -> Batch {
  proved require @has_key(key)
  claim result == @batch_for(key)

  Layer { swarm, sparks, ages } = @layers[key.layer]
  Batch { swarm: @stage.swarms[swarm], sparks: sparks_of_batch(key.index, sparks.end), ages }
}

// A spark, for one of its stays near the field.
pub data Visit { spark: Spark, ages: Span }

// Follows each of a batch's sparks by itself.
pub fn Danger.visits(self, key: BatchKey) -> List<Visit> {
  proved require @has_key(key)
  claim are_visits(@stage, @batch_for(key), result)

  find_visits(@batch(key), range_of(@stage, @layers[key.layer].swarm, @looks))
}

fn find_visits(batch: Batch, range: Area) -> List<Visit> {
  claim every visit in result { visit.is_of(batch) }
  claim every number in batch.sparks.first..batch.sparks.end {
    has_visits(batch.swarm, number, range, result, batch.ages.first, batch.ages.end)
  }

  Batch { swarm, sparks, ages } = batch
  var visits = List<Visit>()
  swarm.each_numbered(sparks.first, sparks.end, (number, spark) => {
    invariant every visit in visits { visit.is_of(batch) }
    invariant every done in sparks.first..number {
      has_visits(swarm, done, range, visits, ages.first, ages.end)
    }

    var age = ages.first
    while spark.next_stay(age, ages.end, range) is some(stay) {
      invariant every visit in visits { visit.is_of(batch) }
      invariant every done in sparks.first..number {
        has_visits(swarm, done, range, visits, ages.first, ages.end)
      }

      invariant age >= ages.first and has_visits(swarm, number, range, visits, ages.first, age)

      visits.push(Visit { spark, ages: stay })
      age = stay.end
    }
  })

  visits
}

// A batch that's ready to draw, and the frames in which it matters.
type LoadedBatch { frames: Span, sprite: Size, layout: Layout }

type Layout =
  | lanes(Lanes)
  | visits(List<Visit>)  // for sparks that go too far for lanes

// Draws frames in any order, and is fastest if each is next to the last. It holds only the sparks
// that are near the field in one window of frames.
pub type Painter {
  pub readonly danger: read Danger,
  window: Int? = none,
  batches: Map<BatchKey, LoadedBatch> = Map(),
}
  claim are_batches(@danger, @batches)
  claim if @window is some(window) { has_window(@danger, @batches, window, @danger.layers.size) }

pub fn Painter.new(danger: Danger) -> Painter { Painter { danger } }

// What a painter is asked to draw, and the boards as they were before.
pub spec data Canvas { stage: Stage, first: Int, origin: Point, wanted: Area, boards: List<Board> }

// Whether the boards are alike, and the wanted part is on them and on the field.
pub spec fn Canvas.fits(self) -> Bool {
  model = @boards.first() else return false
  (every board in @boards { board.is_like(model) })
    and 0 <= @origin.x
    and 0 <= @wanted.left <= @wanted.right < min(model.width, @stage.width - @origin.x)
    and 0 <= @origin.y
    and 0 <= @wanted.top <= @wanted.bottom < min(model.height, @stage.height - @origin.y)
}

// Whether one of the boards has gained exactly the hit positions, in the part that's wanted.
pub spec fn Canvas.is_painted(self, index: Int, board: Board) -> Bool {
  before = @boards.get(index) else return false
  board.is_like(before)
    and if @fits() and @first + index < @stage.frames {
      every x in @wanted.left..@wanted.right + 1 {
        every y in @wanted.top..@wanted.bottom + 1 {
          board.holds(x, y)
            == (before.holds(x, y) or is_hit(@stage, @first + index, @origin.x + x, @origin.y + y))
        }
      }
    }
}

// Adds to each board the positions that are hit in one frame, from `first` on. The boards show the
// field from `origin`, and only have to be right in the part of them that's `wanted`.
pub fn Painter.draw_part(
  edit self,
  first: Frame,
  origin: Point,
  wanted: Area,
  edit boards: [Board],
) {
  require first < @danger.stage.frames, 1 <= boards.size <= frames_at_once
  spec canvas = Canvas { stage: old @danger.stage, first, origin, wanted, boards: old boards }
  claim every index, board in boards { canvas.is_painted(index, board) }

  if @window != first / window_length { @move_to(first / window_length) }
  if boards.size == frames_at_once {
    @add_sparks<frames_at_once>(first, origin, wanted, edit boards)
  } else {
    for index in 0..boards.size {
      invariant every each, board in boards {
        if each < index {
          canvas.is_painted(each, board)
        } else {
          identical(board, (old boards)[each])
        }
      }

      @add_sparks<1>(first + index, origin, wanted, edit boards[index..index + 1])
    }
  }

  for index in 0..boards.size { boards[index].trim() }
}

// Whether the board has exactly the positions that are hit in this frame.
pub spec fn has_hits(stage: Stage, frame: Int, board: Board) -> Bool {
  every x in 0..stage.width {
    every y in 0..stage.height { board.holds(x, y) == is_hit(stage, frame, x, y) }
  }
}

// Like `draw_part`, for the whole field.
pub fn Painter.draw(edit self, first: Frame, edit boards: [Board]) {
  spec stage = old @danger.stage
  spec are_whole = every board in old boards { board.has_size(stage.width, stage.height) }
  claim every index, board in boards { board.is_like((old boards)[index]) }
  claim every index in 0..min(boards.size, stage.frames - first) {
    if are_whole and (old boards)[index].is_blank() {
      has_hits(stage, first + index, boards[index])
    }
  }

  @draw_part(first, Point { x: 0, y: 0 }, boards[0].area(), edit boards)
}

fn Painter.move_to(edit self, window: Int) {
  proved require window >= 0
  claim @window == window

  first = window * window_length
  end = min(first + window_length + frames_at_once - 1, @danger.stage.frames)
  frames = Span { first, end }
  @batches.retain((_, loaded) => loaded.frames.overlaps(frames))

  keys = @danger.batches_during(frames)
  for done, key in keys {
    invariant are_batches(@danger, @batches) and every each in 0..done { @batches.has(keys[each]) }

    _ = @batches.get_or_insert_by(key, () => LoadedBatch.new(@danger, key))
  }

  @window = window
}

fn LoadedBatch.new(danger: Danger, key: BatchKey) -> LoadedBatch {
  proved require danger.has_key(key)
  claim result.is_of(danger.stage, danger.batch_for(key))

  batch = danger.batch(key)
  layout = if lanes.can_hold(batch.swarm, batch.ages.end) {
    Layout.lanes(Lanes.new(batch))
  } else {
    Layout.visits(danger.visits(key))
  }

  frames = batch.swarm.frames_of(batch.sparks, batch.ages)
  LoadedBatch { frames, sprite: batch.swarm.sprite, layout }
}

fn Painter.add_sparks<n>(self, first: Frame, origin: Point, wanted: Area, edit boards: [Board]) {
  proved require boards.size == n
  proved require @window is some(window)
    and is_in_window(window, first)
    and is_in_window(window, first + n - 1)
  spec canvas = Canvas { stage: @danger.stage, first, origin, wanted, boards: old boards }
  claim every index, board in boards { canvas.is_painted(index, board) }

  // Each stamp is pressed only after the next has been placed, so that it needn't wait for its
  // places.
  var places = [Places<n> {}; 2], turn = 0, waiting: read Stamp? = none
  spec var easel = Easel { boards, waiting, places: places[1] }
  spec var drawn: List<BatchKey> = []
  proof shows_nothing(canvas, @danger, easel)
  for _key, loaded in @batches {
    invariant 0 <= turn <= 1 and easel == Easel { boards, waiting, places: places[1 - turn] }
    invariant canvas.shows(@danger, easel, drawn)
    invariant every key: BatchKey { drawn.has(key) == (@batches.has(key) and not _rest.has(key)) }

    spec (batch, before, earlier_keys) = (@danger.batch_for(_key), easel, drawn)
    spec drawn = drawn + [_key]
    proof unfold loaded.is_of(canvas.stage, batch)
    if not loaded.frames.overlaps(Span { first, end: first + n }) {
      proof skips_batch(canvas, @danger, easel, earlier_keys, _key)
      continue
    }

    look = look_of(@danger.looks, loaded.sprite)
    match loaded.layout {
      :lanes(lanes) => {
        spec sprite = canvas.stage.sprites[loaded.sprite]
        proof adds_no_stamps(canvas, easel, batch, look.stamps)
        for done, stamp in look.stamps {
          invariant 0 <= turn <= 1 and easel == Easel { boards, waiting, places: places[1 - turn] }
          invariant canvas.adds_stamps(before, easel, batch, look.stamps, done)

          lanes.place(first, stamp, origin, wanted, boards[0].stride, edit places[turn])
          turn = 1 - turn
          if waiting is some(earlier) { earlier.press(places[turn], edit boards) }
          waiting = stamp

          spec so_far = easel
          spec easel = Easel { boards, waiting, places: places[1 - turn] }
          proof stamp_is_in_range(look, sprite, canvas.stage.player, done)
          proof adds_next_stamp(canvas, before, so_far, easel, batch, look.stamps, done)
        }

        proof adds_all_stamps(canvas, before, easel, batch, look)
      }
      :visits(visits) => {
        add_visits(visits, look.shadow, first, origin, edit boards)
        spec easel = Easel { ..before, boards }
        proof adds_far_sparks(canvas, before, boards, batch, look, visits)
      }
    }

    proof shows_batch(canvas, @danger, before, easel, earlier_keys, _key)
  }

  if waiting is some(earlier) { earlier.press(places[1 - turn], edit boards) }
  proof shows_all(canvas, self, easel, boards, drawn)
}

simd fn add_visits(
  visits: [Visit],
  shadow: Shadow,
  first: Frame,
  origin: Point,
  edit boards: [Board],
) {
  claim every index, board in boards {
    has_gained((old boards)[index], board, visits, shadow, first + index, origin)
  }

  for done, visit in visits {
    invariant every index, board in boards {
      has_gained((old boards)[index], board, visits[..done], shadow, first + index, origin)
    }

    add_visit(visit, shadow, first, origin, edit boards)
  }
}

inline fn add_visit(
  visit: Visit,
  shadow: Shadow,
  first: Frame,
  origin: Point,
  edit boards: [Board],
) {
  claim every index, board in boards {
    has_gained((old boards)[index], board, [visit], shadow, first + index, origin)
  }

  age = first - visit.spark.born
  for index in max(visit.ages.first - age, 0)..min(visit.ages.end - age, boards.size) {
    corner = visit.spark.position(age + index).plus(shadow.area.corner())
    boards[index].stamp(shadow.pixels, corner.minus(origin))
  }
}

// Returns one frame's hit positions.
pub fn Danger.hit_board(self, frame: Frame) -> Board {
  claim result.has_size(@stage.width, @stage.height) and has_hits(@stage, frame, result)

  var painter = Painter.new(self)
  painter.hit_board(frame)
}

pub fn Painter.hit_board(edit self, frame: Frame) -> Board {
  spec stage = old @danger.stage
  claim result.has_size(stage.width, stage.height) and has_hits(stage, frame, result)

  var boards = List.filled(1, @danger.stage.empty_board())
  @draw(frame, edit boards)
  boards.swap_remove(0)
}
