// Finds when a stage's sparks are near the field, so that a painter needn't follow the others.
part proofs/danger

import parallel
import ./batch { Batch, batch_size, sparks_of_batch }
import ./geometry { Area }
import ./rules { is_hit, spark_hits }
import ./shape { Shadow, Shape }
import ./span { Span }
import ./stage { Stage }
import ./stamps { Stamp }
import ./swarm { Spark, Swarm }

// A painter asks for the sparks of this many frames at a time.
pub const window_length = 64

// Following a spark for this many frames too long costs only a few times as much as making it.
const spare_frames = 256

// A search passes over this many layers with one test, if they're all over.
const group_size = 64

// The cores share this many of a swarm's batches at a time, to find when they're near the field.
const batches_at_once = 1024

// Where one of a sprite's sparks hits the player, both whole and cut into stamps.
pub data Look { shadow: Shadow, stamps: List<Stamp> }

// Consecutive sparks of one swarm, which are near the field at about the same ages. Sparks that
// leave and come back can be in several layers.
type Layer {
  swarm: Size,  // an index into the stage's swarms
  sparks: Span,
  ages: Span,
}

inline fn Layer.frames(self, stage: Stage) -> Span {
  stage.swarms[@swarm].frames_of(@sparks, @ages)
}

fn Layer.sparks_during(self, stage: Stage, frames: Span) -> Span {
  stage.swarms[@swarm].sparks_during(frames, @ages).intersection(@sparks)
}

pub type Danger {
  pub readonly stage: read Stage,
  looks: List<Look?>,   // one for each sprite that a swarm uses
  layers: List<Layer>,  // in the order that they begin
  all_gone: List<u32>,  // for each group of layers, the frame by which they're all over
}
  claim has_looks(@stage, @looks, @stage.swarms.size)
  claim are_layers(@stage, @layers) and begin_in_order(@stage, @layers)
  claim are_gone_by(@stage, @layers, @all_gone)

pub fn Danger.new(stage: Stage) -> Danger {
  looks = make_looks(stage)
  layers = make_layers(stage, looks)
  Danger { stage, looks, all_gone: find_all_gone(stage, layers), layers }
}

fn make_looks(stage: Stage) -> List<Look?> {
  claim has_looks(stage, result, stage.swarms.size)

  var looks: List<Look?> = List.filled(stage.sprites.size, none)
  for swarm in stage.swarms {
    if looks[swarm.sprite] is none {
      looks[swarm.sprite] = Look.new(stage.sprites[swarm.sprite], stage.player)
    }
  }

  looks
}

fn Look.new(sprite: Shape, player: Shape) -> Look {
  claim result.is_of(sprite, player)

  shadow = Shadow.new(sprite, player)
  Look { stamps: stamps.cut(shadow), shadow }
}

fn make_layers(stage: Stage, looks: [Look?]) -> List<Layer> {
  proved require has_looks(stage, looks, stage.swarms.size)
  claim are_layers(stage, result) and begin_in_order(stage, result)

  by_swarm = parallel.filled_by(stage.swarms.size, index => layers_of(stage, index, looks))
  var layers = List<Layer>()
  for index, own in by_swarm {
    invariant every layer in layers { layer.is_valid(stage) }
    invariant every done in 0..index { has_sparks(stage, layers, done, stage.swarms[done].size()) }

    layers.extend(own)
  }

  layers.sort_by_int(layer => layer.frames(stage).first)
  layers
}

fn find_all_gone(stage: Stage, layers: [Layer]) -> List<u32> {
  claim are_gone_by(stage, layers, result)

  var all_gone = List.filled(layers.size.ceil_div(group_size), u32(0))
  for number, layer in layers {
    edit latest = all_gone[number / group_size]
    latest = max(latest, u32(layer.frames(stage).end))
  }

  all_gone
}

fn look_of(looks: [Look?], sprite: Size) -> read Look {
  looks[sprite] else panic("each swarm's sprite has a look")
}

// Returns the area that a spark has to be in, to touch a player who's on the field.
fn range_of(stage: Stage, index: Size, looks: [Look?]) -> Area {
  require index < stage.swarms.size
  proved require has_looks(stage, looks, stage.swarms.size)
  claim is_range(stage, stage.swarms[index], result)

  shadow = look_of(looks, stage.swarms[index].sprite).shadow.area
  Area {
    left: -shadow.right,
    top: -shadow.bottom,
    right: stage.width - 1 - shadow.left,
    bottom: stage.height - 1 - shadow.top,
  }
}

// A layer that the next batch may join, and the length of the shortest span that has gone into it.
type Opening { layer: Size, shortest: Int }

// Most swarms are one layer. One is cut up if some of its sparks would otherwise be followed for
// long while they're far off.
fn layers_of(stage: Stage, index: Size, looks: [Look?]) -> List<Layer> {
  require index < stage.swarms.size
  proved require has_looks(stage, looks, stage.swarms.size)
  claim every layer in result { layer.is_valid(stage) }
  claim has_sparks(stage, result, index, stage.swarms[index].size())

  swarm = stage.swarms[index]
  range = range_of(stage, index, looks)
  fired = swarm.fired_before(stage.frames)
  var layers = List<Layer>(), openings = List<Opening>(), done = 0
  while done * batch_size < fired {
    found = ages_of_batches(stage, swarm, done, fired, range)
    for each, spans in found {
      invariant has_batches(stage, layers, index, done + each, fired)

      openings = add_batch(edit layers, openings, index, sparks_of_batch(done + each, fired), spans)
    }

    done += found.size
  }

  layers.shrink_to_fit()
  layers
}

// Adds a batch's sparks to their swarm's layers, at each of these spans of ages. Returns the layers
// that the next batch may join.
fn add_batch(
  edit layers: List<Layer>,
  openings: [Opening],
  swarm: Size,
  sparks: Span,
  spans: [Span],
) -> List<Opening> {
  claim every stage: Stage {
    if can_add(stage, old layers, swarm, sparks, spans) {
      (every layer in layers { layer.is_of(stage, swarm, sparks.end) })
        and has_sparks(stage, layers, swarm, sparks.end)
    }
  }

  var next = List<Opening>()
  for count, ages in spans {
    invariant every stage: Stage {
      if can_add(stage, old layers, swarm, sparks, spans) {
        (every layer in layers { layer.is_of(stage, swarm, sparks.end) })
          and (every layer in layers { layer.sparks.first <= sparks.first })
          and has_sparks(stage, layers, swarm, sparks.first)
          and every each in 0..count {
            includes(layers, Layer { swarm, sparks, ages: spans[each] })
          }
      }
    }

    next.push(add_layer(edit layers, openings, Layer { swarm, sparks, ages }))
  }

  next
}

// Adds one batch's layer to its swarm's, or joins it to an open one that has nearly the same ages.
fn add_layer(edit layers: List<Layer>, openings: [Opening], added: Layer) -> Opening {
  for opening in openings {
    edit layer = layers[opening.layer]
    ages = layer.ages.joined(added.ages)
    shortest = min(opening.shortest, added.ages.length())
    if ages.length() <= 2 * shortest + spare_frames {
      (layer.sparks.end, layer.ages) = (added.sparks.end, ages)
      return Opening { ..opening, shortest }
    }
  }

  layers.push(added)
  Opening { layer: layers.size - 1, shortest: added.ages.length() }
}

// Returns `ages_in_range` for some batches from this one on, of the swarm's first `fired` sparks.
fn ages_of_batches(
  stage: Stage,
  swarm: Swarm,
  batch: Size,
  fired: Int,
  range: Area,
) -> List<List<Span>> {
  proved require is_range(stage, swarm, range)
  claim are_ages(stage, swarm, batch, fired, result)
  claim (batch + result.size - 1) * batch_size < fired

  parallel.filled_by(min(batches_at_once, fired.ceil_div(batch_size) - batch), each => {
    ages_in_range(stage, swarm, sparks_of_batch(batch + each, fired), range)
  })
}

// Returns spans, in order, that have every age at which one of these sparks burns in the range.
fn ages_in_range(stage: Stage, swarm: Swarm, sparks: Span, range: Area) -> List<Span> {
  proved require is_range(stage, swarm, range)
  claim every span in result { span.is_within(0, swarm.life) }
  claim every number in sparks.first..sparks.end {
    has_ages(stage, swarm, number, result, swarm.life)
  }

  var spans = List<Span>()
  swarm.each_numbered(sparks.first, sparks.end, (number, spark) => {
    // Only the gaps between the spans so far are searched, so most sparks take one test.
    limit = min(swarm.life, stage.frames - spark.born)
    var age = 0
    while age < limit {
      invariant has_ages(stage, swarm, number, spans, age)

      known = spans.first_where(span => span.end > age) else Span { first: limit, end: limit }
      if spark.next_stay(age, min(known.first, limit), range) is some(stay) {
        // Rounding leaves no gap before sparks that are fired from just off the field.
        add_span(edit spans, Span { ..stay, first: stay.first.round_down(window_length) })
        age = stay.end
      } else {
        age = known.end
      }
    }
  })

  spans
}

// Joins a span to those that are close to it, and keeps them all in order.
fn add_span(edit spans: List<Span>, added: Span) {
  claim every age: Int {
    if added.holds(age) or has_age(old spans, age) { has_age(spans, age) }
  }

  claim every end: Int {
    if added.is_within(0, end) and every span in old spans { span.is_within(0, end) } {
      every span in spans { span.is_within(0, end) }
    }
  }

  var whole = added
  for span in spans {
    if span.gap_to(added) <= spare_frames { whole = whole.joined(span) }
  }

  spans.retain(span => span.gap_to(added) > spare_frames)
  spans.insert(spans.count(span => span.first < whole.first), whole)
}

pub inline fn Danger.look(self, sprite: Size) -> read Look {
  claim result.is_of(@stage.sprites[sprite], @stage.player)

  look_of(@looks, sprite)
}

// Names one of a layer's batches. `index` says which of its swarm's that is.
pub data BatchKey { layer: Int, index: Int }

// Lists each batch that has a spark near the field in any of these frames.
pub fn Danger.batches_during(self, frames: Span) -> List<BatchKey> {
  claim every key in result { @has_key(key) }
  claim every key: BatchKey {
    if @burns_during(key, frames.first, frames.end) { result.has(key) }
  }

  var keys = List<BatchKey>(), searched = 0
  while next_group(@all_gone, searched, frames.first) is some(group) {
    invariant @lists_batches(keys, frames, searched * group_size)

    searched = group + 1
    leader = group * group_size
    if @layers[leader].frames(@stage).first >= frames.end { break }

    for layer in leader..min(leader + group_size, @layers.size) {
      sparks = @layers[layer].sparks_during(@stage, frames)
      if sparks.is_empty() { continue }
      for index in sparks.first / batch_size..sparks.end.ceil_div(batch_size) {
        invariant @lists_batches(keys, frames, layer)
        invariant every done in sparks.first / batch_size..index {
          keys.has(BatchKey { layer, index: done })
        }

        keys.push(BatchKey { layer, index })
      }
    }
  }

  keys
}

// Returns the first group, from this one on, that isn't all over by the frame. With a million
// swarms, a whole run is a tenth slower if this loop is part of its caller's.
fn next_group(all_gone: [u32], from: Size, frame: Int) -> Int? {
  from + try all_gone[from..].find_where(gone => gone > frame)
}

pub inline fn Danger.batch(self, key: BatchKey) -> Batch {
  proved require @has_key(key)
  claim result == @batch_for(key)

  Layer { swarm, sparks, ages } = @layers[key.layer]
  Batch { swarm: @stage.swarms[swarm], sparks: sparks_of_batch(key.index, sparks.end), ages }
}

// A spark, for one of its stays near the field.
pub data Visit { spark: Spark, ages: Span }

// Follows each of a batch's sparks by itself.
pub fn Danger.visits(self, key: BatchKey) -> List<Visit> {
  proved require @has_key(key)
  claim are_visits(@stage, @batch_for(key), result)

  find_visits(@batch(key), range_of(@stage, @layers[key.layer].swarm, @looks))
}

fn find_visits(batch: Batch, range: Area) -> List<Visit> {
  claim every visit in result { visit.is_of(batch) }
  claim every number in batch.sparks.first..batch.sparks.end {
    has_visits(batch.swarm, number, range, result, batch.ages.first, batch.ages.end)
  }

  Batch { swarm, sparks, ages } = batch
  var visits = List<Visit>()
  swarm.each_numbered(sparks.first, sparks.end, (number, spark) => {
    invariant every visit in visits { visit.is_of(batch) }
    invariant every done in sparks.first..number {
      has_visits(swarm, done, range, visits, ages.first, ages.end)
    }

    var age = ages.first
    while spark.next_stay(age, ages.end, range) is some(stay) {
      invariant every visit in visits { visit.is_of(batch) }
      invariant every done in sparks.first..number {
        has_visits(swarm, done, range, visits, ages.first, ages.end)
      }

      invariant age >= ages.first and has_visits(swarm, number, range, visits, ages.first, age)

      visits.push(Visit { spark, ages: stay })
      age = stay.end
    }
  })

  visits
}
