// Up to 64 sparks of one swarm, laid out so that a frame's positions are found sixteen at a time.
//
// A spark's place is `start + velocity * age + pull * age * (age - 1) / 2`. With `frame - born` for
// the age, that's `base + rate * frame`, plus a term for the pull that the whole swarm shares. The
// lanes work that out modulo 2^32, which is exact for as long as the place itself fits.
import masks
import ./board { Stride, Tile, store, tile_height }
import ./geometry { Area, Point }
import ./stamps { Places, Stamp, has_copy }
import ./swarm { Frame, Pull, Swarm, Track, unit }

pub const max_size = stamps.max_places

type Axis { base: Tile = [0; tile_height], rate: Tile = [0; tile_height] }

// A lane with no spark is born after every stage has ended.
type Lanes { born: Tile = [swarm.max_count; tile_height], x: Axis = Axis {}, y: Axis = Axis {} }

pub type Flock { groups: List<Lanes>, pull: (Pull, Pull), life: u32 }
  where groups.size <= max_size / tile_height

// Returns whether every spark of the swarm stays within 2^30 units of 0,0 up to this age. That's
// about 100,000 pixels, and leaves room to add any field and any shadow.
pub fn can_hold(swarm: Swarm, life: Int) -> Bool { swarm.farthest_place(life) < 1 << 30 }

// Takes the swarm's sparks that are numbered from `first` up to `end`. Each lasts `life` frames.
pub fn Flock.new(swarm: Swarm, first: Int, end: Int, life: Int) -> Flock {
  require 0 <= end - first <= max_size, can_hold(swarm, life)

  var groups = List.filled((end - first).ceil_div(tile_height), Lanes {})
  swarm.each_numbered(first, end, (number, spark) => {
    index = number - first
    edit lanes = groups[index / tile_height]
    lane = index % tile_height
    lanes.born[lane] = u32(spark.born)
    lanes.x.set(lane, spark.x, spark.born)
    lanes.y.set(lane, spark.y, spark.born)
  })

  Flock { groups, pull: swarm.pull, life: u32(life) }
}

inline fn Axis.set(edit self, lane: Int, track: Track, born: Frame) {
  @base[lane] = u32.wrap(track.start - track.velocity * born + track.pull * (born * (born + 1) / 2))
  @rate[lane] = u32.wrap(track.velocity - track.pull * born)
}

// Finds where the stamp goes for each burning spark, in n frames from `first` on. The boards have
// their top left at `origin`, and a stamp that doesn't touch `wanted` is left out. That's measured
// from the origin, and has to be on the boards.
pub simd fn Flock.place<n>(
  self,
  first: Frame,
  stamp: Stamp,
  origin: Point,
  wanted: Area,
  stride: Stride,
  edit places: Places<n>,
) {
  claim places.suit(stamp)

  // Positions are those of the stamp's bottom right corner, measured from the wanted area's top
  // left. A negative one has wrapped to a large one, so one test covers both ends of a range.
  offset = stamp.corner.minus(origin).minus(wanted.corner())
  (right, bottom) = (offset.x + stamp.width - 1, offset.y + stamp.height - 1)
  end_x = u32((wanted.width() + stamp.width - 1) * unit)
  end_y = u32((wanted.height() + stamp.height - 1) * unit)
  (left, top) = (u32(wanted.left), u32(wanted.top))

  var shared_x = [u32(0); n], shared_y = [u32(0); n]
  for index in 0..n {
    pulled = (first + index) * (first + index - 1) / 2
    shared_x[index] = u32.wrap(@pull.0 * pulled + right * unit)
    shared_y[index] = u32.wrap(@pull.1 * pulled + bottom * unit)
  }

  (places.used, places.spilling) = (0, 0)
  for group, lanes in @groups {
    invariant places.suit(stamp)
      and every number in group * tile_height..max_size { not has_copy(places.used, number) }

    if first + n <= lanes.born[0] or Int(lanes.born[tile_height - 1]) + @life <= first { continue }

    var xs = [[u32(0); tile_height]; n], ys = [[u32(0); tile_height]; n]
    var x: Tile = [0; tile_height], y: Tile = [0; tile_height], is_near: Tile = [0; tile_height]
    for k in 0..tile_height {
      x[k] = lanes.x.base[k] +% lanes.x.rate[k] *% u32(first)
      y[k] = lanes.y.base[k] +% lanes.y.rate[k] *% u32(first)
    }

    for index in 0..n {
      for k in 0..tile_height {
        (xs[index][k], ys[index][k]) = (x[k] +% shared_x[index], y[k] +% shared_y[index])
        is_near[k] = if (xs[index][k] < end_x) & (ys[index][k] < end_y) { 1 } else { is_near[k] }
        (x[k], y[k]) = (x[k] +% lanes.x.rate[k], y[k] +% lanes.y.rate[k])
      }
    }

    // The divisions below are most of the work, and the pilot's small views seldom need them.
    if masks.bitmask_x16(k => is_near[k] != 0) == 0 { continue }

    spec before = places.on_board
    var any_place: Tile = [0; tile_height], most_shift: Tile = [0; tile_height]
    for index in 0..n {
      invariant every each in 0..n {
        every number in 0..group * tile_height {
          places.on_board[each][number] == before[each][number]
        }
      }

      invariant every k in 0..tile_height {
        most_shift[k] < 32
          and (if most_shift[k] > 0 { any_place[k] != 0 })
          and every each in 0..index {
            places.on_board[each][group * tile_height + k] % 32 <= most_shift[k]
          }
      }

      var found: Tile = [0; tile_height]
      for k in 0..tile_height {
        age = u32(first + index) -% lanes.born[k]
        is_seen = (age < @life) & (xs[index][k] < end_x) & (ys[index][k] < end_y)
        place = stamp.place(stride, xs[index][k] / unit +% left, ys[index][k] / unit +% top)
        found[k] = if is_seen { place } else { 0 }
        any_place[k] |= found[k]
        most_shift[k] = max(most_shift[k], found[k] % 32)
      }

      store(edit places.on_board[index], group * tile_height, found)
    }

    places.used |= u64(masks.bitmask_x16(k => any_place[k] != 0)) << (group * tile_height)
    places.spilling |= u64(masks.bitmask_x16(k => stamp.spills_at(most_shift[k])))
      << (group * tile_height)
  }
}
