// Up to 64 sparks of one swarm, laid out so that a frame's positions are found sixteen at a time.
//
// A spark's place is `start + velocity * age + pull * age * (age - 1) / 2`. With `frame - born` for
// the age, that's `base + rate * frame`, plus a term for the pull that the whole swarm shares. The
// lanes work that out modulo 2^32, which is exact for as long as the place itself fits.
import ./board { Board, Tile, tile_height }
import ./geometry { Point }
import ./stamps { Places, Stamp }
import ./swarm { Frame, Swarm, Track, unit }

pub const max_size = stamps.max_places

type Axis { base: Tile = [0; tile_height], rate: Tile = [0; tile_height] }

// A lane with no spark is born after every stage has ended.
type Lanes { born: Tile = [swarm.max_count; tile_height], x: Axis = Axis {}, y: Axis = Axis {} }

pub type Flock { groups: List<Lanes>, pull: (Int, Int), life: u32 }

// Returns whether every spark of the swarm stays within 2^30 units of 0,0 up to this age. That's
// about 100,000 pixels, and leaves room to add any field and any shadow.
pub fn can_hold(swarm: Swarm, life: Int) -> Bool { swarm.farthest_place(life) < 1 << 30 }

// Takes the swarm's sparks that are numbered from `first` up to `end`. Each lasts `life` frames.
pub fn Flock.new(swarm: Swarm, first: Int, end: Int, life: Int) -> Flock {
  require 0 <= end - first <= max_size, can_hold(swarm, life)

  var groups = List.filled((end - first).ceil_div(tile_height), Lanes {}), index = 0
  swarm.each_numbered(first, end, spark => {
    edit lanes = groups[index / tile_height]
    lane = index % tile_height
    lanes.born[lane] = u32(spark.born)
    lanes.x.set(lane, spark.x, spark.born)
    lanes.y.set(lane, spark.y, spark.born)
    index += 1
  })

  Flock { groups, pull: swarm.pull, life: u32(life) }
}

inline fn Axis.set(edit self, lane: Int, track: Track, born: Frame) {
  @base[lane] = u32.wrap(track.start - track.velocity * born + track.pull * (born * (born + 1) / 2))
  @rate[lane] = u32.wrap(track.velocity - track.pull * born)
}

// Stamps each spark that's burning in this frame, on a board whose top left is at `origin`.
// `places` is only scratch space.
pub inline fn Flock.draw(
  self,
  frame: Frame,
  stamp: Stamp,
  origin: Point,
  edit places: Places,
  edit board: Board,
) {
  pulled = frame * (frame - 1) / 2
  shared_x = u32.wrap(@pull.0 * pulled + (stamp.area.right - origin.x) * unit)
  shared_y = u32.wrap(@pull.1 * pulled + (stamp.area.bottom - origin.y) * unit)
  end_x = u32((board.width + stamp.area.width() - 1) * unit)
  end_y = u32((board.height + stamp.area.height() - 1) * unit)
  now = u32(frame)

  places.used = 0
  for group, lanes in @groups {
    var xs: Tile = [0; tile_height], ys: Tile = [0; tile_height], used: u32 = 0
    for k in 0..tile_height {
      xs[k] = lanes.x.base[k] +% lanes.x.rate[k] *% now +% shared_x
      ys[k] = lanes.y.base[k] +% lanes.y.rate[k] *% now +% shared_y
    }

    // A negative number has wrapped to a large one, so one test covers both ends of each range.
    for k in 0..tile_height {
      is_seen = (now -% lanes.born[k] < @life) & (xs[k] < end_x) & (ys[k] < end_y)
      used |= if is_seen { u32(1) << k } else { 0 }
    }

    for k in 0..tile_height { (xs[k], ys[k]) = (xs[k] / unit, ys[k] / unit) }
    places.set(group * tile_height, stamp, board.stride, xs, ys)
    places.used |= u64(used) << (group * tile_height)
  }

  stamp.press(places, edit board)
}
