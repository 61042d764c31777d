// A batch of sparks, laid out so that a frame's positions are found sixteen at a time.
//
// A spark's place is `start + velocity * age + pull * age * (age - 1) / 2`. With `frame - born` for
// the age, that's `base + rate * frame`, plus a term for the pull that the whole swarm shares. The
// lanes work that out modulo 2^32, which is exact for as long as the place itself fits.
part proofs/lanes

import masks
import ./batch { Batch, batch_size }
import ./board { Stride, store }
import ./geometry { Area, Point, max_side }
import ./stamps { Places, Stamp, has_copy }
import ./swarm { Course, Frame, Pull, Swarm, Track, stays_bounded, unit }

// A vector has this many lanes, and each has a number for one spark.
const lane_count = 16

type PerLane = [u32; lane_count]

type Axis { base: PerLane = [0; lane_count], rate: PerLane = [0; lane_count] }

// A lane with no spark is born after every stage has ended.
type Vector { born: PerLane = [swarm.max_count; lane_count], x: Axis = Axis {}, y: Axis = Axis {} }

pub type Lanes {
  vectors: List<Vector>,
  pull: (Pull, Pull),
  first_age: u32,
  end_age: u32,
  pub readonly batch: ProofOnly<Batch>,
} where vectors.size <= batch_size / lane_count
  claim @pull == @batch.swarm.pull
    and @first_age == @batch.ages.first
    and @end_age == @batch.ages.end
    and has_lanes(@vectors, @batch, @batch.sparks.end)

// Returns whether every spark of the swarm stays within 2^30 units of 0,0 up to this age. That's
// about 100,000 pixels, and leaves room to add any field and any shadow.
pub fn can_hold(swarm: Swarm, life: Int) -> Bool { swarm.farthest_place(life) < 1 << 30 }

pub fn Lanes.new(batch: Batch) -> Lanes {
  require 0 <= batch.sparks.length() <= batch_size,
    batch.ages.end <= batch.swarm.life,
    can_hold(batch.swarm, batch.ages.end),
    0 <= batch.sparks.first,
    batch.sparks.end <= batch.swarm.volleys * batch.swarm.count
  claim result.batch == batch

  Batch { swarm, sparks, ages } = batch
  var vectors = List.filled(sparks.length().ceil_div(lane_count), Vector {})
  swarm.each_numbered(sparks.first, sparks.end, (number, spark) => {
    invariant has_lanes(vectors, batch, number)

    if max(spark.x.velocity.abs(), spark.y.velocity.abs()) > swarm.speed.abs() {
      panic("a sine or cosine is between -1 and 1")
    }

    proof stays_bounded(swarm, number, ages.end, 1 << 30)
    edit vector = vectors[(number - sparks.first) / lane_count]
    lane = (number - sparks.first) % lane_count
    vector.born[lane] = u32(spark.born)
    vector.x.set(lane, spark.x, spark.born)
    vector.y.set(lane, spark.y, spark.born)
  })

  Lanes {
    vectors,
    pull: swarm.pull,
    first_age: u32(ages.first),
    end_age: u32(ages.end),
    batch: proof_only(batch),
  }
}

inline fn Axis.set(edit self, lane: Int, track: Track, born: Frame) {
  claim follows(@base[lane], @rate[lane], track.course(), born)

  claim every k in 0..lane_count {
    k == lane or (@base[k], @rate[k]) == ((old @base)[k], (old @rate)[k])
  }

  @base[lane] = u32.wrap(track.start - track.velocity * born + track.pull * (born * (born + 1) / 2))
  @rate[lane] = u32.wrap(track.velocity - track.pull * born)
}

// Whether one of the sparks puts a pixel of this stamp on the field's x,y.
pub spec fn is_stamped(batch: Batch, stamp: Stamp, frame: Int, x: Int, y: Int) -> Bool {
  any number in batch.sparks.first..batch.sparks.end {
    puts_pixel(batch, number, stamp, frame, x, y)
  }
}

pub spec fn puts_pixel(
  batch: Batch,
  number: Int,
  stamp: Stamp,
  frame: Int,
  x: Int,
  y: Int,
) -> Bool {
  (left, top) = (batch.x(number, frame) + stamp.corner.x, batch.y(number, frame) + stamp.corner.y)
  batch.is_burning(number, frame) and stamp.holds(x - left, y - top)
}

// Finds where the stamp goes for each burning spark, in n frames from `first` on. The boards have
// their top left at `origin`, and a stamp that doesn't touch `wanted` is left out. That's measured
// from the origin, and has to be on the boards.
pub simd fn Lanes.place<n>(
  self,
  first: Frame,
  stamp: Stamp,
  origin: Point,
  wanted: Area,
  stride: Stride,
  edit places: Places<n>,
) {
  spec sight = Sight { stamp, origin, wanted, stride }
  claim places.suit(stamp)
  claim every index in 0..min(n, swarm.max_count - first) {
    every x in wanted.left..wanted.right + 1 {
      every y in wanted.top..wanted.bottom + 1 {
        if sight.is_in_range() {
          stamp.any_covers(stride, places.used, places.on_board[index], x, y)
            == is_stamped(@batch, stamp, first + index, origin.x + x, origin.y + y)
        }
      }
    }
  } by {
    covers_the_sparks(self, sight, places, first, index, x, y)
  }

  // Positions are those of the stamp's bottom right corner, measured from the wanted area's top
  // left. A negative one has wrapped to a large one, so one test covers both ends of a range.
  offset = stamp.corner.minus(origin).minus(wanted.corner())
  (right, bottom) = (offset.x + stamp.width - 1, offset.y + stamp.height - 1)
  end_x = u32((wanted.width() + stamp.width - 1) * unit)
  end_y = u32((wanted.height() + stamp.height - 1) * unit)
  (left, top) = (u32(wanted.left), u32(wanted.top))

  var shared_x = [u32(0); n], shared_y = [u32(0); n]
  for index in 0..n {
    shared_x[index] = shared_term(@pull.0, first + index, right)
    shared_y[index] = shared_term(@pull.1, first + index, bottom)
  }

  (places.used, places.spilling) = (0, 0)
  for slot, vector in @vectors {
    invariant places.suit(stamp) and @has_placed(sight, places, first, slot)

    if first + n <= Int(vector.born[0]) + @first_age
        or Int(vector.born[lane_count - 1]) + @end_age <= first {
      proof none_is_burning(self, sight, slot, first, n)
      continue
    }

    xs = vector.x.positions(first, shared_x)
    ys = vector.y.positions(first, shared_y)
    prove every index in 0..n {
      every k in 0..lane_count {
        @lane_place(sight, vector, k, first + index)
          == sight.place(@draws(u32(first + index) -% vector.born[k]), xs[index][k], ys[index][k])
      }
    }

    // The divisions below are most of the work, and the pilot's small views seldom need them.
    if not is_any_near(xs, ys, end_x, end_y) { continue }

    spec before = places.on_board
    var any_place: PerLane = [0; lane_count], most_shift: PerLane = [0; lane_count]
    for index in 0..n {
      invariant every each in 0..n {
        every number in 0..slot * lane_count {
          places.on_board[each][number] == before[each][number]
        }
      }

      invariant every k in 0..lane_count {
        most_shift[k] < 32 and if most_shift[k] > 0 { any_place[k] != 0 }
      }

      invariant every each in 0..index {
        every number in slot * lane_count..(slot + 1) * lane_count {
          (k, place) = (number % lane_count, places.on_board[each][number])
          place == @lane_place(sight, vector, k, first + each)
            and place % 32 <= most_shift[k]
            and if place != 0 { any_place[k] != 0 }
        }
      }

      var found: PerLane = [0; lane_count]
      for k in 0..lane_count {
        age = u32(first + index) -% vector.born[k]
        is_seen = @draws(age) & (xs[index][k] < end_x) & (ys[index][k] < end_y)
        place = stamp.place(stride, xs[index][k] / unit +% left, ys[index][k] / unit +% top)
        found[k] = if is_seen { place } else { 0 }
        any_place[k] |= found[k]
        most_shift[k] = max(most_shift[k], found[k] % 32)
      }

      prove every k in 0..lane_count { found[k] == @lane_place(sight, vector, k, first + index) }
      store(edit places.on_board[index], slot * lane_count, found)
    }

    places.used |= u64(masks.bitmask_x16(k => any_place[k] != 0)) << (slot * lane_count)
    places.spilling |= u64(masks.bitmask_x16(k => stamp.spills_at(most_shift[k])))
      << (slot * lane_count)
  }
}

inline fn Lanes.draws(self, age: u32) -> Bool { (@first_age <= age) & (age < @end_age) }

// Returns the part of a position that's the same for the whole swarm. `offset` is in pixels.
inline fn shared_term(pull: Pull, frame: Int, offset: Int) -> u32 {
  claim result == shared_part(pull, frame, offset)

  u32.wrap(pull * (frame * (frame - 1) / 2) + offset * unit)
}

// Returns each lane's position, in n frames from `first` on.
inline fn Axis.positions<n>(self, first: Frame, shared: [u32; n]) -> [PerLane; n] {
  claim every index in 0..n {
    every k in 0..lane_count {
      result[index][k] == own_part(@base[k], @rate[k], first + index) +% shared[index]
    }
  }

  var positions = [[u32(0); lane_count]; n], own: PerLane = [0; lane_count]
  for k in 0..lane_count { own[k] = @base[k] +% @rate[k] *% u32(first) }
  prove every k in 0..lane_count { own[k] == own_part(@base[k], @rate[k], first) }

  for index in 0..n {
    invariant every k in 0..lane_count { own[k] == own_part(@base[k], @rate[k], first + index) }

    for k in 0..lane_count {
      positions[index][k] = own[k] +% shared[index]
      own[k] = own[k] +% @rate[k]
    }

    prove every k in 0..lane_count {
      own[k] == own_part(@base[k], @rate[k], first + index + 1)
    } by {
      grows_by_rate(@base[k], @rate[k], first + index)
    }
  }

  positions
}

inline fn is_any_near<n>(xs: [PerLane; n], ys: [PerLane; n], end_x: u32, end_y: u32) -> Bool {
  claim result or every index in 0..n {
    every k in 0..lane_count { xs[index][k] >= end_x or ys[index][k] >= end_y }
  }

  var is_near: PerLane = [0; lane_count]
  for index in 0..n {
    invariant every done in 0..index {
      every k in 0..lane_count {
        is_near[k] != 0 or xs[done][k] >= end_x or ys[done][k] >= end_y
      }
    }

    for k in 0..lane_count {
      is_near[k] = if (xs[index][k] < end_x) & (ys[index][k] < end_y) { 1 } else { is_near[k] }
    }
  }

  masks.bitmask_x16(k => is_near[k] != 0) != 0
}
