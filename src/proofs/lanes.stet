// Why sums that wrap at 2^32 put each spark where the rules do.
part of lanes

spec fn wrapped(number: Int) -> u32 { u32(number.floor_mod(1 << 32)) }

// A lane's position is the sum of these two parts.
spec fn own_part(base: u32, rate: u32, frame: Int) -> u32 {
  opaque
  wrapped(base + rate * frame)
}

spec fn shared_part(pull: Int, frame: Int, offset: Int) -> u32 {
  opaque
  wrapped(pull * (frame * (frame - 1) / 2) + offset * unit)
}

proof fn grows_by_rate(base: u32, rate: u32, frame: Int) {
  claim own_part(base, rate, frame + 1) == own_part(base, rate, frame) +% rate
}

// Whether a lane has the course of a spark that's born in this frame.
spec fn follows(base: u32, rate: u32, course: Course, born: Int) -> Bool {
  opaque
  base == wrapped(course.start - course.velocity * born + course.pull * (born * (born + 1) / 2))
    and rate == wrapped(course.velocity - course.pull * born)
}

spec fn Vector.has_spark(self, k: Int, batch: Batch, number: Int) -> Bool {
  (x, y) = (batch.swarm.course_x(number), batch.swarm.course_y(number))
  born = batch.swarm.birth(number)
  0 <= k < lane_count
    and @born[k] == born
    and born < swarm.max_count
    and follows(@x.base[k], @x.rate[k], x, born)
    and x.stays_within(1 << 30, batch.ages.end)
    and follows(@y.base[k], @y.rate[k], y, born)
    and y.stays_within(1 << 30, batch.ages.end)
}

// Whether the lanes have the batch's sparks that are numbered below `end`, and no others.
spec fn has_lanes(vectors: [Vector], batch: Batch, end: Int) -> Bool {
  0 <= batch.sparks.first
    and batch.sparks.end - batch.sparks.first <= vectors.size * lane_count
    and batch.ages.end <= swarm.max_count
    and every slot, vector in vectors {
      every k in 0..lane_count {
        number = batch.sparks.first + slot * lane_count + k
        if number < end {
          vector.has_spark(k, batch, number)
        } else {
          vector.born[k] == swarm.max_count
        }
      }
    }
}

// What `Lanes.place` is asked to look for.
pub spec data Sight { stamp: Stamp, origin: Point, wanted: Area, stride: Stride }

pub spec fn Sight.is_in_range(self) -> Bool {
  @stamp.corner.x.abs() <= 3 * max_side
    and @stamp.corner.y.abs() <= 3 * max_side
    and 0 <= @origin.x < max_side
    and 0 <= @origin.y < max_side
    and 0 <= @wanted.left <= @wanted.right < max_side
    and 0 <= @wanted.top <= @wanted.bottom < min(@stride - board.padding_rows, max_side)
}

// From a spark's anchor to its stamp's bottom right corner, less where the wanted area begins.
spec fn Sight.right(self) -> Int {
  @stamp.corner.x - @origin.x - @wanted.left + @stamp.width - 1
}

spec fn Sight.bottom(self) -> Int {
  @stamp.corner.y - @origin.y - @wanted.top + @stamp.height - 1
}

spec fn Sight.place(self, is_burning: Bool, x: u32, y: u32) -> u32 {
  is_near = x < (@wanted.right - @wanted.left + @stamp.width) * unit
    and y < (@wanted.bottom - @wanted.top + @stamp.height) * unit
  if not (is_burning and is_near) { return 0 }
  @stamp.place(@stride, x / unit +% wrapped(@wanted.left), y / unit +% wrapped(@wanted.top))
}

spec fn Lanes.lane_place(self, sight: Sight, vector: Vector, k: Int, frame: Int) -> u32 {
  opaque

  require 0 <= k < lane_count

  x = own_part(vector.x.base[k], vector.x.rate[k], frame)
    +% shared_part(@pull.0, frame, sight.right())
  y = own_part(vector.y.base[k], vector.y.rate[k], frame)
    +% shared_part(@pull.1, frame, sight.bottom())
  sight.place(@draws(wrapped(frame) -% vector.born[k]), x, y)
}

// Whether the places are those of the first `done` vectors. One that isn't used would be 0.
spec fn Lanes.has_placed<n>(self, sight: Sight, places: Places<n>, first: Int, done: Int) -> Bool {
  every number in 0..batch_size {
    (slot, is_used) = (number / lane_count, has_copy(places.used, number))
    if slot >= min(done, @vectors.size) {
      not is_used
    } else {
      every index in 0..n {
        @lane_place(sight, @vectors[slot], number % lane_count, first + index)
          == if is_used { places.on_board[index][number] } else { 0 }
      }
    }
  }
}

// A vector's sparks are in the order of their birth, so its first and last speak for it.
proof fn none_is_burning(lanes: Lanes, sight: Sight, slot: Int, first: Frame, count: Int) {
  require 0 <= slot < lanes.vectors.size, count <= swarm.max_count

  spec vector = lanes.vectors[slot]

  require first + count <= vector.born[0] + lanes.first_age
    or vector.born[lane_count - 1] + lanes.end_age <= first

  claim every frame in first..first + count {
    every k in 0..lane_count { lanes.lane_place(sight, vector, k, frame) == 0 }
  }
}

proof fn sums_to_place(base: u32, rate: u32, course: Course, born: Int, frame: Int, offset: Int) {
  require follows(base, rate, course, born), 0 <= born <= frame
  claim own_part(base, rate, frame) +% shared_part(course.pull, frame, offset)
    == wrapped(course.place(frame - born) + offset * unit)

  age = frame - born
  whole_base = course.start - course.velocity * born + course.pull * (born * (born + 1) / 2)
  whole_rate = course.velocity - course.pull * born
  pulled = course.pull * (frame * (frame - 1) / 2)
  prove age * (age - 1) / 2 == frame * (frame - 1) / 2 - born * frame + born * (born + 1) / 2

  // This is the formula at the top of lanes.stet.
  prove course.place(age) == whole_base + whole_rate * frame + pulled
  wraps_alike(whole_base, whole_rate, frame, pulled + offset * unit)
}

proof fn wraps_alike(base: Int, rate: Int, frame: Int, shared: Int) {
  claim wrapped(wrapped(base) + wrapped(rate) * frame) +% wrapped(shared)
    == wrapped(base + rate * frame + shared)

  prove wrapped(rate) * frame == rate * frame - (1 << 32) * (rate.floor_div(1 << 32) * frame)
}

// A position that's in range is exact, and any other comes out too large.
proof fn finds_pixel(
  base: u32,
  rate: u32,
  course: Course,
  born: Int,
  life: Int,
  frame: Int,
  offset: Int,
) {
  require follows(base, rate, course, born),
    course.stays_within(1 << 30, life),
    0 <= born <= frame < born + life,
    offset.abs() <= 8 * max_side

  spec position = own_part(base, rate, frame) +% shared_part(course.pull, frame, offset)
  spec pixel = course.pixel(frame - born) + offset
  claim if pixel >= 0 { position / unit == pixel } else { position >= 1 << 31 }

  sums_to_place(base, rate, course, born, frame, offset)
}

proof fn covers_its_spark(lanes: Lanes, sight: Sight, lane: Int, frame: Frame, x: Int, y: Int) {
  require sight.is_in_range(), sight.wanted.holds(x, y), 0 <= lane < lanes.vectors.size * lane_count

  spec (vector, k) = (lanes.vectors[lane / lane_count], lane % lane_count)
  spec number = lanes.batch.sparks.first + lane
  claim sight.stamp.covers(sight.stride, lanes.lane_place(sight, vector, k, frame), x, y)
    == puts_pixel(lanes.batch, number, sight.stamp, frame, sight.origin.x + x, sight.origin.y + y)

  prove lanes.draws(wrapped(frame) -% vector.born[k]) == lanes.batch.is_burning(number, frame)
  if lanes.batch.is_burning(number, frame) {
    fired_by = lanes.batch.swarm
    born = fired_by.birth(number)
    finds_pixel(
      vector.x.base[k],
      vector.x.rate[k],
      fired_by.course_x(number),
      born,
      lanes.end_age,
      frame,
      sight.right(),
    )
    finds_pixel(
      vector.y.base[k],
      vector.y.rate[k],
      fired_by.course_y(number),
      born,
      lanes.end_age,
      frame,
      sight.bottom(),
    )
  }
}

proof fn covers_the_sparks<n>(
  lanes: Lanes,
  sight: Sight,
  places: Places<n>,
  first: Frame,
  index: Int,
  x: Int,
  y: Int,
) {
  require sight.is_in_range(),
    sight.wanted.holds(x, y),
    0 <= index < n,
    first + index < swarm.max_count
  require lanes.has_placed(sight, places, first, lanes.vectors.size)

  spec (frame, field_x, field_y) = (first + index, sight.origin.x + x, sight.origin.y + y)
  spec is_covered = sight.stamp.any_covers(sight.stride, places.used, places.on_board[index], x, y)
  spec is_due = is_stamped(lanes.batch, sight.stamp, frame, field_x, field_y)
  claim is_covered == is_due

  prove every lane in 0..batch_size {
    if has_copy(places.used, lane)
        and sight.stamp.covers(sight.stride, places.on_board[index][lane], x, y) {
      is_due
    }
  } by {
    covers_its_spark(lanes, sight, lane, frame, x, y)
  }

  prove every number in lanes.batch.sparks.first..lanes.batch.sparks.end {
    if puts_pixel(lanes.batch, number, sight.stamp, frame, field_x, field_y) { is_covered }
  } by {
    covers_its_spark(lanes, sight, number - lanes.batch.sparks.first, frame, x, y)
  }
}
