// Scripted sparks. A spark's place is a formula of its age, so any frame can be drawn without
// playing the ones before it, which is what working backward needs.
import ./geometry { Area, Point }
import ./heading { full_turn }
import ./span { Span }

// Distances and angles are fixed-point numbers, in ten-thousandths of a pixel or a degree. So a
// speed of 0.1 covers exactly one pixel in ten frames.
pub const unit = 10_000

// These limits keep every position within 64 bits.
pub const max_count = 1_000_000
pub const max_amount = 10_000
pub const max_pull = 100

// How many frames a search along a spark's path covers with one test.
const first_stride = 64
const least_stride = 4

pub type Count = Int where 1 <= it <= max_count
pub type Frame = Int where 0 <= it < max_count
pub type Amount = Int where -max_amount * unit <= it <= max_amount * unit
pub type Pull = Int where -max_pull * unit <= it <= max_pull * unit

// A swarm fires volleys, and each volley has `count` sparks. 0 degrees is right, and 90 is down.
pub data Swarm {
  sprite: Size,                     // an index into the stage's sprites
  from: (Amount, Amount) = (0, 0),  // where the first spark starts
  at: Frame = 0,                    // when it starts
  angle: Amount = 0,
  speed: Amount = 0,
  pull: (Pull, Pull) = (0, 0),  // added to a spark's velocity after each frame
  life: Count = max_count,      // how many frames a spark lasts

  count: Count = 1,
  gap: (Amount, Amount) = (0, 0),  // added to the start, for each spark of a volley
  fan: Amount = 0,                 // added to the angle, for each spark of a volley

  volleys: Count = 1,
  every: Count = 1,                  // frames from one volley to the next
  drift: (Amount, Amount) = (0, 0),  // added to the start, for each volley
  spin: Amount = 0,                  // added to the angle, for each volley
}

type Distance = Int where -(1 << 50) <= it <= 1 << 50

// A spark's motion along one axis.
pub data Track { start: Distance, velocity: Amount, pull: Pull }

pub data Spark { born: Frame, x: Track, y: Track }

// A track, with no limit on its numbers.
pub spec data Course { start: Int, velocity: Int, pull: Int }

pub spec fn Course.place(self, age: Int) -> Int {
  @start + @velocity * age + @pull * (age * (age - 1) / 2)
}

pub spec fn Course.pixel(self, age: Int) -> Int {
  opaque
  @place(age).floor_div(unit)
}

// What a swarm's settings mean. Its sparks are numbered from 0, in the order that they're fired.
pub spec fn Swarm.size(self) -> Int {
  opaque

  claim 1 <= result <= max_count * max_count

  @volleys * @count
}

pub spec fn Swarm.birth(self, number: Int) -> Int {
  opaque

  claim if number >= 0 { result >= 0 }

  @at + number / @count * @every
}

pub spec fn Swarm.course_x(self, number: Int) -> Course {
  opaque
  start = @from.0 + number / @count * @drift.0 + number % @count * @gap.0
  Course { start, velocity: @first_velocity(number).0, pull: @pull.0 }
}

pub spec fn Swarm.course_y(self, number: Int) -> Course {
  opaque
  start = @from.1 + number / @count * @drift.1 + number % @count * @gap.1
  Course { start, velocity: @first_velocity(number).1, pull: @pull.1 }
}

// `velocity` always returns, but a proof doesn't know that a sine is at most 1.
spec fn Swarm.first_velocity(self, number: Int) -> (Int, Int) {
  angle = (@angle + number / @count * @spin + number % @count * @fan).floor_mod(full_turn)
  if heading.velocity(@speed, angle) returns _ { heading.velocity(@speed, angle) } else { (0, 0) }
}

pub spec fn Track.course(self) -> Course {
  Course { start: @start, velocity: @velocity, pull: @pull }
}

// Whether this is the swarm's spark with that number.
pub spec fn Swarm.fires(self, number: Int, spark: Spark) -> Bool {
  spark.born == @birth(number)
    and spark.x.course() == @course_x(number)
    and spark.y.course() == @course_y(number)
}

// Returns the number of the first spark that isn't fired before the frame.
pub fn Swarm.fired_before(self, frame: Int) -> Int {
  claim 0 <= result <= @size()
  claim every number in 0..@size() { (number < result) == (@birth(number) < frame) }

  (frame - @at).ceil_div(@every).clamp(0, @volleys) * @count
}

// Returns the frame in which a spark is fired, which may be after the stage has ended.
inline fn Swarm.born(self, number: Int) -> Int {
  claim result == @birth(number)

  @at + number / @count * @every
}

// Returns the frames from when the first of these sparks reaches these ages, until the last has
// passed them.
pub inline fn Swarm.frames_of(self, sparks: Span, ages: Span) -> Span {
  Span { first: @born(sparks.first) + ages.first, end: @born(sparks.end - 1) + ages.end }
}

// Returns the sparks that have one of these ages in one of these frames.
pub fn Swarm.sparks_during(self, frames: Span, ages: Span) -> Span {
  Span {
    first: @fired_before(frames.first - ages.end + 1),
    end: @fired_before(frames.end - ages.first),
  }
}

// Calls `visit` with each spark that's fired from frame `first` up to `end`, and its number.
pub inline fn Swarm.each_spark(self, first: Int, end: Int, visit: fn(Int, Spark)) {
  require end <= max_count

  @each_numbered(@fired_before(first), @fired_before(end), visit)
}

// Calls `visit` with each spark that's numbered from `first` up to `end`, and its number.
pub inline fn Swarm.each_numbered(self, first: Int, end: Int, visit: fn(Int, Spark)) {
  require first >= 0

  var volley = first / @count, index = first % @count
  for number in first..end {
    invariant volley == number / @count and index == number % @count

    visit(number, @spark(volley, index))
    index += 1
    if index == @count { (volley, index) = (volley + 1, 0) }
  }
}

// Returns a distance from 0,0 that no spark passes along either axis, up to this age.
pub fn Swarm.farthest_place(self, age: Int) -> Int {
  claim result == @farthest(age)

  longer(@from)
    + (@count - 1) * longer(@gap)
    + (@volleys - 1) * longer(@drift)
    + @speed.abs() * age
    + longer(@pull) * age * age / 2
}

fn longer(vector: (Int, Int)) -> Int { max(vector.0.abs(), vector.1.abs()) }

inline fn Swarm.spark(self, volley: Int, index: Int) -> Spark {
  claim every number: Int {
    if volley == number / @count and index == number % @count { @fires(number, result) }
  }

  angle = (@angle + volley * @spin + index * @fan).floor_mod(full_turn)
  (dx, dy) = heading.velocity(@speed, angle)
  Spark {
    born: @at + volley * @every,
    x: Track { start: @from.0 + volley * @drift.0 + index * @gap.0, velocity: dx, pull: @pull.0 },
    y: Track { start: @from.1 + volley * @drift.1 + index * @gap.1, velocity: dy, pull: @pull.1 },
  }
}

inline fn Track.place(self, age: Frame) -> Int {
  claim result == place(self, age)

  @start + @velocity * age + @pull * ((age * (age - 1)) >> 1)
}

inline fn Track.pixel(self, age: Frame) -> Int {
  claim result == place(self, age).floor_div(unit)

  @place(age).floor_div(unit)
}

// Returns false only if the pixel is outside `low..=high` for `length` frames from this age.
inline fn Track.may_enter(self, age: Frame, length: Count, low: Int, high: Int) -> Bool {
  by_velocity = (@velocity + @pull * age) * length
  by_pull = @pull * length * length
  least = @place(age) + min(by_velocity, 0) + min(by_pull, 0)
  most = @place(age) + max(by_velocity, 0) + max(by_pull, 0)
  (least < (high + 1) * unit) & (most >= low * unit)
}

// Returns the pixel that the spark's anchor is on.
pub inline fn Spark.position(self, age: Frame) -> Point {
  claim result.x == @x.course().pixel(age)
  claim result.y == @y.course().pixel(age)

  Point { x: @x.pixel(age), y: @y.pixel(age) }
}

// Returns false only if the spark is outside the area for `length` frames from this age.
pub inline fn Spark.may_enter(self, age: Frame, length: Count, area: Area) -> Bool {
  @x.may_enter(age, length, area.left, area.right)
    & @y.may_enter(age, length, area.top, area.bottom)
}

// Returns the next age, from `first` up to `end`, at which the spark may be in the area or within
// `slack` frames of it. It takes longer strides the farther off the spark is.
pub inline fn Spark.next_near(self, first: Size, end: Int, area: Area, slack: Count = 1) -> Int? {
  require end <= max_count
  claim if result is some(age) { first <= age < end }

  // The rasterizer and the referee both skip these ages, so neither could catch a mistake here.
  claim every age in first..(result else end) { not @is_in(area, age) }

  var age = first, stride = first_stride
  while age < end and @may_enter(age, end - age, area) {
    invariant first <= age and every earlier in first..age { not @is_in(area, earlier) }

    var length = min(stride, end - age)
    while @may_enter(age, length, area) {
      if length <= slack { return age }
      length /= 2
    }

    proof stays_outside(self, age, length, area)
    (age, stride) = (age + length, 2 * length)
  }

  proof if age < end { stays_outside(self, age, end - age, area) }
  none
}

// Like `next_near`, and also finds about how long the spark stays. It may come back after that.
pub inline fn Spark.next_stay(self, first: Size, end: Int, area: Area) -> Span? {
  claim if result is some(stay) { stay.is_within(first, end) }
  claim every age in first..(result?.first else end) { not @is_in(area, age) }

  arrival = try @next_near(first, end, area, least_stride)
  var age = arrival + least_stride
  while age < end and area.has(@position(age)) { age += least_stride + (age - arrival) / 16 }
  Span { first: arrival, end: min(age, end) }
}

pub spec fn Spark.is_in(self, area: Area, age: Int) -> Bool {
  area.holds(@x.course().pixel(age), @y.course().pixel(age))
}

pub proof fn stays_outside(spark: Spark, age: Frame, length: Count, area: Area) {
  require age + length <= max_count, not spark.may_enter(age, length, area)
  claim every later in age..age + length { not spark.is_in(area, later) } by {
    moves_at_most(spark.x, age, length, later)
    moves_at_most(spark.y, age, length, later)
  }
}

proof fn moves_at_most(track: Track, age: Frame, length: Count, later: Frame) {
  require age <= later < age + length
  claim min((track.velocity + track.pull * age) * length, 0) + min(track.pull * length * length, 0)
    <= place(track, later) - place(track, age)
    <= max((track.velocity + track.pull * age) * length, 0) + max(track.pull * length * length, 0)

  elapsed = later - age
  velocity = track.velocity + track.pull * age
  pulled = elapsed * (elapsed - 1) / 2
  prove later * (later - 1) / 2 == age * (age - 1) / 2 + age * elapsed + pulled
  prove 0 <= pulled <= length * length

  // The distance moved has a part from the velocity and a part from the pull, and each is bounded.
  prove place(track, later) - place(track, age) == velocity * elapsed + track.pull * pulled
  scales(velocity, elapsed, length)
  scales(track.pull, pulled, length * length)  // The same goes for the pull.
}

proof fn scales(rate: Int, part: Int, whole: Int) {
  require 0 <= part <= whole
  claim min(rate * whole, 0) <= rate * part <= max(rate * whole, 0)
}

spec fn place(track: Track, age: Int) -> Int { track.course().place(age) }

// The formula agrees with moving a frame at a time.
pub proof fn moves_by_its_velocity(track: Track, age: Frame) {
  claim place(track, age + 1) == place(track, age) + track.velocity + track.pull * age
}

pub proof fn born_in_order(swarm: Swarm, earlier: Int, later: Int) {
  about swarm.birth(earlier), swarm.birth(later)
  claim if 0 <= earlier <= later { swarm.birth(earlier) <= swarm.birth(later) }
}

// This is `farthest_place`, with no limit on its numbers.
pub spec fn Swarm.farthest(self, age: Int) -> Int {
  opaque
  start = longer(@from) + (@count - 1) * longer(@gap) + (@volleys - 1) * longer(@drift)
  start + @speed.abs() * age + longer(@pull) * age * age / 2
}

pub spec fn Course.stays_within(self, limit: Int, life: Int) -> Bool {
  opaque
  every age in 0..life { -limit < @place(age) < limit }
}

pub proof fn stays_bounded(swarm: Swarm, number: Int, life: Int, limit: Int) {
  spec (x, y) = (swarm.course_x(number), swarm.course_y(number))

  require 0 <= number < swarm.size(), swarm.farthest(life) < limit
  require x.velocity.abs() <= swarm.speed.abs(), y.velocity.abs() <= swarm.speed.abs()

  claim x.stays_within(limit, life) and y.stays_within(limit, life)

  (volley, index) = (number / swarm.count, number % swarm.count)
  product_at_most(volley, swarm.drift.0, swarm.volleys - 1, longer(swarm.drift))
  product_at_most(volley, swarm.drift.1, swarm.volleys - 1, longer(swarm.drift))
  product_at_most(index, swarm.gap.0, swarm.count - 1, longer(swarm.gap))
  product_at_most(index, swarm.gap.1, swarm.count - 1, longer(swarm.gap))
  course_stays_bounded(x, swarm.speed.abs(), longer(swarm.pull), life, limit)
  course_stays_bounded(y, swarm.speed.abs(), longer(swarm.pull), life, limit)
}

proof fn course_stays_bounded(course: Course, speed: Int, pull: Int, life: Int, limit: Int) {
  require course.velocity.abs() <= speed, course.pull.abs() <= pull
  require course.start.abs() + speed * life + pull * life * life / 2 < limit
  claim course.stays_within(limit, life)

  prove every age in 0..life { -limit < course.place(age) < limit } by {
    pulled = age * (age - 1) / 2
    product_at_most(2 * pulled, course.pull, life * life, pull)
  }
}

proof fn product_at_most(count: Int, amount: Int, most_count: Int, most_amount: Int) {
  require 0 <= count <= most_count, amount.abs() <= most_amount
  claim (count * amount).abs() <= most_count * most_amount
}
