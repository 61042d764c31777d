// Replays a recording pixel by pixel. It uses no bitboards, so that it can catch the solver out.
import parallel
import ./geometry { Area, Point }
import ./recording { Recording }
import ./shape { Shape }
import ./stage { Stage }
import ./swarm { Spark, Swarm, never_returns, stays_outside }
import ./trail { Trail, run_length }

// `swarm` is an index into the stage's swarms.
pub data Hit { frame: Int, position: Point, swarm: Int }

// Returns whether this text is a whole, legal recording of the stage that's never hit.
pub fn gets_through(stage: Stage, text: Str) -> Bool {
  recording = Recording.parse(text, stage) catch _ { return false }
  first_hit(stage, recording) is none
}

// Returns the earliest hit, or none if the recording gets through.
pub fn first_hit(stage: Stage, recording: Recording) -> Hit? {
  require recording.inputs.size == stage.frames - 1, stage.field().has(recording.start)

  trail = Trail.new(stage, recording)
  frames = parallel.map(stage.swarms, swarm => frame_of_swarms_hit(stage, swarm, trail))
  index = try frames.find_min_by(frame => frame else stage.frames)
  frame = try frames[index]
  Hit { frame, position: trail.at(frame), swarm: index }
}

fn frame_of_swarms_hit(stage: Stage, swarm: Swarm, trail: Trail) -> Int? {
  proved require every frame in 0..trail.size() { stage.field().has(trail.at(frame)) }

  var earliest: Int? = none
  swarm.each_spark(0, stage.frames, spark => {
    earliest = frame_of_hit(stage, swarm, spark, trail, earliest else stage.frames) else earliest
  })

  earliest
}

// Follows one spark up to frame `end`, for as long as it could touch a player anywhere on the
// field.
inline fn frame_of_hit(stage: Stage, swarm: Swarm, spark: Spark, trail: Trail, end: Int) -> Int? {
  require 0 <= end <= trail.size() <= stage.frames, swarm.sprite < stage.sprites.size

  // As a guard, this would walk the whole trail for each spark.
  proved require every frame in 0..trail.size() { stage.field().has(trail.at(frame)) }
  claim if result is some(frame) { frame < end and is_hit(stage, swarm, spark, trail, frame) }

  claim every frame in 0..(result else end) { not is_hit(stage, swarm, spark, trail, frame) }

  sprite = stage.sprites[swarm.sprite]
  near = contact_area(stage.player, sprite)
  range = Area { ..near, right: near.right + stage.width, bottom: near.bottom + stage.height }
  end_age = min(swarm.life, end - spark.born)
  var first = 0
  while first < end_age and not spark.has_left(first, range) {
    invariant every frame in 0..spark.born + first { not is_hit(stage, swarm, spark, trail, frame) }

    run = (spark.born + first) / run_length
    last = min((run + 1) * run_length - spark.born, end_age)
    around_player = near.widened_by(trail.bounds(run))
    if spark.may_enter(first, last - first, around_player) {
      for age in first..last {
        invariant every frame in 0..spark.born + age {
          not is_hit(stage, swarm, spark, trail, frame)
        }

        offset = spark.position(age).minus(trail.at(spark.born + age))
        if near.has(offset) and overlaps(stage.player, sprite, offset) { return spark.born + age }
      }
    } else {
      prove every frame in spark.born + first..spark.born + last {
        not is_hit(stage, swarm, spark, trail, frame)
      } by {
        stays_outside(spark, first, last - first, frame - spark.born, around_player)
      }
    }

    first = last
  }

  if first < end_age {
    prove every frame in spark.born + first..end {
      not is_hit(stage, swarm, spark, trail, frame)
    } by {
      never_returns(spark, first, frame - spark.born, range)
    }
  }

  none
}

// Returns the offsets from the player to a spark at which their bounding boxes overlap.
fn contact_area(player: Shape, sprite: Shape) -> Area {
  Area {
    left: player.area.left - sprite.area.right,
    top: player.area.top - sprite.area.bottom,
    right: player.area.right - sprite.area.left,
    bottom: player.area.bottom - sprite.area.top,
  }
}

// Returns whether the shapes share a pixel, when the sprite's anchor is `offset` from the player's.
fn overlaps(player: Shape, sprite: Shape, offset: Point) -> Bool {
  claim result == touches(player, sprite, offset)

  for y in player.area.top..player.area.bottom + 1 {
    for x in player.area.left..player.area.right + 1 {
      pixel = Point { x, y }
      if player.covers(pixel) and sprite.covers(pixel.minus(offset)) { return true }
    }
  }

  false
}

// The rule of the game: a spark hits if it's burning, and shares a pixel with the player.
spec fn is_hit(stage: Stage, swarm: Swarm, spark: Spark, trail: Trail, frame: Int) -> Bool {
  age = frame - spark.born
  0 <= age < swarm.life
    and frame < trail.size()
    and swarm.sprite < stage.sprites.size
    and touches(
      stage.player,
      stage.sprites[swarm.sprite],
      spark.position(age).minus(trail.at(frame)),
    )
}

spec fn touches(player: Shape, sprite: Shape, offset: Point) -> Bool {
  any pixel: Point { player.covers(pixel) and sprite.covers(pixel.minus(offset)) }
}
