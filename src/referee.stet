// Replays a recording pixel by pixel. It uses no bitboards, so that it can catch the solver out.
import parallel
import ./geometry { Area, Point }
import ./joystick { is_legal }
import ./recording { Recording }
import ./rules { spark_hits, survives, swarm_hits, touches }
import ./shape { Shape }
import ./stage { Stage }
import ./swarm { Spark, Swarm, stays_outside }
import ./trail { Trail, run_length }

// `swarm` is an index into the stage's swarms.
pub data Hit { frame: Int, position: Point, swarm: Int }

// Returns whether this text is a whole, legal recording of the stage that's never hit.
pub fn gets_through(stage: Stage, text: Str) -> Bool {
  claim if result { Recording.parse(text, stage).wins(stage) }

  recording = Recording.parse(text, stage) catch _ { return false }
  if first_hit(stage, recording) is not none { return false }

  proof survives_from(stage, recording, 0)
  true
}

// Returns the earliest hit, or none if the recording gets through.
pub fn first_hit(stage: Stage, recording: Recording) -> Hit? {
  require recording.inputs.size == stage.frames - 1, stage.field().has(recording.start)
  claim every frame in 0..(result?.frame else stage.frames) { not recording.is_hit(stage, frame) }
  claim if result is some(Hit { frame, position, swarm }) {
    0 <= frame < stage.frames
      and (position.x, position.y) == recording.position(stage, frame)
      and 0 <= swarm < stage.swarms.size
      and swarm_hits(stage, stage.swarms[swarm], frame, position.x, position.y)
  }

  trail = Trail.new(stage, recording)
  frames = parallel.map(stage.swarms, swarm => frame_of_swarms_hit(stage, swarm, trail))
  prove every frame in 0..stage.frames {
    if recording.is_hit(stage, frame) {
      any first in frames { (first else stage.frames) <= frame }
    }
  } by {
    unfold rules.is_hit(stage, frame, trail.at(frame).x, trail.at(frame).y)
  }

  index = try frames.find_min_by(frame => frame else stage.frames)
  frame = try frames[index]
  Hit { frame, position: trail.at(frame), swarm: index }
}

fn frame_of_swarms_hit(stage: Stage, swarm: Swarm, trail: Trail) -> Int? {
  require trail.size() == stage.frames
  proved require every frame in 0..trail.size() { stage.field().has(trail.at(frame)) }
  claim if result is some(frame) {
    0 <= frame < trail.size()
      and swarm_hits(stage, swarm, frame, trail.at(frame).x, trail.at(frame).y)
  }

  claim every frame in 0..(result else trail.size()) {
    not swarm_hits(stage, swarm, frame, trail.at(frame).x, trail.at(frame).y)
  }

  var earliest: Int? = none
  swarm.each_spark(0, stage.frames, (number, spark) => {
    invariant every earlier in 0..number {
      every frame in 0..(earliest else trail.size()) {
        not spark_hits(stage, swarm, earlier, frame, trail.at(frame).x, trail.at(frame).y)
      }
    }

    prove every frame in 0..trail.size() {
      is_hit(stage, swarm, spark, trail, frame)
        == spark_hits(stage, swarm, number, frame, trail.at(frame).x, trail.at(frame).y)
    }

    earliest = frame_of_hit(stage, swarm, spark, trail, earliest else stage.frames) else earliest
  })

  earliest
}

// Follows one spark up to frame `end`, wherever it could touch a player who's on the field.
inline fn frame_of_hit(stage: Stage, swarm: Swarm, spark: Spark, trail: Trail, end: Int) -> Int? {
  require 0 <= end <= trail.size() <= stage.frames, swarm.sprite < stage.sprites.size

  // As a guard, this would walk the whole trail for each spark.
  proved require every frame in 0..trail.size() { stage.field().has(trail.at(frame)) }
  claim if result is some(frame) { frame < end and is_hit(stage, swarm, spark, trail, frame) }

  claim every frame in 0..(result else end) { not is_hit(stage, swarm, spark, trail, frame) }

  sprite = stage.sprites[swarm.sprite]
  near = contact_area(stage.player, sprite)
  range = Area { ..near, right: near.right + stage.width, bottom: near.bottom + stage.height }
  end_age = min(swarm.life, end - spark.born)
  var first = 0
  while first < end_age {
    // No frame that has been tested or skipped has a hit.
    invariant every frame in 0..spark.born + first { not is_hit(stage, swarm, spark, trail, frame) }

    if not range.has(spark.position(first)) {
      first = try spark.next_near(first, end_age, range, run_length)
    }

    run = (spark.born + first) / run_length
    last = min((run + 1) * run_length - spark.born, end_age)
    around_player = near.widened_by(trail.bounds(run))
    if spark.may_enter(first, last - first, around_player) {
      for age in first..last {
        invariant every frame in 0..spark.born + age {
          not is_hit(stage, swarm, spark, trail, frame)
        }

        offset = spark.position(age).minus(trail.at(spark.born + age))
        if near.has(offset) and overlaps(stage.player, sprite, offset) { return spark.born + age }
      }
    } else {
      proof stays_outside(spark, first, last - first, around_player)
    }

    first = last
  }

  none
}

// Returns the offsets from the player to a spark at which their bounding boxes overlap.
fn contact_area(player: Shape, sprite: Shape) -> Area {
  Area {
    left: player.area.left - sprite.area.right,
    top: player.area.top - sprite.area.bottom,
    right: player.area.right - sprite.area.left,
    bottom: player.area.bottom - sprite.area.top,
  }
}

// Returns whether the shapes share a pixel, when the sprite's anchor is `offset` from the player's.
fn overlaps(player: Shape, sprite: Shape, offset: Point) -> Bool {
  claim result == touches(player, sprite, offset.x, offset.y)

  // A margin can make the player far larger than the sprite, so this looks only where both are.
  left = max(player.area.left, sprite.area.left + offset.x)
  top = max(player.area.top, sprite.area.top + offset.y)
  right = min(player.area.right, sprite.area.right + offset.x)
  bottom = min(player.area.bottom, sprite.area.bottom + offset.y)
  for y in top..bottom + 1 {
    for x in left..right + 1 {
      invariant every column in player.area.left..x {
        not (player.is_solid(column, y) and sprite.is_solid(column - offset.x, y - offset.y))
      }

      pixel = Point { x, y }
      if player.covers(pixel) and sprite.covers(pixel.minus(offset)) { return true }
    }
  }

  false
}

// This is `spark_hits`, for a spark that has been made and a player on the trail.
spec fn is_hit(stage: Stage, swarm: Swarm, spark: Spark, trail: Trail, frame: Int) -> Bool {
  age = frame - spark.born
  0 <= age < swarm.life
    and frame < trail.size()
    and swarm.sprite < stage.sprites.size
    and touches(
      stage.player,
      stage.sprites[swarm.sprite],
      spark.x.course().pixel(age) - trail.at(frame).x,
      spark.y.course().pixel(age) - trail.at(frame).y,
    )
}

proof fn survives_from(stage: Stage, recording: Recording, frame: Int) {
  require 0 <= frame <= recording.inputs.size, recording.inputs.size == stage.frames - 1
  require stage.field().has(recording.start)
  require every input in recording.inputs { is_legal(stage.speeds, input) }
  require every each in 0..stage.frames { not recording.is_hit(stage, each) }
  decreases stage.frames - frame

  spec position = recording.position(stage, frame)
  claim survives(stage, frame, position.0, position.1, recording.inputs[frame..])

  if frame < recording.inputs.size { survives_from(stage, recording, frame + 1) }
}
