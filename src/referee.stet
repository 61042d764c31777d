// Replays a recording pixel by pixel. It uses no bitboards, so that it can catch the solver out.
import ./geometry { Area, Point }
import ./joystick { moved }
import ./recording { Recording }
import ./shape { Shape }
import ./stage { Stage }
import ./swarm { Spark, Swarm, never_returns }

// `swarm` is an index into the stage's swarms.
pub data Hit { frame: Int, position: Point, swarm: Int }

// Returns whether this text is a whole, legal recording of the stage that's never hit.
pub fn gets_through(stage: Stage, text: Str) -> Bool {
  recording = Recording.parse(text, stage) catch _ { return false }
  first_hit(stage, recording) is none
}

// Returns the earliest hit, or none if the recording gets through.
pub fn first_hit(stage: Stage, recording: Recording) -> Hit? {
  require recording.inputs.size == stage.frames - 1, stage.field().has(recording.start)

  var path: List<Point> = [recording.start]
  for frame, input in recording.inputs { path.push(moved(stage.field(), path[frame], input)) }

  var earliest: Hit? = none
  for index, swarm in stage.swarms {
    swarm.each_spark(0, stage.frames, spark => {
      end = earliest?.frame else stage.frames
      if frame_of_hit(stage, swarm, spark, path[..end]) is some(frame) {
        earliest = Hit { frame, position: path[frame], swarm: index }
      }
    })
  }

  earliest
}

// Follows one spark for as long as it could touch a player anywhere on the field.
fn frame_of_hit(stage: Stage, swarm: Swarm, spark: Spark, path: [Point]) -> Int? {
  require path.size <= stage.frames, swarm.sprite < stage.sprites.size

  // As a guard, this would walk the whole path for each spark.
  proved require every position in path { stage.field().has(position) }
  claim if result is some(frame) { is_hit(stage, swarm, spark, path, frame) }
  claim every frame in 0..(result else path.size) { not is_hit(stage, swarm, spark, path, frame) }

  sprite = stage.sprites[swarm.sprite]
  near = contact_area(stage.player, sprite)
  range = Area { ..near, right: near.right + stage.width, bottom: near.bottom + stage.height }
  for age in 0..min(swarm.life, path.size - spark.born) {
    invariant every frame in 0..spark.born + age { not is_hit(stage, swarm, spark, path, frame) }

    if spark.has_left(age, range) {
      prove every frame in spark.born + age..path.size {
        not is_hit(stage, swarm, spark, path, frame)
      } by {
        never_returns(spark, age, frame - spark.born, range)
      }

      break
    }

    offset = spark.position(age).minus(path[spark.born + age])
    if near.has(offset) and overlaps(stage.player, sprite, offset) { return spark.born + age }
  }

  none
}

// Returns the offsets from the player to a spark at which their bounding boxes overlap.
fn contact_area(player: Shape, sprite: Shape) -> Area {
  Area {
    left: player.area.left - sprite.area.right,
    top: player.area.top - sprite.area.bottom,
    right: player.area.right - sprite.area.left,
    bottom: player.area.bottom - sprite.area.top,
  }
}

// Returns whether the shapes share a pixel, when the sprite's anchor is `offset` from the player's.
fn overlaps(player: Shape, sprite: Shape, offset: Point) -> Bool {
  claim result == touches(player, sprite, offset)

  for y in player.area.top..player.area.bottom + 1 {
    for x in player.area.left..player.area.right + 1 {
      pixel = Point { x, y }
      if player.covers(pixel) and sprite.covers(pixel.minus(offset)) { return true }
    }
  }

  false
}

// The rule of the game: a spark hits if it's burning, and shares a pixel with the player.
spec fn is_hit(stage: Stage, swarm: Swarm, spark: Spark, path: [Point], frame: Int) -> Bool {
  age = frame - spark.born
  0 <= age < swarm.life
    and frame < path.size
    and swarm.sprite < stage.sprites.size
    and touches(stage.player, stage.sprites[swarm.sprite], spark.position(age).minus(path[frame]))
}

spec fn touches(player: Shape, sprite: Shape, offset: Point) -> Bool {
  any pixel: Point { player.covers(pixel) and sprite.covers(pixel.minus(offset)) }
}
