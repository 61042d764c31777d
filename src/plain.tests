// A slow and obvious model of the game, written from README.md's words. It has no bitboards and no
// checkpoints, and it moves each spark one frame at a time.
import ./geometry { Point }
import ./samples { pixels_of, points_in }
import ./stage { Stage }

fn rounded(value: F64) -> Int { value.round().to_int() else panic("it's a small number") }

// Returns the pixels that sparks cover in each frame, on the field or off it.
pub fn lit_pixels(stage: Stage) -> List<Set<Point>> {
  var lit = List.filled(stage.frames, Set<Point>())
  for swarm in stage.swarms {
    sprite = pixels_of(swarm.sprite)
    for volley in 0..swarm.volleys {
      for index in 0..swarm.count {
        angle = (swarm.angle + volley * swarm.spin + index * swarm.fan).floor_mod(3_600_000)
        radians = (F64(angle) / 10_000.0).to_radians()
        var x = swarm.from.0 + volley * swarm.drift.0 + index * swarm.gap.0
        var y = swarm.from.1 + volley * swarm.drift.1 + index * swarm.gap.1
        var dx = rounded(F64(swarm.speed) * radians.cos())
        var dy = rounded(F64(swarm.speed) * radians.sin())
        born = swarm.at + volley * swarm.every
        for frame in born..min(born + swarm.life, stage.frames) {
          for part in sprite {
            pixel = Point { x: x.floor_div(10_000) + part.x, y: y.floor_div(10_000) + part.y }
            lit[frame].add(pixel)
          }

          (x, y, dx, dy) = (x + dx, y + dy, dx + swarm.pull.0, dy + swarm.pull.1)
        }
      }
    }
  }

  lit
}

// Returns the positions where the player is hit in each frame.
pub fn hit_positions(stage: Stage) -> List<Set<Point>> {
  player = pixels_of(stage.player)
  field = points_in(stage.field())
  lit_pixels(stage).map(lit => {
    Set.of(field.filter(at => player.any(part => lit.has(Point {
      x: at.x + part.x,
      y: at.y + part.y,
    }))))
  })
}
