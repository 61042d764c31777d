// A slow and obvious model of the game, written from README.md's words. It has no bitboards and no
// checkpoints, and it moves each spark one frame at a time.
import ./geometry { Area, Point }
import ./recording { Recording }
import ./respawns { Place }
import ./samples { pixels_of, points_in }
import ./stage { Stage }
import ./tiling { Tile }

fn rounded(value: F64) -> Int { value.round().to_int() else panic("it's a small number") }

// Returns the pixels that sparks cover in each frame, on the field or off it.
pub fn lit_pixels(stage: Stage) -> List<Set<Point>> {
  var lit = List.filled(stage.frames, Set<Point>())
  for swarm in stage.swarms {
    sprite = pixels_of(stage.sprites[swarm.sprite])
    for volley in 0..swarm.volleys {
      for index in 0..swarm.count {
        angle = (swarm.angle + volley * swarm.spin + index * swarm.fan).floor_mod(3_600_000)
        radians = (F64(angle) / 10_000.0).to_radians()
        var x = swarm.from.0 + volley * swarm.drift.0 + index * swarm.gap.0
        var y = swarm.from.1 + volley * swarm.drift.1 + index * swarm.gap.1
        var dx = rounded(F64(swarm.speed) * radians.cos())
        var dy = rounded(F64(swarm.speed) * radians.sin())
        born = swarm.at + volley * swarm.every
        for frame in born..min(born + swarm.life, stage.frames) {
          for part in sprite {
            pixel = Point { x: x.floor_div(10_000) + part.x, y: y.floor_div(10_000) + part.y }
            lit[frame].add(pixel)
          }

          (x, y, dx, dy) = (x + dx, y + dy, dx + swarm.pull.0, dy + swarm.pull.1)
        }
      }
    }
  }

  lit
}

// Returns the positions where the player is hit in each frame.
pub fn hit_positions(stage: Stage) -> List<Set<Point>> {
  player = pixels_of(stage.player)
  field = points_in(stage.field())
  lit_pixels(stage).map(lit => {
    Set.of(field.filter(at => player.any(part => lit.has(Point {
      x: at.x + part.x,
      y: at.y + part.y,
    }))))
  })
}

// Returns each position that one input can lead to.
pub fn neighbors(stage: Stage, from: Point) -> List<Point> {
  var found: List<Point> = [from]
  for speed in stage.speeds {
    for dx in -1..=1 {
      for dy in -1..=1 {
        step = if dx != 0 and dy != 0 { speed.diagonal } else { speed.straight }
        found.push(Point {
          x: min(max(from.x + dx * step, 0), stage.width - 1),
          y: min(max(from.y + dy * step, 0), stage.height - 1),
        })
      }
    }
  }

  found
}

// Returns the positions in each frame from which the player can survive to the end.
pub fn safe_positions(stage: Stage) -> List<Set<Point>> {
  hit = hit_positions(stage)
  var safe = List.filled(stage.frames, Set<Point>())
  for frame in reverse 0..stage.frames {
    for at in points_in(stage.field()) {
      can_go_on =
        frame == stage.frames - 1 or neighbors(stage, at).any(next => safe[frame + 1].has(next))
      if can_go_on and not hit[frame].has(at) { safe[frame].add(at) }
    }
  }

  safe
}

// Plays every sequence of inputs forward from `starts`. Returns where the players who haven't been
// hit are, in frame `first` and each one after it.
pub fn survivors(
  stage: Stage,
  hit: [Set<Point>],
  first: Int,
  starts: [Point],
) -> List<List<Point>> {
  var history = List<List<Point>>(), players = Set.of(starts)
  for frame in first..stage.frames {
    alive = players.keys().filter(at => not hit[frame].has(at))
    players = Set.of(alive.flat_map(at => neighbors(stage, at)))
    history.push(alive)
  }

  history
}

// Returns the first frame in which a recording's player is hit.
pub fn frame_of_first_hit(stage: Stage, recording: Recording) -> Int? {
  var at = recording.start
  for frame, hit in hit_positions(stage) {
    if hit.has(at) { return frame }
    if recording.inputs.get(frame) is some(:push(direction, step)) {
      if direction.word.contains("left") { at.x = max(at.x - step, 0) }
      if direction.word.contains("right") { at.x = min(at.x + step, stage.width - 1) }
      if direction.word.contains("up") { at.y = max(at.y - step, 0) }
      if direction.word.contains("down") { at.y = min(at.y + step, stage.height - 1) }
    }
  }

  none
}

// Lists each tile whose middle is on the field, with that middle, in reading order.
pub fn tiles_in(field: Area, size: Int) -> List<(Tile, Point)> {
  var found = List<(Tile, Point)>()
  for row in 0..field.height().ceil_div(size) {
    for column in 0..field.width().ceil_div(size) {
      middle = Point { x: column * size + size / 2, y: row * size + size / 2 }
      if field.has(middle) { found.push((Tile { column, row }, middle)) }
    }
  }

  found
}

// Moves a place to respawn to the nearest tile's middle where a player can keep still.
pub fn move_to_tile(place: Place?, field: Area, size: Int, is_calm: fn(Point) -> Bool) -> Place? {
  from = try place?.position
  usable = tiles_in(field, size).filter(((_, middle)) => is_calm(middle))
  (tile, at) = try usable.min_by(((each, middle)) => {
    ((middle.x - from.x).pow(2) + (middle.y - from.y).pow(2), each.row, each.column)
  })

  var clearance = 16
  for other in points_in(field) {
    if not is_calm(other) {
      clearance = min(clearance, max((other.x - at.x).abs(), (other.y - at.y).abs()) - 1)
    }
  }

  Place { position: at, clearance, tile }
}
