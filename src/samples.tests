// Random inputs that several modules' tests share.
import random { Rng }
import ./board { Board }
import ./geometry { Area, Point }
import ./heading
import ./joystick { Speed }
import ./recording { Recording }
import ./shape { Shape }
import ./stage { Stage }
import ./stage_text { dot_sprite, opening }
import ./sweep { Plan }
import ./swarm { Swarm, unit }

// Lists an area's points in reading order.
pub fn points_in(area: Area) -> List<Point> {
  var points = List<Point>()
  for y in area.top..=area.bottom {
    for x in area.left..=area.right { points.push(Point { x, y }) }
  }

  points
}

pub fn points_of(board: Board) -> List<Point> {
  points_in(board.area()).filter(point => board.has(point))
}

// Lists a stage's starting spots in reading order, each once.
pub fn starts_of(stage: Stage) -> List<Point> {
  points_in(stage.field()).filter(point => stage.starts.any(area => area.has(point)))
}

// Half of the widths end on or beside the boundary between two words.
pub fn random_width(edit rng: Rng) -> Int {
  if rng.chance(0.5) { 32 * rng.between(1, 4) + rng.between(-1, 2) } else { rng.between(1, 140) }
}

pub fn random_board(edit rng: Rng, width: Int, height: Int) -> Board {
  density = [0.003, 0.03, 0.3, 0.95][rng.below(4)]
  var board = Board.new(width, height)
  for point in points_in(board.area()) {
    if rng.chance(density) { board.add(point) }
  }

  board
}

// Most steps are as small as a real game's, and some are larger than a small field.
pub fn random_speeds(edit rng: Rng) -> List<Speed> {
  var speeds = List<Speed>()
  for _ in 0..rng.between(1, 2) {
    longest = if rng.chance(0.2) { joystick.max_step } else { 3 }
    speeds.push(Speed { straight: rng.between(1, longest), diagonal: rng.between(0, longest) })
  }

  speeds
}

// A few are wider than a word. The anchor can be anywhere, and needn't be solid.
pub fn random_drawing(edit rng: Rng) -> List<Text> {
  width = if rng.chance(0.1) { rng.between(60, 70) } else { rng.between(1, 4) }
  height = if width > 4 { 1 } else { rng.between(1, 3) }
  var symbols = List.filled(width * height, ".")
  for edit symbol in symbols {
    if rng.chance(if width > 4 { 0.05 } else { 0.5 }) { symbol = "#" }
  }

  symbols[rng.below(symbols.size)] = "#"
  anchor = rng.below(symbols.size)
  symbols[anchor] = if symbols[anchor] == "#" { "@" } else { "+" }
  List.filled_by(height, y => symbols[y * width..(y + 1) * width].join(""))
}

pub fn random_shape(edit rng: Rng) -> Shape {
  rows = random_drawing(edit rng)
  Shape.parse(rows.map(row => row[..])) catch problem { panic("{problem.message}") }
}

// Lists a shape's solid pixels, measured from its anchor.
pub fn pixels_of(shape: Shape) -> List<Point> {
  points_in(shape.area).filter(offset => shape.covers(offset))
}

// Each part is from -pixels to pixels, and is often 0.
fn random_vector(edit rng: Rng, pixels: Int) -> (Int, Int) {
  x = if rng.chance(0.4) { 0 } else { rng.between(-pixels * unit, pixels * unit) }
  y = if rng.chance(0.4) { 0 } else { rng.between(-pixels * unit, pixels * unit) }
  (x, y)
}

fn random_swarm(edit rng: Rng, sprite: Size, width: Int, height: Int, frames: Int) -> Swarm {
  Swarm {
    sprite,
    from: (rng.between(-3 * unit, (width + 3) * unit), rng.between(-2 * unit, (height + 2) * unit)),
    at: rng.between(0, frames),
    angle: if rng.chance(0.5) { 90 * unit * rng.below(4) } else { rng.below(360 * unit) },
    speed: rng.between(-unit, 3 * unit),
    pull: if rng.chance(0.3) { random_vector(edit rng, 1) } else { (0, 0) },
    life: if rng.chance(0.5) { rng.between(1, 6) } else { swarm.max_count },
    count: rng.between(1, 12),
    gap: random_vector(edit rng, 3),
    fan: if rng.chance(0.5) { 0 } else { rng.below(90 * unit) },
    volleys: rng.between(1, 4),
    every: rng.between(1, 4),
    drift: random_vector(edit rng, 3),
    spin: if rng.chance(0.5) { 0 } else { rng.between(-90 * unit, 90 * unit) },
  }
}

// A solid block that flashes for one frame, so that those deep inside it can't get out in time.
fn random_trap(
  edit rng: Rng,
  edit sprites: List<Shape>,
  width: Int,
  height: Int,
  frames: Int,
) -> Swarm {
  row = "#".repeat(rng.between(width.ceil_div(2), width))
  first_row = "@{row[1..]}"
  var rows = List.filled(rng.between(height.ceil_div(2), height), row[..])
  rows[0] = first_row
  sprites.push(Shape.parse(rows) catch problem { panic("{problem.message}") })
  Swarm {
    sprite: sprites.size - 1,
    from: (rng.between(0, width - row.size) * unit, rng.between(0, height - rows.size) * unit),
    at: rng.below(frames),
    life: 1,
  }
}

// Half of the fields are cramped, so that players get trapped, and half are wider than a word.
pub fn random_stage(edit rng: Rng) -> Stage {
  is_wide = rng.chance(0.5)
  width = if is_wide { random_width(edit rng) } else { rng.between(1, 10) }
  height = rng.between(1, if is_wide { 3 } else { 10 })
  frames = rng.between(1, 14)
  var starts = List<Area>(), swarms = List<Swarm>()
  for _ in 0..rng.between(1, 2) {
    (left, top) = (rng.below(width), rng.below(height))
    starts.push(Area {
      left,
      top,
      right: rng.between(left, width - 1),
      bottom: rng.between(top, height - 1),
    })
  }

  var sprites = List<Shape>()
  for _ in 0..rng.between(1, 4) {
    if sprites.is_empty() or rng.chance(0.8) { sprites.push(random_shape(edit rng)) }
    swarms.push(random_swarm(edit rng, sprites.size - 1, width, height, frames))
  }

  if rng.chance(0.6) {
    swarms.push(random_trap(edit rng, edit sprites, width, height, frames))
  }

  speeds = random_speeds(edit rng)
  Stage { width, height, frames, speeds, starts, player: random_shape(edit rng), sprites, swarms }
}

// A cramped stage that's many stints long, in which small blocks flash.
fn random_corridor(edit rng: Rng) -> Stage {
  (width, height, frames) = (rng.between(6, 14), rng.between(1, 2), rng.between(30, 160))
  (speed, start) = ("1 diagonal {rng.below(3)}", "0,0 to {rng.below(width)},0")
  var text = opening(width, height, frames, start, joystick: speed) + dot_sprite
  for _ in 0..frames / 10 {
    text.add("swarm dot\n from {rng.below(width)},{rng.below(height)} at {rng.below(frames)}\n")
    text.add(" life {rng.between(1, 9)} count {rng.between(1, 6)} gap 1,0\n")
  }

  Stage.parse(text) catch mistake { panic("{mistake.message}") }
}

// Most holds are a small part of the stage, and some are longer than all of it.
pub fn random_held_stage(edit rng: Rng) -> Stage {
  stage = if rng.chance(0.3) { random_corridor(edit rng) } else { random_stage(edit rng) }
  Stage { ..stage, hold: rng.between(2, if rng.chance(0.1) { 30 } else { 4 }) }
}

pub fn random_recording(edit rng: Rng, stage: Stage) -> Recording {
  legal = joystick.legal_inputs(stage.speeds)
  var recording = Recording { start: stage.starts[0].corner(), inputs: [] }, input = legal[0]
  for _ in 1..stage.frames {
    if rng.chance(0.5) { input = legal[rng.below(legal.size)] }
    recording.inputs.push(input)
  }

  recording
}

// A stage that's too large for the plain model. It has hundreds of frames, blocks that are several
// patches across, and swarms with more sparks than a batch holds.
pub fn random_game(edit rng: Rng) -> Stage {
  (width, height, frames) = (rng.between(20, 150), rng.between(10, 70), rng.between(1, 200))
  var sprites = List<Shape>(), swarms = List<Swarm>()
  for _ in 0..rng.between(1, 5) {
    if rng.chance(0.3) {
      swarms.push(Swarm {
        ..random_trap(edit rng, edit sprites, width, height, frames),
        life: rng.between(1, 40),
        speed: rng.between(-unit, unit),
      })
    } else {
      sprites.push(random_shape(edit rng))
      swarm = random_swarm(edit rng, sprites.size - 1, width, height, frames)
      swarms.push(Swarm { ..swarm, volleys: rng.between(1, 12), every: rng.between(1, 12) })
    }
  }

  // In some, bars fill the field from the top down, and leave no way through if they have time.
  if rng.chance(0.2) {
    sprites.push(Shape.parse(["@" + "#".repeat(width)]) catch problem {
      panic("{problem.message}")
    })

    swarms.push(Swarm {
      sprite: sprites.size - 1,
      at: rng.below(frames),
      life: height,
      volleys: height,
      drift: (0, unit),
    })
  }

  start = Area.of_size(rng.between(1, width), rng.between(1, height))
  var speeds = random_speeds(edit rng)
  if rng.chance(0.6) { speeds[0] = Speed { straight: 1, diagonal: 1 } }
  Stage {
    width,
    height,
    frames,
    speeds,
    starts: [start],
    player: random_shape(edit rng),
    sprites,
    swarms,
  }
}

// A long stage whose sparks spend most of their lives far off the field, on any side of it.
pub fn random_distant_stage(edit rng: Rng) -> Stage {
  stage = Stage { ..random_stage(edit rng), frames: rng.between(300, 1200) }
  Stage { ..stage, swarms: List.filled_by(2, _ => random_distant_swarm(edit rng, stage)) }
}

// Its first spark is on the field at a late age. The others queue up behind that one, or fan out.
fn random_distant_swarm(edit rng: Rng, stage: Stage) -> Swarm {
  age = rng.between(100, stage.frames - 1)
  angle = if rng.chance(0.5) { 90 * unit * rng.below(4) } else { rng.below(360 * unit) }
  is_thrown = rng.chance(0.4)
  speed = rng.between(unit / 2, if is_thrown and rng.chance(0.5) { 400 * unit } else { 4 * unit })
  (dx, dy) = heading.velocity(speed, angle)
  pull = if is_thrown {
    (-2 * dx / (age - 1), -2 * dy / (age - 1))
  } else {
    (rng.between(-30, 30) * rng.below(2), rng.between(-30, 30) * rng.below(2))
  }

  pulled = age * (age - 1) / 2
  delays = if is_thrown { [0, 0, 1, -1, 20] } else { [0, 3, -3, 300, 2000] }
  (spark_delay, volley_delay) = (delays[rng.below(5)], delays[rng.below(5)])
  count = [1, 3, 70, 150][rng.below(4)]
  Swarm {
    sprite: 0,
    from: (
      rng.below(stage.width * unit) - dx * age - pull.0 * pulled,
      rng.below(stage.height * unit) - dy * age - pull.1 * pulled,
    ),
    at: rng.below(stage.frames - age),
    angle,
    speed,
    pull,
    life: if rng.chance(0.3) { age + rng.below(3) } else { swarm.max_count },
    count,
    gap: (-dx * spark_delay, -dy * spark_delay),
    fan: [0, 0, 7, 90 * unit][rng.below(4)],
    volleys: rng.between(1, 200 / count),
    every: rng.between(1, 9),
    drift: (-dx * volley_delay, -dy * volley_delay),
    spin: [0, 0, 7][rng.below(3)],
  }
}

// Its seams are close together, and its budget is often too small for any bookmark.
pub fn random_plan(edit rng: Rng) -> Plan {
  Plan {
    interval: rng.between(1, 16),
    stretch_count: rng.between(1, 9),
    budget: [0, 500, 1 << 20][rng.below(3)],
  }
}
