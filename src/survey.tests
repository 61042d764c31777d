import random
import ./hand { Hand }
import ./joystick { Input, Speed, legal_inputs, moved }
import ./motion { Motion }
import ./plain
import ./plain_boards
import ./plain_hold
import ./recording { Recording }
import ./respawns { Place }
import ./samples { points_of, random_game, random_held_stage, random_plan, random_stage, starts_of }
import ./stage_text { dot_sprite, opening }

const wanted = Wanted { squeeze_count: 5, respawn_every: 2, grace: 3 }

test "the unfair starts and the last player's frame match the plain model" (seed: u32) {
  var rng = random.new(seed)
  stage = random_stage(edit rng)
  survey = Survey.new(stage, wanted, random_plan(edit rng))
  safe = plain.safe_positions(stage)
  expect points_of(survey.unfair) == starts_of(stage).filter(start => not safe[0].has(start))

  history = plain.survivors(stage, plain.hit_positions(stage), 0, starts_of(stage))
  wipeout = if survey.outcome is :impossible(frame) { frame } else { none }
  expect wipeout == history.find_where(alive => alive.is_empty())
}

test "the plain model replays the recording without a hit" (seed: u32) {
  var rng = random.new(seed)
  stage = random_stage(edit rng)
  if Survey.new(stage, wanted, random_plan(edit rng)).outcome is :survivable(text) {
    expect plain.frame_of_first_hit(stage, Recording.parse(text, stage)) is none
  }
}

test "the distance between bookmarks changes nothing" (seed: u32) {
  var rng = random.new(seed)
  stage = random_stage(edit rng)
  single = Plan { interval: stage.frames, stretch_count: 1, budget: 0 }
  expect Survey.new(stage, wanted, random_plan(edit rng)) == Survey.new(stage, wanted, single)
}

test "under a hold, the unfair starts and the outcome match the plain model" (seed: u32) {
  var rng = random.new(seed)
  stage = random_held_stage(edit rng)
  survey = Survey.new(stage, wanted, random_plan(edit rng))
  safe = plain_hold.safe_positions(stage)
  expect points_of(survey.unfair) == starts_of(stage).filter(start => not safe[0].has(start))

  home = stage.home()
  fair = starts_of(stage).filter(start => safe[0].has(start))
  if fair.min_by(at => (at.x - home.x).pow(2) + (at.y - home.y).pow(2)) is some(start) {
    expect survey.outcome == :survivable(plain_hold.fly(stage, start).to_text())
  } else {
    expect plain_hold.survivors(stage).find_where(alive => alive.is_empty()) is some(frame)
      and survey.outcome == :impossible(frame)
  }
}

test "under a hold, the tightest moments match the plain model" (seed: u32) {
  var rng = random.new(seed)
  stage = random_held_stage(edit rng)
  count = rng.between(1, 3)
  survey = Survey.new(stage, Wanted { ..wanted, squeeze_count: count }, random_plan(edit rng))
  if survey.outcome is :impossible(_) { return }

  rooms = plain_hold.rooms(stage)
  counts = rooms.map(room => u32(room.size))
  expect survey.squeezes.map(squeeze => squeeze.dip) == squeezes.tightest(counts, stage, count)
  for squeeze in survey.squeezes {
    var room = stage.empty_board()
    for at in rooms[squeeze.dip.first] { room.add(at) }
    expect room.bounds() == squeeze.bounds
  }
}

test "the recording gets through under the same hold and margin, and any lower ones" (seed: u32) {
  var rng = random.new(seed)
  stage = random_stage(edit rng)
  hand = Hand { hold: rng.between(1, 5), margin: rng.below(3) }
  survey = Survey.new(stage.for_hand(hand), wanted, random_plan(edit rng))
  :survivable(text) = survey.outcome else return
  for hold in 1..=hand.hold {
    for margin in 0..=hand.margin {
      expect referee.gets_through(stage.for_hand(Hand { hold, margin }), text)
    }
  }
}

test "tiles change nothing but the places to respawn" (seed: u32) {
  var rng = random.new(seed)
  stage = random_stage(edit rng).for_hand(Hand { hold: rng.between(1, 3), margin: rng.below(2) })
  plan = random_plan(edit rng)
  var without = Survey.new(stage, wanted, plan)
  var tiled = Survey.new(stage, Wanted { ..wanted, tile_size: rng.between(1, 8) }, plan)
  for edit respawn in without.respawns { respawn.best = none }
  for edit respawn in tiled.respawns { respawn.best = none }
  expect tiled == without
}

// Waits if that's safe, or else holds the stick, or else takes the first safe input.
fn plain_recording(stage: Stage, safe: [Board], start: Point) -> Recording {
  var inputs = List<Input>(), at = start
  for board in safe[1..] {
    var choices: List<Input> = [:wait, inputs.last() else Input.wait]
    choices.append(legal_inputs(stage.speeds))
    input = choices.first_where(each => board.has(moved(stage.field(), at, each)))
      else panic("it's stuck")
    at = moved(stage.field(), at, input)
    inputs.push(input)
  }

  Recording { start, inputs }
}

// Wears the calm positions away a pixel at a time, and takes the nearest to home of the last to go.
fn plain_place(take calm: Board, home: Point) -> Place? {
  one_pixel = Motion.new([Speed { straight: 1, diagonal: 1 }], calm.height)
  var clearance = 0
  while clearance < 16 {
    var rough = copy calm, inner = Board.new(calm.width, calm.height)
    rough.invert()
    _ = one_pixel.plain_advance(:forward, rough, edit inner)
    inner.invert()
    if inner.is_empty() { break }
    (calm, clearance) = (inner, clearance + 1)
  }

  position = try points_of(calm).min_by(at => (at.x - home.x).pow(2) + (at.y - home.y).pow(2))
  Place { position, clearance }
}

test "a long stage's survey matches one that keeps every frame" (seed: u32) {
  var rng = random.new(seed)
  stage = random_game(edit rng)
  asked = Wanted {
    squeeze_count: rng.between(1, 2),
    respawn_every: rng.between(5, 90),
    grace: rng.below(20),
  }

  survey = Survey.new(stage, asked, random_plan(edit rng))
  hits = plain_boards.hit_boards(stage)
  safe = plain_boards.every_frame(stage, hits, :backward)
  var rooms = plain_boards.every_frame(stage, hits, :forward)
  if rooms.find_where(reached => reached.is_empty()) is some(frame) {
    expect survey.outcome == :impossible(frame)
    return
  }

  for frame in 0..stage.frames { rooms[frame].intersect(safe[frame]) }
  start = rooms[0].nearest(stage.home()) else panic("someone survives")
  expect survey.outcome == :survivable(plain_recording(stage, safe, start).to_text())

  counts = rooms.map(room => u32(room.count()))
  expect survey.squeezes.map(squeeze => squeeze.dip)
    == squeezes.tightest(counts, stage, asked.squeeze_count)
  for squeeze in survey.squeezes { expect rooms[squeeze.dip.first].bounds() == squeeze.bounds }

  expect survey.respawns.size == (stage.frames - 1) / asked.respawn_every
  for index, respawn in survey.respawns {
    expect respawn.frame == (index + 1) * asked.respawn_every
    var calm = copy safe[respawn.frame]
    for later in safe[respawn.frame..].first_items(asked.grace + 1) { calm.intersect(later) }
    expect respawn.calm_count == calm.count()
    expect respawn.best == plain_place(calm, stage.home())
  }
}

// The pilot draws four frames at a time, so a last leg of 18 goes two past the end.
test "the longest stage gets a recording, if a far spark burns in a last leg of 18 frames" {
  set_time_limit(120s)
  stage = Stage.parse(
    opening(1, 1, frames: 1_000_000)
      + dot_sprite
      + "swarm dot\n from 1,0 at 999999 speed -1 count 20 gap 10000,0"
  )

  survey = Survey.new(
    stage,
    Wanted { squeeze_count: 0, respawn_every: stage.frames, grace: 0 },
    Plan { ..Plan.new(stage), interval: 18 },
  )

  expect survey.outcome == :survivable("start 0,0\nwait for 999999\n")
}
