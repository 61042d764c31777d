import random
import ./geometry { Point }
import ./plain
import ./recording { Recording }
import ./samples { points_in, points_of, random_plan, random_stage }

const wanted = Wanted { squeeze_count: 5, respawn_every: 2, grace: 3 }

fn starts_of(stage: Stage) -> List<Point> {
  points_in(stage.field()).filter(point => stage.starts.any(area => area.has(point)))
}

test "the unfair starts and the last player's frame match the plain model" (seed: u32) {
  var rng = random.new(seed)
  stage = random_stage(edit rng)
  survey = Survey.new(stage, wanted, random_plan(edit rng))
  safe = plain.safe_positions(stage)
  expect points_of(survey.unfair) == starts_of(stage).filter(start => not safe[0].has(start))

  history = plain.survivors(stage, plain.hit_positions(stage), 0, starts_of(stage))
  wipeout = if survey.outcome is :impossible(frame) { frame } else { none }
  expect wipeout == history.find_where(alive => alive.is_empty())
}

test "the plain model replays the recording without a hit" (seed: u32) {
  var rng = random.new(seed)
  stage = random_stage(edit rng)
  if Survey.new(stage, wanted, random_plan(edit rng)).outcome is :survivable(text) {
    expect plain.frame_of_first_hit(stage, Recording.parse(text, stage)) is none
  }
}

test "the distance between checkpoints changes nothing" (seed: u32) {
  var rng = random.new(seed)
  stage = random_stage(edit rng)
  single = Plan { interval: stage.frames, stretch_count: 1, budget: 0 }
  expect Survey.new(stage, wanted, random_plan(edit rng)) == Survey.new(stage, wanted, single)
}
