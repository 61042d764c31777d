// Everything that `check` finds out about a stage.
import ./board { Board }
import ./danger { Danger }
import ./pilot { Pilot }
import ./referee
import ./respawns { Respawn }
import ./rooms { Rooms }
import ./squeezes { Squeeze }
import ./stage { Stage }
import ./swarm { Count }
import ./sweep { Plan, Sweep }

pub type Outcome =
  | survivable(Text)  // the text of a recording that gets through
  | impossible(Int)   // the frame in which the last player is hit

pub data Wanted { squeeze_count: Size, respawn_every: Count, grace: Size }

pub data Survey {
  unfair: Board,  // the starting spots from which no inputs survive
  outcome: Outcome,
  squeezes: List<Squeeze>,
  respawns: List<Respawn>,
}

// The plan has no effect on the result.
pub fn Survey.new(stage: Stage, wanted: Wanted, plan: Plan) -> Survey {
  claim if result.outcome is :survivable(recording) { referee.gets_through(stage, recording) }

  danger = Danger.new(stage, stage.player)
  backward = Sweep.new(stage, danger, :backward, plan)
  var fair = stage.start_board(), unfair = stage.start_board()
  fair.intersect(backward.positions_at(0))
  unfair.subtract(fair)

  start = fair.nearest(stage.home()) else {
    frame = Sweep.new(stage, danger, :forward, plan).counts.find(0)
      else panic("a player survived from a start that isn't safe")
    return Survey { unfair, outcome: :impossible(frame), squeezes: [], respawns: [] }
  }

  var pilot = Pilot.new(stage, start)
  backward.each_frame((frame, safe) => {
    if frame > 0 { pilot.advance(safe) }
  })

  recording = pilot.recording.to_text()
  if not referee.gets_through(stage, recording) { panic("the recording failed its replay") }

  Survey {
    unfair,
    outcome: :survivable(recording),
    squeezes: find_squeezes(stage, danger, backward, plan, wanted.squeeze_count),
    respawns: respawns.find(stage, backward, wanted.respawn_every, wanted.grace),
  }
}

fn find_squeezes(
  stage: Stage,
  danger: Danger,
  backward: Sweep,
  plan: Plan,
  count: Size,
) -> List<Squeeze> {
  if count == 0 { return [] }

  forward = Sweep.new(stage, danger, :forward, plan)
  var rooms = Rooms.new(backward, forward)
  squeezes.find(edit rooms, stage.width * stage.height, count)
}
