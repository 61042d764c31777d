// Everything that `check` finds out about a stage.
import parallel
import ./board { Board }
import ./danger { Danger }
import ./geometry { Point }
import ./pilot
import ./recording { Recording }
import ./referee
import ./respawns { Respawn }
import ./rooms { Rooms }
import ./rules { is_safe }
import ./squeezes { Squeeze }
import ./stage { Stage }
import ./swarm { Count }
import ./sweep { Plan, Sweep }
import ./tiling { TileSize }

pub type Outcome =
  | survivable(Text)  // the text of a recording that gets through
  | impossible(Int)   // the frame in which the last player is hit

pub data Wanted {
  squeeze_count: Size,
  respawn_every: Count,
  grace: Size,
  tile_size: TileSize? = none,
}

pub data Survey {
  unfair: Board,  // the starting spots from which no inputs survive
  outcome: Outcome,
  squeezes: List<Squeeze>,
  respawns: List<Respawn>,
}

// The plan has no effect on the result.
pub fn Survey.new(stage: Stage, wanted: Wanted, plan: Plan) -> Survey {
  claim every x: Int {
    every y: Int {
      result.unfair.holds(x, y) == (stage.is_start(x, y) and not is_safe(stage, 0, x, y))
    }
  }

  claim result.unfair.is_trimmed()
  claim every respawn in result.respawns { respawn.is_calm(stage, wanted.grace) }
  claim every respawn in result.respawns { respawn.fits_tiles(wanted.tile_size) }
  claim if result.outcome is :impossible(_) {
    every x: Int {
      every y: Int {
        if stage.is_start(x, y) { not is_safe(stage, 0, x, y) }
      }
    }
  }

  claim if result.outcome is :survivable(recording) {
    Recording.parse(recording, stage).wins(stage)
  }

  danger = Danger.new(stage)
  backward = Sweep.new(stage, danger, :backward, Plan {
    ..plan,
    interval: min(plan.interval, pilot.best_leg),
  })

  var fair = stage.start_board(), unfair = stage.start_board()
  fair.intersect(backward.positions_at(0))
  unfair.subtract(fair)

  if fair.is_empty() {
    frame = Sweep.new(stage, danger, :forward, plan).wipeout()
      else panic("a player survived from a start that isn't safe")
    return Survey { unfair, outcome: :impossible(frame), squeezes: [], respawns: [] }
  }

  start = fair.nearest(stage.home()) else panic("a board with any pixels has a nearest one")

  // The pilot needs only one core, and so does the last part of finding the squeezes. So each has
  // other work beside it.
  var forward: Sweep? = none
  (recording, _) = parallel.both_complete(
    () => record(stage, danger, backward, start),
    () => {
      if wanted.squeeze_count > 0 { forward = Sweep.new(stage, danger, :forward, plan) }
    },
  )

  (found_squeezes, found_respawns) = parallel.both_complete(
    () => {
      reached = forward.take() else return List<Squeeze>()
      squeezes.find(Rooms.new(backward, reached), stage, wanted.squeeze_count)
    },
    () => respawns.find(stage, backward, wanted.respawn_every, wanted.grace, wanted.tile_size),
  )

  Survey {
    unfair,
    outcome: :survivable(recording),
    squeezes: found_squeezes,
    respawns: found_respawns,
  }
}

fn record(stage: Stage, danger: Danger, backward: Sweep, start: Point) -> Text {
  claim Recording.parse(result, stage).wins(stage)

  recording = pilot.fly(stage, danger, backward, start).to_text()
  if not referee.gets_through(stage, recording) { panic("the recording failed its replay") }
  recording
}
