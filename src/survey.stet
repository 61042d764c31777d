// Everything that `check` finds out about a stage.
import ./board { Board }
import ./solver { Solution }
import ./stage { Stage }
import ./swarm { Count }

// `impossible` holds the frame in which the last player is hit.
pub type Outcome = survivable | impossible(Int)

pub data Survey {
  unfair: Board,  // the starting spots from which no inputs survive
  outcome: Outcome,
}

// `interval` is the number of frames between checkpoints, and has no effect on the result.
pub fn Survey.new(stage: Stage, interval: Count) -> Survey {
  solution = Solution.new(stage, interval)
  var fair = stage.start_board(), unfair = stage.start_board()
  fair.intersect(solution.safe_at(0))
  unfair.subtract(fair)

  if fair.is_empty() {
    frame = solution.wipeout_frame() else panic("a player survived from a start that isn't safe")
    return Survey { unfair, outcome: :impossible(frame) }
  }

  Survey { unfair, outcome: :survivable }
}
