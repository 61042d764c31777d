// How a set of marked positions compares with the safe ones. None of this is compiled.
//
// A sweep's stretches begin from a guess, which has all the safe positions and maybe more. So its
// proof follows the two halves of being exact separately.
import ./board { Board }
import ./checkpoint { Checkpoint }
import ./motion { is_step_back, leads_to }
import ./painter { has_hits }
import ./rules { is_safe, is_unhit }
import ./stage { Stage }

pub spec type Half = has_all_safe | has_only_safe

pub spec fn Half.allows(self, is_marked: Bool, is_truly_safe: Bool) -> Bool {
  match self {
    :has_all_safe => is_marked or not is_truly_safe
    :has_only_safe => is_truly_safe or not is_marked
  }
}

pub spec fn board_meets(half: Half, stage: Stage, frame: Int, board: Board) -> Bool {
  opaque
  every x in 0..stage.width {
    every y in 0..stage.height { half.allows(board.holds(x, y), is_safe(stage, frame, x, y)) }
  }
}

// A checkpoint stands for the positions that are neither hit nor lost.
pub spec fn is_kept(stage: Stage, frame: Int, checkpoint: Checkpoint, x: Int, y: Int) -> Bool {
  is_unhit(stage, frame, x, y) and not checkpoint.has_lost(stage.height, x, y)
}

pub spec fn checkpoint_meets(half: Half, stage: Stage, frame: Int, checkpoint: Checkpoint) -> Bool {
  opaque
  every x in 0..stage.width {
    every y in 0..stage.height {
      half.allows(is_kept(stage, frame, checkpoint, x, y), is_safe(stage, frame, x, y))
    }
  }
}

// Whether the board has exactly the positions that are safe in this frame.
pub spec fn marks_safe(stage: Stage, frame: Int, board: Board) -> Bool {
  board.has_size(stage.width, stage.height) and every x: Int {
    every y: Int { board.holds(x, y) == is_safe(stage, frame, x, y) }
  }
}

pub proof fn both_halves_are_exact(stage: Stage, frame: Int, board: Board) {
  about marks_safe(stage, frame, board)
  claim if board.has_size(stage.width, stage.height)
      and board_meets(:has_all_safe, stage, frame, board)
      and board_meets(:has_only_safe, stage, frame, board) {
    marks_safe(stage, frame, board)
  }
}

pub proof fn packing_keeps_halves(stage: Stage, frame: Int, board: Board, checkpoint: Checkpoint) {
  require every x in 0..stage.width {
    every y in 0..stage.height { board.holds(x, y) == is_kept(stage, frame, checkpoint, x, y) }
  }

  claim every half: Half {
    board_meets(half, stage, frame, board) == checkpoint_meets(half, stage, frame, checkpoint)
  }
}

pub proof fn stepping_keeps_half(
  half: Half,
  stage: Stage,
  frame: Int,
  later: Board,
  hits: Board,
  earlier: Board,
) {
  require 0 <= frame < stage.frames - 1, stage.hold == 1, later.has_size(stage.width, stage.height)
  require has_hits(stage, frame, hits), is_step_back(stage.speeds, later, hits, earlier)
  require board_meets(half, stage, frame + 1, later)
  claim board_meets(half, stage, frame, earlier)

  prove every x in 0..stage.width {
    every y in 0..stage.height {
      half.allows(earlier.holds(x, y), is_safe(stage, frame, x, y))
    }
  } by {
    rules.safe_before_the_end(stage, frame, x, y)
    unfold leads_to(stage.speeds, later, x, y)
  }
}
