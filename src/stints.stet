// Steps a board of positions under a hold.
//
// A stint keeps one input for at least N frames, where N is the hold, and fewer than 2N. Only the
// stage's end cuts one short. A longer input is several stints in a row, so a game obeys the hold
// exactly if it can be cut into stints. Between two of them a player owes nothing, and is just a
// position. So a frame needs one board, as it does with no hold, but that depends on 2N - 1 others.
part proofs/stints

import ./board { Board }
import ./checkpoint { Checkpoint }
import ./geometry { Point }
import ./joystick { Input, is_legal, legal_inputs, stopped }
import ./marking { Half, board_meets, checkpoint_meets }
import ./motion { Flow }
import ./painter { Painter, has_hits }
import ./rules
import ./stage { Stage }

// One frame's hits, and its positions between two stints.
pub data Scene { hits: Board, positions: Board }

pub spec fn Scene.is_of(self, stage: Stage, frame: Int) -> Bool {
  opaque
  @hits.has_size(stage.width, stage.height)
    and has_hits(stage, frame, @hits)
    and every x in 0..stage.width {
      every y in 0..stage.height { not (@positions.holds(x, y) and @hits.holds(x, y)) }
    }
}

// Whether they're the scenes that a walker has when it has gone back to this frame.
pub spec fn are_scenes(stage: Stage, frame: Int, scenes: [Scene]) -> Bool {
  scenes.size == min(stage.scene_count(), stage.frames - frame)
    and every index, scene in scenes { scene.is_of(stage, frame + index) }
}

pub spec fn scenes_meet(half: Half, stage: Stage, frame: Int, scenes: [Scene]) -> Bool {
  every index, scene in scenes { board_meets(half, stage, frame + index, scene.positions) }
}

pub spec fn Scene.is_packed_as(self, stage: Stage, frame: Int, lost: Checkpoint) -> Bool {
  every half: Half {
    board_meets(half, stage, frame, @positions) == checkpoint_meets(half, stage, frame, lost)
  }
}

pub fn Scene.pack(self) -> Checkpoint {
  claim every stage: Stage {
    every frame: Int {
      if @is_of(stage, frame) { @is_packed_as(stage, frame, result) }
    }
  }

  Checkpoint.new(@hits, @positions)
}

pub fn Scene.unpack(edit painter: Painter, frame: Int, lost: Checkpoint) -> Scene {
  spec stage = old painter.danger.stage
  claim result.is_of(stage, frame) and result.is_packed_as(stage, frame, lost)

  hits = painter.hit_board(frame)
  var positions = copy hits
  positions.invert()
  lost.remove_lost(hits.height, Point { x: 0, y: 0 }, edit positions)
  proof marking.packing_keeps_halves(stage, frame, positions, lost)
  Scene { hits, positions }
}

pub spec fn is_spread_back(
  stage: Stage,
  shortest: Int,
  hits: Board,
  scenes: [Scene],
  earlier: Board,
) -> Bool {
  opaque
  every x in 0..stage.width {
    every y in 0..stage.height {
      earlier.holds(x, y)
        == (not hits.holds(x, y) and any input: Input {
          is_legal(stage.speeds, input) and pushes_into(stage, input, shortest, scenes, 0, x, y)
        })
    }
  }
}

// Returns the unhit positions from which one input, kept for `shortest` frames or more, links to a
// scene's positions with no hit on the way. The scenes are one frame away, two frames, and so on.
// Going backward, the last is as far as a stint can go, so one can always end there.
pub fn spread(stage: Stage, flow: Flow, shortest: Int, hits: Board, scenes: [Scene]) -> Board {
  require not scenes.is_empty()
  claim result.has_size(stage.width, stage.height) and result.is_trimmed()
  claim if flow is :backward { is_spread_back(stage, shortest, hits, scenes, result) }

  inputs = legal_inputs(stage.speeds)
  var found = stage.empty_board(), held = stage.empty_board(), pushed = stage.empty_board()
  for done, input in inputs {
    invariant flow is :forward or every x in 0..stage.width {
      every y in 0..stage.height {
        found.holds(x, y)
          == (not hits.holds(x, y)
            and reaches_by_first(stage, inputs, done, shortest, scenes, x, y))
      }
    }

    spread_input(stage, flow, shortest, hits, scenes, input, edit held, edit pushed)
    found.unite(held)
  }

  found
}

// Sets `held` to one input's part of `spread`. It overwrites `pushed`.
fn spread_input(
  stage: Stage,
  flow: Flow,
  shortest: Int,
  hits: Board,
  scenes: [Scene],
  input: Input,
  edit held: Board,
  edit pushed: Board,
) {
  require not scenes.is_empty(), held.width == stage.width, held.height == stage.height
  claim held.is_trimmed() and held.is_like(old held) and pushed.is_like(held)
  claim flow is :forward or every x in 0..stage.width {
    every y in 0..stage.height {
      held.holds(x, y)
        == (not hits.holds(x, y) and pushes_into(stage, input, shortest, scenes, 0, x, y))
    }
  }

  held.clear()
  for index in reverse 0..scenes.size {
    invariant held.is_like(old held)
      and (index == scenes.size or (held.is_trimmed() and pushed.is_like(held)))
    invariant flow is :forward or every x in 0..stage.width {
      every y in 0..stage.height {
        is_hit = if index == 0 { hits.holds(x, y) } else { scenes[index - 1].hits.holds(x, y) }
        held.holds(x, y)
          == (not is_hit and pushes_into(stage, input, shortest - index, scenes, index, x, y))
      }
    }

    if index + 1 >= shortest or (flow is :backward and index + 1 == scenes.size) {
      held.unite(scenes[index].positions)
    }

    next_hits = if index == 0 { hits } else { scenes[index - 1].hits }
    motion.push(flow, input, held, next_hits, edit pushed)
    swap(edit held, edit pushed)
  }
}

// Returns the positions in the first scene from which a wait of any length, or none, leads to a
// scene's positions with no hit on the way.
pub fn resting(stage: Stage, scenes: [Scene]) -> Board {
  claim every frame in 0..stage.frames {
    every x in 0..stage.width {
      every y in 0..stage.height {
        if are_scenes(stage, frame, scenes)
            and scenes_meet(:has_only_safe, stage, frame, scenes)
            and result.holds(x, y) {
          rules.can_rest(stage, frame, x, y)
        }
      }
    }
  } by {
    reaching_can_rest(stage, frame, scenes, x, y)
  }

  var found = stage.empty_board()
  for index, scene in reverse scenes {
    invariant every x in 0..stage.width {
      every y in 0..stage.height {
        found.holds(x, y) == reaches(stage, :wait, -index, scenes, index, x, y)
      }
    }

    found.subtract(scene.hits)
    found.unite(scene.positions)
  }

  found
}
