// Steps a board of positions under a hold.
//
// A stint keeps one input for at least N frames, where N is the hold, and fewer than 2N. Only the
// stage's end cuts one short. A longer input is several stints in a row, so a game obeys the hold
// exactly if it can be cut into stints. Between two of them a player owes nothing, and is just a
// position. So a frame needs one board, as it does with no hold, but that depends on 2N - 1 others.
import ./board { Board }
import ./checkpoint { Checkpoint }
import ./danger { Painter }
import ./geometry { Point }
import ./joystick { legal_inputs }
import ./motion { Flow }
import ./stage { Stage }

// One frame's hits, and its positions between two stints.
pub data Scene { hits: Board, positions: Board }

pub fn Scene.unpack(edit painter: Painter, frame: Int, lost: Checkpoint) -> Scene {
  hits = painter.hit_board(frame)
  var positions = copy hits
  positions.invert()
  lost.remove_lost(hits.height, Point { x: 0, y: 0 }, edit positions)
  Scene { hits, positions }
}

// Returns the unhit positions from which one input, kept for `shortest` frames or more, links to a
// scene's positions with no hit on the way. The scenes are one frame away, two frames, and so on.
// Going backward, the last is as far as a stint can go, so one can always end there.
pub fn spread(stage: Stage, flow: Flow, shortest: Int, hits: Board, scenes: [Scene]) -> Board {
  var found = stage.empty_board(), held = stage.empty_board(), pushed = stage.empty_board()
  for input in legal_inputs(stage.speeds) {
    held.clear()
    for index in reverse 0..scenes.size {
      if index + 1 >= shortest or (flow is :backward and index + 1 == scenes.size) {
        held.unite(scenes[index].positions)
      }

      next_hits = if index == 0 { hits } else { scenes[index - 1].hits }
      motion.push(flow, input, held, next_hits, edit pushed)
      swap(edit held, edit pushed)
    }

    found.unite(held)
  }

  found
}

// Returns the positions in the first scene from which a wait of any length, or none, leads to a
// scene's positions with no hit on the way.
pub fn resting(stage: Stage, scenes: [Scene]) -> Board {
  var found = stage.empty_board()
  for scene in reverse scenes {
    found.subtract(scene.hits)
    found.unite(scene.positions)
  }

  found
}
