// Follows a set of positions through a stage, a frame at a time, in either direction.
import ./board { Board }
import ./checkpoint { Checkpoint }
import ./danger { Danger, Painter }
import ./geometry { Point }
import ./motion { Flow, Motion }
import ./stage { Stage }

pub type Walker {
  flow: Flow,
  motion: Motion,
  painter: Painter,
  pub readonly frame: Int,
  pub readonly positions: Board,
  scratch: Board,
}

// Begins with a checkpoint's positions.
pub fn Walker.new(
  stage: Stage,
  danger: Danger,
  flow: Flow,
  frame: Int,
  lost: Checkpoint,
) -> Walker {
  from danger

  var painter = Painter.new(danger), positions = stage.empty_board()
  painter.draw(frame, edit positions)
  positions.invert()
  var walker = Walker {
    flow,
    motion: Motion.new(stage.speeds, stage.height),
    painter,
    frame,
    positions,
    scratch: stage.empty_board(),
  }

  walker.remove_lost(lost)
  walker
}

// Takes out the positions that a checkpoint of this frame has lost.
pub fn Walker.remove_lost(edit self, checkpoint: Checkpoint) {
  checkpoint.remove_lost(@positions.height, Point { x: 0, y: 0 }, edit @positions)
}

pub fn Walker.remove_all(edit self) { @positions.clear() }

// Goes on by one frame, and returns the count that `Motion.advance` does.
pub fn Walker.advance(edit self) -> Int {
  @draw_next()
  @move()
}

pub fn Walker.advance_to(edit self, frame: Int) {
  require if @flow is :forward { frame >= @frame } else { frame <= @frame }

  while @frame != frame { _ = @advance() }
}

pub fn Walker.pack(edit self) -> Checkpoint {
  @painter.draw(@frame, edit @scratch)
  Checkpoint.new(@scratch, @positions)
}

// Like `advance`, and also packs the new frame.
pub fn Walker.advance_and_pack(edit self) -> (Int, Checkpoint) {
  @draw_next()
  hits = copy @scratch
  count = @move()
  (count, Checkpoint.new(hits, @positions))
}

fn Walker.draw_next(edit self) {
  @frame += if @flow is :forward { 1 } else { -1 }
  @painter.draw(@frame, edit @scratch)
}

fn Walker.move(edit self) -> Int {
  count = @motion.advance(@flow, edit @positions, edit @scratch)
  swap(edit @positions, edit @scratch)
  count
}
