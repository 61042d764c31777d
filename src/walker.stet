// Follows a set of positions through a stage, a frame at a time, in either direction.
import ./board { Board }
import ./checkpoint { Checkpoint }
import ./danger { Danger, Painter, frames_at_once }
import ./geometry { Point }
import ./motion { Flow, Motion }
import ./stage { Stage }

// Boards with more pixels than this push each other out of the cache, so they're drawn singly.
const small_field = 200_000

pub type Walker {
  flow: Flow,
  motion: Motion,
  painter: Painter,
  pub readonly frame: Int,
  pub readonly positions: Board,
  // Frame f's are at f modulo the size, from when they're drawn until they're used.
  hits: List<Board>,
  cleared_count: Int = 0,  // how many of those have been used, which leaves them empty
}

// Begins with a checkpoint's positions.
pub fn Walker.new(
  stage: Stage,
  danger: Danger,
  flow: Flow,
  frame: Int,
  lost: Checkpoint,
) -> Walker {
  from danger

  at_once = if stage.width * stage.height <= small_field { frames_at_once } else { 1 }
  var walker = Walker {
    flow,
    motion: Motion.new(stage.speeds, stage.height),
    painter: Painter.new(danger),
    frame,
    positions: stage.empty_board(),
    hits: List.filled_by(at_once, _ => stage.empty_board()),
    cleared_count: at_once,
  }

  walker.draw_hits()
  swap(edit walker.positions, edit walker.hits[frame % at_once])
  walker.positions.invert()
  walker.remove_lost(lost)
  walker
}

// Takes out the positions that a checkpoint of this frame has lost.
pub fn Walker.remove_lost(edit self, checkpoint: Checkpoint) {
  checkpoint.remove_lost(@positions.height, Point { x: 0, y: 0 }, edit @positions)
}

pub fn Walker.remove_all(edit self) { @positions.clear() }

// Goes on by one frame, and returns the count that `Motion.advance` does.
pub fn Walker.advance(edit self) -> Int { @move(@next_frame()) }

pub fn Walker.advance_to(edit self, frame: Int) {
  require if @flow is :forward { frame >= @frame } else { frame <= @frame }

  for _ in 0..(frame - @frame).abs() { _ = @advance() }
}

// Like `advance`, and also packs the new frame.
pub fn Walker.advance_and_pack(edit self) -> (Int, Checkpoint) {
  slot = @next_frame()
  hits = copy @hits[slot]
  count = @move(slot)
  (count, Checkpoint.new(hits, @positions))
}

pub fn Walker.pack(edit self) -> Checkpoint {
  @draw_hits()
  Checkpoint.new(@hits[@frame % @hits.size], @positions)
}

// Goes on to the next frame, and returns where its hits are.
fn Walker.next_frame(edit self) -> Int {
  before = @frame
  @frame += if @flow is :forward { 1 } else { -1 }
  if @frame / @hits.size != before / @hits.size { @draw_hits() }
  @frame % @hits.size
}

fn Walker.draw_hits(edit self) {
  if @cleared_count < @hits.size {
    for edit board in @hits { board.clear() }
  }

  @painter.draw(@frame.round_down(@hits.size), edit @hits)
  @cleared_count = 0
}

fn Walker.move(edit self, slot: Int) -> Int {
  count = @motion.advance(@flow, edit @positions, edit @hits[slot], :cleared)
  swap(edit @positions, edit @hits[slot])
  @cleared_count += 1
  count
}
