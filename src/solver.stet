// Works backward through a stage. A position is safe in the last frame if it isn't hit there. In an
// earlier frame, it's safe if it isn't hit and some input leads to a safe position in the next.
//
// The stage is cut into segments, and only the first frame of each is kept, as a checkpoint. The
// rest are worked out again, from the checkpoint that follows them, whenever they're wanted.
import ./board { Board }
import ./danger { Danger, Painter }
import ./motion { Motion }
import ./stage { Stage }
import ./swarm { Count }

// `checkpoints[i]` has the safe positions in frame `i * interval`.
pub type Solution { stage: read Stage, danger: Danger, interval: Count, checkpoints: List<Board> }

// The checkpoints and one segment are in memory together, and their sum is least when a segment's
// length is the square root of the stage's.
pub fn best_interval(stage: Stage) -> Count { stage.frames.isqrt() }

pub fn Solution.new(stage: Stage, interval: Count) -> Solution {
  segment_count = stage.frames.ceil_div(interval)
  var solution = Solution {
    stage,
    danger: Danger.new(stage, stage.player),
    interval,
    checkpoints: List.filled(segment_count, stage.empty_board()),
  }

  var boards = List<Board>()
  for segment in reverse 0..segment_count {
    solution.solve_segment(segment, edit boards)
    swap(edit solution.checkpoints[segment], edit boards[0])
  }

  solution
}

// Sets `boards` to the danger in each of a segment's frames, and reuses their memory.
fn Solution.draw_segment(self, segment: Int, edit boards: List<Board>) {
  first = segment * @interval
  length = min(@interval, @stage.frames - first)
  boards.truncate(length)
  boards.grow_to(length, @stage.empty_board())
  boards.parallel_chunks(length.ceil_div(4), (start, edit part) => {
    var painter = Painter.new(@danger)
    for offset in 0..part.size { painter.draw(first + start + offset, edit part[offset]) }
  })
}

// Sets `boards` to the safe positions in each of a segment's frames. It reads only the next
// segment's checkpoint.
fn Solution.solve_segment(self, segment: Int, edit boards: List<Board>) {
  motion = Motion.new(@stage.speeds, @stage.height)
  @draw_segment(segment, edit boards)

  // Each board of danger is replaced by that frame's board of safety.
  var after = @checkpoints.get(segment + 1) else full_board(@stage)
  _ = motion.advance(:backward, edit after, edit boards[boards.size - 1])
  for offset in reverse 0..boards.size - 1 {
    _ = motion.advance(:backward, edit boards[offset + 1], edit boards[offset])
  }
}

fn full_board(stage: Stage) -> Board {
  var board = stage.empty_board()
  board.add_area(stage.field())
  board
}

pub fn Solution.safe_at(self, frame: Int) -> Board {
  require 0 <= frame < @stage.frames

  if frame % @interval == 0 { return @checkpoints[frame / @interval] }

  var boards = List<Board>()
  @solve_segment(frame / @interval, edit boards)
  boards.swap_remove(frame % @interval)
}

// Calls `visit` with each frame's number and safe positions, from the first frame to the last.
pub fn Solution.each_frame(self, visit: fn(Int, Board)) {
  var boards = List<Board>()
  for segment in 0..@checkpoints.size {
    @solve_segment(segment, edit boards)
    for offset, safe in boards { visit(segment * @interval + offset, safe) }
  }
}

// Plays forward from the starting spots, and returns the frame in which the last player is hit, or
// none if someone survives.
pub fn Solution.wipeout_frame(self) -> Int? {
  var players = @stage.start_board(), moved = @stage.empty_board(), boards = List<Board>()
  motion = Motion.new(@stage.speeds, @stage.height)
  for segment in 0..@checkpoints.size {
    @draw_segment(segment, edit boards)
    for offset, hit in boards {
      players.subtract(hit)
      if players.is_empty() { return segment * @interval + offset }
      moved.clear()
      _ = motion.advance(:forward, edit players, edit moved)
      swap(edit players, edit moved)
    }
  }

  none
}
