// Shows one frame, with what happens to a player at each position.
import ./board { Board }
import ./danger { Danger }
import ./geometry { Point }
import ./shape { Shape }
import ./solver { Solution }
import ./stage { Stage }

table Cell | symbol: Str {
  safe     | "."
  doomed   | "x"  // The player isn't hit yet, but no inputs survive.
  hit      | "+"
  spark    | "#"  // The player is hit, and there's a spark on this very pixel.
}

pub type Chart { safe: Board, hit: Board, sparks: Board }

pub fn Chart.new(stage: Stage, frame: Int) -> Chart {
  require 0 <= frame < stage.frames

  Chart {
    safe: Solution.new(stage, solver.best_interval(stage)).safe_at(frame),
    hit: hit_positions(stage, stage.player, frame),
    sparks: hit_positions(stage, Shape.dot(), frame),
  }
}

fn hit_positions(stage: Stage, player: Shape, frame: Int) -> Board {
  var boards = List.filled(1, stage.empty_board())
  Danger.new(stage, player).draw(frame, edit boards)
  boards.swap_remove(0)
}

fn Chart.cell(self, point: Point) -> Cell {
  if @safe.has(point) { return :safe }
  if not @hit.has(point) { return :doomed }
  if @sparks.has(point) { :spark } else { :hit }
}

// Draws a line for each row of the field, with a character for each position.
pub fn Chart.to_text(self) -> Text {
  var text = ""
  for y in 0..@safe.height {
    for x in 0..@safe.width { text.add(@cell(Point { x, y }).symbol) }
    text.add("\n")
  }

  text
}
