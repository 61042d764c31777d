// Shows one frame, with what happens to a player at each position.
import ./board { Board }
import ./danger { Danger }
import ./geometry { Point }
import ./hand { Hand }
import ./painter { draw_frame }
import ./rules { has_larger_player, is_hit, is_safe }
import ./shape { Shape }
import ./stage { Stage }
import ./sweep { Route, Sweep }

// A color is 0xRRGGBB.
table Cell | symbol: Str | color: u32 {
  safe     | "."         | 0x10_2a_43
  doomed   | "x"         | 0xd6_33_6c  // The player isn't hit yet, but no inputs survive.
  hit      | "+"         | 0x9c_6b_1f
  spark    | "#"         | 0xff_f3_bf  // The player is hit, and there's a spark on this very pixel.
}

pub type Chart { safe: Board, hit: Board, sparks: Board }

// Whether each cell is safe, doomed or hit, just as the rules say.
pub spec fn Chart.shows(self, stage: Stage, frame: Int) -> Bool {
  @safe.has_size(stage.width, stage.height) and every x in 0..stage.width {
    every y in 0..stage.height {
      cell = @cell(Point { x, y })
      (cell is :safe) == is_safe(stage, frame, x, y)
        and (cell is :hit | :spark) == is_hit(stage, frame, x, y)
    }
  }
}

pub fn Chart.new(stage: Stage, frame: Int) -> Chart {
  require 0 <= frame < stage.frames
  claim result.shows(stage, frame)

  danger = Danger.new(stage)
  route = Route.back_to(stage, danger, frame)
  Chart {
    safe: Sweep.along(route, route.plan()).positions_at(frame),
    hit: draw_frame(danger, frame),
    sparks: draw_frame(Danger.new(Stage { ..stage, player: Shape.dot() }), frame),
  }
}

fn Chart.cell(self, point: Point) -> Cell {
  if @safe.has(point) { return :safe }
  if not @hit.has(point) { return :doomed }
  if @sparks.has(point) { :spark } else { :hit }
}

// Whether the text has a period for each safe position, and nowhere else, as far as it goes.
pub spec fn Chart.is_drawn_in(self, text: [u8]) -> Bool {
  every at, symbol in text {
    (symbol == '.') == @safe.holds(at % (@safe.width + 1), at / (@safe.width + 1))
  }
}

// Draws a line for each row of the field, with a character for each position.
pub fn Chart.to_text(self) -> Text {
  claim result.size == @safe.height * (@safe.width + 1) and @is_drawn_in(result.bytes)

  var text = ""
  for y in 0..@safe.height {
    for x in 0..@safe.width {
      invariant text.size == y * (@safe.width + 1) + x and @is_drawn_in(text.bytes)

      text.add(@cell(Point { x, y }).symbol)
    }

    text.add("\n")
  }

  text
}

// Draws a BMP file, with a pixel for each position. Each pixel is one byte, which picks a color
// from the palette. The format stores the bottom row first, and pads each row to four bytes.
pub fn Chart.to_bmp(self) -> List<u8> {
  row_size = @safe.width.round_up(4)
  pixels_at = 14 + 40 + 4 * Cell.all.size
  pixels_size = row_size * @safe.height

  var file = copy "BM".bytes
  for field in [pixels_at + pixels_size, 0, pixels_at, 40, @safe.width, @safe.height] {
    file.put_le32(u32(field))
  }

  file.put_le16(1)  // planes
  file.put_le16(8)  // bits in a pixel

  // It has no compression and no resolution, and all of its colors matter.
  for field in [0, pixels_size, 0, 0, Cell.all.size, 0] { file.put_le32(u32(field)) }
  for cell in Cell.all { file.put_le32(cell.color) }

  for y in reverse 0..@safe.height {
    for x in 0..@safe.width { file.push(u8(Int(@cell(Point { x, y })))) }
    file.grow_by(row_size - @safe.width, 0)
  }

  file
}

// Making the player's shape larger never adds a safe position.
pub proof fn larger_player_gains_nothing(small: Stage, large: Stage, frame: Int, point: Point) {
  require has_larger_player(small, large), 0 <= frame < small.frames, small.field().has(point)
  claim if Chart.new(small, frame) returns before and Chart.new(large, frame) returns after {
    if after.cell(point) is :safe { before.cell(point) is :safe }
  }

  if is_safe(large, frame, point.x, point.y) {
    rules.harder_is_never_safer(small, large, frame, point.x, point.y)
  }
}

// Nor does raising the hold or the margin.
pub proof fn raising_gains_nothing(
  stage: Stage,
  lower: Hand,
  higher: Hand,
  easy: Stage,
  hard: Stage,
  frame: Int,
  point: Point,
) {
  require lower.is_within(higher), easy.is_for(stage, lower), hard.is_for(stage, higher)
  require 0 <= frame < stage.frames, stage.field().has(point)
  claim if Chart.new(easy, frame) returns before and Chart.new(hard, frame) returns after {
    if after.cell(point) is :safe { before.cell(point) is :safe }
  }

  // A wider margin makes a larger player.
  rules.raising_is_harder(stage, lower, higher, easy, hard)
  if is_safe(hard, frame, point.x, point.y) {
    rules.harder_is_never_safer(easy, hard, frame, point.x, point.y)
  }
}
