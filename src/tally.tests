import random
import ./samples { points_in, points_of, random_board, random_width }

fn Tally.board_count(self) -> Int {
  if self is :digits(_, halves) { 1 + halves.board_count() } else { 0 }
}

test "a tally matches a plain count for each pixel, with only a board for each digit" (seed: u32) {
  var rng = random.new(seed)
  blank = Board.new(random_width(edit rng), 2)
  points = points_in(blank.area())
  var tally = Tally.zeros, counts = List.filled(points.size, 0), most = 0
  for _ in 0..40 {
    pixels = random_board(edit rng, blank.width, blank.height)
    is_added = rng.chance(0.9)
    if is_added { tally = tally.plus(pixels) } else { tally.keep_only(pixels) }
    for index, point in points {
      if is_added and pixels.has(point) { counts[index] += 1 }
      if not is_added and not pixels.has(point) { counts[index] = 0 }
      most = max(most, counts[index])
    }

    limit = rng.below(most + 2)
    expect points_of(tally.over(limit, blank))
      == points.filter(point => counts[point.y * blank.width + point.x] > limit)
    expect tally.board_count() == u32(most).bit_width()
  }
}
