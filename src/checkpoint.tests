import random
import ./geometry { Area }
import ./samples { points_in, points_of, random_board, random_width }

test "any part of a checkpoint unpacks to the positions that were in neither board" (seed: u32) {
  var rng = random.new(seed)
  hits = random_board(edit rng, random_width(edit rng), rng.between(1, 34))
  kept = random_board(edit rng, hits.width, hits.height)
  origin = Point { x: rng.below(hits.width), y: rng.below(hits.height) }
  var part =
    Board.new(rng.between(1, hits.width - origin.x), rng.between(1, hits.height - origin.y))
  part.add_area(part.area())
  Checkpoint.new(hits, kept).remove_lost(hits.height, origin, edit part)
  expect points_of(part)
    == points_in(part.area()).filter(at => hits.has(at.plus(origin)) or kept.has(at.plus(origin)))
}

test "a solid block takes a few bytes for each strip, and nothing takes none" {
  empty = Board.new(200, 4096)
  var kept = copy empty
  kept.add_area(kept.area())
  expect Checkpoint.new(empty, kept) == Checkpoint.nothing_lost()

  var block = copy empty, unpacked = copy kept
  block.add_area(Area { left: 130, top: 9, right: 199, bottom: 4095 })
  kept.subtract(block)
  checkpoint = Checkpoint.new(empty, kept)
  checkpoint.remove_lost(4096, Point { x: 0, y: 0 }, edit unpacked)
  expect checkpoint.size() < 50 and unpacked.areas() == kept.areas()
}
