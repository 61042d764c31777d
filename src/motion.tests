import random { Rng }
import ./geometry { Point }
import ./joystick { legal_inputs, moved }
import ./samples { points_in, points_of, random_board, random_speeds, random_width }

fn stepped(flow: Flow, speeds: [Speed], take positions: Board) -> Board {
  var board = Board.new(positions.width, positions.height)
  _ = Motion.new(speeds, positions.height).advance(flow, edit positions, edit board)
  board
}

fn expect_steps_match_single_moves(speeds: [Speed], positions: Board) {
  field = positions.area()
  inputs = legal_inputs(speeds)
  var later = Board.new(positions.width, positions.height), earlier = copy later
  for from in points_in(field) {
    for input in inputs {
      to = moved(field, from, input)
      if positions.has(from) { later.add(to) }
      if positions.has(to) { earlier.add(from) }
    }
  }

  expect stepped(:forward, speeds, positions).areas() == later.areas()
  expect stepped(:backward, speeds, positions).areas() == earlier.areas()
}

test "a step of the whole board matches moving each position by each input" (seed: u32) {
  var rng = random.new(seed)
  positions = random_board(edit rng, random_width(edit rng), rng.between(1, 9))
  expect_steps_match_single_moves(random_speeds(edit rng), positions)
}

test "a step matches single moves, when the band by the wall crosses two strips" {
  var positions = Board.new(66, 5)
  positions.add(Point { x: each(0, 1, 61, 62, 63, 64, 65), y: each(0, 1, 4) })
  expect_steps_match_single_moves([Speed { straight: each(4, 63), diagonal: 3 }], positions)
}

test "a step of a tall board matches moving each position by each input" {
  set_time_limit(120s)
  var rng = random.new(1), positions = Board.new(130, 2048)
  for _ in 0..9000 {
    positions.add(Point { x: rng.below(130), y: rng.below(2048) })
  }

  expect_steps_match_single_moves([Speed { straight: 3, diagonal: 2 }], positions)
}

test "a wall can be reached from nearer than a full step, but not left by less" {
  speeds = [Speed { straight: 3, diagonal: 0 }]
  var wall = Board.new(8, 1)
  wall.add(Point { x: 0, y: 0 })
  expect points_of(stepped(:backward, speeds, wall)).map(point => point.x) == [0, 1, 2, 3]
  expect points_of(stepped(:forward, speeds, wall)).map(point => point.x) == [0, 3]
}

// Fills the padding with noise, which no answer may depend on.
fn with_dirty_padding(edit rng: Rng, clean: Board) -> Board {
  var board = copy clean
  for edit word in board.words { word = u32(rng.below(1 << 32)) }
  for strip in 0..board.strip_count() { board.strip(strip).copy_from(clean.strip(strip)) }
  board
}

test "the fused pass gives the plain one's positions and count" (seed: u32) {
  var rng = random.new(seed)
  longest = [3, 16, 31][rng.below(3)]
  even = rng.between(1, longest)
  var speeds: List<Speed> = [Speed { straight: even, diagonal: even }]
  if rng.chance(0.8) {
    other = Speed { straight: rng.between(1, longest), diagonal: rng.between(0, longest) }
    speeds.insert(rng.below(2), other)
  }

  (width, height) = (max(random_width(edit rng), 33), rng.between(1, 100))
  positions = random_board(edit rng, width, height)
  hits = random_board(edit rng, width, height)
  motion = Motion.new(speeds, height)
  expect motion.strokes is not none
  for flow in Flow.all {
    var expected = copy hits
    count = motion.plain_advance(flow, positions, edit expected)
    for source in Source.all {
      var from = with_dirty_padding(edit rng, positions), board = with_dirty_padding(edit rng, hits)
      expect motion.advance(flow, edit from, edit board, source) == count
      expect board.areas() == expected.areas() and board.count() == expected.count()
      expect if source is :kept { from.areas() == positions.areas() } else { from.is_empty() }
    }
  }
}

test "a push of the whole board matches moving each position by that input" (seed: u32) {
  var rng = random.new(seed)
  (width, height) = (random_width(edit rng), rng.between(1, [3, 20, 70][rng.below(3)]))
  (clean, clean_hits) =
    (random_board(edit rng, width, height), random_board(edit rng, width, height))
  (positions, hits) =
    (with_dirty_padding(edit rng, clean), with_dirty_padding(edit rng, clean_hits))
  inputs = legal_inputs(random_speeds(edit rng))
  for input in rng.sample(inputs, 4) {
    var later = Board.new(width, height), earlier = copy later
    for from in points_in(positions.area()) {
      to = moved(positions.area(), from, input)
      if positions.has(from) and not hits.has(to) { later.add(to) }
      if positions.has(to) and not hits.has(from) { earlier.add(from) }
    }

    var board = with_dirty_padding(edit rng, hits)
    push(:forward, input, positions, hits, edit board)
    expect board.areas() == later.areas() and board.count() == later.count()
    push(:backward, input, positions, hits, edit board)
    expect board.areas() == earlier.areas() and board.count() == earlier.count()
  }
}
