import random
import ./danger { Danger }
import ./plain
import ./plain_hold { Player }
import ./samples {
  points_in, points_of, random_board, random_held_stage, random_stage, random_width,
}
import ./sweep { Plan }

fn respawns_of(
  stage: Stage,
  every: Count,
  grace: Size,
  tile_size: TileSize? = none,
) -> List<Respawn> {
  danger = Danger.new(stage)
  find(stage, Sweep.new(stage, danger, :backward, Plan.new(stage)), every, grace, tile_size)
}

test "the calm places are those where a player can keep still and then finish" (seed: u32) {
  var rng = random.new(seed)
  stage = random_stage(edit rng)
  (every, grace) = (rng.between(1, 4), rng.between(0, 5))
  hit = plain.hit_positions(stage)
  safe = plain.safe_positions(stage)
  found = respawns_of(stage, every, grace)
  expect found.map(respawn => respawn.frame)
    == List.filled_by((stage.frames - 1) / every, n => (n + 1) * every)

  size = rng.between(1, 5)
  tiled = respawns_of(stage, every, grace, size)
  for index, respawn in found {
    wakes = min(respawn.frame + grace, stage.frames - 1)
    calm = safe[wakes].filter(at => not hit[respawn.frame..wakes].any(danger => danger.has(at)))
    expect respawn.calm_count == calm.size
    expect if respawn.best is some(place) { calm.has(place.position) } else { calm.is_empty() }
    expect tiled[index].best
      == plain.move_to_tile(respawn.best, stage.field(), size, at => calm.has(at))
  }
}

test "under a hold, a place is calm if the plain model's player can wait and win" (seed: u32) {
  var rng = random.new(seed)
  stage = random_held_stage(edit rng)
  (every, grace) = (rng.between(1, 4), rng.between(0, 6))
  winners = plain_hold.winners(stage)
  found = respawns_of(stage, every, grace)
  expect found.size == (stage.frames - 1) / every

  size = rng.between(1, 3)
  tiled = respawns_of(stage, every, grace, size)
  for index, respawn in found {
    var players = points_in(stage.field()).map(at => Player { at })
    for alive in winners[respawn.frame..].first_items(grace + 1) {
      players.retain(player => alive.has(player))
      players = players.map(player => player.after(stage, Point { x: 0, y: 0 }))
    }

    var calm = stage.empty_board()
    for player in players { calm.add(player.at) }
    expect respawn.calm_count == players.size
    expect respawn.best == best_place(calm, stage.home())
    expect tiled[index].best
      == plain.move_to_tile(respawn.best, stage.field(), size, at => calm.has(at))
  }
}

test "the best place has the most clearance, and then is nearest home" (seed: u32) {
  var rng = random.new(seed)
  var rough = random_board(edit rng, random_width(edit rng), rng.between(1, 5))
  if rng.chance(0.5) {
    rough = Board.new(rng.between(1, 45), rng.between(1, 45))
    for _ in 0..rng.below(8) {
      rough.add(Point { x: rng.below(rough.width), y: rng.below(rough.height) })
    }
  }

  home = Point { x: rng.below(rough.width), y: rng.below(rough.height) }
  var calm = copy rough
  calm.add_area(calm.area())
  calm.subtract(rough)

  obstacles = points_of(rough)
  places = points_of(calm).map(at => {
    gaps = obstacles.map(other => max((other.x - at.x).abs(), (other.y - at.y).abs()) - 1)
    Place { position: at, clearance: min(gaps.min() else 16, 16) }
  })

  expect best_place(calm, home) == places.min_by(place => {
    away = place.position.minus(home)
    (-place.clearance, away.x * away.x + away.y * away.y)
  })
}

test "the best tile has the nearest calm middle, and that middle's own clearance" (seed: u32) {
  var rng = random.new(seed)
  var calm = random_board(edit rng, random_width(edit rng), rng.between(1, 70))
  calm.invert()
  home = Point { x: rng.below(calm.width), y: rng.below(calm.height) }
  size = rng.between(1, if rng.chance(0.3) { 64 } else { 8 })
  expect best_tile(calm, home, Tiling.new(size, calm.width, calm.height))
    == plain.move_to_tile(best_place(calm, home), calm.area(), size, at => calm.has(at))
}

// Home is where four tiles meet. It's far enough from their middles to stay the best place.
test "a tie goes to the upper tile and then the left one, of those whose middles are calm" {
  (tiles, home) = (Tiling.new(40, 80, 80), Point { x: 40, y: 40 })
  var calm = Board.new(80, 80)
  calm.invert()
  for (column, row) in [(0, 0), (1, 0), (0, 1), (1, 1)] {
    place = best_tile(calm, home, tiles) else panic("a middle is still calm")
    expect place.tile == Tile { column, row }
    calm.remove_rows(place.position, 1, 1)
  }

  expect best_tile(calm, home, tiles) is none
}
