import random
import ./plain
import ./samples { points_of, random_width }

// The third row's middle is on the field's last row, and the third column's is just off it.
expect Tiling.new(8, 20, 21).middles.bounds() == Area { left: 4, top: 4, right: 12, bottom: 20 }
expect Tiling.new(64, 32, 100).middles.is_empty()
expect Tiling.new(1, 33, 2).middles.count() == 66

test "the middles, and the tiles that they're in, match the plain model" (
  size: TileSize,
  seed: u32,
) {
  var rng = random.new(seed)
  (width, height) = (random_width(edit rng), rng.between(1, 100))
  tiling = Tiling.new(size, width, height)
  expect points_of(tiling.middles).map(middle => (tiling.tile_at(middle), middle))
    == plain.tiles_in(Area.of_size(width, height), size)
}
