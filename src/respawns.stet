// Finds safe places to respawn. A player who has just come back needs time to react, so a place
// only counts if it's calm: the player can keep still there for a grace period, and then still
// finish the stage. Under a hold, that wait is an input like any other, so it may have to be
// longer.
part proofs/respawns

import parallel
import ./board { Board }
import ./geometry { Point }
import ./joystick { Speed }
import ./marking
import ./motion { Motion, leads_to }
import ./rules { can_keep_still, is_safe }
import ./stage { Stage }
import ./stints
import ./swarm { Count }
import ./sweep { Sweep }
import ./tally { Tally }
import ./tiling { Tile, TileSize, Tiling }
import ./walker { Walker }

// A place with this much clearance is as good as any, so from there on the one nearest home wins.
const ample_clearance = 16

// Every position within `clearance` pixels of this one, along each axis, is calm too. If there's a
// tile, the position is its middle.
pub data Place { position: Point, clearance: Int, tile: Tile? = none }

pub data Respawn { frame: Int, calm_count: Int, best: Place? }

// Whether a player at its place, or off it by the clearance, can keep still and then finish.
pub spec fn Respawn.is_calm(self, stage: Stage, grace: Int) -> Bool {
  Place { position, clearance, tile: _ } = @best else return true
  stage.field().has(position) and clearance >= 0 and every x in 0..stage.width {
    every y in 0..stage.height {
      if is_within(x, y, position.x, position.y, clearance) {
        can_keep_still(stage, @frame, grace, x, y)
      }
    }
  }
}

// Whether its place names a tile exactly if there's a tile size, and is then that tile's middle.
pub spec fn Respawn.fits_tiles(self, tile_size: TileSize?) -> Bool {
  place = @best else return true
  size = tile_size else return place.tile is none
  place.tile is some(tile) and tile.has_middle(size, place.position)
}

spec fn is_within(x: Int, y: Int, middle_x: Int, middle_y: Int, clearance: Int) -> Bool {
  (x - middle_x).abs() <= clearance and (y - middle_y).abs() <= clearance
}

// Finds a place in each frame that's a multiple of `every`, apart from frame 0. `safe` is the
// stage's backward sweep. With a tile size, each place is moved to a tile's middle.
pub fn find(
  stage: Stage,
  safe: Sweep,
  every: Count,
  grace: Size,
  tile_size: TileSize?,
) -> List<Respawn> {
  claim if safe.solves(stage) { result.all(respawn => respawn.is_calm(stage, grace)) }
  claim result.all(respawn => respawn.fits_tiles(tile_size))

  frames = List.filled_by((stage.frames - 1) / every, index => Size((index + 1) * every))
  tiles = tile_size.map(size => Tiling.new(size, stage.width, stage.height))

  // If the grace periods are close or overlap, one walk does several of them.
  per_walk = 4 * (grace + 16 * stage.hold) / every + 1
  parallel
    .map(frames.chunks(per_walk).list(), some_frames => {
      find_in_one_walk(stage, safe, some_frames, grace, tiles)
    })
    .flatten()
}

fn shortest_wait(stage: Stage, grace: Size) -> Size {
  if grace == 0 { 0 } else { max(grace, stage.hold) }
}

fn find_in_one_walk(
  stage: Stage,
  safe: Sweep,
  frames: [Size],
  grace: Size,
  tiles: Tiling?,
) -> List<Respawn> {
  claim if safe.solves(stage) {
    every respawn in result { respawn.is_calm(stage, grace) }
  }

  claim every respawn in result { respawn.fits_tiles(tiles?.size) }

  var periods = Periods.new(stage, frames, grace), found = List<Respawn>()
  var walker = safe.walker_at(periods.wakes[frames.size - 1])
  for frame in reverse frames[0]..walker.frame + 1 {
    invariant periods.are_for(stage, frames, grace)
    invariant if safe.solves(stage) {
      walker.is_exact(stage) and periods.are_safe_from(stage, grace, frame)
    }

    walker.advance_to(frame)
    resting = held_resting(stage, walker, grace)
    still = resting else walker.positions
    prove if safe.solves(stage) { can_all_stay(stage, grace, frame, still) }

    periods.go_back_to(frame, still)
    calm = periods.close(stage, frame) else continue
    spec closed = calm
    respawn = choose(frame, calm, stage.home(), tiles)
    proof if safe.solves(stage) { closes_period(stage, grace, closed, respawn) }
    found.push(respawn)
  }

  found.reverse()
  found
}

// Under a hold, a player who can't begin an input may still go on with a wait. Returns where, or
// none if a respawned player can only be where it's safe.
fn held_resting(stage: Stage, walker: Walker, grace: Size) -> Board? {
  if stage.has_hold() and grace > 0 { stints.resting(stage, walker.scenes) } else { none }
}

// The grace periods of one walk. That goes backward, so each period opens at its end. Any number of
// them can overlap, so they don't get a board each. A position that has been safe since one opened
// has been since all those that opened after it, and the tally says how many periods that makes.
type Periods {
  frames: [Size],    // where each begins, in order
  wakes: List<Int>,  // where each ends
  unopened: Int,
  unclosed: Int,
  tally: Tally = :zeros,
}

fn Periods.new(stage: Stage, frames: [Size], grace: Size) -> Periods {
  wakes = frames.map(frame => min(frame + shortest_wait(stage, grace), stage.frames - 1))
  Periods { frames, wakes, unopened: frames.size, unclosed: frames.size }
}

// Takes where a player can keep still in the next frame, and opens the periods that end there.
fn Periods.go_back_to(edit self, frame: Int, still: Board) {
  claim every stage: Stage {
    every grace: Int {
      if (old self).are_safe_from(stage, grace, frame + 1)
          and can_all_stay(stage, grace, frame, still) {
        @are_safe_from(stage, grace, frame)
      }
    }
  }

  @tally.keep_only(still)
  while @unopened > 0 and @wakes[@unopened - 1] == frame {
    invariant every x: Int {
      every y: Int { @tally.at(x, y) == 0 or still.holds(x, y) }
    }

    @unopened -= 1
    @tally = replace(edit @tally, :zeros).plus(still)
  }
}

// If a period begins in this frame, closes it, and returns the positions that are calm for it.
fn Periods.close(edit self, stage: Stage, frame: Int) -> Board? {
  if @frames[@unclosed - 1] != frame { return none }

  @unclosed -= 1
  @tally.over(@unclosed - @unopened, stage.empty_board())
}

// Chooses a frame's place: a tile's middle if there are tiles, and otherwise any pixel.
fn choose(frame: Int, take calm: Board, home: Point, tiles: Tiling?) -> Respawn {
  claim result.frame == frame and result.fits_tiles(tiles?.size)
  claim if result.best is some(place) { place.is_clear(calm) }

  calm_count = calm.count()
  best = match tiles {
    some(grid) => best_tile(calm, home, grid)
    none => best_place(calm, home)
  }

  Respawn { frame, calm_count, best }
}

// Wears the calm positions away from their edges, and picks from the last to go.
fn best_place(take calm: Board, home: Point) -> Place? {
  claim if result is some(place) { place.is_clear(calm) and place.tile is none }

  if calm.is_empty() { return none }

  spec whole = calm
  var wider = Board.new(calm.width, calm.height), rough = calm
  rough.invert()

  // A pixel that has been widened by `clearance` is a square, and pushing that by as much as its
  // side leaves no gap. So the steps grow until one is too far, and then they shrink.
  var clearance = 0, too_much = ample_clearance + 1
  while clearance + 1 < too_much {
    invariant clearance >= 0 and wider.is_like(whole) and is_worn(rough, whole, clearance)

    spec before = rough
    step = min(2 * clearance + 1, (too_much - clearance) * 3 / 4)
    motion = Motion.new([Speed { straight: step, diagonal: step }], rough.height)
    wider.clear()
    if motion.advance(:backward, edit rough, edit wider) == 0 {
      too_much = clearance + step
    } else {
      proof wears_further(whole, before, wider, clearance, step)
      swap(edit rough, edit wider)
      clearance += step
    }
  }

  rough.invert()
  Place { position: try rough.nearest(home), clearance }
}

// Moves the best place to the nearest middle that's calm. One that isn't would cost the player a
// life, however near it is.
fn best_tile(calm: Board, home: Point, tiles: Tiling) -> Place? {
  claim if result is some(place) { place.is_clear(calm) }
  claim if result is some(place) {
    place.tile is some(tile) and tile.has_middle(tiles.size, place.position)
  }

  best = try best_place(calm, home)
  var calm_middles = copy tiles.middles
  calm_middles.intersect(calm)
  position = try calm_middles.nearest(best.position)
  Place { position, clearance: clearance_at(calm, position), tile: tiles.tile_at(position) }
}

// Returns the clearance of one calm position, up to what's ample.
fn clearance_at(calm: Board, at: Point) -> Int {
  claim if calm.holds(at.x, at.y) { result >= 0 and has_clearance(calm, at.x, at.y, result) }
  claim result == 16 or (result < 16 and not has_clearance(calm, at.x, at.y, result + 1))

  var clearance = ample_clearance
  for y in max(at.y - ample_clearance, 0)..min(at.y + ample_clearance + 1, calm.height) {
    for x in max(at.x - ample_clearance, 0)..min(at.x + ample_clearance + 1, calm.width) {
      invariant is_clearance_so_far(calm, at, clearance, x, y)

      away = max((x - at.x).abs(), (y - at.y).abs())
      if away <= clearance and not calm.has(Point { x, y }) { clearance = away - 1 }
    }
  }

  clearance
}
