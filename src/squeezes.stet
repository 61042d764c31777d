// Finds a stage's tightest moments.
import parallel
import ./geometry { Area }
import ./rooms { Rooms }
import ./stage { Stage }

// Two squeezes that are closer than this many frames feel like one.
const separation = 60

// A run of frames with the same amount of room, and more both before and after it.
pub data Dip { first: u32, last: u32, room: u32 }

// `bounds` is around the room in the dip's first frame.
pub data Squeeze { dip: Dip, bounds: Area }

// Returns the tightest squeezes, in that order, leaving out any that's close to a tighter one.
// `patience` affects only the speed.
pub fn find(take rooms: Rooms, stage: Stage, count: Size, patience: Int = 3) -> List<Squeeze> {
  require count > 0

  whole_field = stage.width * stage.height

  // The choice can only depend on frames with no more room than its last dip has, so it's final
  // once those are exact. After `patience` rounds, each looks further down the list, so that there
  // are few more.
  var considered = min(count, rooms.estimates.size), round = 0
  loop {
    chosen = tightest(rooms.estimates, stage, considered)
    limit = if chosen.size == considered { Int(chosen[considered - 1].room) } else { whole_field }
    if not rooms.settle(limit) {
      return parallel.map(chosen.first_items(count), dip => Squeeze {
        dip,
        bounds: rooms.bounds(dip.first),
      })
    }

    round += 1
    if round >= patience { considered = min(2 * considered, rooms.estimates.size) }
  }
}

// Chooses dips in the same way, given each frame's room.
pub fn tightest(rooms: [u32], stage: Stage, count: Int) -> List<Dip> {
  var dips = dips_in(rooms, stage.width * stage.height), chosen = List<Dip>()

  // The hold itself narrows the opening.
  if stage.has_hold() { dips.retain(dip => dip.last > 3 * stage.hold) }

  dips.sort_by_int(dip => dip.room)
  for dip in dips {
    if chosen.size == count { break }
    if chosen.all(other => are_apart(dip, other)) { chosen.push(dip) }
  }

  chosen
}

fn dips_in(rooms: [u32], whole_field: Int) -> List<Dip> {
  var dips = List<Dip>(), before = whole_field, first = 0
  for last, room in rooms {
    after: Int = rooms.get(last + 1) else u32.max_value()
    if after == room { continue }

    // A small start that opens up at once is the designer's choice, and not a squeeze.
    if room < before and room < after and last > 0 {
      dips.push(Dip { first: u32(first), last: u32(last), room })
    }

    (before, first) = (room, last + 1)
  }

  dips
}

fn are_apart(a: Dip, b: Dip) -> Bool {
  a.first >= b.last + separation or b.first >= a.last + separation
}
