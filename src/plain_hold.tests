// A slow and obvious model of a hold, written from README.md's words. It follows each player with
// the input that they're giving, and knows nothing of stints.
import ./geometry { Point }
import ./joystick { Input, legal_inputs }
import ./plain
import ./recording { Recording }
import ./samples { points_in, starts_of }
import ./stage { Stage }

// `push` is the pixels that the latest input heads for, and it has been kept for `kept` frames, or
// for more if that's the hold. It's none for a player who has yet to begin one.
pub data Player { at: Point, push: Point? = none, kept: Int = 0 }

fn pushes(stage: Stage) -> List<Point> {
  var found = List<Point>()
  for speed in stage.speeds {
    for dx in -1..=1 {
      for dy in -1..=1 {
        step = if dx != 0 and dy != 0 { speed.diagonal } else { speed.straight }
        found.push_unique(Point { x: dx * step, y: dy * step })
      }
    }
  }

  found
}

pub fn Player.may_change(self, stage: Stage) -> Bool { @push is none or @kept == stage.hold }

pub fn Player.after(self, stage: Stage, push: Point) -> Player {
  at = Point {
    x: min(max(@at.x + push.x, 0), stage.width - 1),
    y: min(max(@at.y + push.y, 0), stage.height - 1),
  }

  Player { at, push, kept: if @push == push { min(@kept + 1, stage.hold) } else { 1 } }
}

fn Player.choices(self, stage: Stage, all: [Point]) -> List<Point> {
  if @push is some(push) and not @may_change(stage) { [push] } else { all }
}

// Returns the players in each frame who haven't been hit, given where new ones begin in each.
fn play(stage: Stage, newcomers: fn(Int) -> List<Point>) -> List<List<Player>> {
  all = pushes(stage)
  var history = List<List<Player>>(), players = Set<Player>()
  for frame, hit in plain.hit_positions(stage) {
    for at in newcomers(frame) { players.add(Player { at }) }
    alive = players.keys().filter(player => not hit.has(player.at))
    players = Set()
    for player in alive {
      for push in player.choices(stage, all) { players.add(player.after(stage, push)) }
    }

    history.push(alive)
  }

  history
}

// Returns the players in each frame who began on a starting spot, and haven't been hit.
pub fn survivors(stage: Stage) -> List<List<Player>> {
  play(stage, frame => if frame == 0 { starts_of(stage) } else { [] })
}

// Returns the players in each frame who can survive to the end, wherever and whenever they began.
pub fn winners(stage: Stage) -> List<Set<Player>> {
  all = pushes(stage)
  var found = List.filled(stage.frames, Set<Player>())
  for frame, alive in reverse play(stage, _ => points_in(stage.field())) {
    found[frame] = Set.of(alive.filter(player => {
      frame == stage.frames - 1
        or player.choices(stage, all).any(push => found[frame + 1].has(player.after(stage, push)))
    }))
  }

  found
}

// Returns the positions in each frame where a player who begins an input can survive.
pub fn safe_positions(stage: Stage) -> List<Set<Point>> {
  winners(stage).map(players => {
    Set.of(points_in(stage.field()).filter(at => players.has(Player { at })))
  })
}

// Returns the positions that winning games are in, in each frame.
pub fn rooms(stage: Stage) -> List<Set<Point>> {
  (alive, winning) = (survivors(stage), winners(stage))
  List.filled_by(stage.frames, frame => {
    Set.of(alive[frame].filter(player => winning[frame].has(player)).map(player => player.at))
  })
}

// Waits if that's allowed and wins, or else holds the stick, or else takes the first input that
// does.
pub fn fly(stage: Stage, start: Point) -> Recording {
  var inputs = List<Input>(), player = Player { at: start }
  for winning in winners(stage)[1..] {
    held = inputs.last() else Input.wait
    var choices: List<Input> = [held]
    if player.may_change(stage) { choices = [Input.wait, held] + legal_inputs(stage.speeds) }
    input = choices.first_where(each => winning.has(player.after(stage, push_of(each))))
      else panic("it's stuck")
    player = player.after(stage, push_of(input))
    inputs.push(input)
  }

  Recording { start, inputs }
}

fn push_of(input: Input) -> Point { Point { x: input.dx(), y: input.dy() } }
