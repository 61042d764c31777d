// A stage, and the text that designers write it in. README.md describes the format.
import ./board { Board }
import ./geometry { Area, Point, Side, max_side }
import ./hand { Hand, Hold }
import ./joystick { Speed, max_step }
import ./lines { Line, Mistake }
import ./shape { Shape }
import ./swarm { Amount, Count, Swarm, max_amount, max_count, max_pull, unit }

const slash_or_blank = ascii_set("/ \t")

// The frames are numbered from 0, and the player gives one input between each two.
pub data Stage {
  width: Side,
  height: Side,
  frames: Count,
  speeds: List<Speed>,
  starts: List<Area>,
  player: Shape,
  sprites: List<Shape>,
  swarms: List<Swarm>,
  hold: Hold = 1,
}

// Whether this is the stage that was written, as it is for this hand.
pub spec fn Stage.is_for(self, written: Stage, hand: Hand) -> Bool {
  self == Stage { ..written, player: @player, hold: hand.hold }
    and @player.is_widened(written.player, hand.margin)
}

pub fn Stage.for_hand(take self, hand: Hand) -> Stage {
  claim result.is_for(old self, hand)

  @player = @player.widened(hand.margin)
  @hold = hand.hold
  self
}

// With no hold, a frame depends only on the one next to it, which allows much faster code. Where a
// job has two ways, the one for a hold has `held` in its name.
pub fn Stage.has_hold(self) -> Bool { @hold > 1 }

// The most frames that a stint can last. stints.stet says what that is.
pub fn Stage.longest_stint(self) -> Int { 2 * @hold - 1 }

// How many frames a walker has to remember. With no hold, a faster step needs only its positions.
pub fn Stage.scene_count(self) -> Int {
  if @has_hold() { @longest_stint() } else { 0 }
}

// Returns the positions that the player's anchor can be in.
pub fn Stage.field(self) -> Area { Area.of_size(@width, @height) }

pub fn Stage.empty_board(self) -> Board { Board.new(@width, @height) }

// Where a choice of positions is otherwise even, the one that's nearest to this is taken.
pub fn Stage.home(self) -> Point { @starts[0].middle() }

pub spec fn Stage.is_start(self, x: Int, y: Int) -> Bool {
  any area in @starts { area.holds(x, y) }
}

pub fn Stage.start_board(self) -> Board {
  claim result.has_size(@width, @height) and result.is_trimmed()
  claim every x: Int {
    every y: Int { result.holds(x, y) == @is_start(x, y) }
  }

  var board = @empty_board()
  for done, area in @starts {
    invariant every x: Int {
      every y: Int {
        board.holds(x, y) == any each in @starts[..done] { each.holds(x, y) }
      }
    }

    board.add_area(area)
  }

  board
}

// Whether the player can start and move, each start is on the field, and each swarm has a sprite.
pub spec fn Stage.is_playable(self) -> Bool {
  @starts.size > 0
    and @speeds.size > 0
    and (every area in @starts {
      0 <= area.left <= area.right < @width and 0 <= area.top <= area.bottom < @height
    })
    and (every speed in @speeds { speed.straight > 0 })
    and every swarm in @swarms { swarm.sprite < @sprites.size }
}

// What has been read so far. Each start keeps its line number, since the field may come after it.
type Draft {
  size: (Side, Side)? = none,
  frames: Count? = none,
  speeds: List<Speed> = [],
  starts: List<(Int, Area)> = [],
  player: Shape? = none,
  sprites: Map<Text, Shape> = Map(),
  swarms: List<Swarm> = [],
}
  claim every start in @starts {
    0 <= start.1.left <= start.1.right and 0 <= start.1.top <= start.1.bottom
  }
  claim every swarm in @swarms { swarm.sprite < @sprites.size }
  claim every speed in @speeds { speed.straight > 0 }

pub fn Stage.parse(text: Str) -> Stage {
  claim if succeeds { result.is_playable() }

  var reader = lines.read(text), draft = Draft {}
  var heading = reader.next() else return draft.finish()
  var body = List<Line>()
  while reader.next() is some(line) {
    if not line.indent.is_empty() {
      body.push(line)
    } else {
      draft.add(replace(edit heading, line), body)
      body.clear()
    }
  }

  draft.add(heading, body)
  draft.finish()
}

// Reads one statement, with the indented lines below it. No statement shares its keyword with a
// swarm's setting, so a setting that loses its indent is refused.
fn Draft.add(edit self, line: Line, body: [Line]) {
  keyword = line.words[0]
  if keyword is not "player" | "sprite" | "swarm" and body.first() is some(stray) {
    fail stray.mistake("only a player, a sprite or a swarm has indented lines")
  }

  is_repeat = match line.words {
    ["field", ..] => @size is not none
    ["frames", ..] => @frames is not none
    ["player"] => @player is not none
    ["sprite", name] => @sprites.has(name)
    else => false
  }

  if is_repeat {
    fail line.mistake("this {keyword} statement repeats an earlier one")
  }

  match line.words {
    ["field", width, height] =>
      @size = (line.whole_number(width, 1, max_side), line.whole_number(height, 1, max_side))
    ["frames", count] => @frames = line.whole_number(count, 1, max_count)
    ["joystick", step] => @speeds.push(read_speed(line, step, step))
    ["joystick", step, "diagonal", diagonal] => @speeds.push(read_speed(line, step, diagonal))
    ["start", spot] => @starts.push((line.number, read_area(line, spot, spot)))
    ["start", first, "to", last] => @starts.push((line.number, read_area(line, first, last)))
    ["player"] => @player = read_shape(line, body)
    ["sprite", name] => @sprites[name] = read_shape(line, body)
    ["swarm", name] => {
      sprite = @sprites.position(name) else fail line.mistake("no sprite \"{name}\" is drawn above")
      @swarms.push(read_swarm(sprite, body))
    }
    else => fail line.mistake("expected {usage(keyword)}")
  }
}

table usage(keyword: Str) -> Str {
  "field"    => "field WIDTH HEIGHT"
  "frames"   => "frames COUNT"
  "joystick" => "joystick PIXELS, or joystick PIXELS diagonal PIXELS"
  "start"    => "start X,Y, or start X,Y to X,Y"
  "player"   => "player, with a drawing indented below it"
  "sprite"   => "sprite NAME, with a drawing indented below it"
  "swarm"    => "swarm SPRITE, with settings indented below it"
  else       => "field, frames, joystick, start, player, sprite or swarm"
}

fn Draft.finish(take self) -> Stage {
  claim if succeeds { result.is_playable() }

  (width, height) = @size else fail missing("field")
  frames = @frames else fail missing("frames")
  player = @player else fail missing("player")
  if @speeds.is_empty() { fail missing("joystick") }
  if @starts.is_empty() { fail missing("start") }
  for (line, area) in @starts {
    if area.right >= width or area.bottom >= height {
      fail Mistake { line, message: "the start is outside the field" }
    }
  }

  starts = @starts.map(((_, area)) => area)
  sprites = @sprites.values()
  Stage {
    width,
    height,
    frames,
    speeds: take @speeds,
    starts,
    player,
    sprites,
    swarms: take @swarms,
  }
}

fn missing(keyword: Str) -> Mistake {
  Mistake { line: none, message: "the stage has no {keyword} statement" }
}

fn read_speed(line: Line, straight: Str, diagonal: Str) -> Speed {
  Speed {
    straight: line.whole_number(straight, 1, max_step),
    diagonal: line.whole_number(diagonal, 0, max_step),
  }
}

fn read_area(line: Line, top_left: Str, bottom_right: Str) -> Area {
  first = line.point(top_left)
  last = line.point(bottom_right)
  if first.x > last.x or first.y > last.y {
    fail line.mistake("expected the top left corner, and then the bottom right one")
  }

  Area { left: first.x, top: first.y, right: last.x, bottom: last.y }
}

fn read_shape(heading: Line, body: [Line]) -> Shape {
  var rows = List<Str>()
  for line in body {
    [row] = line.words else fail line.mistake("draw an empty pixel as a period, and not a space")
    rows.push(row)
  }

  drawn = Shape.parse(rows) catch problem { fail heading.mistake(problem.message) }

  // The rows were read without the blanks around them, so those mustn't be part of the picture.
  for line in body[1..] {
    if line.indent != body[0].indent {
      fail line.mistake("indent a drawing's rows alike, and draw an empty pixel as a period")
    }

    if line.follows_blank {
      fail line.mistake("draw an empty row as periods, and not as a blank line")
    }
  }

  drawn
}

fn read_swarm(sprite: Size, body: [Line]) -> Swarm {
  var swarm = Swarm { sprite }, seen = List<Str>()
  for line in body {
    if line.comments_above.any(is_commented_heading) {
      fail line.mistake("this setting's swarm is commented out")
    }

    for setting in line.words.chunks(2) {
      [name, value] = setting else fail line.mistake("\"{setting[0]}\" has no value")
      if seen.has(name) { fail line.mistake("this swarm's {name} is already set") }
      seen.push(name)
      apply_setting(edit swarm, line, name, value)
    }
  }

  swarm
}

// Extra slashes aren't a word, since a heading may be commented out twice.
fn is_commented_heading(line: Str) -> Bool {
  line.starts_with(lines.comment_mark)
    and lines.first_word(line.trim_start_chars(slash_or_blank)) == "swarm".bytes
}

fn apply_setting(edit swarm: Swarm, line: Line, name: Str, value: Str) {
  match name {
    "from" => swarm.from = read_vector(line, value, max_amount)
    "at" => swarm.at = line.whole_number(value, 0, max_count - 1)
    "angle" => swarm.angle = read_amount(line, value, max_amount)
    "speed" => swarm.speed = read_amount(line, value, max_amount)
    "pull" => swarm.pull = read_vector(line, value, max_pull)
    "life" => swarm.life = line.whole_number(value, 1, max_count)
    "count" => swarm.count = line.whole_number(value, 1, max_count)
    "gap" => swarm.gap = read_vector(line, value, max_amount)
    "fan" => swarm.fan = read_amount(line, value, max_amount)
    "volleys" => swarm.volleys = line.whole_number(value, 1, max_count)
    "every" => swarm.every = line.whole_number(value, 1, max_count)
    "drift" => swarm.drift = read_vector(line, value, max_amount)
    "spin" => swarm.spin = read_amount(line, value, max_amount)
    else => fail line.mistake("a swarm has no setting \"{name}\"")
  }
}

// Its units are the same as a swarm's.
type Written = Decimal(4)

fn read_amount(line: Line, word: Str, limit: Int) -> Amount {
  require 0 <= limit <= max_amount

  if Written.read(word) is some(number) and -limit * unit <= number.units <= limit * unit {
    return number.units
  }

  fail line.mistake(
    "expected a number from -{limit} to {limit} with at most 4 decimals, but found \"{word}\""
  )
}

fn read_vector(line: Line, word: Str, limit: Int) -> (Amount, Amount) {
  (x, y) = line.pair(word)
  (read_amount(line, x, limit), read_amount(line, y, limit))
}
