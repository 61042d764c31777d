import random
import ./samples { pixels_of, random_drawing }
import ./stage_text { dot_sprite, opening }

const basics = opening(20, 10, frames: 5, start: "3,4") + dot_sprite

const everything = """
  // Statements can come in any order.
  start 1,2 to 3,4
  field 20 10  // pixels
  frames 5
  joystick 1
  joystick 3 diagonal 2

  player
    #+

  sprite bar
    @#
  swarm bar
    from -1.5,2  at 3  angle 90  speed 0.0001  pull 0,-0.25  life 7
    count 2  gap 1,2  fan 3
    volleys 4  every 5  drift 6,7  spin -8
  """

// Returns the line number and the message, as they're shown to a designer.
fn complaint(text: Str) -> Text {
  _ = Stage.parse(text) catch mistake { return "{mistake.line else 0}: {mistake.message}" }
  "accepted"
}

test "every statement and setting is read" {
  swarm = Swarm {
    sprite: 0,
    from: (-15_000, 20_000),
    at: 3,
    angle: 900_000,
    speed: 1,
    pull: (0, -2500),
    life: 7,
    count: 2,
    gap: (10_000, 20_000),
    fan: 30_000,
    volleys: 4,
    every: 5,
    drift: (60_000, 70_000),
    spin: -80_000,
  }

  expect Stage.parse(everything) == Stage {
    width: 20,
    height: 10,
    frames: 5,
    speeds: [Speed { straight: 1, diagonal: 1 }, Speed { straight: 3, diagonal: 2 }],
    starts: [Area { left: 1, top: 2, right: 3, bottom: 4 }],
    player: Shape.parse(["#+"]),
    sprites: [Shape.parse(["@#"])],
    swarms: [swarm],
  }
}

test "a file from a Windows editor is read the same" {
  expect Stage.parse("\u{feff}" + everything.replace("\n", "\r\n")) == Stage.parse(everything)
}

test "a missing statement is named" {
  (keyword, text) = each(
    ("field", "field 20 10\n"),
    ("frames", "frames 5\n"),
    ("joystick", "joystick 1\n"),
    ("start", "start 3,4\n"),
    ("player", "player\n  @\n"),
  )

  expect complaint(basics.replace(text, "")) == "0: the stage has no {keyword} statement"
}

test "a mistake is pointed out by its line" {
  (text, expected) = each(
    ("swarm dot\nspeed 2", "10: expected field, frames, joystick, start, player, sprite or swarm"),
    ("wave", "9: expected field, frames, joystick, start, player, sprite or swarm"),
    ("joystick", "9: expected joystick PIXELS, or joystick PIXELS diagonal PIXELS"),
    ("joystick 64", "9: expected a whole number from 1 to 63, but found \"64\""),
    ("joystick 1\n  2", "10: only a player, a sprite or a swarm has indented lines"),
    ("field 5 5", "9: this field statement repeats an earlier one"),
    ("player\n  @#", "9: this player statement repeats an earlier one"),
    ("frames 6", "9: this frames statement repeats an earlier one"),
    ("sprite dot\n  @", "9: this sprite statement repeats an earlier one"),
    ("start 20,0", "9: the start is outside the field"),
    ("start 0,0 to 0,10", "9: the start is outside the field"),
    ("start 2,2 to 1,3", "9: expected the top left corner, and then the bottom right one"),
    ("start 2,2 to 3,1", "9: expected the top left corner, and then the bottom right one"),
    ("start 2", "9: expected X,Y, but found \"2\""),
    ("sprite a\n  @ #", "10: draw an empty pixel as a period, and not a space"),
    ("sprite a\n   @\n  ###", "9: all the rows of a drawing have to be the same length"),
    ("swarm orb", "9: no sprite \"orb\" is drawn above"),
    ("swarm dot\n  aim 1", "10: a swarm has no setting \"aim\""),
    ("swarm dot\n  at 1 life", "10: \"life\" has no value"),
    ("swarm dot\n  at 1\n  at 2", "11: this swarm's at is already set"),
    ("swarm dot\n  every 0", "10: expected a whole number from 1 to 1000000, but found \"0\""),
  )

  expect complaint(basics + text) == expected
}

test "a number that would have to be rounded, or is too large, is refused" {
  word = each("0.00001", "100.0001", "-101", "nan", "", "99999999999999999999")
  expect complaint("{basics}swarm dot\n  pull 0,{word}")
    == "10: expected a number from -100 to 100 with at most 4 decimals, but found \"{word}\""
}

test "a damaged stage is read or refused, and never panics" (position: u16, new_byte: u8?) {
  var damaged = copy everything.bytes
  index = Int(position) % damaged.size
  if new_byte is some(byte) { damaged[index] = byte } else { damaged.truncate(index) }
  _ = complaint(damaged.utf8_lossy())
}

test "a slant that's drawn with spaces is refused, and not read as an upright bar" {
  expect complaint(basics + "sprite slash\n    #\n   @\n  #")
    == "11: indent a drawing's rows alike, and draw an empty pixel as a period"
}

test "a row that's left blank is refused, and not closed up" {
  expect complaint(basics + "sprite gate\n  @##\n{each("", "     ")}\n  ###")
    == "12: draw an empty row as periods, and not as a blank line"
}

test "a drawing is read as it looks or refused, whichever empty pixels are blank" (seed: u32) {
  var rng = random.new(seed)
  rows = random_drawing(edit rng)
  indent = [" ", "    ", "\t"][rng.below(3)]
  blank_share = [0.0, 0.5, 1.0][rng.below(3)]
  var text = "{basics}sprite drawn\n\n", has_blanks = false
  for row in rows {
    text.add(indent)
    for symbol in row.chars {
      is_blank = symbol == '.' and rng.chance(blank_share)
      text.push_char(if is_blank { ' ' } else { symbol })
      has_blanks = has_blanks or is_blank
    }

    text.add(["\n", "  \n", "\n  // a comment\n"][rng.below(3)])
  }

  stage = Stage.parse(text) catch _ {
    expect has_blanks
    return
  }

  expect pixels_of(stage.sprites[1]) == pixels_of(Shape.parse(rows.map(row => row[..])))
}

test "a comment ends at a carriage return, and doesn't hide the swarm below it" {
  expect Stage.parse(basics + "// the first wave\rswarm dot\r  from 3,4\r").swarms.size == 1
}

const comment_marks: List<Text> = ["//", "// ", "//\t  ", "/// ", "// // "]

const asides: List<Text> = [
  "", "\n", "//\n", "// swarms\n", "// the swarm\n", "  // swarm dot\n", "//  at 5\n\n",
]

test "commenting out any of one swarm's lines never changes another" (seed: u32) {
  var rng = random.new(seed), text: Text = basics, kept: Text = basics, stray_line: Int? = none

  // No two swarms share a setting, so none is refused for being a repeat.
  for settings in [["at 1", "life 2"], ["speed 3", "fan 4"], ["count 5", "spin 6"]] {
    has_heading = rng.chance(0.6)
    if has_heading { kept.add("swarm dot\n") }
    mark = comment_marks[rng.below(comment_marks.size)]
    text.add(if has_heading { "swarm dot\n" } else { "{mark}swarm dot\n" })
    for setting in settings {
      text.add(asides[rng.below(asides.size)])
      if rng.chance(if has_heading { 0.3 } else { 0.7 }) {
        text.add(["", "  "][rng.below(2)] + mark)
      } else if has_heading {
        kept.add("  {setting}\n")
      } else if stray_line is none {
        stray_line = text.count("\n") + 1
      }

      text.add("  {setting}  // swarm setting\n")
    }
  }

  if stray_line is some(line) {
    expect complaint(text).starts_with("{line}: ")
  } else {
    expect Stage.parse(text) == Stage.parse(kept)
  }
}

test "a comment that begins with swarm doesn't end a drawing" {
  expect Stage.parse(basics + "// swarm dot\n  #") == Stage.parse(basics + "  #")
}
