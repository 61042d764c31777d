// These tests run the real main on a simulated machine.
import file_details
import random
import server/scenarios {
  CommandResult, main_host, read_file, read_file_bytes, run_command, start_command, write_file,
}
import ./stage_text { dot_sprite, opening }

const gate: [u8] = embed "../stages/gate.stage"

fn with_tool(scene: fn()) {
  scenarios.run(main, autostart: false, files: [("gate", gate)], scene)
}

fn refusal(message: Str) -> CommandResult {
  CommandResult { exit_code: 2, stderr: "dodge: {message}\n" }
}

// The gate stage, with one piece of its text replaced.
fn write_gate(name: Str, before: Str, after: Str) {
  write_file(name, gate.utf8_lossy().replace(before, after))
}

// In frame 6, the room is 27 positions below the wall, 6 in the gap and 10 that are through it.
test "check lists the starts that are too far from the gap" with scenarios {
  expected = """
    UNFAIR: the stage can't be survived from 2 of 20 starting spots.
    A recording gets through, and was replayed without a hit. --record FILE saves it.

    Tightest moments
      frame 6: 43 positions, within 10,3 to 18,9

    Unfair starting spots
      2,9 to 3,9

    """

  with_tool(() => {
    expect run_command("check gate") == CommandResult { exit_code: 1, stdout: expected }
  })
}

test "check passes a stage whose starts are all fair" with scenarios {
  expected = """
    FAIR: the stage can be survived from every starting spot.
    A recording gets through, and was replayed without a hit. --record FILE saves it.

    Tightest moments
      frame 6: 43 positions, within 10,3 to 18,9

    """

  with_tool(() => {
    write_gate("fair", "start 2,9", "start 4,9")
    expect run_command("check fair") == CommandResult { stdout: expected }
  })
}

// From frame 4, the gap's three columns are calm, and so are the three rows above the wall.
test "check finds places to respawn" with scenarios {
  expected = """
    FAIR: the stage can be survived from every starting spot.
    A recording gets through, and was replayed without a hit. --record FILE saves it.

    Places to respawn
      frame 4: 12,0, with 2 pixels to spare (best of 93)
      frame 8: 12,0, with 6 pixels to spare (best of 177)
      frame 12: 12,9, with 16 pixels to spare (best of 240)

    """

  with_tool(() => {
    write_gate("fair", "start 2,9", "start 4,9")
    expect run_command("check fair --moments 0 --respawn-every 4")
      == CommandResult { stdout: expected }
  })
}

test "check says when a player would have to move at once" with scenarios {
  with_tool(() => {
    write_file(
      "sweep",
      opening(3, 1, frames: 4, joystick: "2") + dot_sprite + "swarm dot\n at 1 speed 1",
    )

    expect run_command("check sweep --respawn-every 1 --grace 2").stdout
      .contains("frame 1: nowhere to keep still\n")
  })
}

test "check says when the last player is hit, if the player doesn't fit the gap" with scenarios {
  expected = """
    IMPOSSIBLE: whatever they do, every player is hit by frame 9.

    Unfair starting spots
      2,9 to 21,9

    """

  with_tool(() => {
    write_gate("wide", "#@#", "###@###")
    expect run_command("check wide") == CommandResult { exit_code: 1, stdout: expected }
  })
}

// Home is the first start, which is 3,0. Only 4,0 is free in frame 630, which is the last of the
// default grace period.
test "check words a single position, and has README.md's defaults" with scenarios {
  expected = """
    UNFAIR: the stage can't be survived from 1 of 2 starting spots.
    A recording gets through, and was replayed without a hit. --record FILE saves it.

    Tightest moments
      frames 630 to 631: 1 position, at 4,0
      frame 1235: 1 position, at 4,0

    Places to respawn
      frame 600: 4,0, with 0 pixels to spare (best of 1)
      frame 1200: 3,0, with 16 pixels to spare (best of 5)

    Unfair starting spots
      0,0

    """

  with_tool(() => {
    write_file(
      "ledge",
      opening(5, 1, frames: 1300, start: "3,0")
        + "start 0,0\n"
        + dot_sprite
        + "sprite bar\n @###\nswarm dot\n life 1\nswarm bar\n at 630 life 2\nswarm bar\n at 1235 life 1",
    )

    expect run_command("check ledge") == CommandResult { exit_code: 1, stdout: expected }
  })
}

test "check saves a recording that replays without a hit" with scenarios {
  with_tool(() => {
    expect run_command("check gate --record run").exit_code == 1
    expect read_file("run") == "start 11,9\nwait for 7\nright 1 for 2\nwait for 4\n"
    expect run_command("replay gate run").exit_code == 0
  })
}

test "no recording is saved for an impossible stage, or over the stage" with scenarios {
  with_tool(() => {
    write_gate("wide", "#@#", "###@###")
    expect run_command("check wide --record run").stderr
      == "dodge: nothing gets through, so no recording was saved\n"
    expect read_file("run") is none
    expect run_command("check gate --record ./gate")
      == refusal("./gate is the stage, and can't be the output too")
    expect read_file("gate") == gate.utf8_lossy()
    expect run_command("check gate --record absent/run").exit_code == 3
  })
}

// The wall reaches the floor in frame 9, which leaves six moves to get to columns 13 to 15.
test "map shows who can still reach the gap" with scenarios {
  expected = """
    ........................
    ........................
    ############+...+#######
    ############+...+#######
    xxxxxxx...............xx
    xxxxxxx...............xx
    xxxxxxx...............xx
    xxxxxxx...............xx
    xxxxxxx...............xx
    xxxxxxx...............xx

    """

  with_tool(() => {
    expect run_command("map gate --frame 3") == CommandResult { stdout: expected }
  })
}

test "a picture has a header, a palette and padded rows from the bottom up" with scenarios {
  with_tool(() => {
    write_file("tiny", opening(3, 2, frames: 1, player: "#@") + dot_sprite + "swarm dot")
    expect run_command("map tiny --picture out.bmp") == CommandResult {}
    file = read_file_bytes("out.bmp") else panic("it wasn't saved")
    expect file.starts_with("BM") and file.le32(2) == 78 and file.le32(10) == 70
    expect file.le32(18) == 3 and file.le32(22) == 2
    expect file[70..] == [0, 0, 0, 0, 3, 2, 0, 0]
    expect run_command("map tiny --picture tiny").exit_code == 2
  })
}

test "replay says whether a recording gets through" with scenarios {
  with_tool(() => {
    write_file("good", "start 4,9\nright 1 for 9\nwait for 4\n")
    write_file("late", "start 4,9\nwait for 1\nright 1 for 9\nwait for 3\n")
    write_file("cheat", "start 4,9\nright 9 for 1\nwait for 12\n")
    expect run_command("replay gate good")
      == CommandResult { stdout: "Got through frames 0 to 13 without a hit.\n" }
    expect run_command("replay gate late")
      == CommandResult { exit_code: 1, stdout: "Hit in frame 9 at 12,9, by swarm 1.\n" }
    expect run_command("replay gate cheat")
      == refusal("cheat:2: the stage's joystick can't make this move")
  })
}

test "a bad stage or frame is refused" with scenarios {
  with_tool(() => {
    write_file("typo", "field 3 3\nframe 9")
    write_file("empty", "")
    expect run_command("map typo")
      == refusal("typo:2: expected field, frames, joystick, start, player, sprite or swarm")
    expect run_command("map empty") == refusal("empty: the stage has no field statement")
    expect run_command("map absent") == refusal("absent: no such file or folder")
    expect run_command("map gate --frame 14")
      == refusal("--frame is past the stage's last frame, which is 13")
  })
}

test "every command refuses a bad stage, and saves nothing" with scenarios {
  command = each("check bad --record out", "map bad --picture out", "replay bad good")
  with_tool(() => {
    write_file("bad", opening(3, 3, frames: 1, start: "3,0"))
    write_file("good", "start 3,0")
    expect run_command(command) == refusal("bad:4: the start is outside the field")
    expect read_file_bytes("out") is none
  })
}

test "a reader that goes away ends the tool with 141" with scenarios {
  command = each("map gate", "--help")
  with_tool(() => {
    process = start_command(command)
    process.close_output()
    expect process.wait_for_exit(1m) == 141
  })
}

test "a margin gives the answers for a player who's drawn that much larger" with scenarios {
  with_tool(() => {
    write_gate("large", "#@#", "#####\n  ##@##\n  #####")
    expect run_command("map gate --frame 3 --margin 1") == run_command("map large --frame 3")

    drawn = run_command("check large --respawn-every 4 --record drawn").stdout
    (verdict, some(rest)) = drawn.cut('\n') else panic("a report has several lines")
    expect run_command("check gate --respawn-every 4 --record widened --margin 1").stdout
      == "{verdict}\nJudged with hold 1 and margin 1.\n{rest}"
    expect read_file("widened") == read_file("drawn")
  })
}

test "replay finds a hit in the margin" with scenarios {
  with_tool(() => {
    write_file("run", "start 10,9\nright 1 for 2\nright 1 for 1\nwait for 9\nleft 1 for 1\n")
    expect run_command("replay gate run").exit_code == 0
    expect run_command("replay gate run --margin 1")
      == CommandResult { exit_code: 1, stdout: "Hit in frame 8 at 13,9, by swarm 1.\n" }
  })
}

test "an option that's out of range is refused" with scenarios {
  command = each("check gate", "map gate", "replay gate run")
  option = each("--margin -1", "--margin 64", "--hold 0", "--hold 31")
  with_tool(() => {
    write_file("run", "start 13,9\nwait for 13\n")
    refused = run_command("{command} {option}")
    expect refused.exit_code == 2 and refused.stdout == ""
  })
}

test "under a hold, check reports on a stage, and saves a recording that obeys it" with scenarios {
  doors = """
    joystick 2 diagonal 1
    sprite door
      @#######....####
      ########....####
      ########....####
    sprite dot
      @
    swarm door
      at 14  life 3
    swarm dot
      from 15,0  at 17  angle 180  speed 1  count 2  gap 0,1
    """

  expected = """
    FAIR: the stage can be survived from every starting spot.
    Judged with hold 3 and margin 0.
    A recording gets through, and was replayed without a hit. --record FILE saves it.

    Tightest moments
      frames 14 to 16: 12 positions, within 8,0 to 11,2

    Places to respawn
      frame 6: 3,2, with 16 pixels to spare (best of 48)
      frame 12: 9,2, with 1 pixel to spare (best of 12)
      frame 18: 0,2, with 10 pixels to spare (best of 40)
      frame 24: 0,2, with 6 pixels to spare (best of 44)

    """

  with_tool(() => {
    write_file("doors", opening(16, 3, frames: 26, start: "3,2") + doors)
    expect run_command("check doors --hold 3 --respawn-every 6 --grace 1 --record run")
      == CommandResult { stdout: expected }
    expect run_command("replay doors run --hold 3")
      == CommandResult { stdout: "Got through frames 0 to 25 without a hit.\n" }
  })
}

test "a slot that's one pixel away can't be reached under a hold" with scenarios {
  expected = """
    IMPOSSIBLE: whatever they do, every player is hit by frame 3.
    Judged with hold 3 and margin 0.

    Unfair starting spots
      3,0

    """

  with_tool(() => {
    write_file(
      "slot",
      opening(9, 1, frames: 8, start: "3,0") + "sprite slot\n @###.####\nswarm slot\n at 3 life 2",
    )

    expect run_command("check slot --hold 3") == CommandResult { exit_code: 1, stdout: expected }
    expect run_command("map slot --hold 3") == CommandResult { stdout: "x.xx.xx.x\n" }
  })
}

test "a hold and a margin combine" with scenarios {
  expected = """
    UNFAIR: the stage can't be survived from 10 of 20 starting spots.
    Judged with hold 4 and margin 1.
    A recording gets through, and was replayed without a hit. --record FILE saves it.

    Places to respawn
      frame 8: 11,0, with 5 pixels to spare (best of 148)

    Unfair starting spots
      2,9 to 5,9
      11,9 to 13,9
      15,9 to 17,9

    """

  with_tool(() => {
    expect run_command("check gate --hold 4 --margin 1 --respawn-every 8")
      == CommandResult { exit_code: 1, stdout: expected }
  })
}

test "replay refuses an input that's shorter than the hold, even after a hit" with scenarios {
  with_tool(() => {
    write_file("good", "start 10,9\nright 1 for 2\nright 1 for 1\nwait for 9\nleft 1 for 1\n")
    write_file("short", "start 11,9\nright 1 for 3\nwait for 1\nwait for 1\ndown 1 for 8\n")
    write_file("hit", "start 2,9\nwait for 10\nup 1 for 1\nwait for 2\n")
    expect run_command("replay gate good --hold 3")
      == CommandResult { stdout: "Got through frames 0 to 13 without a hit.\n" }
    expect run_command("replay gate short --hold 3")
      == refusal("short:3: this input lasts 2 frames, but the hold is 3")
    expect run_command("replay gate hit").exit_code == 1
    expect run_command("replay gate hit --hold 3")
      == refusal("hit:3: this input lasts 1 frame, but the hold is 3")
  })
}

test "naming the default hold and margin changes nothing" with scenarios {
  with_tool(() => {
    expect run_command("check gate --hold 1 --margin 0") == run_command("check gate")
  })
}

test "with tiles, a place to respawn names its tile and not the count" with scenarios {
  expected = """
    UNFAIR: the stage can't be survived from 2 of 20 starting spots.
    A recording gets through, and was replayed without a hit. --record FILE saves it.

    Tightest moments
      frame 6: 43 positions, within 10,3 to 18,9

    Places to respawn
      frame 8: 10,2, with 4 pixels to spare (tile 2,0)

    Unfair starting spots
      2,9 to 3,9

    """

  with_tool(() => {
    expect run_command("check gate --respawn-every 8 --tile 4 --record run")
      == CommandResult { exit_code: 1, stdout: expected }
    expect read_file("run") == "start 11,9\nwait for 7\nright 1 for 2\nwait for 4\n"
  })
}

// The report on a fair stage that has no tight moments.
fn fair_report(respawns: [Str], judged: Str = "") -> CommandResult {
  var stdout = "FAIR: the stage can be survived from every starting spot.\n{judged}"
  stdout.add("A recording gets through, and was replayed without a hit. --record FILE saves it.\n")
  stdout.add("\nPlaces to respawn\n")
  for line in respawns { stdout.add("  {line}\n") }
  CommandResult { stdout }
}

test "of four tiles that are equally near, the upper left one is chosen" with scenarios {
  with_tool(() => {
    write_file("open", opening(40, 30, frames: 12, start: "16,16"))
    expect run_command("check open --respawn-every 6 --tile 8")
      == fair_report(["frame 6: 12,12, with 16 pixels to spare (tile 1,1)"])
  })
}

test "a tile may hang over the field's edge, but its middle may not" with scenarios {
  with_tool(() => {
    write_file("corner", opening(20, 21, frames: 12, start: "19,20"))
    expect run_command("check corner --respawn-every 6 --tile 8")
      == fair_report(["frame 6: 12,20, with 16 pixels to spare (tile 1,2)"])
    expect run_command("check corner --respawn-every 6 --tile 64")
      == fair_report(["frame 6: nowhere to keep still"])
  })
}

test "tiles combine with a grace period, a hold and a margin" with scenarios {
  with_tool(() => {
    write_file(
      "orb",
      opening(48, 20, frames: 40, start: "9,13", player: "#@#")
        + "joystick 2 diagonal 1\n"
        + "sprite orb\n @#\n ##\nswarm orb\n from 2,12 speed 0.5 life 28",
    )

    expect run_command("check orb --respawn-every 10 --grace 4 --tile 5") == fair_report([
      "frame 10: 27,12, with 15 pixels to spare (tile 5,2)",
      "frame 20: 32,12, with 15 pixels to spare (tile 6,2)",
      "frame 30: 7,12, with 16 pixels to spare (tile 1,2)",
    ])

    by_hand = [
      "frame 10: 28,12, with 16 pixels to spare (tile 3,1)",
      "frame 20: 36,12, with 16 pixels to spare (tile 4,1)",
      "frame 30: 12,12, with 16 pixels to spare (tile 1,1)",
    ]

    expect run_command("check orb --respawn-every 10 --grace 2 --hold 3 --margin 1 --tile 8")
      == fair_report(by_hand, "Judged with hold 3 and margin 1.\n")
  })
}

test "a frame that has no place to respawn has no tile either" with scenarios {
  expected = """
    FAIR: the stage can be survived from every starting spot.
    A recording gets through, and was replayed without a hit. --record FILE saves it.

    Tightest moments
      frames 11 to 14: 18 positions, within 6,0 to 8,5

    Places to respawn
      frame 10: nowhere to keep still
      frame 20: 5,5, with 16 pixels to spare (tile 5,5)

    """

  with_tool(() => {
    write_file(
      "slabs",
      opening(12, 6, frames: 30, start: "5,5")
        + "sprite slab\n @#####\n"
        + " ######\n".repeat(5)
        + "swarm slab\n at 11 life 1 volleys 2 every 3 drift 6,0",
    )

    expect run_command("check slabs --respawn-every 10 --grace 5 --tile 1")
      == CommandResult { stdout: expected }
  })
}

// The bars appear during the grace period, and spare only the pixels where x is 3, 4, 5 or 10.
test "a tile where the player would be hit is passed over, even if that leaves none"
    with scenarios {
  with_tool(() => {
    write_file(
      "nook",
      opening(12, 3, frames: 10, start: "4,0")
        + "sprite bar\n @##...####.#\nswarm bar\n at 8 count 3 gap 0,1",
    )

    command = "check nook --moments 0 --respawn-every 5"
    expect run_command(command) == fair_report(["frame 5: 4,0, with 1 pixel to spare (best of 12)"])
    expect run_command("{command} --tile 4")
      == fair_report(["frame 5: 10,2, with 0 pixels to spare (tile 2,0)"])
    expect run_command("{command} --tile 4 --margin 1")
      == fair_report(["frame 5: nowhere to keep still"], "Judged with hold 1 and margin 1.\n")
  })
}

test "only check takes a tile size, and only from 1 to 64" with scenarios {
  command = each(
    "check gate --tile 0",
    "check gate --tile 65",
    "map gate --tile 8",
    "replay gate run --tile 8",
  )
  with_tool(() => {
    write_file("run", "start 13,9\nwait for 13\n")
    refused = run_command(command)
    expect refused.exit_code == 2 and refused.stdout == "" and refused.stderr.contains("tile")
  })
}

test "with the output's name forgotten, the first of two stages isn't replaced" with scenarios {
  first = "// The first stage.\nframes 12\nfield 20 10\njoystick 1\nstart 9,5\n\nplayer\n  @\n"
  expected = """
    FAIR: the stage can be survived from every starting spot.
    A recording gets through, and was replayed without a hit. --record FILE saves it.

    """

  with_tool(() => {
    write_file("first.stage", first)
    expect run_command("check --record first.stage gate") == stage_is_kept("first.stage")
    expect run_command("check first.stage") == CommandResult { stdout: expected }
  })
}

test "a picture doesn't replace an unfinished stage, whatever its name" with scenarios {
  with_tool(() => {
    write_file("draft.txt", "// Not finished.\nfield 20\n")
    expect run_command("map --picture draft.txt gate") == stage_is_kept("draft.txt")
    expect read_file("draft.txt") == "// Not finished.\nfield 20\n"
  })
}

fn stage_is_kept(name: Str) -> CommandResult {
  refusal("{name} has a field line, as a stage does, and can't be the output")
}

const savers: List<Text> = ["check gate --record", "map gate --picture"]

// A ? stands for a byte that isn't UTF-8.
const field_lines: List<Text> = ["field 20 10", "field", "field\t9", "field// wide", "field ? // ?"]

const other_lines: List<Text> = [
  "", "// field", "//field 9 9", "fields 2", "field/2", "a field", "Field", "fiel d", "?field",
]

test "a file is replaced exactly if none of its lines begins with the word field" (seed: u32)
    with scenarios {
  var rng = random.new(seed)
  var written = List.filled_by(rng.below(4), _ => other_lines[rng.below(other_lines.size)])
  is_stage = rng.chance(0.5)
  if is_stage {
    written.insert(rng.between(0, written.size), field_lines[rng.below(field_lines.size)])
  }

  // The longest indent puts a word across two of the pieces that a file is read in.
  indent = ["", "", "\t", " ".repeat(65_536 - rng.below(9))][rng.below(4)]
  ending = ["\n", "\r\n", "\r"][rng.below(3)]
  text = ["", "\u{feff}"][rng.below(2)]
    + written.map(line => indent + line).join(ending)
    + ending.repeat(rng.below(2))
  contents = text.bytes.map(byte => if byte == '?' { u8(0xe9) } else { byte })
  (command, name) = (savers[rng.below(2)], ["old", "link"][rng.below(2)])
  with_tool(() => {
    write_file("old", contents)
    main_host().edit_disk(disk => {
      with Fs, Disk, FileInfo, FileControl = edit disk {
        file_details.make_symlink("old", "link") catch e { panic("{e}") }
      }
    })

    outcome = run_command("{command} {name}")
    if is_stage {
      expect outcome == stage_is_kept(name) and read_file_bytes("old") == contents
    } else {
      expect outcome == run_command("{command} new")
      expect read_file_bytes("old") == read_file_bytes("new")
    }
  })
}

test "a stage is refused as the output even if there's no recording to save" with scenarios {
  with_tool(() => {
    write_gate("wide", "#@#", "###@###")
    expect run_command("check wide --record gate") == stage_is_kept("gate")
  })
}

test "a file that can't be read may be a stage, so it isn't replaced" with scenarios {
  command = each(savers)
  with_tool(() => {
    write_file("secret", gate)
    main_host().edit_disk(disk => {
      with Fs, Disk, FileInfo, FileControl = edit disk {
        file_details.chmod("secret", 0o200) catch e { panic("{e}") }
      }
    })

    expect run_command("{command} secret") == refusal("secret: access is denied")
  })
}

test "every command refuses a setting under a commented-out heading" with scenarios {
  command = each("check heading", "map heading", "replay heading run")
  with_tool(() => {
    write_file("heading", concat([gate, "\n// swarm wall\n  at 13\n"]))
    write_file("run", "start 13,9\nwait for 13\n")
    expect run_command(command) == refusal("heading:18: this setting's swarm is commented out")
  })
}

test "other comments end no swarm, and a whole swarm can be commented out" with scenarios {
  with_tool(() => {
    write_gate(
      "whole",
      "  angle 90  speed 1\n",
      "\n//  at 5\n  // swarm falls slowly\n\n  angle 90  speed 1\n\n// swarm wall\n//   at 13\n",
    )

    write_file("run", "// An old run on a wider\n// field\nstart 2,9\nwait for 13\n")
    expect run_command("check whole --record run") == run_command("check gate")
    expect run_command("replay whole run")
      == CommandResult { stdout: "Got through frames 0 to 13 without a hit.\n" }
  })
}

test "help is printed, alone or after any command" with scenarios {
  command = each("", "check ", "map ", "replay ")
  with_tool(() => {
    help = run_command("{command}--help")
    expect help.exit_code == 0 and help.stderr == ""
    expect help.stdout.starts_with("usage: dodge {command}") and help.stdout.ends_with("--help\n")
  })
}

test "under a hold, a map near the end of the longest stage comes at once" with scenarios {
  row = "##################...###################"
  with_tool(() => {
    write_file(
      "late",
      opening(40, 6, frames: 1_000_000, start: "20,5")
        + "joystick 2 diagonal 1\n"
        + "sprite door\n @{row[1..]}\n"
        + " {row}\n".repeat(5)
        + "swarm door\n at 999996 life 2",
    )

    expect run_command("map late --frame 999990 --hold 30")
      == CommandResult { stdout: "xxxxxx.xxxxx..xxxx...xxxx..xxxxx.xxxxxxx\n".repeat(6) }
  })
}
