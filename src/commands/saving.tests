// What `--record` and `--picture` save, and the files that they refuse to replace.
import file_details
import random
import server/scenarios {
  CommandResult, main_host, read_file, read_file_bytes, run_command, write_file,
}
import ../main { gate, refusal, with_tool, write_gate }
import ../stage_text { opening }

const savers: List<Text> = ["check gate --record", "map gate --picture"]

// A ? stands for a byte that isn't UTF-8.
const field_lines: List<Text> = ["field 20 10", "field", "field\t9", "field// wide", "field ? // ?"]

const other_lines: List<Text> = [
  "", "// field", "//field 9 9", "fields 2", "field/2", "a field", "Field", "fiel d", "?field",
]

fn stage_is_kept(name: Str) -> CommandResult {
  refusal("{name} has a field line, as a stage does, and can't be the output")
}

test "check saves a recording that replays without a hit" with scenarios {
  with_tool(() => {
    expect run_command("check gate --record run").exit_code == 1
    expect read_file("run") == "start 11,9\nwait for 7\nright 1 for 2\nwait for 4\n"
    expect run_command("replay gate run").exit_code == 0
  })
}

test "no recording is saved for an impossible stage, or over the stage" with scenarios {
  with_tool(() => {
    write_gate("wide", "#@#", "###@###")
    expect run_command("check wide --record run").stderr
      == "dodge: nothing gets through, so no recording was saved\n"
    expect read_file("run") is none
    expect run_command("check gate --record ./gate")
      == refusal("./gate is the stage, and can't be the output too")
    expect read_file("gate") == gate.utf8_lossy()
    expect run_command("check gate --record absent/run").exit_code == 3
  })
}

test "an impossible stage leaves an older recording as it was" with scenarios {
  wall = opening(6, 8, frames: 12, start: "0,7 to 5,7") + "sprite wall\n"
  falls = "swarm wall\n angle 90 speed 1"
  older = "start 2,7\nwait for 6\nup 1 for 1\nwait for 4\n"
  expected = """
    IMPOSSIBLE: whatever they do, every player is hit by frame 7.

    Unfair starting spots
      0,7 to 5,7

    """

  with_tool(() => {
    write_file("thick", "{wall} ######\n @#####\n{falls}")
    write_file("thin", "{wall} @#####\n{falls}")
    write_file("run", older)
    expect run_command("check thick --record run") == CommandResult {
      exit_code: 1,
      stdout: expected,
      stderr: "dodge: nothing gets through, so no recording was saved\n",
    }

    expect read_file("run") == older
    expect run_command("replay thin run")
      == CommandResult { stdout: "Got through frames 0 to 11 without a hit.\n" }
  })
}

test "with the output's name forgotten, the first of two stages isn't replaced" with scenarios {
  first = "// The first stage.\nframes 12\nfield 20 10\njoystick 1\nstart 9,5\n\nplayer\n  @\n"
  expected = """
    FAIR: the stage can be survived from every starting spot.
    A recording gets through, and was replayed without a hit. --record FILE saves it.

    """

  with_tool(() => {
    write_file("first.stage", first)
    expect run_command("check --record first.stage gate") == stage_is_kept("first.stage")
    expect run_command("check first.stage") == CommandResult { stdout: expected }
  })
}

test "a picture doesn't replace an unfinished stage, whatever its name" with scenarios {
  with_tool(() => {
    write_file("draft.txt", "// Not finished.\nfield 20\n")
    expect run_command("map --picture draft.txt gate") == stage_is_kept("draft.txt")
    expect read_file("draft.txt") == "// Not finished.\nfield 20\n"
  })
}

test "a file is replaced exactly if none of its lines begins with the word field" (seed: u32)
    with scenarios {
  var rng = random.new(seed)
  var written = List.filled_by(rng.below(4), _ => other_lines[rng.below(other_lines.size)])
  is_stage = rng.chance(0.5)
  if is_stage {
    written.insert(rng.between(0, written.size), field_lines[rng.below(field_lines.size)])
  }

  // The longest indent puts a word across two of the pieces that a file is read in.
  indent = ["", "", "\t", " ".repeat(65_536 - rng.below(9))][rng.below(4)]
  ending = ["\n", "\r\n", "\r"][rng.below(3)]
  text = ["", "\u{feff}"][rng.below(2)]
    + written.map(line => indent + line).join(ending)
    + ending.repeat(rng.below(2))
  contents = text.bytes.map(byte => if byte == '?' { u8(0xe9) } else { byte })
  (command, name) = (savers[rng.below(2)], ["old", "link"][rng.below(2)])
  with_tool(() => {
    write_file("old", contents)
    main_host().edit_disk(disk => {
      with Fs, Disk, FileInfo, FileControl = edit disk {
        file_details.make_symlink("old", "link") catch e { panic("{e}") }
      }
    })

    outcome = run_command("{command} {name}")
    if is_stage {
      expect outcome == stage_is_kept(name) and read_file_bytes("old") == contents
    } else {
      expect outcome == run_command("{command} new")
      expect read_file_bytes("old") == read_file_bytes("new")
    }
  })
}

test "a stage is refused as the output even if there's no recording to save" with scenarios {
  with_tool(() => {
    write_gate("wide", "#@#", "###@###")
    expect run_command("check wide --record gate") == stage_is_kept("gate")
  })
}

test "a file that can't be read may be a stage, so it isn't replaced" with scenarios {
  command = each(savers)
  with_tool(() => {
    write_file("secret", gate)
    main_host().edit_disk(disk => {
      with Fs, Disk, FileInfo, FileControl = edit disk {
        file_details.chmod("secret", 0o200) catch e { panic("{e}") }
      }
    })

    expect run_command("{command} secret") == refusal("secret: access is denied")
  })
}
