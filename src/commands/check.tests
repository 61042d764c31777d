// The report that `check` prints.
import server/scenarios { CommandResult, run_command, write_file }
import ../main { with_tool, write_gate }
import ../stage_text { dot_sprite, opening }

test "check passes a stage whose starts are all fair" with scenarios {
  expected = """
    FAIR: the stage can be survived from every starting spot.
    A recording gets through, and was replayed without a hit. --record FILE saves it.

    Tightest moments
      frame 6: 43 positions, within 10,3 to 18,9

    """

  with_tool(() => {
    write_gate("fair", "start 2,9", "start 4,9")
    expect run_command("check fair") == CommandResult { stdout: expected }
  })
}

// In frame 6, the room is 27 positions below the wall, 6 in the gap and 10 that are through it.
test "check lists the starts that are too far from the gap" with scenarios {
  expected = """
    UNFAIR: the stage can't be survived from 2 of 20 starting spots.
    A recording gets through, and was replayed without a hit. --record FILE saves it.

    Tightest moments
      frame 6: 43 positions, within 10,3 to 18,9

    Unfair starting spots
      2,9 to 3,9

    """

  with_tool(() => {
    expect run_command("check gate") == CommandResult { exit_code: 1, stdout: expected }
  })
}

test "check says when the last player is hit, if the player doesn't fit the gap" with scenarios {
  expected = """
    IMPOSSIBLE: whatever they do, every player is hit by frame 9.

    Unfair starting spots
      2,9 to 21,9

    """

  with_tool(() => {
    write_gate("wide", "#@#", "###@###")
    expect run_command("check wide") == CommandResult { exit_code: 1, stdout: expected }
  })
}

// From frame 4, the gap's three columns are calm, and so are the three rows above the wall.
test "check finds places to respawn" with scenarios {
  expected = """
    FAIR: the stage can be survived from every starting spot.
    A recording gets through, and was replayed without a hit. --record FILE saves it.

    Places to respawn
      frame 4: 12,0, with 2 pixels to spare (best of 93)
      frame 8: 12,0, with 6 pixels to spare (best of 177)
      frame 12: 12,9, with 16 pixels to spare (best of 240)

    """

  with_tool(() => {
    write_gate("fair", "start 2,9", "start 4,9")
    expect run_command("check fair --moments 0 --respawn-every 4")
      == CommandResult { stdout: expected }
  })
}

test "check says when a player would have to move at once" with scenarios {
  with_tool(() => {
    write_file(
      "sweep",
      opening(3, 1, frames: 4, joystick: "2") + dot_sprite + "swarm dot\n at 1 speed 1",
    )

    expect run_command("check sweep --respawn-every 1 --grace 2").stdout
      .contains("frame 1: nowhere to keep still\n")
  })
}

// Home is the first start, which is 3,0. Only 4,0 is free in frame 630, which is the last of the
// default grace period.
test "check words a single position, and has README.md's defaults" with scenarios {
  expected = """
    UNFAIR: the stage can't be survived from 1 of 2 starting spots.
    A recording gets through, and was replayed without a hit. --record FILE saves it.

    Tightest moments
      frames 630 to 631: 1 position, at 4,0
      frame 1235: 1 position, at 4,0

    Places to respawn
      frame 600: 4,0, with 0 pixels to spare (best of 1)
      frame 1200: 3,0, with 16 pixels to spare (best of 5)

    Unfair starting spots
      0,0

    """

  with_tool(() => {
    write_file(
      "ledge",
      opening(5, 1, frames: 1300, start: "3,0")
        + "start 0,0\n"
        + dot_sprite
        + "sprite bar\n @###\nswarm dot\n life 1\nswarm bar\n at 630 life 2\nswarm bar\n at 1235 life 1",
    )

    expect run_command("check ledge") == CommandResult { exit_code: 1, stdout: expected }
  })
}

test "check reports on a file from a Windows editor, with no grace period" with scenarios {
  ledge = opening(12, 1, frames: 200, start: "5,0 to 6,0")
    + "start 0,0\n"
    + dot_sprite
    + "swarm dot\n life 1\nswarm dot\n at 20 life 1 count 9 gap 1,0\n"
    + "swarm dot\n at 79 life 2 count 11 gap 1,0\nswarm dot\n at 140 life 1 count 8 gap 1,0\n"

  expected = """
    UNFAIR: the stage can't be survived from 1 of 3 starting spots.
    A recording gets through, and was replayed without a hit. --record FILE saves it.

    Tightest moments
      frames 79 to 80: 1 position, at 11,0
      frame 140: 4 positions, within 8,0 to 11,0

    Places to respawn
      frame 70: 11,0, with 9 pixels to spare (best of 10)
      frame 140: 11,0, with 3 pixels to spare (best of 4)

    Unfair starting spots
      0,0

    """

  with_tool(() => {
    write_file("ledge", "\u{feff}" + ledge.replace("\n", "\r\n"))
    expect run_command("check ledge --respawn-every 70 --grace 0")
      == CommandResult { exit_code: 1, stdout: expected }
  })
}
