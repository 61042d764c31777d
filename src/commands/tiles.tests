// The places to respawn that `check --tile` gives.
import server/scenarios { CommandResult, read_file, run_command, write_file }
import ../main { fair_report, with_tool }
import ../stage_text { opening }

test "with tiles, a place to respawn names its tile and not the count" with scenarios {
  expected = """
    UNFAIR: the stage can't be survived from 2 of 20 starting spots.
    A recording gets through, and was replayed without a hit. --record FILE saves it.

    Tightest moments
      frame 6: 43 positions, within 10,3 to 18,9

    Places to respawn
      frame 8: 10,2, with 4 pixels to spare (tile 2,0)

    Unfair starting spots
      2,9 to 3,9

    """

  with_tool(() => {
    expect run_command("check gate --respawn-every 8 --tile 4 --record run")
      == CommandResult { exit_code: 1, stdout: expected }
    expect read_file("run") == "start 11,9\nwait for 7\nright 1 for 2\nwait for 4\n"
  })
}

test "of four tiles that are equally near, the upper left one is chosen" with scenarios {
  with_tool(() => {
    write_file("open", opening(40, 30, frames: 12, start: "16,16"))
    expect run_command("check open --respawn-every 6 --tile 8")
      == fair_report(["frame 6: 12,12, with 16 pixels to spare (tile 1,1)"])
  })
}

test "a tile may hang over the field's edge, but its middle may not" with scenarios {
  with_tool(() => {
    write_file("corner", opening(20, 21, frames: 12, start: "19,20"))
    expect run_command("check corner --respawn-every 6 --tile 8")
      == fair_report(["frame 6: 12,20, with 16 pixels to spare (tile 1,2)"])
    expect run_command("check corner --respawn-every 6 --tile 64")
      == fair_report(["frame 6: nowhere to keep still"])
  })
}

// The bars appear during the grace period, and spare only the pixels where x is 3, 4, 5 or 10.
test "a tile where the player would be hit is passed over, even if that leaves none"
    with scenarios {
  held = """
    FAIR: the stage can be survived from every starting spot.
    Judged with hold 2 and margin 0.
    A recording gets through, and was replayed without a hit. --record FILE saves it.

    Tightest moments
      frame 8: 11 positions, within 3,0 to 10,2

    Places to respawn
      frame 5: 10,2, with 0 pixels to spare (tile 2,0)

    """

  with_tool(() => {
    write_file(
      "nook",
      opening(12, 3, frames: 10, start: "4,0")
        + "sprite bar\n @##...####.#\nswarm bar\n at 8 count 3 gap 0,1",
    )

    command = "check nook --moments 0 --respawn-every 5"
    expect run_command(command) == fair_report(["frame 5: 4,0, with 1 pixel to spare (best of 12)"])
    expect run_command("{command} --tile 4")
      == fair_report(["frame 5: 10,2, with 0 pixels to spare (tile 2,0)"])
    expect run_command("{command} --tile 4 --margin 1")
      == fair_report(["frame 5: nowhere to keep still"], "Judged with hold 1 and margin 1.\n")
    expect run_command("check nook --respawn-every 5 --tile 4 --hold 2")
      == CommandResult { stdout: held }
  })
}

test "a frame that has no place to respawn has no tile either" with scenarios {
  expected = """
    FAIR: the stage can be survived from every starting spot.
    A recording gets through, and was replayed without a hit. --record FILE saves it.

    Tightest moments
      frames 11 to 14: 18 positions, within 6,0 to 8,5

    Places to respawn
      frame 10: nowhere to keep still
      frame 20: 5,5, with 16 pixels to spare (tile 5,5)

    """

  with_tool(() => {
    write_file(
      "slabs",
      opening(12, 6, frames: 30, start: "5,5")
        + "sprite slab\n @#####\n"
        + " ######\n".repeat(5)
        + "swarm slab\n at 11 life 1 volleys 2 every 3 drift 6,0",
    )

    expect run_command("check slabs --respawn-every 10 --grace 5 --tile 1")
      == CommandResult { stdout: expected }
  })
}

test "tiles combine with a grace period, a hold and a margin" with scenarios {
  with_tool(() => {
    write_file(
      "orb",
      opening(48, 20, frames: 40, start: "9,13", player: "#@#")
        + "joystick 2 diagonal 1\n"
        + "sprite orb\n @#\n ##\nswarm orb\n from 2,12 speed 0.5 life 28",
    )

    expect run_command("check orb --respawn-every 10 --grace 4 --tile 5") == fair_report([
      "frame 10: 27,12, with 15 pixels to spare (tile 5,2)",
      "frame 20: 32,12, with 15 pixels to spare (tile 6,2)",
      "frame 30: 7,12, with 16 pixels to spare (tile 1,2)",
    ])

    by_hand = [
      "frame 10: 28,12, with 16 pixels to spare (tile 3,1)",
      "frame 20: 36,12, with 16 pixels to spare (tile 4,1)",
      "frame 30: 12,12, with 16 pixels to spare (tile 1,1)",
    ]

    expect run_command("check orb --respawn-every 10 --grace 2 --hold 3 --margin 1 --tile 8")
      == fair_report(by_hand, "Judged with hold 3 and margin 1.\n")
  })
}
