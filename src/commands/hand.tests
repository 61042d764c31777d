// How `--hold` and `--margin` change the answers.
import server/scenarios { CommandResult, read_file, run_command, write_file }
import ../main { with_tool, write_gate }
import ../stage_text { opening }

test "naming the default hold and margin changes nothing" with scenarios {
  with_tool(() => {
    expect run_command("check gate --hold 1 --margin 0") == run_command("check gate")
  })
}

test "a margin gives the answers for a player who's drawn that much larger" with scenarios {
  with_tool(() => {
    write_gate("large", "#@#", "#####\n  ##@##\n  #####")
    expect run_command("map gate --frame 3 --margin 1") == run_command("map large --frame 3")

    drawn = run_command("check large --respawn-every 4 --record drawn").stdout
    (verdict, some(rest)) = drawn.cut('\n') else panic("a report has several lines")
    expect run_command("check gate --respawn-every 4 --record widened --margin 1").stdout
      == "{verdict}\nJudged with hold 1 and margin 1.\n{rest}"
    expect read_file("widened") == read_file("drawn")
  })
}

test "under a hold, check reports on a stage, and saves a recording that obeys it" with scenarios {
  doors = """
    joystick 2 diagonal 1
    sprite door
      @#######....####
      ########....####
      ########....####
    sprite dot
      @
    swarm door
      at 14  life 3
    swarm dot
      from 15,0  at 17  angle 180  speed 1  count 2  gap 0,1
    """

  expected = """
    FAIR: the stage can be survived from every starting spot.
    Judged with hold 3 and margin 0.
    A recording gets through, and was replayed without a hit. --record FILE saves it.

    Tightest moments
      frames 14 to 16: 12 positions, within 8,0 to 11,2

    Places to respawn
      frame 6: 3,2, with 16 pixels to spare (best of 48)
      frame 12: 9,2, with 1 pixel to spare (best of 12)
      frame 18: 0,2, with 10 pixels to spare (best of 40)
      frame 24: 0,2, with 6 pixels to spare (best of 44)

    """

  with_tool(() => {
    write_file("doors", opening(16, 3, frames: 26, start: "3,2") + doors)
    expect run_command("check doors --hold 3 --respawn-every 6 --grace 1 --record run")
      == CommandResult { stdout: expected }
    expect run_command("replay doors run --hold 3")
      == CommandResult { stdout: "Got through frames 0 to 25 without a hit.\n" }
  })
}

test "a slot that's one pixel away can't be reached under a hold" with scenarios {
  expected = """
    IMPOSSIBLE: whatever they do, every player is hit by frame 3.
    Judged with hold 3 and margin 0.

    Unfair starting spots
      3,0

    """

  with_tool(() => {
    write_file(
      "slot",
      opening(9, 1, frames: 8, start: "3,0") + "sprite slot\n @###.####\nswarm slot\n at 3 life 2",
    )

    expect run_command("check slot --hold 3") == CommandResult { exit_code: 1, stdout: expected }
    expect run_command("map slot --hold 3") == CommandResult { stdout: "x.xx.xx.x\n" }
  })
}

test "a hold and a margin combine" with scenarios {
  expected = """
    UNFAIR: the stage can't be survived from 10 of 20 starting spots.
    Judged with hold 4 and margin 1.
    A recording gets through, and was replayed without a hit. --record FILE saves it.

    Places to respawn
      frame 8: 11,0, with 5 pixels to spare (best of 148)

    Unfair starting spots
      2,9 to 5,9
      11,9 to 13,9
      15,9 to 17,9

    """

  with_tool(() => {
    expect run_command("check gate --hold 4 --margin 1 --respawn-every 8")
      == CommandResult { exit_code: 1, stdout: expected }
  })
}
