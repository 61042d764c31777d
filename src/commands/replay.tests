// What `replay` accepts, and the hits that it finds.
import server/scenarios { CommandResult, run_command, write_file }
import ../main { refusal, with_tool }
import ../stage_text { dot_sprite, opening }

test "replay says whether a recording gets through" with scenarios {
  with_tool(() => {
    write_file("good", "start 4,9\nright 1 for 9\nwait for 4\n")
    write_file("late", "start 4,9\nwait for 1\nright 1 for 9\nwait for 3\n")
    write_file("cheat", "start 4,9\nright 9 for 1\nwait for 12\n")
    expect run_command("replay gate good")
      == CommandResult { stdout: "Got through frames 0 to 13 without a hit.\n" }
    expect run_command("replay gate late")
      == CommandResult { exit_code: 1, stdout: "Hit in frame 9 at 12,9, by swarm 1.\n" }
    expect run_command("replay gate cheat")
      == refusal("cheat:2: the stage's joystick can't make this move")
  })
}

test "replay finds a hit by a spark that has been far off the field" with scenarios {
  mortar = opening(9, 4, frames: 400, start: "0,2")
    + dot_sprite
    + "swarm dot\n from 8,0 life 3\nswarm dot\n from 4,2 angle 270 speed 7400 pull 0,50"

  with_tool(() => {
    write_file("mortar", mortar)
    write_file("run", "start 0,2\nright 1 for 4\nwait for 395\n")
    expect run_command("replay mortar run")
      == CommandResult { exit_code: 1, stdout: "Hit in frame 297 at 4,2, by swarm 2.\n" }
  })
}

test "replay finds a hit in the margin" with scenarios {
  with_tool(() => {
    write_file("run", "start 10,9\nright 1 for 2\nright 1 for 1\nwait for 9\nleft 1 for 1\n")
    expect run_command("replay gate run").exit_code == 0
    expect run_command("replay gate run --margin 1")
      == CommandResult { exit_code: 1, stdout: "Hit in frame 8 at 13,9, by swarm 1.\n" }
  })
}

test "replay refuses an input that's shorter than the hold, even after a hit" with scenarios {
  with_tool(() => {
    write_file("good", "start 10,9\nright 1 for 2\nright 1 for 1\nwait for 9\nleft 1 for 1\n")
    write_file("short", "start 11,9\nright 1 for 3\nwait for 1\nwait for 1\ndown 1 for 8\n")
    write_file("hit", "start 2,9\nwait for 10\nup 1 for 1\nwait for 2\n")
    expect run_command("replay gate good --hold 3")
      == CommandResult { stdout: "Got through frames 0 to 13 without a hit.\n" }
    expect run_command("replay gate short --hold 3")
      == refusal("short:3: this input lasts 2 frames, but the hold is 3")
    expect run_command("replay gate hit").exit_code == 1
    expect run_command("replay gate hit --hold 3")
      == refusal("hit:3: this input lasts 1 frame, but the hold is 3")
  })
}
