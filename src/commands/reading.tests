// How the commands read a stage's file, and point out its mistakes.
import server/scenarios { CommandResult, read_file_bytes, run_command, write_file }
import ../main { gate, refusal, with_tool, write_gate }
import ../stage_text { opening }

test "a bad stage or frame is refused" with scenarios {
  with_tool(() => {
    write_file("typo", "field 3 3\nframe 9")
    write_file("empty", "")
    expect run_command("map typo")
      == refusal("typo:2: expected field, frames, joystick, start, player, sprite or swarm")
    expect run_command("map empty") == refusal("empty: the stage has no field statement")
    expect run_command("map absent") == refusal("absent: no such file or folder")
    expect run_command("map gate --frame 14")
      == refusal("--frame is past the stage's last frame, which is 13")
  })
}

test "every command refuses a bad stage, and saves nothing" with scenarios {
  command = each("check bad --record out", "map bad --picture out", "replay bad good")
  with_tool(() => {
    write_file("bad", opening(3, 3, frames: 1, start: "3,0"))
    write_file("good", "start 3,0")
    expect run_command(command) == refusal("bad:4: the start is outside the field")
    expect read_file_bytes("out") is none
  })
}

test "every command refuses a setting under a commented-out heading" with scenarios {
  command = each("check heading", "map heading", "replay heading run")
  with_tool(() => {
    write_file("heading", concat([gate, "\n// swarm wall\n  at 13\n"]))
    write_file("run", "start 13,9\nwait for 13\n")
    expect run_command(command) == refusal("heading:18: this setting's swarm is commented out")
  })
}

test "a heading that's commented out with extra slashes ends its swarm too" with scenarios {
  mark = each("///", "// //")
  with_tool(() => {
    write_file("twice", concat([gate, "\n{mark} swarm wall\n// an aside\n\n  at 13\n"]))
    expect run_command("map twice") == refusal("twice:20: this setting's swarm is commented out")
  })
}

test "other comments end no swarm, and a whole swarm can be commented out" with scenarios {
  with_tool(() => {
    write_gate(
      "whole",
      "  angle 90  speed 1\n",
      "\n//  at 5\n  // swarm falls slowly\n\n  angle 90  speed 1\n\n// swarm wall\n//   at 13\n",
    )

    write_file("run", "// An old run on a wider\n// field\nstart 2,9\nwait for 13\n")
    expect run_command("check whole --record run") == run_command("check gate")
    expect run_command("replay whole run")
      == CommandResult { stdout: "Got through frames 0 to 13 without a hit.\n" }
  })
}
