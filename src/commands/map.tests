// What `map` draws.
import server/scenarios { CommandResult, read_file_bytes, run_command, write_file }
import ../main { with_tool }
import ../stage_text { dot_sprite, opening }

// The wall reaches the floor in frame 9, which leaves six moves to get to columns 13 to 15.
test "map shows who can still reach the gap" with scenarios {
  expected = """
    ........................
    ........................
    ############+...+#######
    ############+...+#######
    xxxxxxx...............xx
    xxxxxxx...............xx
    xxxxxxx...............xx
    xxxxxxx...............xx
    xxxxxxx...............xx
    xxxxxxx...............xx

    """

  with_tool(() => {
    expect run_command("map gate --frame 3") == CommandResult { stdout: expected }
  })
}

test "a picture has a header, a palette and padded rows from the bottom up" with scenarios {
  with_tool(() => {
    write_file("tiny", opening(3, 2, frames: 1, player: "#@") + dot_sprite + "swarm dot")
    expect run_command("map tiny --picture out.bmp") == CommandResult {}
    file = read_file_bytes("out.bmp") else panic("it wasn't saved")
    expect file.starts_with("BM") and file.le32(2) == 78 and file.le32(10) == 70
    expect file.le32(18) == 3 and file.le32(22) == 2
    expect file[70..] == [0, 0, 0, 0, 3, 2, 0, 0]
    expect run_command("map tiny --picture tiny").exit_code == 2
  })
}

test "map draws a ring of sparks under a hold and a margin" with scenarios {
  ring = opening(40, 9, frames: 30, start: "0,8", joystick: "1 diagonal 0")
    + dot_sprite
    + "swarm dot\n from 20,4 speed 1.5 count 8 fan 45\n volleys 3 every 4 spin 20"

  expected = """
    .............xxxx++++++.xxx.............
    .............x+++..x...+++x.............
    ..............+#+..xxx.+#+..............
    ........+++...+++.xxxxx+++...+++........
    .......x+#+...+++xxxxx.+++...+#+xx......
    ........+++...+#+.xxx..+#+...+++........
    .............x+++...x..+++x.............
    .............xx..++++++x................
    ..............x.x+#++#+.................

    """

  with_tool(() => {
    write_file("ring", ring)
    expect run_command("map ring --frame 7 --hold 3 --margin 1")
      == CommandResult { stdout: expected }
  })
}

test "under a hold, a map near the end of the longest stage comes at once" with scenarios {
  row = "##################...###################"
  with_tool(() => {
    write_file(
      "late",
      opening(40, 6, frames: 1_000_000, start: "20,5")
        + "joystick 2 diagonal 1\n"
        + "sprite door\n @{row[1..]}\n"
        + " {row}\n".repeat(5)
        + "swarm door\n at 999996 life 2",
    )

    expect run_command("map late --frame 999990 --hold 30")
      == CommandResult { stdout: "xxxxxx.xxxxx..xxxx...xxxx..xxxxx.xxxxxxx\n".repeat(6) }
  })
}
