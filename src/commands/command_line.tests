// Help, options that are refused, and output that nobody reads.
import server/scenarios { run_command, start_command, write_file }
import ../main { with_tool }

test "help is printed, alone or after any command" with scenarios {
  command = each("", "check ", "map ", "replay ")
  with_tool(() => {
    help = run_command("{command}--help")
    expect help.exit_code == 0 and help.stderr == ""
    expect help.stdout.starts_with("usage: dodge {command}") and help.stdout.ends_with("--help\n")
  })
}

test "an option that's out of range is refused" with scenarios {
  command = each("check gate", "map gate", "replay gate run")
  option = each("--margin -1", "--margin 64", "--hold 0", "--hold 31")
  with_tool(() => {
    write_file("run", "start 13,9\nwait for 13\n")
    refused = run_command("{command} {option}")
    expect refused.exit_code == 2 and refused.stdout == ""
  })
}

test "only check takes a tile size, and only from 1 to 64" with scenarios {
  command = each(
    "check gate --tile 0",
    "check gate --tile 65",
    "map gate --tile 8",
    "replay gate run --tile 8",
  )
  with_tool(() => {
    write_file("run", "start 13,9\nwait for 13\n")
    refused = run_command(command)
    expect refused.exit_code == 2 and refused.stdout == "" and refused.stderr.contains("tile")
  })
}

test "a reader that goes away ends the tool with 141" with scenarios {
  command = each("map gate", "--help")
  with_tool(() => {
    process = start_command(command)
    process.close_output()
    expect process.wait_for_exit(1m) == 141
  })
}
