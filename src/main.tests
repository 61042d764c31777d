// What the tests in commands/ share. They run the real main on a simulated machine.
import server/scenarios { CommandResult, write_file }

pub const gate: [u8] = embed "../stages/gate.stage"

pub fn with_tool(scene: fn()) {
  scenarios.run(main, autostart: false, files: [("gate", gate)], scene)
}

// The gate stage, with one piece of its text replaced.
pub fn write_gate(name: Str, before: Str, after: Str) {
  write_file(name, gate.utf8_lossy().replace(before, after))
}

pub fn refusal(message: Str) -> CommandResult {
  CommandResult { exit_code: 2, stderr: "dodge: {message}\n" }
}

// The report on a fair stage that has no tight moments.
pub fn fair_report(respawns: [Str], judged: Str = "") -> CommandResult {
  var stdout = "FAIR: the stage can be survived from every starting spot.\n{judged}"
  stdout.add("A recording gets through, and was replayed without a hit. --record FILE saves it.\n")
  stdout.add("\nPlaces to respawn\n")
  for line in respawns { stdout.add("  {line}\n") }
  CommandResult { stdout }
}
