// dodge: works backward through an arcade stage, to find where the player can still survive.
import cli

// Finds out whether an arcade stage can be survived.
data Options {}

Options is cli.Cli

fn main() -> u8 {
  _ = cli.read<Options>("dodge") catch e { return cli.report(e) }
  0
}
