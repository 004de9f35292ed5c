// The lace command. Only this module touches files and the terminal.
import cli
import io
import system
import ./ground
import ./strip { Strip }

// Reads a bobbin lace ground.
data Options { ground: cli.File }

Options is cli.Cli { ground as "GROUND" }

// Each holds the message for the user.
type Failure = refused(Text) | read_failed(Text) | write_failed(Text)

fn run(options: Options) {
  text = io.read_text(options.ground.path()) catch e { fail Failure.read_failed("{e}") }
  given = ground.parse(text) catch e { fail Failure.refused("{options.ground.text()}: {e}") }
  strip = Strip(given) catch e { fail Failure.refused("{options.ground.text()}: {e}") }
  summary = "{given.name}: {strip.steps.size} pins\n"
  io.with_stdout(add => add(summary)) catch e {
    fail Failure.write_failed("the output is incomplete: {e}")
  }
}

fn report(exit_code: u8, message: Str) -> u8 {
  io.report(exit_code, "lace: {system.unquoted_line(message)}")
}

fn main() -> u8 {
  options = cli.read<Options>("lace") catch e { return cli.report(e) }
  run(options) catch failure {
    return match failure {
      :refused(message) => report(1, message)
      :read_failed(message) => report(2, message)
      :write_failed(message) => report(3, message)
    }
  }

  0
}
