// lanterns [--seed N] < COMMANDS
//
// Reads commands from standard input, and runs them on a garden that starts empty.
import cli
import io
import system
import ./command { Mistake }
import ./session { Session }

// Simulates solar lanterns that nudge their own timers until their flashes are evenly spaced. It
// reads commands from standard input. Try "add 6; watch", or "help" for the rest.
data Options {
  seed: Int = 1,  // chooses when new lanterns first flash
}

Options is cli.Cli { seed as "--seed N" }

fn main() -> u8 {
  options = cli.read<Options>("lanterns") catch e { return cli.report(e) }
  var session = Session.new(options.seed), input = io.stdin(), line_number = 0
  while not session.has_quit {
    next = input.read_line() catch e { return io.report(2, "lanterns: {e}") }
    line = next else break
    line_number += 1
    session.run_line(line.utf8_lossy()) catch Mistake(mistake) {
      return io.report(1, "lanterns: line {line_number}: {system.unquoted_line(mistake.message)}")
    }
  }

  0
}
