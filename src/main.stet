// lanterns [--seed N] < COMMANDS
//
// Reads commands from standard input, and runs them on a garden that starts empty.
import cli
import io
import system
import ./command { Mistake }
import ./session { Session }

// Simulates solar lanterns that nudge their own timers until their flashes are evenly spaced. It
// reads commands from standard input. Try "add 6; watch", or "help" for the rest.
data Options {
  seed: Int = 1,  // chooses when new lanterns first flash
}

Options is cli.Cli { seed as "--seed N" }

// Someone who's typing gets a prompt, and can try again after a mistake.
fn converse(edit session: Session) {
  Console.print("The garden is empty. Try \"add 6\" and then \"watch\", or \"help\".")
  var input = io.stdin()
  while not session.has_quit {
    io.write_stdout("> ")
    line = input.read_line() else {
      Console.print("")  // This ends the prompt's line.
      return
    }

    session.run_line(line.utf8_lossy()) catch Mistake(mistake) {
      Log.line("{system.unquoted_line(mistake.message)}")
    }
  }
}

// A script stops at its first mistake, since the rest would run on a garden that it didn't expect.
fn run_script(edit session: Session) {
  var input = io.stdin(), line_number = 0
  while not session.has_quit {
    line = input.read_line() else return
    line_number += 1
    session.run_line(line.utf8_lossy()) catch Mistake(mistake) {
      fail Mistake { message: "line {line_number}: {mistake.message}" }
    }
  }
}

pub fn main() -> u8 {
  options = cli.read<Options>("lanterns") catch e { return cli.report(e) }
  is_watched = Terminal.is_terminal(:output)
  is_typed = is_watched and Terminal.is_terminal(:input)
  var session = Session.new(options.seed, is_watched)
  (if is_typed { converse(edit session) } else { run_script(edit session) }) catch e {
    return match e {
      Mistake(mistake) => io.report(1, "lanterns: {system.unquoted_line(mistake.message)}")
      io.Error(reason) => io.report(2, "lanterns: {reason}")
    }
  }

  0
}
