// The tests in this folder run the real main on a simulated machine. Each subject has a file, and
// these are the helpers that they share.
import server/scenarios { CommandResult, run_command }
import ../main

pub fn with_tool(scene: fn()) { scenarios.run(main.main, autostart: false, scene) }

pub fn output_of(commands: Str, arguments: Str = "") -> Text {
  result = run_command(arguments, input: commands)
  expect result.exit_code == 0 and result.stderr == ""
  result.stdout
}

// What the commands print, once those before them have run.
pub fn lines_after(before: Str, commands: Str, arguments: Str = "") -> List<Text> {
  start = output_of(before, arguments)
  output = output_of("{before}; {commands}", arguments)
  expect output.starts_with(start)
  output[start.size..].lines().map(line => "{line}")
}

pub fn without_strips(output: Str) -> List<Text> {
  output.lines().filter(line => not line.contains("|")).map(line => "{line}")
}

// Runs the script `accepted + refused`, and expects it to stop where `refused` begins. It has to
// print just what `accepted` does, give this message, and exit with 1.
pub fn expect_mistake(accepted: Str, refused: Str, message: Str) {
  expect run_command("", input: accepted + refused)
    == CommandResult { exit_code: 1, stdout: output_of(accepted), stderr: "lanterns: {message}\n" }
}
