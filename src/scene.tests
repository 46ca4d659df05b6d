// Helpers for the tests that run commands on a simulated machine.
import server/scenarios { run_command }

pub fn output_of(arguments: Str) -> List<Text> {
  outcome = run_command(arguments)
  expect (outcome.exit_code, outcome.stderr) == (0, "")
  outcome.stdout.lines().map(line => copy line)
}

pub fn succeed(arguments: Str) { _ = output_of(arguments) }

pub fn refusal_of(arguments: Str) -> Text {
  outcome = run_command(arguments)
  expect (outcome.exit_code, outcome.stdout) == (1, "")
  outcome.stderr.trim_prefix("takeaway: ").trim_end()
}
