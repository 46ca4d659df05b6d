// Helpers for the tests that run commands on a simulated machine.
import file_details
import io
import server/scenarios { run_command }

pub fn output_of(arguments: Str) -> List<Text> {
  outcome = run_command(arguments)
  expect (outcome.exit_code, outcome.stderr) == (0, "")
  outcome.stdout.lines().map(line => copy line)
}

pub fn succeed(arguments: Str) { _ = output_of(arguments) }

pub fn refusal_of(arguments: Str) -> Text {
  outcome = run_command(arguments)
  expect (outcome.exit_code, outcome.stdout) == (1, "")
  outcome.stderr.trim_prefix("takeaway: ").trim_end()
}

pub fn mode_of(path: Path) -> Int {
  details = file_details.metadata(path, follow: false) else panic("there's no such file")
  details.mode
}

// The files below a folder as "path=text", without the program's own.
pub fn files_in(folder: Path) -> List<Text> {
  io
    .walk(folder, below => below != ".takeaway")
    .filter(entry => entry.stat.kind is :file)
    .map(entry => "{entry.name}={io.read_text(entry.path)}")
}

// The paths in the studio that nobody may write.
pub fn read_only_paths() -> List<Text> {
  io
    .walk("studio", _ => true)
    .filter(entry => (mode_of(entry.path) & 0o222) == 0)
    .map(entry => entry.name)
}

// Everything below a folder as "mode path/" or "mode path=text", without the records.
pub fn listing_of(folder: Path) -> List<Text> {
  io
    .walk(folder, below => below != ".takeaway")
    .filter(entry => entry.name != ".takeaway")
    .map(entry => {
      rest: Text = if entry.stat.kind is :folder { "/" } else { "={io.read_text(entry.path)}" }
      "{mode_of(entry.path).to_radix(8, 3)} {entry.name}{rest}"
    })
}
