// Helpers for the tests that run commands on a simulated machine.
import file_details
import io
import server/scenarios { main_host, run_command, start_command }
import ./trees

pub fn output_of(arguments: Str) -> List<Text> {
  outcome = run_command(arguments)
  expect (outcome.exit_code, outcome.stderr) == (0, "")
  outcome.stdout.lines().map(line => copy line)
}

pub fn succeed(arguments: Str) { _ = output_of(arguments) }

pub fn refusal_of(arguments: Str) -> Text {
  outcome = run_command(arguments)
  expect (outcome.exit_code, outcome.stdout) == (1, "")
  outcome.stderr.trim_prefix("takeaway: ").trim_end()
}

// Kills a command just after it has changed any records `saves` times, if it gets that far. Unlike
// a simulated fault, this can be done many times in one test.
pub fn kill_after(saves: Int, arguments: Str) {
  var seen = all_records(), count = 0
  process = start_command(arguments)
  while process.wait_for_exit(1ms) is none {
    now = all_records()
    if now != seen { count += 1 }
    if count == saves { break }
    seen = now
  }

  process.signal(:kill)
  _ = process.wait_for_exit(1s)
}

fn all_records() -> Map<Text, List<u8>> {
  main_host().edit_disk(disk => disk.files.filter((path, _) => path.ends_with(".json")))
}

// Copies a whole drive with its records, as `cp -a` would.
pub fn back_up(drive: Str, backup: Str) {
  here = io.Folder.open_to_edit(".")
  _ = trees.copy_tree(here, drive, here, backup, false)
}

pub fn mode_of(path: Path) -> Int {
  details = file_details.metadata(path, follow: false) else panic("there's no such file")
  details.mode
}

// The files below a folder as "path=text", without the program's own.
pub fn files_in(folder: Path) -> List<Text> {
  io
    .walk(folder, below => below != ".takeaway")
    .filter(entry => entry.stat.kind is :file)
    .map(entry => "{entry.name}={io.read_text(entry.path)}")
}

// The paths in the studio that nobody may write.
pub fn read_only_paths() -> List<Text> {
  io
    .walk("studio", _ => true)
    .filter(entry => (mode_of(entry.path) & 0o222) == 0)
    .map(entry => entry.name)
}

// Everything below a folder as "mode path/" or "mode path=text", without the records.
pub fn listing_of(folder: Path) -> List<Text> {
  io
    .walk(folder, below => below != ".takeaway")
    .filter(entry => entry.name != ".takeaway")
    .map(entry => {
      rest: Text = if entry.stat.kind is :folder { "/" } else { "={io.read_text(entry.path)}" }
      "{mode_of(entry.path).to_radix(8, 3)} {entry.name}{rest}"
    })
}
