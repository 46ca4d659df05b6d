// Helpers for the tests that run commands on a simulated machine.
import file_details
import io
import system { OpenFile }
import unix { FileControl, FileInfo }
import server/scenarios { main_host, power_loss, run_command, start_command }
import ./main
import ./trees

// Runs `steps` in a studio with two reels and some shared sounds, beside the drives red and blue.
// Each drive is a disk of its own, so nothing can be renamed or linked from one place to another.
pub fn in_studio(steps: fn()) { in_studio_with(main.main, steps) }

pub fn in_studio_with(program: concurrent fn() -> u8, steps: fn()) {
  scenarios.run(
    program,
    autostart: false,
    files: [
      ("studio/reel1/1m1/score", "theme"),
      ("studio/reel1/1m1/takes/a", "take a"),
      ("studio/reel1/1m2/score", "chase"),
      ("studio/reel2/2m1/score", "finale"),
      ("studio/sounds/harp", "harp"),
      ("studio/sounds/horn", "horn"),
      ("red/own", ""),
      ("blue/own", ""),
      ("green/own", ""),
    ],
    () => {
      main_host().edit_disk(disk => {
        for drive in ["red", "blue", "green"] { disk.mount(drive) }
      })

      succeed("init studio")
      for name in ["red", "blue"] { succeed("label studio {name} {name}") }
      steps()
    },
  )
}

pub const engineer = 500

// The simulated disk doesn't enforce other people's modes, so this keeps the program from removing
// the engineer's files, or giving them any.
pub fn main_as_composer() -> u8 {
  with FileControl = Composer {} { main.main() }
}

type Composer {}

Composer is FileControl {
  fn remove_in(self, folder: OpenFile, name: [u8]) -> FileControl.remove_in {
    :ok(details) = FileInfo.stat_of(folder) else return :failed(:other)
    if details.user == engineer { :failed(:denied) } else { FileControl.remove_in(folder, name) }
  }

  fn chown_in(self, at: OpenFile, name: [u8], user: Int?, group: Int?) -> FileControl.chown_in {
    if user == engineer { :failed(:denied) } else { FileControl.chown_in(at, name, user, group) }
  }

  forward reopen, check_write_access_in, open_append, append, set_crash_log, set_crash_file
  forward make_pipe_in, remove_folder_in, rename_new_in, swap_in, link_in, symlink_in, any_link_in
  forward chmod_in, set_times_in, flock, sync_filesystem, send_to_drive, set_attribute, clone_file
}

pub fn output_of(arguments: Str) -> List<Text> {
  outcome = run_command(arguments)
  expect (outcome.exit_code, outcome.stderr) == (0, "")
  outcome.stdout.lines().map(line => copy line)
}

pub fn succeed(arguments: Str) { _ = output_of(arguments) }

pub fn refusal_of(arguments: Str) -> Text {
  outcome = run_command(arguments)
  expect (outcome.exit_code, outcome.stdout) == (1, "")
  outcome.stderr.trim_prefix("takeaway: ").trim_end()
}

// Runs a command many times, with a kill, a power cut or a failing disk at its file operations.
pub fn interrupt(command: Str) {
  simulate(() => { _ = run_command(command) })
}

// What a command has reported as done has to outlast a power cut.
pub fn finish(command: Str) {
  expect run_command(command).exit_code == 0
  power_loss()
}

// The drives that say that they have something to edit.
pub fn editors() -> List<Text> {
  names: List<Text> = ["red", "blue", "green"]
  names.filter(drive => run_command("status {drive}").stdout.contains("for editing"))
}

// The saves that a test can stop a command after. Each is known by the `mark` that it adds to the
// records in `file`, or else takes out, so it stays the same moment if a command gains a save.
pub table Save   | file: Str     | mark: Str     | is_added: Bool {
  modes_noted    | "studio.json" | `"inode"`     | true
  copy_hidden    | "drive.json"  | `"batch"`     | true
  loan_made      | "studio.json" | `"route"`     | true
  drive_dated    | "drive.json"  | `"due"`       | true
  loan_given_up  | "drive.json"  | `"delivered"` | true
  drive_stamped  | "drive.json"  | `"stamps"`    | true
  folder_opened  | "studio.json" | `"opened":{"` | true
  copy_returning | "drive.json"  | `"returning"` | true
  work_committed | "studio.json" | `"delivery"`  | true
  work_delivered | "studio.json" | `"delivery"`  | false
  copy_removed   | "drive.json"  | `"lent"`      | false
}

type Records = Map<Text, List<u8>>

fn Save.marks_in(self, records: Records) -> Int {
  var marks = 0
  for path, saved in records {
    if path.ends_with(@file) { marks += saved.utf8_lossy().count(@mark) }
  }

  marks
}

// Kills a command just after `save`, which it has to make. Unlike a simulated fault, this can be
// done many times in one test.
pub fn kill_after(save: Save, command: Str) {
  var is_reached = false
  kill_when(command, (before, now) => {
    (had, has) = (save.marks_in(before), save.marks_in(now))
    is_reached = if save.is_added { has > had } else { has < had }
    is_reached
  })

  expect is_reached
}

// For a test that tries each save in turn, or any at random. A command that makes fewer than
// `saves` runs to its end.
pub fn kill_after_saves(saves: Int, command: Str) {
  var count = 0
  kill_when(command, (_, _) => {
    count += 1
    count == saves
  })
}

// Runs a command to its end.
pub fn count_saves(command: Str) -> Int {
  var count = 0
  kill_when(command, (_, _) => {
    count += 1
    false
  })

  count
}

// `is_time` is asked after each change to any records, and gets them as they were and are.
fn kill_when(command: Str, is_time: fn(Records, Records) -> Bool) {
  var seen = all_records()
  process = start_command(command)
  while process.wait_for_exit(1ms) is none {
    now = all_records()
    if now != seen and is_time(seen, now) { break }
    seen = now
  }

  process.signal(:kill)
  _ = process.wait_for_exit(1s)
}

// Kills a return or a check-in that has committed to its work, as it first moves something into
// place.
pub fn kill_once_committed(command: Str) {
  simulate(replay: "crash(FileControl.rename_new_in, 1)", () => { _ = run_command(command) })
}

fn all_records() -> Records {
  main_host().edit_disk(disk => disk.files.filter((path, _) => path.ends_with(".json")))
}

// Copies a whole drive with its records, as `cp -a` would.
pub fn back_up(drive: Str, backup: Str) {
  here = io.Folder.open_to_edit(".")
  _ = trees.copy_tree(here, drive, here, backup, false)
}

// For a path that's built from text, which may hold slashes.
pub fn path_of(name: Str) -> Path {
  top: Path = "."
  top.inside(name) else panic("it's relative")
}

pub fn mode_of(path: Path) -> Int {
  details = file_details.metadata(path, follow: false) else panic("there's no such file")
  details.mode
}

// The files below a folder as "path=text", without the program's own.
pub fn files_in(folder: Path) -> List<Text> {
  io
    .walk(folder, below => below != ".takeaway")
    .filter(entry => entry.stat.kind is :file)
    .map(entry => "{entry.name}={io.read_text(entry.path)}")
}

pub fn copies_of(text: Str, place: Path) -> Int {
  files_in(place).count(line => line.ends_with("={text}"))
}

// The paths in the studio that nobody may write.
pub fn read_only_paths() -> List<Text> {
  io
    .walk("studio", _ => true)
    .filter(entry => (mode_of(entry.path) & 0o222) == 0)
    .map(entry => entry.name)
}

// Everything below a folder as "mode path/" or "mode path=text", without the records.
pub fn listing_of(folder: Path) -> List<Text> {
  io
    .walk(folder, below => below != ".takeaway")
    .filter(entry => entry.name != ".takeaway")
    .map(entry => {
      rest: Text = if entry.stat.kind is :folder { "/" } else { "={io.read_text(entry.path)}" }
      "{mode_of(entry.path).to_radix(8, 3)} {entry.name}{rest}"
    })
}

// The line that points out a stray.
pub fn stays(path: Str) -> Text { "{path} isn't in any lent folder, and stays on red" }
