// A folder can't leave its drive, or can't be put in its place there, and that doesn't pass.
import file_details
import io
import server/scenarios { main_host, read_file, run_command, write_file }
import ./scene {
  Save, copies_of, count_saves, engineer, files_in, in_studio_with, kill_after, kill_after_saves,
  main_as_composer, output_of, path_of, refusal_of, succeed,
}

// Red has reel2, with new work, and the program runs without root's powers.
fn on_the_road(steps: fn()) {
  in_studio_with(main_as_composer, () => {
    succeed("lend studio red reel2")
    write_file("red/reel2/2m1/score", "recorded")
    steps()
  })
}

fn add_engineers_folder(path: Str) {
  write_file("red/{path}/horns", "horns")
  file_details.chown(path_of("red/{path}"), engineer, none)
  io.sync(path_of("red/{path}"))
}

fn expect_other_work_goes_on() {
  expect output_of("check-in studio red reel2").has("  edited reel2/2m1/score")
  write_file("red/reel2/2m1/score", "final")
  for command in ["status red", "lend studio red --ref sounds", "return studio red"] {
    succeed(command)
  }

  expect files_in("studio/reel2") == ["2m1/score=final"] and not io.exists("red/reel2")
}

// In each case, reel1/1m1 or reel1/1m3 is about to leave red.
table Leaving | lend: Str         | cue: Str    | command: Str                  | gone: Str {
  loan        | "reel1/1m1"       | "reel1/1m1" | "return studio red reel1"     | "is home"
  part        | "reel1"           | "reel1/1m1" | "return studio red reel1/1m1" | "is home"
  reference   | "--ref reel1/1m1" | "reel1/1m1" | "return studio red reel1"     | "is home"
  written_off | "reel1/1m1"       | "reel1/1m1" | "return studio red reel1"     | "is home"
  new_folder  | "reel2"           | "reel1/1m3" | "return studio red reel1/1m3" | "is home"
  given       | "reel1/1m1"       | "reel1/1m1" | "pass red blue reel1"         | "was passed to blue"
}

fn Leaving.prepare(self) {
  succeed("lend studio red {@lend}")
  if self is :written_off { succeed("write-off studio red reel1") }
  add_engineers_folder("{@cue}/stems")
}

fn Leaving.notice(self) -> Text {
  "{@cue} {@gone}, but couldn't be removed from red: red/{@cue}/stems/horns: access is denied"
}

fn Leaving.get_stuck(self) {
  @prepare()
  outcome = run_command(@command)
  expect outcome.exit_code == 1 and outcome.stdout.lines().count(line => line == @notice()) == 1
  expect output_of("status red").count(line => line.starts_with("{@cue} is ") or line == @notice())
    == 1
  expect output_of("status red").has(@notice())
}

fn copies_kept(text: Str) -> Int { copies_of(text, "studio") + copies_of(text, "blue") }

test "whatever is stuck leaving a drive, it's safe elsewhere and the other work goes on"
    with scenarios {
  leaving = each(Leaving.all)
  on_the_road(() => {
    leaving.get_stuck()
    if leaving is :part { expect run_command("return studio red reel1").exit_code == 1 }
    expect_other_work_goes_on()
    expect copies_kept("horns") == 1
    [line] = output_of("return studio red") else panic("there's one folder to mention")
    expect line.contains("couldn't be removed")
  })
}

const most_saves = 7

test "no command that gets stuck saves more often than the test of kills allows for"
    with scenarios {
  leaving = each(Leaving.all)
  on_the_road(() => {
    leaving.prepare()
    expect count_saves(leaving.command) <= most_saves
  })
}

test "a stuck folder is safe and holds up nothing, after a kill at any save" with scenarios {
  set_time_limit(120s)
  (leaving, saves) = (each(Leaving.all), each(1..=most_saves))
  on_the_road(() => {
    leaving.prepare()
    kill_after_saves(saves, leaving.command)
    expect run_command("status studio").exit_code == 0  // This may mention a review folder.
    expect output_of("check-in studio red reel2").has("  edited reel2/2m1/score")
    _ = run_command(leaving.command)

    // Once the studio has heard of a pass from its giver, it's the studio that finishes it.
    succeed("check-in studio blue --dry-run")
    expect output_of("status red").has(leaving.notice()) and copies_kept("horns") == 1
    succeed("return studio red reel2")
  })
}

test "a stuck folder is safe and holds up nothing, after a power cut or a failing disk"
    with scenarios {
  leaving = each(Leaving.loan, Leaving.given)
  on_the_road(() => {
    leaving.prepare()
    expect simulate(() => run_command(leaving.command).exit_code) != 0
    _ = run_command(leaving.command)
    expect output_of("status red").has(leaving.notice()) and copies_kept("horns") == 1
    expect_other_work_goes_on()
  })
}

test "what's left can't be passed or lent over until it's deleted or can be removed"
    with scenarios {
  (leaving, is_deleted) = (each(Leaving.all), each(true, false))
  on_the_road(() => {
    leaving.get_stuck()
    for command in ["return studio blue", "label studio green green"] { succeed(command) }
    for option in ["", "--ref"] { _ = refusal_of("lend studio red {option} {leaving.cue}") }
    _ = refusal_of("pass red green {leaving.cue}")
    succeed("pass red green reel2")
    expect not io.exists("green/reel1")

    if is_deleted {
      io.remove_tree(path_of("red/{leaving.cue}"))
    } else {
      file_details.chown(path_of("red/{leaving.cue}/stems"), 0, none)
    }

    succeed("return studio red")
    expect files_in("red") == ["own="] and copies_kept("horns") == 1
    succeed("lend studio red {leaving.cue}")
  })
}

test "an edit to what's left is kept" with scenarios {
  (leaving, first) = (each(Leaving.all), each("status red", "check-in studio red"))
  on_the_road(() => {
    leaving.get_stuck()
    write_file("red/{leaving.cue}/idea", "late")
    expect output_of(first)[0].starts_with("{leaving.cue} changed on red after it")
    expect not output_of("status red").has(leaving.notice())

    if leaving is :new_folder { io.rename(path_of("red/{leaving.cue}"), "red/later") }
    outcome = run_command("return studio red {if leaving is :new_folder { "later" } else { "" }}")
    expect outcome.exit_code == 1 and copies_kept("late") == 1
  })
}

test "a reel goes on without what's left of a cue that came home early" with scenarios {
  drive = each("red", "blue")
  on_the_road(() => {
    Leaving.part.get_stuck()
    write_file("studio/reel1/1m1/score", "revised at home")
    write_file("red/reel1/1m2/score", "new chase")
    expect output_of("check-in studio red reel1")
      == ["checked in reel1 from red", "  edited reel1/1m2/score"]
    expect output_of("return studio red reel1/1m1") == [Leaving.part.notice()]

    if drive == "blue" {
      expect run_command("pass red blue reel1").exit_code == 1
      expect files_in("blue/reel1") == ["1m2/score=new chase"]
    }

    expect run_command("return studio {drive}").exit_code == if drive == "red" { 1 } else { 0 }
    expect io.list_names("studio") == [".takeaway", "reel1", "reel2", "sounds"]
    expect output_of("status red").count(line => line.contains("couldn't be removed")) == 1
  })
}

test "a pass goes on to its other loans, and so does a return past a file that's open"
    with scenarios {
  on_the_road(() => {
    succeed("lend studio red reel1/1m1 reel1/1m2")
    add_engineers_folder("reel2/stems")
    outcome = run_command("pass red blue")
    expect outcome.exit_code == 1 and outcome.stdout.count("from red to blue") == 3
    expect not io.exists("red/reel1")

    kill_after(:work_delivered, "return studio blue reel1/1m1")
    _session = io.open_to_write("blue/reel1/1m1/score")
    expect output_of("return studio blue reel2")[0].ends_with("is open for writing. Close it first")
    expect read_file("studio/reel2/2m1/score") == "recorded"
  })
}

type Obstacle = closed_parent | folder_in_place | file_for_parent | link_for_parent

fn Obstacle.put_in_way(self) {
  match self {
    :closed_parent => {
      io.make_folders("red/reel1")
      file_details.chmod("red/reel1", 0o555)
    }
    :folder_in_place => write_file("red/reel1/1m1/notes", "mine")
    :file_for_parent => write_file("red/reel1", "mine")
    :link_for_parent => file_details.make_symlink("reel2", "red/reel1")
  }
}

// After its `last_save`, each of these is just about to make its copy appear.
table Arriving | command: Str                      | last_save: Save {
  lent         | "lend studio red reel1/1m1"       | :loan_made
  reference    | "lend studio red --ref reel1/1m1" | :copy_hidden
  passed       | "pass blue red"                   | :loan_given_up
}

fn Arriving.prepare(self) {
  if self is not :passed { return }
  succeed("lend studio blue reel1/1m1")
  write_file("blue/reel1/1m1/score", "orchestrated")
}

test "a copy that can't be put in its place waits, and the other work goes on" with scenarios {
  (arriving, obstacle) = (each(Arriving.all), each(Obstacle.all))
  on_the_road(() => {
    arriving.prepare()
    kill_after(arriving.last_save, arriving.command)
    obstacle.put_in_way()
    again = run_command(arriving.command)
    expect again.exit_code == 1 and (again.stdout + again.stderr).contains("is in the way")
    succeed("return studio blue")
    expect_other_work_goes_on()

    io.rename("red/reel1", "red/aside")
    succeed("return studio red")
    expect output_of("status studio") == ["nothing is out"]
    expect read_file("studio/reel1/1m1/score")
      == if arriving is :passed { "orchestrated" } else { "theme" }
  })
}

test "an obstacle that's there from the start is refused, with nothing given away" with scenarios {
  (arriving, obstacle) = (each(Arriving.all), each(Obstacle.all))
  on_the_road(() => {
    arriving.prepare()
    obstacle.put_in_way()
    before = ["studio", "red", "blue"].map(place => output_of("status {place}"))
    expect refusal_of(arriving.command).contains("is in the way")
    expect ["studio", "red", "blue"].map(place => output_of("status {place}")) == before
  })
}

test "a hidden copy that can't be looked at or swept away holds up nothing" with scenarios {
  save = each(Save.modes_noted, Save.copy_hidden, Save.loan_made)
  on_the_road(() => {
    kill_after(save, "lend studio red reel1/1m1")
    io.make_folders("red/.takeaway/incoming/abandoned")
    for name in io.list_names("red/.takeaway/incoming") {
      main_host().edit_disk(disk => disk.denied.push("red/.takeaway/incoming/{name}"))
    }

    expect_other_work_goes_on()
  })
}
