// Compares the program with a plain model of SPEC.md, over generated histories.
import server/scenarios { run_command, write_file }
import ./main { in_studio }
import ./scene { files_in, mode_of, succeed }

type Drive = red | blue

table Folder | path: Str {
  reel       | "reel1"
  first_cue  | "reel1/1m1"
  second_cue | "reel1/1m2"
}

table File     | path: Str {
  first_score  | "reel1/1m1/score"
  new_part     | "reel1/1m1/part"
  second_score | "reel1/1m2/score"
}

type Event =
  | lend(Drive, Folder)
  | refer(Drive, Folder)
  | write(File)
  | delete(File)
  | write_at_home(File)
  | pass(Drive)
  | bring_home(Drive)
  | write_off(Drive)

type History = List<Event> where it.size <= 12
type Files = Map<Text, Text>
type Purpose = editing | reference | lost

data Carried { drive: Drive, folder: Text, purpose: Purpose, lent: Files, files: Files }
data Model { studio: Files, copies: List<Carried> = [] }

fn is_under(path: Str, folder: Str) -> Bool { "{path}/".starts_with("{folder}/") }

fn Carried.touches(self, folder: Str) -> Bool {
  is_under(@folder, folder) or is_under(folder, @folder)
}

fn Model.is_out(self, path: Str) -> Bool {
  @copies.any(held => held.purpose is :editing and is_under(path, held.folder))
}

fn lines_of(files: Files) -> List<Text> { files.map((path, text) => "{path}={text}").sorted() }

fn expect_exit(command: Str, is_allowed: Bool) {
  expect run_command(command).exit_code == if is_allowed { 0 } else { 1 }
}

fn Model.copy_out(edit self, drive: Drive, folder: Str, purpose: Purpose) {
  command = "lend studio {drive.name} {if purpose is :reference { "--ref" } else { "" }} {folder}"
  has_it = @copies.any(
    held => held.drive == drive
      and is_under(folder, held.folder)
      and (purpose is :reference or held.purpose is :editing)
  )
  if has_it { return expect_exit(command, true) }

  is_blocked = @copies.any(
    held => held.touches(folder)
      and (held.drive == drive or (held.purpose is :editing and purpose is :editing))
  )
  expect_exit(command, not is_blocked)
  if is_blocked { return }
  var lent = copy @studio
  lent.retain((path, _) => is_under(path, folder))
  @copies.push(Carried { drive, folder, purpose, lent, files: lent })
}

fn Model.pass(edit self, from: Drive) {
  to: Drive = if from is :red { :blue } else { :red }
  there = @copies.filter(held => held.drive == to)
  loans = @copies.filter(held => held.drive == from and held.purpose is :editing)
  is_blocked = loans.any(loan => there.any(held => held.touches(loan.folder)))
  expect_exit("pass {from.name} {to.name}", not is_blocked)
  if is_blocked or loans.is_empty() { return }

  for edit held in @copies {
    if held.drive == from and held.purpose is :editing { held.drive = to }
  }

  for held in @copies.filter(held => held.drive == from and held.purpose is :reference) {
    if not there.any(other => other.touches(held.folder)) {
      @copies.push(Carried { ..held, drive: to })
    }
  }

  // This returns nothing, but tells the studio where its loans are, as the model assumes it knows.
  succeed("return studio {to.name} sounds")
}

fn Model.bring_home(edit self, drive: Drive) {
  succeed("return studio {drive.name}")
  for held in @copies.filter(held => held.drive == drive) {
    if held.purpose is :editing {
      @studio.retain((path, _) => not is_under(path, held.folder))
      for path, text in held.files { @studio[path] = text }
      continue
    }

    reviewed = files_in("studio").filter(line => line.starts_with("{held.folder}.review-"))
    for path, text in held.files {
      if held.lent.get(path) != text {
        expect reviewed.any(line => line.ends_with("{path[held.folder.size..]}={text}"))
      }
    }
  }

  @copies.retain(held => held.drive != drive)
}

fn Model.play(edit self, event: Event, text: Str) {
  match event {
    :lend(drive, folder) => @copy_out(drive, folder.path, :editing)
    :refer(drive, folder) => @copy_out(drive, folder.path, :reference)
    :write(file) | :delete(file) => for edit held in @copies {
      if not is_under(file.path, held.folder) { continue }
      if event is :write(_) {
        held.files[file.path] = "{text} on {held.drive.name}"
        write_file("{held.drive.name}/{file.path}", "{text} on {held.drive.name}")
      } else if held.files.swap_remove(file.path) is not none {
        scenarios.remove_file("{held.drive.name}/{file.path}")
      }
    }
    :write_at_home(file) => if not @is_out(file.path) {
      @studio[file.path] = text
      write_file("studio/{file.path}", text)
    }
    :pass(from) => @pass(from)
    :bring_home(drive) => @bring_home(drive)
    :write_off(drive) => {
      succeed("write-off studio {drive.name}")
      succeed("return studio {drive.name} sounds")  // It turns up, but keeps its copies for now.
      for edit held in @copies {
        if held.drive == drive and held.purpose is :editing { held.purpose = :lost }
      }
    }
  }
}

fn first_reel_in(place: Path) -> List<Text> {
  files_in(place)
    .filter(line => line.starts_with("reel1/") and not line.contains(".review-"))
    .sorted()
}

fn Model.expect_same_as_disks(self) {
  expect first_reel_in("studio") == lines_of(@studio)
  studio: Path = "studio"
  for path, _ in @studio {
    expect mode_of(studio.inside(path) else panic("it's relative"))
      == if @is_out(path) { 0o444 } else { 0o644 }
  }

  for drive in Drive.all {
    carried = @copies.filter(held => held.drive == drive).flat_map(held => lines_of(held.files))
    expect first_reel_in("./{drive.name}") == carried.sorted()
  }
}

test "any history leaves the files and modes that the model has" (first: Folder, history: History)
    with scenarios {
  set_time_limit(120s)
  in_studio(() => {
    var model = Model {
      studio: Map.of_pairs([
        ("reel1/1m1/score", "theme"),
        ("reel1/1m1/takes/a", "take a"),
        ("reel1/1m2/score", "chase"),
      ]),
    }

    var events: List<Event> = [:lend(:red, first)]
    events.extend(history)
    for drive in Drive.all { events.push(:bring_home(drive)) }
    for number, event in events {
      model.play(event, "version {number}")
      model.expect_same_as_disks()
    }
  })
}
