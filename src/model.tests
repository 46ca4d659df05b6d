// Compares the program with a plain model of SPEC.md and NOTES.md, over generated histories. After
// each event the disks have to hold exactly the model's files, folders and review folders, and the
// studio's have to have its modes.
import file_details
import io
import random { Rng }
import server/scenarios { run_command, write_file }
import ./scene { in_studio, listing_of, mode_of, output_of, path_of, read_only_paths, succeed }

type Drive = red | blue | green

table Folder | path: Str {
  reel       | "reel1"
  first_cue  | "reel1/1m1"
  second_cue | "reel1/1m2"
  takes      | "reel1/1m1/takes"
  new_cue    | "reel1/1m3"
}

table File         | path: Str {
  first_score      | "reel1/1m1/score"
  new_part         | "reel1/1m1/part"
  second_score     | "reel1/1m2/score"
  first_take       | "reel1/1m1/takes/a"
  new_score        | "reel1/1m3/score"
  instead_of_takes | "reel1/1m1/takes"
}

table Due | date: Str {
  sooner  | "2098-03-01"
  later   | "2099-04-01"
}

// Work on the road is done on every drive that has the path. Work at home ignores read-only modes.
type Event =
  | lend(Drive, Folder, Due?)
  | refer(Drive, Folder, Due?)
  | write(File)
  | write_outside(Drive, File)  // if it's in none of that drive's copies
  | delete(File)
  | delete_folder(Folder)
  | write_at_home(File)
  | delete_at_home(File)
  | write_theme(File)  // what the first score held at first
  | write_theme_at_home(File)
  | pass(Drive, Drive, Folder?)
  | check_in(Drive, Folder?)
  | bring_home(Drive, Folder?)
  | write_off(Drive, Folder?)

type History = List<Event> where it.size <= 12
type Item = folder | file(Text)
type Items = Map<Text, Item>

// A copy is `lost` once its loan is written off, and `lapsed` once its drive has been told so.
type Purpose = editing | reference | lost | lapsed

data Carried {
  folder: Text,
  purpose: Purpose,
  route: List<Drive>,
  heard: Int = 1,  // how much of the route the studio knows
  due: Due?,
  home: List<Text> = [],
  lent: Items,                          // or as it was last checked in
  conflicts: Map<Text, Item?> = Map(),  // what the studio had before both sides changed it
  is_checked_in: Bool = false,
  items: Items,
  modes: Map<Text, Int>,  // as they were lent. What's made on the road can be read by anyone
}

data Model {
  studio: Items = Map(),
  modes: Map<Text, Int> = Map(),
  old_modes: Map<Text, (Int, Bool)> = Map(),  // of what's out, and whether it was a folder
  deleted_modes: Map<Text, Int> = Map(),      // of what's out, but was deleted by a check-in
  copies: List<Carried> = [],
  outside: Map<(Drive, Text), Text> = Map(),  // the files on drives that are in no copy
  written_off: List<Drive> = [],
}

fn is_under(path: Str, folder: Str) -> Bool { "{path}/".starts_with("{folder}/") }

fn parent_of(path: Str) -> Str {
  if path.has('/') { path.cut_last('/').0 } else { "" }
}

fn part_of(items: Items, folder: Str) -> Items {
  Map.of_pairs(
    items.map((path, item) => (path, item)).filter(((path, _)) => is_under(path, folder))
  )
}

fn on_disk(place: Str, path: Str) -> Path { path_of("{place}/{path}") }

fn expect_exit(command: Str, named: Folder?, is_allowed: Bool) {
  expect run_command("{command} {named?.path else ""}").exit_code == if is_allowed { 0 } else { 1 }
}

fn Carried.drive(self) -> Drive { @route[@route.size - 1] }

fn Carried.touches(self, folder: Str) -> Bool {
  is_under(@folder, folder) or is_under(folder, @folder)
}

fn Carried.is_named(self, named: Folder?) -> Bool { is_under(@folder, named?.path else @folder) }

fn Carried.may_edit(self, path: Str) -> Bool {
  @purpose is :editing and is_under(path, @folder) and not @home.any(cue => is_under(path, cue))
}

fn Model.is_out(self, path: Str) -> Bool { @copies.any(held => held.may_edit(path)) }

fn Model.is_folder(self, path: Str) -> Bool { path == "" or @studio.get(path) == :folder }

fn Model.has_copy_at(self, drive: Drive, folder: Str) -> Bool {
  @copies.any(held => held.drive() == drive and held.touches(folder))
}

// What a drive holds outside its copies, with the folders that lead to it.
fn Model.outside_items(self, drive: Drive) -> Items {
  var items: Items = Map()
  for (place, path), text in @outside {
    if place != drive { continue }
    items[path] = :file(text)
    var above = parent_of(path)
    while above != "" {
      items[above] = :folder
      above = parent_of(above)
    }
  }

  items
}

fn Model.has_room(self, drive: Drive, folder: Str) -> Bool {
  not @has_copy_at(drive, folder) and not @outside_items(drive).has(folder)
}

fn Model.is_new(self, drive: Drive, folder: Str) -> Bool {
  not @has_copy_at(drive, folder) and @outside_items(drive).get(folder) == :folder
}

fn Model.restore_modes(edit self) {
  @deleted_modes = @deleted_modes.filter((path, _) => @is_out(path))
  for path, (mode, was_folder) in copy @old_modes {
    if @is_out(path) { continue }
    if @is_folder(path) == was_folder { @modes[path] = mode }
    _ = @old_modes.swap_remove(path)
  }
}

// A drive knows where each copy that it had went next, and tells the studio when they meet.
fn Model.meet(edit self, drive: Drive) {
  for edit held in @copies {
    if held.purpose is :editing and held.route.find_last_where(stop => stop == drive) is some(at) {
      known = max(held.heard, min(at + 2, held.route.size))
      if held.route[held.heard..known].any(stop => @written_off.has(stop)) { held.purpose = :lost }
      held.heard = known
    }

    if held.purpose is :lost and held.drive() == drive { held.purpose = :lapsed }
  }

  @written_off.retain(lost => lost != drive)
  @restore_modes()
}

fn Model.copy_out(edit self, drive: Drive, named: Folder, purpose: Purpose, due: Due?) {
  @meet(drive)
  folder = named.path
  option: Text = if due is some(day) { " --due {day.date}" } else { "" }
  command = "lend studio {drive.name}{option}{if purpose is :reference { " --ref" } else { "" }}"
  kept = @copies.find_where(
    held => held.drive() == drive
      and held.items.get(folder) == :folder
      and (purpose is :reference or held.may_edit(folder))
  )
  if kept is some(at) {
    if purpose is :reference or due is none { return expect_exit(command, named, true) }
    if @copies[at].folder == folder { @copies[at].due = due }
    return expect_exit(command, named, @copies[at].due == due)
  }

  is_taken =
    purpose is :editing and @copies.any(held => held.purpose is :editing and held.touches(folder))
  is_allowed = @is_folder(folder) and @has_room(drive, folder) and not is_taken
  expect_exit(command, named, is_allowed)
  if not is_allowed { return }

  lent = part_of(@studio, folder)
  modes = Map.of(lent.keys(), path => (path, @modes[path]))
  @copies.push(Carried { folder, purpose, route: [drive], due, lent, items: lent, modes })
  if purpose is :reference { return }
  for path, item in lent {
    @old_modes[path] = (@modes[path], item is :folder)
    @modes[path] &= 0o7555
  }
}

fn Model.pass(edit self, from: Drive, to: Drive, named: Folder?) {
  passable = @copies.filter(held => held.purpose is :editing | :lost and held.is_named(named))
  loans = passable.filter(held => held.drive() == from)
  is_allowed = from != to
    and (named is none or passable.any(held => [from, to].has(held.drive())))
    and loans.all(loan => @has_room(to, loan.folder))
  expect_exit("pass {from.name} {to.name}", named, is_allowed)
  if not is_allowed or loans.is_empty() { return }

  references = @copies.filter(
    held => held.drive() == from and held.purpose is :reference and @has_room(to, held.folder)
  )
  @copies.retain(held => not loans.has(held))
  for held in loans + references { @copies.push(Carried { ..held, route: held.route + [to] }) }
}

fn Model.write_off(edit self, drive: Drive, named: Folder?) {
  var ended = 0
  for edit held in @copies {
    if held.purpose is :editing and held.route[held.heard - 1] == drive and held.is_named(named) {
      held.purpose = :lost
      ended += 1
    }
  }

  expect_exit("write-off studio {drive.name}", named, named is none or ended > 0)
  if named is none { @written_off.push_unique(drive) }
  @restore_modes()
}

fn Model.bring_home(edit self, drive: Drive, named: Folder?) {
  @meet(drive)
  command = "return studio {drive.name}"
  if named is some(part) and @is_new(drive, part.path) {
    return expect_exit(command, named, @take_new(drive, part.path))
  }

  here = @copies.filter(held => held.drive() == drive)
  whole = here.filter(held => held.is_named(named))
  if named is some(part) and whole.is_empty() {
    at = @copies.find_where(held => held.drive() == drive and held.items.get(part.path) == :folder)
      else return expect_exit(command, named, @is_folder(part.path) and not @is_out(part.path))
    return expect_exit(command, named, @take_part(at, part.path))
  }

  expect_exit(command, named, true)
  for held in whole {
    @take_in(held, held.folder)
    @copies.retain(other => other != held)
    @restore_modes()
  }
}

// Returns false if the folder can't come home.
fn Model.take_new(edit self, drive: Drive, folder: Str) -> Bool {
  is_free = @is_folder(parent_of(folder))
    and not @studio.has(folder)
    and not @is_out(folder)
    and not @copies.any(held => held.purpose is :editing and is_under(held.folder, folder))
  if not is_free { return false }

  mode = @mode_near(folder)
  for path, item in part_of(@outside_items(drive), folder) { @add(path, item, mode) }
  @outside.retain(((place, path), _) => place != drive or not is_under(path, folder))
  true
}

fn Model.check_in(edit self, drive: Drive, named: Folder?) {
  @meet(drive)
  command = "check-in studio {drive.name}"
  if named is some(part) and @is_new(drive, part.path) { return expect_exit(command, named, false) }

  var chosen = List<(Int, Text)>()
  for at, held in @copies {
    if held.drive() != drive { continue }
    if named is some(part) and is_under(part.path, held.folder) {
      if held.purpose is not :editing { return expect_exit(command, named, false) }
      if held.items.get(part.path) != :folder { continue }
      if not held.may_edit(part.path) or not @has_place_for(held, part.path) {
        return expect_exit(command, named, false)
      }

      chosen.push((at, part.path))
    } else if held.is_named(named) {
      chosen.push((at, held.folder))
    }
  }

  is_absent =
    chosen.is_empty() and named is some(part) and (@is_out(part.path) or not @is_folder(part.path))
  expect_exit(command, named, not is_absent)
  for (at, folder) in chosen {
    if @copies[at].purpose is :editing { @check_in_folder(at, folder) }
  }
}

fn Model.check_in_folder(edit self, at: Int, folder: Str) {
  var held = copy @copies[at]
  changed = Set.of(held.lent.keys() + held.items.keys())
    .keys()
    .filter(
      path => is_under(path, folder)
        and held.may_edit(path)
        and held.lent.get(path) != held.items.get(path)
    )
  modes = @modes_on_arrival(held, folder)
  @apply_changes(held, folder, modes)
  for_review =
    changed.filter(path => held.items.has(path) and @studio.get(path) != held.items.get(path))
  @place_for_review(held, folder, for_review, modes)

  for path in changed {
    has_arrived = @studio.get(path) == held.items.get(path)
    if has_arrived {
      held.conflicts.swap_remove(path)
    } else if not held.conflicts.has(path) {
      held.conflicts[path] = held.lent.get(path)
    }

    if held.items.get(path) is some(item) {
      held.lent[path] = item
    } else {
      held.lent.swap_remove(path)
    }

    if has_arrived or @studio.has(path) { @keep_out(path, has_arrived) }
  }

  if folder == held.folder { held.is_checked_in = true }
  @copies[at] = held
}

// Whatever a check-in leaves at a path is read-only until its loan ends.
fn Model.keep_out(edit self, path: Str, has_arrived: Bool) {
  if (copy @old_modes.get(path)) is some((mode, was_folder)) {
    if not @studio.has(path) or @is_folder(path) != was_folder {
      @old_modes.swap_remove(path)
      @deleted_modes[path] = mode
    } else if has_arrived {
      @modes[path] = mode
    }
  }

  if not @studio.has(path) { return }
  if not @old_modes.has(path) { @old_modes[path] = (@modes[path], @is_folder(path)) }
  @modes[path] &= 0o7555
}

fn Model.has_place_for(self, held: Carried, folder: Str) -> Bool {
  @is_folder(if held.lent.has(folder) { folder } else { parent_of(folder) })
}

// Returns false if that part of the copy can't come home by itself.
fn Model.take_part(edit self, at: Int, folder: Str) -> Bool {
  held = copy @copies[at]
  if held.purpose is :reference { return false }
  if held.purpose is :editing and not @has_place_for(held, folder) { return false }

  @take_in(held, folder)
  edit rest = @copies[at]
  rest.home.push_unique(folder)
  rest.lent.retain((path, _) => not is_under(path, folder))
  rest.items.retain((path, _) => not is_under(path, folder))
  @restore_modes()
  true
}

fn Model.nearest_folder(self, path: Str) -> Text {
  if @is_folder(path) { path } else { @nearest_folder(parent_of(path)) }
}

fn Model.add(edit self, path: Str, item: Item, folder_mode: Int) {
  @studio[path] = item
  @modes[path] = (folder_mode | 0o700) & if item is :folder { 0o7777 } else { 0o666 }
}

// The mode that `path` may have, if it's added or placed for review.
fn Model.widest_mode(self, held: Carried, path: Str) -> Int {
  original = if @studio.has(path) { @modes.get(path) } else { none }
  var widest = 0o7777
  for known in [held.modes.get(path), original, @old_modes.get(path)?.0, @deleted_modes.get(path)] {
    mode = known else continue
    if (mode & 0o040) == 0 { widest &= 0o7707 }
    if (mode & 0o004) == 0 { widest &= 0o7770 }
  }

  widest
}

fn Model.mode_near(self, folder: Str) -> Int {
  nearest = @nearest_folder(folder)
  @old_modes.get(nearest)?.0 else @modes.get(nearest) else mode_of("studio")
}

fn Model.modes_on_arrival(self, held: Carried, folder: Str) -> Map<Text, Int> {
  mode = @mode_near(folder)
  Map.of(held.items.keys(), path => (path, mode & @widest_mode(held, path)))
}

fn Model.apply_changes(edit self, held: Carried, folder: Str, modes: Map<Text, Int>) {
  var (lent, items) = (part_of(held.lent, folder), part_of(held.items, folder))
  for path, before in held.conflicts {
    is_undone = is_under(path, folder) and @studio.get(path) == before
    if not is_undone or items.get(path) == lent.get(path) { continue }
    if before is some(item) { lent[path] = item } else { lent.swap_remove(path) }
  }

  for path in reverse lent.keys().sorted() {
    is_gone = not items.has(path) or (items[path] is :folder) != (lent[path] is :folder)
    if is_gone
        and held.may_edit(path)
        and part_of(@studio, path) == Map.of_pairs([(path, lent[path])]) {
      _ = @studio.swap_remove(path)
    }
  }

  for path in items.keys().sorted() {
    (before, after) = (lent.get(path), items[path])
    if before == after or not held.may_edit(path) { continue }
    if before is some(:file(_)) and after is :file(_) {
      if @studio.get(path) == before { @studio[path] = after }
    } else if not @studio.has(path) and @is_folder(parent_of(path)) {
      @add(path, after, modes[path])
    }
  }
}

fn Model.take_in(edit self, held: Carried, folder: Str) {
  (lent, items) = (part_of(held.lent, folder), part_of(held.items, folder))
  modes = @modes_on_arrival(held, folder)
  is_only_copy = not @is_folder(folder)
  @apply_changes(held, folder, modes)
  for_review = items.keys().filter(path => match held.purpose {
    :editing => @studio.get(path) != items[path]
    :reference => lent.get(path) != items[path]
    :lost | :lapsed => items != lent or is_only_copy
  })

  @place_for_review(held, folder, for_review, modes)
}

fn Model.place_for_review(
  edit self,
  held: Carried,
  folder: Str,
  for_review: [Text],
  modes: Map<Text, Int>,
) {
  cue = if held.purpose is :editing { folder } else { held.folder[..] }
  beside = @nearest_folder(parent_of(cue))
  name = "{beside}/{cue.cut_last('/').1 else cue}.review-{held.drive().name}"
  var review = copy name.trim_prefix("/"), number = 1
  while @studio.has(review) {
    number += 1
    review = "{name.trim_prefix("/")}-{number}"
  }

  for path, item in part_of(held.items, cue) {
    if for_review.any(kept => is_under(kept, path)) {
      @add("{review}{path[cue.size..]}", item, modes[path])
    }
  }
}

// Deletes `path` inside each copy, and then puts a file there if there's a text for it.
fn Model.work_on(edit self, path: Str, text: Str?) {
  for edit held in @copies {
    if not is_under(parent_of(path), held.folder) { continue }
    if held.items.get(parent_of(path)) is some(:file(_)) { continue }
    drive = held.drive().name
    held.items.retain((other, _) => not is_under(other, path))
    held.modes.retain((other, _) => not is_under(other, path))
    io.remove_tree(on_disk(drive, path))
    version = text else continue
    written: Text = if version == "theme" { version } else { "{version} on {drive}" }
    held.items[path] = :file(written)
    write_file("{drive}/{path}", written)
    var above = parent_of(path)
    while not held.items.has(above) {
      held.items[above] = :folder
      above = parent_of(above)
    }
  }
}

fn Model.work_outside(edit self, drive: Drive, path: Str, text: Str) {
  items = @outside_items(drive)
  is_blocked = items.get(path) == :folder or items.get(parent_of(path)) is some(:file(_))
  if is_blocked or @has_copy_at(drive, path) { return }
  @outside[(drive, path)] = text
  write_file("{drive.name}/{path}", text)
}

fn Model.work_at_home(edit self, path: Str, text: Str?) {
  if @is_folder(path) or not @is_folder(parent_of(path)) { return }
  if text is some(version) {
    if not @studio.has(path) { @modes[path] = 0o644 }
    @studio[path] = :file(version)
    write_file("studio/{path}", version)
  } else if @studio.swap_remove(path) is not none {
    scenarios.remove_file("studio/{path}")
  }
}

fn Model.play(edit self, event: Event, text: Str) {
  match event {
    :lend(drive, folder, due) => @copy_out(drive, folder, :editing, due)
    :refer(drive, folder, due) => @copy_out(drive, folder, :reference, due)
    :write(file) => @work_on(file.path, text)
    :write_outside(drive, file) => @work_outside(drive, file.path, text)
    :delete(file) => @work_on(file.path, none)
    :delete_folder(folder) => @work_on(folder.path, none)
    :write_at_home(file) => @work_at_home(file.path, text)
    :delete_at_home(file) => @work_at_home(file.path, none)
    :write_theme(file) => @work_on(file.path, "theme")
    :write_theme_at_home(file) => @work_at_home(file.path, "theme")
    :pass(from, to, named) => @pass(from, to, named)
    :check_in(drive, named) => @check_in(drive, named)
    :bring_home(drive, named) => @bring_home(drive, named)
    :write_off(drive, named) => @write_off(drive, named)
  }

  @expect_same_as_disks()
  if event is :lend(drive, _, _) | :pass(_, drive, _) { @expect_same_dates(drive) }
}

// The first reel and its review folders.
fn items_in(place: Str) -> Items {
  found = io.walk("./{place}", below => below.starts_with("reel1") or below.contains(".review-"))
  Map.of(
    found.filter(entry => entry.name is not ".takeaway" | "own" | "reel2" | "sounds"),
    entry => (
      entry.name,
      if entry.stat.kind is :folder { Item.folder } else { Item.file(io.read_text(entry.path)) },
    ),
  )
}

fn Model.expect_same_as_disks(self) {
  expect items_in("studio") == @studio
  for path, _ in @studio {
    expect (path, mode_of(on_disk("studio", path))) == (path, @modes[path])
  }

  for drive in Drive.all {
    var carried = @outside_items(drive)
    for held in @copies.filter(held => held.drive() == drive) {
      for path, item in held.items { carried[path] = item }
      var above = parent_of(held.folder)
      while above != "" {
        carried[above] = :folder
        above = parent_of(above)
      }
    }

    expect items_in(drive.name) == carried
  }
}

fn Model.expect_same_loans(self) {
  loans = @copies.filter(held => held.purpose is :editing)
  status = output_of("status studio")
  expect status.count(line => line.contains("last checked in"))
    == loans.count(loan => loan.is_checked_in)
  expect status.filter(line => line.contains(" is on ")).map(line => copy line.cut(',').0)
    == loans
      .sorted_by(loan => loan.folder[..])
      .map(loan => "{loan.folder} is on {loan.route[loan.heard - 1].name}")
}

fn Model.expect_same_dates(self, drive: Drive) {
  for place in ["studio", drive.name] {
    lines = output_of("status {place}")
    for loan in @copies.filter(held => held.purpose is :editing and held.drive() == drive) {
      line = lines.first_where(line => line.starts_with("{loan.folder} is "))
        else panic("status leaves out a loan")
      expect line.cut_text(", due ").1 == loan.due?.date
    }
  }
}

// Runs `history` in a studio whose modes differ, and then brings every drive home.
fn compare(history: fn(edit Model)) {
  in_studio(() => {
    succeed("label studio green green")
    file_details.chmod("studio/reel1/1m1/score", 0o660)
    file_details.chmod("studio/reel1/1m1/takes/a", 0o440)
    file_details.chmod("studio/reel1/1m1/takes", 0o550)
    file_details.chmod("studio/reel1/1m1", 0o770)
    var model = Model { studio: items_in("studio") }
    for path, _ in copy model.studio { model.modes[path] = mode_of(on_disk("studio", path)) }

    history(edit model)
    model.expect_same_loans()
    for drive in Drive.all { model.play(:bring_home(drive, none), "") }
    expect output_of("status studio") == ["nothing is out"]
  })
}

test "any history leaves the files and modes that the model has" (first: Folder, history: History)
    with scenarios {
  set_time_limit(120s)
  compare((edit model) => {
    model.play(:lend(:red, first, :sooner), "")
    for number, event in history { model.play(event, "version {number}") }
  })
}

fn pick<T: Copy + Owned>(edit rng: Rng, choices: [T]) -> T { choices[rng.below(choices.size)] }

// Most generated events are refused or do nothing. These mostly concern a copy that's really out.
fn Model.likely_event(self, edit rng: Rng) -> Event {
  (drive, folder, file) =
    (pick(edit rng, Drive.all), pick(edit rng, Folder.all), pick(edit rng, File.all))
  due: Due? = if rng.below(3) == 0 { none } else { pick(edit rng, Due.all) }
  if @copies.is_empty() {
    return :lend(drive, pick(edit rng, [:reel, :first_cue]), due)
  }

  held = pick(edit rng, @copies)
  within = Folder.all.filter(part => held.touches(part.path))
  named: Folder? = if rng.below(4) == 0 { none } else { pick(edit rng, within) }
  match rng.below(30) {
    0..=2 => :lend(drive, folder, due)
    3 => :refer(drive, folder, due)
    4..=8 => :write(file)
    9 => if rng.below(2) == 0 { :delete(file) } else { :delete_folder(folder) }
    10 => if rng.below(3) == 0 { :delete_at_home(file) } else { :write_at_home(file) }
    11..=13 => :pass(held.drive(), drive, named)
    14..=16 => :bring_home(held.drive(), named)
    17 => :bring_home(pick(edit rng, held.route), named)
    18..=19 => :lend(held.drive(), named else folder, due)
    20..=25 => :check_in(held.drive(), named)
    26 => :write_theme(file)
    27 => :write_theme_at_home(file)
    else => :write_off(pick(edit rng, held.route), named)
  }
}

test "a long and busy history matches the model" (seed: u64) with scenarios {
  set_time_limit(120s)
  var rng = random.new(seed)
  compare((edit model) => {
    for number in 0..70 { model.play(model.likely_event(edit rng), "version {number}") }
  })
}

// Folders are made beside the copies and then named, among all the other events.
fn Model.composing_event(self, edit rng: Rng) -> Event {
  (drive, folder, file) =
    (pick(edit rng, Drive.all), pick(edit rng, Folder.all), pick(edit rng, File.all))
  match rng.below(10) {
    0..=1 => :write_outside(drive, file)
    2..=4 => :bring_home(drive, folder)
    5 => :check_in(drive, folder)
    6 => :delete_folder(folder)
    else => @likely_event(edit rng)
  }
}

test "a history with folders that are made on the road matches the model" (seed: u64)
    with scenarios {
  set_time_limit(120s)
  var rng = random.new(seed)
  compare((edit model) => {
    for number in 0..70 {
      model.play(model.composing_event(edit rng), "version {number}")
    }
  })
}

// Both sides keep changing the same few paths of one loan.
fn clashing_event(edit rng: Rng) -> Event {
  (folder, file) = (pick(edit rng, Folder.all), pick(edit rng, File.all))
  match rng.below(12) {
    0..=1 => :write(file)
    2 => :write_theme(file)
    3 => :delete(file)
    4 => :delete_folder(folder)
    5 => :write_at_home(file)
    6 => :write_theme_at_home(file)
    7 => :delete_at_home(file)
    8 => :check_in(:red, folder)
    else => :check_in(:red, none)
  }
}

test "a history of check-ins with many conflicts matches the model" (seed: u64) with scenarios {
  set_time_limit(120s)
  var rng = random.new(seed)
  compare((edit model) => {
    model.play(:lend(:red, :reel, none), "")
    for number in 0..40 { model.play(clashing_event(edit rng), "version {number}") }
  })
}

// This goes by the disks alone. Without check-ins, a return would leave just what the drive held.
test "check-ins change nothing on the drive, or in how the trip ends" (seed: u64) with scenarios {
  set_time_limit(120s)
  var rng = random.new(seed)
  compare((edit model) => {
    model.play(:lend(:red, :reel, none), "")
    var drive = Drive.red
    for number in 0..30 {
      match clashing_event(edit rng) {
        :write_at_home(_) | :write_theme_at_home(_) => {}
        :delete_at_home(_) => {
          next = pick(edit rng, Drive.all.filter(other => other != drive))
          model.play(:pass(drive, next, none), "")
          drive = next
        }
        :check_in(_, named) => {
          on_drive = listing_of("./{drive.name}")
          model.play(:check_in(drive, named), "")
          expect listing_of("./{drive.name}") == on_drive
          expect Set.of(read_only_paths()) == Set.of(items_in("studio").keys())
        }
        work => model.play(work, "version {number}")
      }
    }

    on_drive = items_in(drive.name)
    model.play(:bring_home(drive, none), "")
    expect items_in("studio") == on_drive
  })
}
