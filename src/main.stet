// The command line.
import cli
import io
import printf
import time { Date }
import ./branches { Branch }
import ./checking_in
import ./delivery
import ./drives { Drive }
import ./ledger { DriveName }
import ./lending
import ./meeting
import ./new_folders
import ./output { say }
import ./passing
import ./refusal { Refusal }
import ./returning
import ./setup
import ./status
import ./studios { Studio }
import ./trees
import ./writing_off

// These are the only ways that a copy leaves a drive, and each has claims about when it may.
claim never uses trees.remove_if_unchanged except [Drive.clear]

claim never uses Drive.clear except [
  meeting.clear_returned,
  Drive.clear_given,
  Drive.clear_leftovers,
]

claim never uses Studio.commit except [returning.return_copy, new_folders.return_new_folder]
claim never uses new_folders.return_new_folder except [returning.bring_home]
claim never uses Studio.commit_check_in except [checking_in.check_in_folder]
claim never uses Drive.give_up except [passing.hand_over]
claim never uses Drive.forget except [passing.resume, meeting.settle_arrivals]
claim never uses io.Folder.remove_tree except [Drive.sweep, Studio.settle]

claim never uses io.Folder.remove except [
  trees.remove_if_unchanged,
  Drive.save,
  delivery.change_path,
  delivery.Delivery.remove_delivered,
]

// A drive's copy is only read through Drive, which leaves out its leftovers. A new folder has none.
claim never uses trees.scan except [Drive.scan, new_folders.return_new_folder]
claim never uses trees.copy_tree except [Drive.stage_lent, Drive.stage_passed]

// The only step that replaces a file is one that has just been checked.
claim never uses delivery.change_path except [delivery.take_step]
claim never uses io.Folder.rename except [delivery.change_path]

// Lends folders of a studio to travel drives, and brings the work home.
type Command =
  | init(studio: cli.File)                                              // make a folder a studio
  | label(studio: cli.File, drive: cli.File, name: DriveName)           // prepare a travel drive
  | lend(studio: cli.File, drive: cli.File, folders: List<Text>, Lend)  // take folders away to edit
  // bring some or all work home
  | bring_home(studio: cli.File, drive: cli.File, folders: List<Text>)
  // bring some or all work home, and keep the loans
  | check_in(studio: cli.File, drive: cli.File, folders: List<Text>, CheckIn)
  // move some or all loans to another drive, away from the studio
  | pass(from: cli.File, to: cli.File, folders: List<Text>)
  // give up on a lost drive, or on some of its loans
  | write_off(studio: cli.File, name: DriveName, folders: List<Text>)
  // say what a studio has lent, or what a drive carries
  | status(place: cli.File)

data Lend {
  references: List<Text>,  // also copy this folder, for reference only
  due: Date?,              // when the folders are expected back, as 2027-03-01
}

data CheckIn {
  dry_run: Bool,  // only say what would come home
}

Command is cli.Cli { bring_home as "return" }
Lend is cli.Cli { references as "--ref FOLDER", due as "--due DATE" }

fn parse_folders(typed: [Text]) -> List<Branch> {
  folders = typed.map(text => {
    branches.parse(text)
      else fail Refusal("{text} isn't a folder's path from the top of the studio")
  })

  for index, folder in folders {
    if folders[..index].first_where(other => branches.overlap(folder, other)) is some(other) {
      fail Refusal("{other} and {folder} overlap. Name only one of them")
    }
  }

  folders
}

// A copy onto a place that holds the original would never end, or would lock against itself.
fn require_apart(first: cli.File, second: cli.File) {
  if io.is_within(first.path(), second.path()) or io.is_within(second.path(), first.path()) {
    fail Refusal("{first.text()} and {second.text()} have to be separate places")
  }
}

fn open_both(home: cli.File, mount: cli.File, must_write: Bool = true) -> (Studio, Drive) {
  require_apart(home, mount)
  var studio = Studio.open(home.path()), drive = Drive.open(mount.path())
  meeting.catch_up(edit studio, edit drive, must_write)
  (studio, drive)
}

// Every run locks two drives in the same order, so that opposite passes can't wait for each other.
fn open_drives(first: cli.File, second: cli.File) -> (Drive, Drive) {
  require_apart(first, second)
  if io.real_path(first.path()) < io.real_path(second.path()) {
    (Drive.open(first.path()), Drive.open(second.path()))
  } else {
    opened_second = Drive.open(second.path())
    (Drive.open(first.path()), opened_second)
  }
}

fn run(command: Command) {
  match command {
    :init(home) => setup.init(home.path())
    :label(home, mount, name) => {
      require_apart(home, mount)
      var studio = Studio.open(home.path())
      setup.label(edit studio, mount.path(), name)
      say("{mount.text()} is now {name}")
    }
    :lend(home, mount, typed, options) => {
      named = parse_folders(typed + options.references)
      if named.is_empty() { fail Refusal("name at least one folder to lend") }
      var (studio, drive) = open_both(home, mount)
      lending.lend(edit studio, edit drive, named[..typed.size], named[typed.size..], options.due)
    }
    :bring_home(home, mount, typed) => {
      folders = parse_folders(typed)
      var (studio, drive) = open_both(home, mount)
      returning.bring_home(edit studio, edit drive, folders)
    }
    :check_in(home, mount, typed, options) => {
      folders = parse_folders(typed)
      var (studio, drive) = open_both(home, mount, must_write: false)
      checking_in.check_in(edit studio, edit drive, folders, options.dry_run)
    }
    :pass(from, to, typed) => {
      folders = parse_folders(typed)
      var (giver, receiver) = open_drives(from, to)
      passing.pass(edit giver, edit receiver, folders)
    }
    :write_off(home, name, typed) => {
      folders = parse_folders(typed)
      var studio = Studio.open(home.path())
      writing_off.write_off(edit studio, name, folders)
    }
    :status(place) => status.show(place.path())
  }
}

fn main() -> u8 {
  command = cli.read<Command>("takeaway") catch e { return cli.report(e) }
  refusal.in_words(() => run(command)) catch failure {
    message = if failure is Refusal(refused) { refused.message } else { "{failure}" }
    io.print_error("takeaway: {printf.replace_control_chars(message)}")
    return 1
  }

  0
}
