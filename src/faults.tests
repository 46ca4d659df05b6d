// Each command meets a kill, a power cut or a failing disk at its file operations, or another run.
import file_details
import io
import uuid
import server/scenarios { check_concurrent, power_loss, read_file, run_command, write_file }
import ./drives { Drive, Parcel }
import ./scene {
  files_in, in_studio, kill_after, kill_once_committed, listing_of, mode_of, output_of,
  read_only_paths, stays, succeed,
}

const cue_as_lent: List<Text> = ["score=theme", "takes/a=take a"]
const cue_with_work: List<Text> = ["mix/left=mix", "score=new theme"]

const cue_paths: List<Text> = [
  "reel1/1m1", "reel1/1m1/score", "reel1/1m1/takes", "reel1/1m1/takes/a",
]

fn lend_and_work() {
  succeed("lend studio red reel1/1m1")
  write_file("red/reel1/1m1/score", "new theme")
  write_file("red/reel1/1m1/mix/left", "mix")
  io.remove_tree("red/reel1/1m1/takes")
}

fn interrupt(command: Str) {
  simulate(() => { _ = run_command(command) })
}

// What a command has reported as done has to outlast a power cut.
fn finish(command: Str) {
  expect run_command(command).exit_code == 0
  power_loss()
}

// Also checks that the originals' modes agree with the answer.
fn is_out() -> Bool {
  status = run_command("status studio")
  expect status.exit_code == 0
  out = status.stdout.starts_with("reel1/1m1 is on")
  expect read_only_paths() == if out { cue_paths } else { [] }
  out
}

// The drives that say that they have something to edit.
fn editors() -> List<Text> {
  names: List<Text> = ["red", "blue", "green"]
  names.filter(drive => run_command("status {drive}").stdout.contains("for editing"))
}

fn expect_work_is_home() {
  expect not is_out() and files_in("studio/reel1/1m1") == cue_with_work
  expect io.list_names("studio/reel1") == ["1m1", "1m2"]
  expect (mode_of("studio/reel1/1m1"), mode_of("studio/reel1/1m1/score")) == (0o755, 0o644)
  expect files_in("red") == ["own="] and files_in("blue") == ["own="]
}

test "an interrupted lend happens wholly or not at all" with scenarios {
  in_studio(() => {
    interrupt("lend studio red reel1/1m1 --ref sounds")
    if not is_out() { expect not io.exists("red/reel1/1m1") }

    finish("lend studio red reel1/1m1 --ref sounds")
    expect is_out() and files_in("red/reel1/1m1") == cue_as_lent
    expect files_in("red/sounds") == files_in("studio/sounds")
  })
}

fn due_date_in(place: Str) -> Text? {
  (try run_command("status {place}").stdout.cut_text(", due ").1).trim()
}

test "a new due date that's interrupted reaches the drive, wherever the cue has gone"
    with scenarios {
  in_studio(() => {
    lend_and_work()
    drive = each("red", "blue")
    interrupt("lend studio red reel1/1m1 --due 2099-04-01")
    if drive == "blue" { finish("pass red blue") }
    finish("lend studio {drive} reel1/1m1")
    expect due_date_in(drive) == due_date_in("studio")

    finish("lend studio {drive} reel1/1m1 --due 2099-04-01")
    expect due_date_in(drive) == "2099-04-01" and due_date_in("studio") == "2099-04-01"
    expect is_out() and files_in("./{drive}/reel1/1m1") == cue_with_work
  })
}

test "after an interrupted return the cue is whole, even without the drive" with scenarios {
  in_studio(() => {
    lend_and_work()
    interrupt("return studio red")
    if is_out() {
      expect files_in("studio/reel1/1m1") == cue_as_lent
        and files_in("red/reel1/1m1") == cue_with_work
    } else {
      expect files_in("studio/reel1/1m1") == cue_with_work
    }

    finish("return studio red")
    expect_work_is_home()
  })
}

test "an interrupted pass never leaves both drives free to edit, and loses nothing" with scenarios {
  in_studio(() => {
    lend_and_work()
    is_run_again = each(true, false)
    interrupt("pass red blue")
    expect editors().size <= 1

    if is_run_again {
      finish("pass red blue")
      expect files_in("blue/reel1/1m1") == cue_with_work and files_in("red") == ["own="]
    }

    for drive in ["blue", "red", "blue"] { finish("return studio {drive}") }
    expect not is_out() and files_in("studio/reel1/1m1") == cue_with_work
  })
}

test "an interrupted write-off leaves no original read-only for good" with scenarios {
  in_studio(() => {
    lend_and_work()
    interrupt("write-off studio red")
    finish("write-off studio red")
    expect not is_out()
  })
}

test "an interrupted write-off of one loan lets its work in, or places it for review"
    with scenarios {
  in_studio(() => {
    lend_and_work()
    interrupt("write-off studio red reel1/1m1")
    is_written_off = not is_out()
    finish("return studio red")
    if not is_written_off { return expect_work_is_home() }
    expect files_in("studio/reel1/1m1") == cue_as_lent
    expect files_in("studio/reel1/1m1.review-red") == cue_with_work
  })
}

test "work that goes on after an interrupted pass isn't lost" with scenarios {
  in_studio(() => {
    lend_and_work()
    interrupt("pass red blue")
    if not io.exists("red/reel1/1m1") { return }
    write_file("red/reel1/1m1/score", "newest")
    for drive in ["red", "blue"] { finish("return studio {drive}") }
    expect ["1m1", "1m1.review-red"].any(cue => read_file("studio/reel1/{cue}/score") == "newest")
    expect not is_out() and read_file("studio/reel1/1m1/mix/left") == "mix"
    expect files_in("red") == ["own="] and files_in("blue") == ["own="]
  })
}

test "interrupted or not, late work is placed for review once, in a reel that stays closed"
    with scenarios {
  in_studio(() => {
    lend_and_work()
    for command in ["write-off studio red", "lend studio blue reel1"] { succeed(command) }
    closed = read_only_paths()
    interrupt("return studio red")
    finish("return studio red")
    expect io.list_names("studio/reel1") == ["1m1", "1m1.review-red", "1m2"]
    expect files_in("studio/reel1/1m1") == cue_as_lent
    expect files_in("studio/reel1/1m1.review-red") == cue_with_work
    expect read_only_paths() == closed
  })
}

test "work that goes on after an interrupted return isn't lost" with scenarios {
  in_studio(() => {
    lend_and_work()
    interrupt("return studio red")
    if not io.exists("red/reel1/1m1") { return }
    write_file("red/reel1/1m1/score", "newest")
    finish("return studio red")
    expect ["1m1", "1m1.review-red"].any(cue => read_file("studio/reel1/{cue}/score") == "newest")
  })
}

// What the studio holds apart from its second reel, and what red holds.
data Places { studio: Set<Text>, red: Set<Text> }

fn Places.new(studio: [Text], red: [Text]) -> Places {
  Places { studio: Set.of(studio.filter(line => not line.contains(" reel2"))), red: Set.of(red) }
}

fn places() -> Places { Places(listing_of("studio"), listing_of("red")) }

fn notice_of(review: Str) -> Text {
  "takeaway: an interrupted return has left {review} for review\n"
}

// Interrupts the return of one folder. The studio alone has to be able to finish or undo it, and
// until it's done the drive has to keep everything.
fn expect_return_ends_with(command: Str, after: Places, review: Str? = none) {
  before = places()
  exit_code = simulate(() => run_command(command).exit_code)
  if each(false, true) { power_loss() }
  status = run_command("status studio")
  expect status.exit_code == 0
  if status.stderr != "" {
    expect exit_code != 0 and review is some(left) and status.stderr == notice_of(left)
  }

  if exit_code == 0 {
    expect places() == after
  } else if places() != before {
    expect places().studio == after.studio
  }

  finish(command)
  expect places() == after
}

const sounds: List<Text> = ["755 sounds/", "644 sounds/harp=harp", "644 sounds/horn=horn"]

fn lend_reel_and_work() {
  succeed("lend studio red reel1")
  write_file("red/reel1/1m1/score", "new theme")
  write_file("red/reel1/1m1/mix/left", "mix")
  io.remove("red/reel1/1m1/takes/a")
  write_file("red/reel1/1m2/score", "new chase")
}

const reel_with_work: List<Text> = [
  "1m1/mix/left=mix",
  "1m1/score=new theme",
  "1m2/score=new chase",
]

test "interrupted or not, a cue comes home ahead of its reel, which stays closed" with scenarios {
  in_studio(() => {
    lend_reel_and_work()
    reel: List<Text> = [
      "555 reel1/",
      "755 reel1/1m1/",
      "755 reel1/1m1/mix/",
      "644 reel1/1m1/mix/left=mix",
      "644 reel1/1m1/score=new theme",
      "755 reel1/1m1/takes/",
      "555 reel1/1m2/",
      "444 reel1/1m2/score=chase",
    ]
    expect_return_ends_with("return studio red reel1/1m1", Places(reel + sounds, red: [
      "644 own=",
      "755 reel1/",
      "755 reel1/1m2/",
      "644 reel1/1m2/score=new chase",
    ]))

    finish("return studio red")
    expect files_in("studio/reel1") == reel_with_work and read_only_paths() == []
    expect io.list_names("studio") == [".takeaway", "reel1", "reel2", "sounds"]
  })
}

test "a cue that an early return left half removed isn't taken for deleted later" with scenarios {
  in_studio(() => {
    lend_reel_and_work()
    interrupt("return studio red reel1/1m1")

    // Blue's return knows nothing of the receipt that the studio has for red.
    for command in ["pass red blue", "return studio blue", "return studio red"] { finish(command) }
    expect files_in("studio/reel1") == reel_with_work and read_only_paths() == []
    expect io.list_names("studio") == [".takeaway", "reel1", "reel2", "sounds"]
    expect files_in("red") == ["own="] and files_in("blue") == ["own="]
  })
}

test "interrupted or not, a changed reference copy is placed for review once" with scenarios {
  in_studio(() => {
    succeed("lend studio red --ref sounds")
    write_file("red/sounds/harp", "detuned")
    write_file("red/sounds/metal/gong", "gong")
    io.remove("red/sounds/horn")
    review: List<Text> = [
      "755 sounds.review-red/",
      "644 sounds.review-red/harp=detuned",
      "755 sounds.review-red/metal/",
      "644 sounds.review-red/metal/gong=gong",
    ]
    after = Places(listing_of("studio") + review, red: ["644 own="])
    expect_return_ends_with("return studio red", after, review: "sounds.review-red")
  })
}

test "interrupted or not, part of a lost copy is placed beside the lent folder" with scenarios {
  in_studio(() => {
    lend_and_work()
    succeed("write-off studio red")
    write_file("studio/reel1/1m1/mix/left", "home")
    review: List<Text> = [
      "755 reel1/1m1.review-red/",
      "755 reel1/1m1.review-red/mix/",
      "644 reel1/1m1.review-red/mix/left=mix",
    ]
    rest = listing_of("red").filter(line => not line.contains("/mix/"))
    after = Places(listing_of("studio") + review, red: rest)
    expect_return_ends_with(
      "return studio red reel1/1m1/mix",
      after,
      review: "reel1/1m1.review-red",
    )
  })
}

test "interrupted or not, a cue with conflicts keeps both versions" with scenarios {
  in_studio(() => {
    lend_and_work()
    write_file("red/reel1/1m1/part", "away")
    for name in ["score", "part", "takes/a"] { write_file("studio/reel1/1m1/{name}", "home") }
    reel: List<Text> = [
      "755 reel1/",
      "755 reel1/1m1/",
      "755 reel1/1m1/mix/",
      "644 reel1/1m1/mix/left=mix",
      "644 reel1/1m1/part=home",
      "644 reel1/1m1/score=home",
      "755 reel1/1m1/takes/",
      "644 reel1/1m1/takes/a=home",
      "755 reel1/1m1.review-red/",
      "644 reel1/1m1.review-red/part=away",
      "644 reel1/1m1.review-red/score=new theme",
      "755 reel1/1m2/",
      "644 reel1/1m2/score=chase",
    ]
    expect_return_ends_with(
      "return studio red",
      Places(reel + sounds, red: ["644 own="]),
      review: "reel1/1m1.review-red",
    )
  })
}

test "interrupted or not, a file and a folder can change places" with scenarios {
  in_studio(() => {
    succeed("lend studio red reel1/1m1")
    io.remove("red/reel1/1m1/score")
    io.remove_tree("red/reel1/1m1/takes")
    write_file("red/reel1/1m1/score/horns", "horns")
    write_file("red/reel1/1m1/takes", "none kept")
    reel: List<Text> = [
      "755 reel1/",
      "755 reel1/1m1/",
      "755 reel1/1m1/score/",
      "644 reel1/1m1/score/horns=horns",
      "644 reel1/1m1/takes=none kept",
      "755 reel1/1m2/",
      "644 reel1/1m2/score=chase",
    ]
    expect_return_ends_with("return studio red", Places(reel + sounds, red: ["644 own="]))
  })
}

test "a return that fails and then recovers says where it left work for review" with scenarios {
  in_studio(() => {
    lend_and_work()
    succeed("write-off studio red")
    outcome = simulate(
      replay: "error(FileControl.rename_new_in, 1, failed(other))",
      () => run_command("return studio red"),
    )
    expect outcome.exit_code == 1 and files_in("studio/reel1/1m1.review-red") == cue_with_work
    expect outcome.stderr.starts_with(notice_of("reel1/1m1.review-red"))
  })
}

test "work whose staging folder is tidied away after a kill stays on its drive" with scenarios {
  in_studio(() => {
    lend_and_work()
    if each(false, true) { succeed("write-off studio red") }
    kill_once_committed("return studio red")
    expect io.exists("studio/reel1/.takeaway-incoming/mix/left")
    io.remove_tree("studio/reel1/.takeaway-incoming")

    outcome = run_command("return studio red")
    expect read_file("studio/reel1/1m1.review-red/mix/left") == "mix"
    expect files_in("studio/reel1/1m1.review-red") == cue_with_work and not is_out()
    expect outcome.exit_code == 0 and outcome.stderr.contains("went missing on its way home")
  })
}

// Leaves blue with a hidden copy, as a pass does that's stopped before red gives up its own.
fn start_pass_to_blue() {
  red = Drive.open("red")
  var blue = Drive.open("blue")
  parcel = red.carried()[0]
  _ = blue.stage_passed(uuid.nil, red, parcel)
  blue.announce([Parcel { ..parcel, route: ["red", "blue"], batch: uuid.nil }])
}

test "a pass that was abandoned never gives its receiver the cue to edit" with scenarios {
  in_studio(() => {
    lend_and_work()
    start_pass_to_blue()
    for command in ["label studio green green", "pass red green", "return studio red"] {
      succeed(command)
    }

    interrupt("return studio blue")
    expect editors() == ["green"]

    for drive in ["blue", "green"] { finish("return studio {drive}") }
    expect not is_out() and files_in("studio/reel1/1m1") == cue_with_work
  })
}

test "a loan comes home from a drive whose stale copy of it was being returned" with scenarios {
  in_studio(() => {
    lend_and_work()
    start_pass_to_blue()
    for command in ["label studio green green", "pass red green", "return studio red"] {
      succeed(command)
    }

    interrupt("return studio blue")
    if run_command("status blue").stdout != "blue carries 0 folders\n" { return }
    for command in ["pass green blue", "return studio blue"] { finish(command) }
    expect not is_out() and files_in("studio/reel1/1m1") == cue_with_work
  })
}

test "a cue that's being passed back isn't taken for the stale copy that was returned"
    with scenarios {
  in_studio(() => {
    succeed("lend studio red reel1/1m1")
    kill_after(2, "pass red blue")  // Red has given the cue up, but blue's copy is hidden.
    write_file("red/reel1/1m1/late", "late")
    succeed("pass red blue")
    kill_after(6, "return studio red")  // The stale copy has gone, but its receipt hasn't.
    expect not io.exists("red/reel1/1m1")
      and read_file("studio/reel1/1m1.review-red/late") == "late"
    expect read_file("studio/.takeaway/studio.json")?.contains(`"receipts":[]`) == false

    write_file("blue/reel1/1m1/score", "PRECIOUS")
    kill_after(2, "pass blue red")
    expect not io.exists("red/reel1/1m1")
    for command in ["check-in studio red", "pass blue red"] { succeed(command) }
    expect read_file("red/reel1/1m1/score") == "PRECIOUS" and editors() == ["red"]
  })
}

test "a cue whose lend was interrupted is never on a second drive too" with scenarios {
  in_studio(() => {
    interrupt("lend studio red reel1/1m1")
    is_free = run_command("lend studio blue reel1/1m1").exit_code == 0
    expect run_command("lend studio red reel1/1m1").exit_code == if is_free { 1 } else { 0 }
    expect editors() == [if is_free { "blue" } else { "red" }]
    expect io.exists("red/reel1/1m1") != is_free and is_out()
  })
}

test "a drive that's pulled during its return can't pass on a cue that has gone out again"
    with scenarios {
  in_studio(() => {
    lend_and_work()
    kill_once_committed("return studio red")
    for command in ["label studio green green", "lend studio blue reel1/1m1", "pass red green"] {
      succeed(command)
    }

    expect editors() == ["blue"]
  })
}

test "wherever a return stops, a second drive can't get the cue while the first offers it"
    with scenarios {
  in_studio(() => {
    lend_and_work()
    interrupt("return studio red")
    if run_command("lend studio blue reel1").exit_code == 0 {
      expect editors() == ["blue"]
    } else {
      // The loan still stands, so the drive has it back once it has met the studio.
      succeed("lend studio red reel1/1m1")
      expect editors() == ["red"] and files_in("red/reel1/1m1") == cue_with_work
    }
  })
}

fn write_on_the_road(cue: Str) {
  write_file("red/{cue}/score", "sting")
  write_file("red/{cue}/takes/a", "first")
}

const new_cue: List<Text> = ["score=sting", "takes/a=first"]

test "interrupted or not, a new folder comes home whole before any of it leaves the drive"
    with scenarios {
  cue = each("reel1/1m3", "demos")
  in_studio(() => {
    write_on_the_road(cue)
    arrived: List<Text> = [
      "755 {cue}/",
      "644 {cue}/score=sting",
      "755 {cue}/takes/",
      "644 {cue}/takes/a=first",
    ]
    after = Places(listing_of("studio") + arrived, red: ["644 own="])
    expect_return_ends_with("return studio red {cue}", after)
  })
}

test "a new folder whose return didn't take effect only comes home if it's named again"
    with scenarios {
  in_studio(() => {
    write_on_the_road("demos")
    interrupt("return studio red demos")
    expect output_of("return studio red")
      == [if io.exists("red/demos") { stays("demos") } else { "red carries nothing" }]
    expect io.exists("studio/demos") != io.exists("red/demos")
    expect files_in(if io.exists("red/demos") { "red/demos" } else { "studio/demos" }) == new_cue
    expect io.list_names("studio").all(name => not name.contains("-"))
  })
}

test "a new folder outlasts a power cut, even in a parent that has only just been made"
    with scenarios {
  in_studio(() => {
    write_on_the_road("reel1/extras/1m3")
    io.make_folders("studio/reel1/extras", durable: false)
    finish("return studio red reel1/extras/1m3")
    expect files_in("studio/reel1/extras/1m3") == new_cue and files_in("red") == ["own="]
  })
}

test "a copy that's passed to where a new folder was isn't removed in its place" with scenarios {
  option = each("", "--ref")
  in_studio(() => {
    write_on_the_road("demos")
    interrupt("return studio red demos")
    power_loss()  // Otherwise a later one could bring back a folder that seems to have gone.
    if io.exists("red/demos") { return }

    // The studio may still have the receipt, since it doesn't meet red again until the end.
    for command in [
      "lend studio blue reel2 {option} demos",
      "pass blue red",
      "lend studio red reel2",
    ] {
      finish(command)
    }

    expect files_in("red/demos") == new_cue
  })
}

test "a new folder that's edited after a killed return stays, and can come under another name"
    with scenarios {
  in_studio(() => {
    write_on_the_road("demos")
    kill_once_committed("return studio red demos")
    write_file("red/demos/score", "newest")
    expect output_of("return studio red") == [
      "demos changed on red after it came home, and needs a new name and a return",
      stays("demos"),
    ]
    io.rename("red/demos", "red/later")
    finish("return studio red later")
    expect files_in("studio/demos") == new_cue
    expect files_in("studio/later") == ["score=newest", "takes/a=first"]
  })
}

test "a new folder whose staged work is tidied away after a kill stays on its drive"
    with scenarios {
  is_all_gone = each(true, false)
  in_studio(() => {
    write_on_the_road("demos")
    kill_once_committed("return studio red demos")
    staging: Path = "studio/.takeaway-incoming"
    io.remove_tree(if is_all_gone { staging } else { "{staging}/takes" })
    outcome = run_command("return studio red")
    expect outcome.exit_code == 0 and outcome.stderr.contains("still has the new folder")
    expect files_in("red/demos") == new_cue and io.exists("studio/demos") != is_all_gone
  })
}

test "a folder that's made at home after a killed return keeps its files, and so does the new one"
    with scenarios {
  in_studio(() => {
    write_on_the_road("demos")
    kill_once_committed("return studio red demos")
    write_file("studio/demos/score", "home")
    outcome = run_command("return studio red demos")
    expect (outcome.exit_code, outcome.stderr) == (0, notice_of("demos.review-red"))
    expect files_in("studio/demos") == ["score=home", "takes/a=first"]
    expect files_in("studio/demos.review-red") == ["score=sting"] and files_in("red") == ["own="]
  })
}

test "a new folder's return takes turns with another command" with scenarios {
  set_time_limit(240s)
  other = each("return studio blue reel1/1m3", "lend studio blue reel1")
  in_studio(() => {
    for drive in ["red", "blue"] { write_file("{drive}/reel1/1m3/score", drive) }
    check_concurrent("return studio red reel1/1m3", other, reads: ["status studio"])
  })
}

// Any command will do to tidy up after the check-in.
fn interrupt_check_in() {
  exit_code = simulate(() => run_command("check-in studio red").exit_code)
  if each(false, true) { power_loss() }
  status = run_command("status studio")
  expect status.exit_code == 0 and status.stdout.starts_with("reel1/1m1 is on red\n")
  expect read_only_paths().size == listing_of("studio/reel1/1m1").size + 1
  if exit_code == 0 { expect status.stdout.contains("last checked in") }
}

test "an interrupted check-in happens wholly or not at all, and the cue is read-only again"
    with scenarios {
  in_studio(() => {
    lend_and_work()
    on_drive = listing_of("red")
    interrupt_check_in()
    is_done = run_command("status studio").stdout.contains("last checked in")
    expect files_in("studio/reel1/1m1") == if is_done { cue_with_work } else { cue_as_lent }
    expect listing_of("red") == on_drive and editors() == ["red"]

    expect (output_of("check-in studio red").size == 1) == is_done
    finish("write-off studio red")
    expect listing_of("studio/reel1/1m1") == ["755 mix/", "644 mix/left=mix", "644 score=new theme"]
    finish("return studio red")
    expect_work_is_home()
  })
}

test "a copy can be edited and passed on after an interrupted check-in" with scenarios {
  in_studio(() => {
    lend_and_work()
    interrupt("check-in studio red {each("", "reel1/1m1/mix")}")
    write_file("red/reel1/1m1/score", "theme")
    write_file("red/reel1/1m1/takes/a", "take a")
    io.remove_tree("red/reel1/1m1/mix")
    for command in ["pass red blue", "return studio blue"] { finish(command) }
    expect not is_out() and files_in("studio/reel1/1m1") == cue_as_lent
    expect io.list_names("studio/reel1") == ["1m1", "1m2"]
    expect io.list_names("studio/reel1/1m1") == ["score", "takes"]
  })
}

test "interrupted or not, a check-in places a conflict for review once" with scenarios {
  in_studio(() => {
    lend_and_work()
    write_file("studio/reel1/1m1/score", "home")
    file_details.chmod("studio/reel1/1m1/score", 0o444)
    interrupt_check_in()
    finish("check-in studio red")
    expect listing_of("studio/reel1") == [
      "555 1m1/",
      "755 1m1.review-red/",
      "644 1m1.review-red/score=new theme",
      "555 1m1/mix/",
      "444 1m1/mix/left=mix",
      "444 1m1/score=home",
      "755 1m2/",
      "644 1m2/score=chase",
    ]
  })
}

test "interrupted or not, a check-in lets a file and a folder change places" with scenarios {
  in_studio(() => {
    file_details.make_hard_link("studio/reel1/1m1/score", "studio/sounds/theme")
    succeed("lend studio red reel1/1m1")
    io.remove("red/reel1/1m1/score")
    io.remove_tree("red/reel1/1m1/takes")
    write_file("red/reel1/1m1/score/horns", "horns")
    write_file("red/reel1/1m1/takes", "none kept")
    interrupt("check-in studio red")
    finish("check-in studio red")
    expect read_only_paths()
      == ["reel1/1m1", "reel1/1m1/score", "reel1/1m1/score/horns", "reel1/1m1/takes"]
    expect output_of("return studio red") == ["returned reel1/1m1 from red"]
    expect listing_of("studio/reel1/1m1")
      == ["755 score/", "644 score/horns=horns", "644 takes=none kept"]
  })
}

test "a killed check-in's work comes next time, if it's tidied away or its cue is renamed"
    with scenarios {
  is_renamed = each(false, true)
  in_studio(() => {
    lend_and_work()
    kill_once_committed("check-in studio red")
    if is_renamed {
      io.rename("studio/reel1/1m1", "studio/reel1/opening")
    } else {
      io.remove_tree("studio/reel1/.takeaway-incoming")
    }

    outcome = run_command("status studio")
    expect outcome.stdout == "reel1/1m1 is on red\n"
    expect outcome.stderr.contains(
      if is_renamed { "interrupted check-in" } else { "Check it in again" }
    )
    if is_renamed {
      io.rename("studio/reel1/opening", "studio/reel1/1m1")
      io.remove_tree("studio/reel1/1m1.review-red")
    }

    for command in ["check-in studio red", "return studio red"] { finish(command) }
    expect_work_is_home()
  })
}

test "a check-in takes turns with another command" with scenarios {
  set_time_limit(480s)
  other = each("check-in studio red", "return studio red", "pass red blue", "write-off studio red")
  in_studio(() => {
    lend_and_work()
    check_concurrent("check-in studio red", other, reads: [
      "status studio", "status red", "return studio red",
    ])
  })
}

test "two commands at once act as if one ran after the other" with scenarios {
  set_time_limit(120s)
  (first, second) = each(
    ("lend studio red reel2", "lend studio blue reel2/2m1"),
    ("return studio red", "write-off studio red"),
    ("return studio red", "lend studio blue reel1"),
    ("pass red blue", "return studio red"),
    ("pass red blue", "pass blue red"),
    ("pass red blue", "lend studio red reel1/1m1 --due 2099-04-01"),
    ("return studio red reel1/1m1/mix", "write-off studio red reel1/1m1"),
  )
  in_studio(() => {
    lend_and_work()
    check_concurrent(first, second, reads: ["status studio", "status red", "status blue"])
  })
}
