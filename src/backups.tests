// A backup of a drive is used after the drive itself has been checked in.
import file_details
import io
import random
import server/scenarios { run_command, write_file }
import ./scene {
  Save, back_up, files_in, in_studio, kill_after, kill_after_saves, listing_of, output_of,
  refusal_of, succeed,
}

test "a backup that missed a check-in is refused, and goes for review once it's written off"
    with scenarios {
  command = each("return studio", "check-in studio", "check-in --dry-run studio")
  (named, is_passed) = (each("", "reel1/1m1/takes"), each(false, true))
  in_studio(() => {
    succeed("lend studio red reel1/1m1")
    back_up("red", "backup")
    write_file("red/reel1/1m1/score", "new theme")
    write_file("red/reel1/1m1/takes/b", "take b")
    succeed("check-in studio red")

    (place, name): (Str, Str) = if is_passed { ("blue", "blue") } else { ("backup", "red") }
    if is_passed { succeed("pass backup blue") }
    before = (listing_of("studio"), listing_of("./{place}"))
    refusal = refusal_of("{command} {place} {named}")
    expect refusal.contains("older than its last check-in") and refusal.contains("write-off")
    expect (listing_of("studio"), listing_of("./{place}")) == before

    for advised in ["write-off studio {name} reel1/1m1", "return studio {place}"] {
      succeed(advised)
    }

    expect files_in("studio/reel1/1m1") == ["score=new theme", "takes/a=take a", "takes/b=take b"]
    expect files_in("studio/reel1/1m1.review-{name}") == ["score=theme", "takes/a=take a"]
  })
}

// What the studio's cue held when the backup was made, and how often the loan had been passed.
data Backup { place: Text, at_home: List<Text>, passes: Int }

// Every take is new, so the cue at home never goes back to what it held before.
test "no backup undoes a check-in, and only one that missed a check-in is refused" (seed: u64)
    with scenarios {
  set_time_limit(120s)
  var rng = random.new(seed)
  in_studio(() => {
    succeed("lend studio red reel1")
    var drive = "red", other = "blue", passes = 0, backups = List<Backup>()
    for number in 0..16 {
      cue = "reel1/1m{1 + rng.below(2)}"
      name: Text = if rng.below(2) == 0 { "score" } else { "take{number}" }
      match rng.below(10) {
        0..=2 => write_file("{drive}/{cue}/{name}", "{number}")
        3..=4 => succeed("check-in studio {drive} {if rng.below(2) == 0 { cue } else { "" }}")
        5..=6 => kill_after_saves(1 + rng.below(6), "check-in studio {drive}")
        7 => {
          succeed("pass {drive} {other}")
          swap(edit drive, edit other)
          passes += 1
        }
        else => {
          expect run_command("status studio").exit_code == 0
          back_up(drive, "backup{number}")
          backups.push(Backup {
            place: "backup{number}",
            at_home: files_in("studio/reel1"),
            passes,
          })
        }
      }
    }

    succeed("check-in --dry-run studio {drive}")
    at_home = files_in("studio/reel1")
    for backup in backups {
      if backup.passes < passes {
        succeed("return studio {backup.place}")  // The loan has moved on, so this is for review.
      } else if backup.at_home == at_home {
        succeed("check-in --dry-run studio {backup.place}")
      } else {
        for command in ["check-in", "return"] {
          expect refusal_of("{command} studio {backup.place}").contains("older than its last")
        }
      }

      expect files_in("studio/reel1") == at_home
    }

    on_drive = files_in("./{drive}/reel1")
    succeed("return studio {drive}")
    expect files_in("studio/reel1") == on_drive
  })
}

test "a backup can't take the place of the copy that a killed pass left hidden" with scenarios {
  is_checked_in = each(true, false)
  in_studio(() => {
    for command in ["label studio green green", "lend studio red reel2"] { succeed(command) }
    back_up("red", "backup")
    write_file("red/reel2/2m1/score", "checked in")
    succeed(if is_checked_in { "check-in studio red" } else { "pass red green" })
    giver: Str = if is_checked_in { "red" } else { "green" }
    write_file("{giver}/reel2/2m1/score", "newest")
    kill_after(:loan_given_up, "pass {giver} blue")
    succeed("status {giver}")
    expect files_in("./{giver}") == ["own="] and files_in("blue") == ["own="]

    expect refusal_of("pass backup blue") == "blue already carries reel2. Return that first"
    for command in ["pass {giver} blue", "return studio blue"] { succeed(command) }
    expect files_in("studio/reel2") == ["2m1/score=newest"]
  })
}

test "a backup that missed only a check-in with no changes to its loan comes home" with scenarios {
  in_studio(() => {
    succeed("lend studio red reel1 reel2")
    back_up("red", "backup")
    write_file("red/reel1/1m1/score", "new theme")
    write_file("backup/reel2/2m1/score", "new finale")
    succeed("check-in studio red --dry-run")
    succeed("check-in studio backup reel1")
    for command in ["check-in studio red", "return studio backup reel2"] { succeed(command) }
    expect files_in("studio/reel2") == ["2m1/score=new finale"]
  })
}

test "a drive whose check-in was killed is the older copy once its backup has been checked in"
    with scenarios {
  in_studio(() => {
    succeed("lend studio red reel2")
    back_up("red", "backup")
    for place in ["red", "backup"] { write_file("{place}/reel2/2m1/score", place) }
    kill_after(:drive_stamped, "check-in studio red")
    succeed("check-in studio backup")
    expect refusal_of("return studio red").contains("older than its last check-in")
  })
}

test "a check-in works on a drive whose records can't be changed, whatever they have to catch up on"
    with scenarios {
  (earlier, killed_after): (Str, Save?) = each(
    ("status red", none),
    ("pass red blue reel1", none),
    ("pass red blue reel1", :loan_given_up),
    ("write-off studio red reel1", none),
    ("lend studio red reel1 --due 2099-04-01", :drive_dated),
    ("return studio red reel2", :folder_opened),
    ("return studio red reel2", :copy_returning),
    ("return studio red reel1", :work_committed),
  )
  in_studio(() => {
    succeed("lend studio red reel1 reel2")
    back_up("red", "backup")
    write_file("red/reel2/2m1/score", "first")
    succeed("check-in studio red")
    io.remove("red/reel2/2m1/score")
    if killed_after is some(save) { kill_after(save, earlier) } else { succeed(earlier) }

    file_details.chmod("red/.takeaway", 0o555)
    outcome = run_command("check-in studio red reel2")
    expect outcome.exit_code == 0 and outcome.stderr.contains("won't be recognized")
    expect files_in("studio/reel2") == []

    file_details.chmod("red/.takeaway", 0o755)
    expect refusal_of("return studio backup reel2").contains("older than its last check-in")
    expect output_of("return studio red reel2") == ["returned reel2 from red"]
  })
}
