// A return meets a kill, a power cut or a failing disk at its file operations.
import io
import server/scenarios { power_loss, read_file, run_command, write_file }
import ./scene {
  editors, files_in, finish, in_studio, interrupt, kill_once_committed, listing_of, read_only_paths,
  succeed,
}
import ./worked_cue { cue_as_lent, cue_with_work, expect_work_is_home, is_out, lend_and_work }

test "after an interrupted return the cue is whole, even without the drive" with scenarios {
  in_studio(() => {
    lend_and_work()
    interrupt("return studio red")
    if is_out() {
      expect files_in("studio/reel1/1m1") == cue_as_lent
        and files_in("red/reel1/1m1") == cue_with_work
    } else {
      expect files_in("studio/reel1/1m1") == cue_with_work
    }

    finish("return studio red")
    expect_work_is_home()
  })
}

test "interrupted or not, late work is placed for review once, in a reel that stays closed"
    with scenarios {
  in_studio(() => {
    lend_and_work()
    for command in ["write-off studio red", "lend studio blue reel1"] { succeed(command) }
    closed = read_only_paths()
    interrupt("return studio red")
    finish("return studio red")
    expect io.list_names("studio/reel1") == ["1m1", "1m1.review-red", "1m2"]
    expect files_in("studio/reel1/1m1") == cue_as_lent
    expect files_in("studio/reel1/1m1.review-red") == cue_with_work
    expect read_only_paths() == closed
  })
}

test "work that goes on after an interrupted return isn't lost" with scenarios {
  in_studio(() => {
    lend_and_work()
    interrupt("return studio red")
    if not io.exists("red/reel1/1m1") { return }
    write_file("red/reel1/1m1/score", "newest")
    finish("return studio red")
    expect ["1m1", "1m1.review-red"].any(cue => read_file("studio/reel1/{cue}/score") == "newest")
  })
}

// What the studio holds apart from its second reel, and what red holds.
pub data Places { studio: Set<Text>, red: Set<Text> }

pub fn Places.new(studio: [Text], red: [Text]) -> Places {
  Places { studio: Set.of(studio.filter(line => not line.contains(" reel2"))), red: Set.of(red) }
}

fn places() -> Places { Places(listing_of("studio"), listing_of("red")) }

pub fn notice_of(review: Str) -> Text {
  "takeaway: an interrupted return has left {review} for review\n"
}

// Interrupts the return of one folder. The studio alone has to be able to finish or undo it, and
// until it's done the drive has to keep everything.
pub fn expect_return_ends_with(command: Str, after: Places, review: Str? = none) {
  before = places()
  exit_code = simulate(() => run_command(command).exit_code)
  if each(false, true) { power_loss() }
  status = run_command("status studio")
  expect status.exit_code == 0
  if status.stderr != "" {
    expect exit_code != 0 and review is some(left) and status.stderr == notice_of(left)
  }

  if exit_code == 0 {
    expect places() == after
  } else if places() != before {
    expect places().studio == after.studio
  }

  finish(command)
  expect places() == after
}

const sounds: List<Text> = ["755 sounds/", "644 sounds/harp=harp", "644 sounds/horn=horn"]

fn lend_reel_and_work() {
  succeed("lend studio red reel1")
  write_file("red/reel1/1m1/score", "new theme")
  write_file("red/reel1/1m1/mix/left", "mix")
  io.remove("red/reel1/1m1/takes/a")
  write_file("red/reel1/1m2/score", "new chase")
}

const reel_with_work: List<Text> = [
  "1m1/mix/left=mix",
  "1m1/score=new theme",
  "1m2/score=new chase",
]

test "interrupted or not, a cue comes home ahead of its reel, which stays closed" with scenarios {
  in_studio(() => {
    lend_reel_and_work()
    reel: List<Text> = [
      "555 reel1/",
      "755 reel1/1m1/",
      "755 reel1/1m1/mix/",
      "644 reel1/1m1/mix/left=mix",
      "644 reel1/1m1/score=new theme",
      "755 reel1/1m1/takes/",
      "555 reel1/1m2/",
      "444 reel1/1m2/score=chase",
    ]
    expect_return_ends_with("return studio red reel1/1m1", Places(reel + sounds, red: [
      "644 own=",
      "755 reel1/",
      "755 reel1/1m2/",
      "644 reel1/1m2/score=new chase",
    ]))

    finish("return studio red")
    expect files_in("studio/reel1") == reel_with_work and read_only_paths() == []
    expect io.list_names("studio") == [".takeaway", "reel1", "reel2", "sounds"]
  })
}

test "a cue that an early return left half removed isn't taken for deleted later" with scenarios {
  in_studio(() => {
    lend_reel_and_work()
    interrupt("return studio red reel1/1m1")

    // Blue's return knows nothing of the receipt that the studio has for red.
    for command in ["pass red blue", "return studio blue", "return studio red"] { finish(command) }
    expect files_in("studio/reel1") == reel_with_work and read_only_paths() == []
    expect io.list_names("studio") == [".takeaway", "reel1", "reel2", "sounds"]
    expect files_in("red") == ["own="] and files_in("blue") == ["own="]
  })
}

test "interrupted or not, a changed reference copy is placed for review once" with scenarios {
  in_studio(() => {
    succeed("lend studio red --ref sounds")
    write_file("red/sounds/harp", "detuned")
    write_file("red/sounds/metal/gong", "gong")
    io.remove("red/sounds/horn")
    review: List<Text> = [
      "755 sounds.review-red/",
      "644 sounds.review-red/harp=detuned",
      "755 sounds.review-red/metal/",
      "644 sounds.review-red/metal/gong=gong",
    ]
    after = Places(listing_of("studio") + review, red: ["644 own="])
    expect_return_ends_with("return studio red", after, review: "sounds.review-red")
  })
}

test "interrupted or not, part of a lost copy is placed beside the lent folder" with scenarios {
  in_studio(() => {
    lend_and_work()
    succeed("write-off studio red")
    write_file("studio/reel1/1m1/mix/left", "home")
    review: List<Text> = [
      "755 reel1/1m1.review-red/",
      "755 reel1/1m1.review-red/mix/",
      "644 reel1/1m1.review-red/mix/left=mix",
    ]
    rest = listing_of("red").filter(line => not line.contains("/mix/"))
    after = Places(listing_of("studio") + review, red: rest)
    expect_return_ends_with(
      "return studio red reel1/1m1/mix",
      after,
      review: "reel1/1m1.review-red",
    )
  })
}

test "interrupted or not, a cue with conflicts keeps both versions" with scenarios {
  in_studio(() => {
    lend_and_work()
    write_file("red/reel1/1m1/part", "away")
    for name in ["score", "part", "takes/a"] { write_file("studio/reel1/1m1/{name}", "home") }
    reel: List<Text> = [
      "755 reel1/",
      "755 reel1/1m1/",
      "755 reel1/1m1/mix/",
      "644 reel1/1m1/mix/left=mix",
      "644 reel1/1m1/part=home",
      "644 reel1/1m1/score=home",
      "755 reel1/1m1/takes/",
      "644 reel1/1m1/takes/a=home",
      "755 reel1/1m1.review-red/",
      "644 reel1/1m1.review-red/part=away",
      "644 reel1/1m1.review-red/score=new theme",
      "755 reel1/1m2/",
      "644 reel1/1m2/score=chase",
    ]
    expect_return_ends_with(
      "return studio red",
      Places(reel + sounds, red: ["644 own="]),
      review: "reel1/1m1.review-red",
    )
  })
}

test "interrupted or not, a file and a folder can change places" with scenarios {
  in_studio(() => {
    succeed("lend studio red reel1/1m1")
    io.remove("red/reel1/1m1/score")
    io.remove_tree("red/reel1/1m1/takes")
    write_file("red/reel1/1m1/score/horns", "horns")
    write_file("red/reel1/1m1/takes", "none kept")
    reel: List<Text> = [
      "755 reel1/",
      "755 reel1/1m1/",
      "755 reel1/1m1/score/",
      "644 reel1/1m1/score/horns=horns",
      "644 reel1/1m1/takes=none kept",
      "755 reel1/1m2/",
      "644 reel1/1m2/score=chase",
    ]
    expect_return_ends_with("return studio red", Places(reel + sounds, red: ["644 own="]))
  })
}

test "a return that fails and then recovers says where it left work for review" with scenarios {
  in_studio(() => {
    lend_and_work()
    succeed("write-off studio red")
    outcome = simulate(
      replay: "error(FileControl.rename_new_in, 1, failed(other))",
      () => run_command("return studio red"),
    )
    expect outcome.exit_code == 1 and files_in("studio/reel1/1m1.review-red") == cue_with_work
    expect outcome.stderr.starts_with(notice_of("reel1/1m1.review-red"))
  })
}

test "work whose staging folder is tidied away after a kill stays on its drive" with scenarios {
  in_studio(() => {
    lend_and_work()
    if each(false, true) { succeed("write-off studio red") }
    kill_once_committed("return studio red")
    expect io.exists("studio/reel1/.takeaway-incoming/mix/left")
    io.remove_tree("studio/reel1/.takeaway-incoming")

    outcome = run_command("return studio red")
    expect read_file("studio/reel1/1m1.review-red/mix/left") == "mix"
    expect files_in("studio/reel1/1m1.review-red") == cue_with_work and not is_out()
    expect outcome.exit_code == 0 and outcome.stderr.contains("went missing on its way home")
  })
}

test "a drive that's pulled during its return can't pass on a cue that has gone out again"
    with scenarios {
  in_studio(() => {
    lend_and_work()
    kill_once_committed("return studio red")
    for command in ["label studio green green", "lend studio blue reel1/1m1", "pass red green"] {
      succeed(command)
    }

    expect editors() == ["blue"]
  })
}

test "wherever a return stops, a second drive can't get the cue while the first offers it"
    with scenarios {
  in_studio(() => {
    lend_and_work()
    interrupt("return studio red")
    if run_command("lend studio blue reel1").exit_code == 0 {
      expect editors() == ["blue"]
    } else {
      // The loan still stands, so the drive has it back once it has met the studio.
      succeed("lend studio red reel1/1m1")
      expect editors() == ["red"] and files_in("red/reel1/1m1") == cue_with_work
    }
  })
}
