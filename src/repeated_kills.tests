// Interruptions pile up, while the composer goes on recording into every copy that can be seen.
import io
import random
import server/scenarios { run_command, write_file }
import ./scene {
  count_saves, files_in, in_studio, kill_after, kill_after_saves, output_of, read_only_paths,
  succeed,
}

const drives: List<Text> = ["red", "blue", "green"]

// No command here saves more often than this, so one that's given this many is never killed.
const all_saves = 12

data Trip { takes: Int = 0 }

fn Trip.record(edit self) {
  for drive in drives {
    if not io.exists("./{drive}/reel2/2m1") { continue }
    write_file("{drive}/reel2/2m1/take{@takes}", "take {@takes}")
    @takes += 1
  }
}

// However the trip went, returning its drives brings every take to the cue or a review folder.
fn expect_no_take_is_lost(travel: fn(edit Trip)) {
  in_studio(() => {
    for command in ["label studio green green", "lend studio red reel2"] { succeed(command) }
    var trip = Trip {}
    trip.record()
    travel(edit trip)

    // A drive may have to wait until the studio has heard from those that had the cue before it.
    for _ in drives {
      for drive in drives { expect run_command("return studio {drive}").exit_code == 0 }
    }

    home = files_in("studio")
    for number in 0..trip.takes { expect home.any(line => line.ends_with("=take {number}")) }
    expect output_of("status studio") == ["nothing is out"] and read_only_paths() == []
    for drive in drives { expect files_in("./{drive}") == ["own="] }
  })
}

// A pass has nothing left to do after its last save. The return is of a copy that was passed on.
const saves_in_pass = 4
const saves_in_return = 7

test "a pass and a stale copy's return save as often as the tests of kills assume" with scenarios {
  in_studio(() => {
    succeed("lend studio blue reel2")
    expect count_saves("pass blue red") == saves_in_pass
    kill_after(:loan_given_up, "pass red blue")
    write_file("red/reel2/2m1/late", "late")
    succeed("pass red blue")
    expect count_saves("return studio red") == saves_in_return
  })
}

test "a cue goes there and back, with a kill at any save on the way" with scenarios {
  set_time_limit(240s)
  (there, home, back) = (each(1..saves_in_pass), each(1..=saves_in_return), each(1..saves_in_pass))
  expect_no_take_is_lost((edit trip) => {
    kill_after_saves(there, "pass red blue")
    trip.record()
    succeed("pass red blue")
    kill_after_saves(home, "return studio red")
    trip.record()
    kill_after_saves(back, "pass blue red")
    kill_after_saves(all_saves, "check-in studio red")
  })
}

test "no work is lost, however many commands are killed" (seed: u64) with scenarios {
  set_time_limit(120s)
  var rng = random.new(seed)
  expect_no_take_is_lost((edit trip) => {
    for _ in 0..25 {
      holders = drives.filter(drive => io.exists("./{drive}/reel2"))
      anywhere = drives[rng.below(drives.size)]
      holder = if rng.below(4) == 0 { anywhere } else { rng.choice(holders) else anywhere }
      command: Text = match rng.below(12) {
        0..=4 => "pass {holder} {anywhere}"
        5..=6 => "return studio {holder}"
        7 => "return studio {holder} reel2/2m1"
        8 => "check-in studio {anywhere}"
        9 => "write-off studio {anywhere}"
        else => "lend studio {anywhere} reel2"
      }

      kill_after_saves(
        1 + rng.below(if command.starts_with("pass") { saves_in_pass + 1 } else { all_saves }),
        command,
      )
      if rng.below(2) == 0 { trip.record() }
    }
  })
}
