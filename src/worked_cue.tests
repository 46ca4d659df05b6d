// The cue that the tests of faults send on a trip, and what they expect of it.
import io
import server/scenarios { run_command, write_file }
import ./scene { files_in, mode_of, read_only_paths, succeed }

pub const cue_as_lent: List<Text> = ["score=theme", "takes/a=take a"]
pub const cue_with_work: List<Text> = ["mix/left=mix", "score=new theme"]

const cue_paths: List<Text> = [
  "reel1/1m1", "reel1/1m1/score", "reel1/1m1/takes", "reel1/1m1/takes/a",
]

pub fn lend_and_work() {
  succeed("lend studio red reel1/1m1")
  write_file("red/reel1/1m1/score", "new theme")
  write_file("red/reel1/1m1/mix/left", "mix")
  io.remove_tree("red/reel1/1m1/takes")
}

// Also checks that the originals' modes agree with the answer.
pub fn is_out() -> Bool {
  status = run_command("status studio")
  expect status.exit_code == 0
  out = status.stdout.starts_with("reel1/1m1 is on")
  expect read_only_paths() == if out { cue_paths } else { [] }
  out
}

pub fn expect_work_is_home() {
  expect not is_out() and files_in("studio/reel1/1m1") == cue_with_work
  expect io.list_names("studio/reel1") == ["1m1", "1m2"]
  expect (mode_of("studio/reel1/1m1"), mode_of("studio/reel1/1m1/score")) == (0o755, 0o644)
  expect files_in("red") == ["own="] and files_in("blue") == ["own="]
}
