// Each command meets a kill, a power cut or a failing disk at its file operations, or another run.
import io
import server/scenarios { check_concurrent, power_loss, read_file, run_command, write_file }
import ./main { in_studio }
import ./scene { files_in, mode_of, read_only_paths, succeed }

const cue_as_lent: List<Text> = ["score=theme", "takes/a=take a"]
const cue_with_work: List<Text> = ["mix/left=mix", "score=new theme"]

const cue_paths: List<Text> = [
  "reel1/1m1", "reel1/1m1/score", "reel1/1m1/takes", "reel1/1m1/takes/a",
]

fn lend_and_work() {
  succeed("lend studio red reel1/1m1")
  write_file("red/reel1/1m1/score", "new theme")
  write_file("red/reel1/1m1/mix/left", "mix")
  io.remove_tree("red/reel1/1m1/takes")
}

fn interrupt(command: Str) {
  simulate(() => { _ = run_command(command) })
}

// What a command has reported as done has to outlast a power cut.
fn finish(command: Str) {
  expect run_command(command).exit_code == 0
  power_loss()
}

// Also checks that the originals' modes agree with the answer.
fn is_out() -> Bool {
  status = run_command("status studio")
  expect status.exit_code == 0
  out = status.stdout.starts_with("reel1/1m1 is on")
  expect read_only_paths() == if out { cue_paths } else { [] }
  out
}

fn expect_work_is_home() {
  expect not is_out() and files_in("studio/reel1/1m1") == cue_with_work
  expect io.list_names("studio/reel1") == ["1m1", "1m2"]
  expect (mode_of("studio/reel1/1m1"), mode_of("studio/reel1/1m1/score")) == (0o755, 0o644)
  expect files_in("red") == ["own="] and files_in("blue") == ["own="]
}

test "an interrupted lend happens wholly or not at all" with scenarios {
  in_studio(() => {
    interrupt("lend studio red reel1/1m1 --ref sounds")
    if not is_out() { expect not io.exists("red/reel1/1m1") }

    finish("lend studio red reel1/1m1 --ref sounds")
    expect is_out() and files_in("red/reel1/1m1") == cue_as_lent
    expect files_in("red/sounds") == files_in("studio/sounds")
  })
}

test "after an interrupted return the cue is whole, even without the drive" with scenarios {
  in_studio(() => {
    lend_and_work()
    interrupt("return studio red")
    if is_out() {
      expect files_in("studio/reel1/1m1") == cue_as_lent
        and files_in("red/reel1/1m1") == cue_with_work
    } else {
      expect files_in("studio/reel1/1m1") == cue_with_work
    }

    finish("return studio red")
    expect_work_is_home()
  })
}

test "an interrupted pass never leaves both drives free to edit, and loses nothing" with scenarios {
  in_studio(() => {
    lend_and_work()
    is_run_again = each(true, false)
    interrupt("pass red blue")
    editors =
      ["red", "blue"].count(drive => run_command("status {drive}").stdout.contains("for editing"))
    expect editors <= 1

    if is_run_again {
      finish("pass red blue")
      expect files_in("blue/reel1/1m1") == cue_with_work and files_in("red") == ["own="]
    }

    for drive in ["blue", "red", "blue"] { finish("return studio {drive}") }
    expect not is_out() and files_in("studio/reel1/1m1") == cue_with_work
  })
}

test "an interrupted write-off leaves no original read-only for good" with scenarios {
  in_studio(() => {
    lend_and_work()
    interrupt("write-off studio red")
    finish("write-off studio red")
    expect not is_out()
  })
}

test "interrupted or not, late work is placed for review once, in a reel that stays closed"
    with scenarios {
  in_studio(() => {
    lend_and_work()
    for command in ["write-off studio red", "lend studio blue reel1"] { succeed(command) }
    closed = read_only_paths()
    interrupt("return studio red")
    finish("return studio red")
    expect io.list_names("studio/reel1") == ["1m1", "1m1.review-red", "1m2"]
    expect files_in("studio/reel1/1m1") == cue_as_lent
    expect files_in("studio/reel1/1m1.review-red") == cue_with_work
    expect read_only_paths() == closed
  })
}

test "work that goes on after an interrupted return isn't lost" with scenarios {
  in_studio(() => {
    lend_and_work()
    interrupt("return studio red")
    if not io.exists("red/reel1/1m1") { return }
    write_file("red/reel1/1m1/score", "newest")
    finish("return studio red")
    expect ["1m1", "1m1.review-red"].any(cue => read_file("studio/reel1/{cue}/score") == "newest")
  })
}

test "two commands at once act as if one ran after the other" with scenarios {
  set_time_limit(120s)
  (first, second) = each(
    ("lend studio red reel2", "lend studio blue reel2/2m1"),
    ("return studio red", "write-off studio red"),
    ("return studio red", "lend studio blue reel1"),
    ("pass red blue", "return studio red"),
    ("pass red blue", "pass blue red"),
  )
  in_studio(() => {
    lend_and_work()
    check_concurrent(first, second, reads: ["status studio", "status red", "status blue"])
  })
}
