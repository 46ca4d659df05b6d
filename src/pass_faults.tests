// A pass meets a kill, a power cut or a failing disk at its file operations.
import io
import uuid
import server/scenarios { read_file, run_command, write_file }
import ./drives { Drive, Parcel }
import ./scene { editors, files_in, finish, in_studio, interrupt, kill_after, succeed }
import ./worked_cue { cue_with_work, is_out, lend_and_work }

test "an interrupted pass never leaves both drives free to edit, and loses nothing" with scenarios {
  in_studio(() => {
    lend_and_work()
    is_run_again = each(true, false)
    interrupt("pass red blue")
    expect editors().size <= 1

    if is_run_again {
      finish("pass red blue")
      expect files_in("blue/reel1/1m1") == cue_with_work and files_in("red") == ["own="]
    }

    for drive in ["blue", "red", "blue"] { finish("return studio {drive}") }
    expect not is_out() and files_in("studio/reel1/1m1") == cue_with_work
  })
}

test "work that goes on after an interrupted pass isn't lost" with scenarios {
  in_studio(() => {
    lend_and_work()
    interrupt("pass red blue")
    if not io.exists("red/reel1/1m1") { return }
    write_file("red/reel1/1m1/score", "newest")
    for drive in ["red", "blue"] { finish("return studio {drive}") }
    expect ["1m1", "1m1.review-red"].any(cue => read_file("studio/reel1/{cue}/score") == "newest")
    expect not is_out() and read_file("studio/reel1/1m1/mix/left") == "mix"
    expect files_in("red") == ["own="] and files_in("blue") == ["own="]
  })
}

// Leaves blue with a hidden copy, as a pass does that's stopped before red gives up its own.
fn start_pass_to_blue() {
  red = Drive.open("red")
  var blue = Drive.open("blue")
  parcel = red.carried()[0]
  _ = blue.stage_passed(uuid.nil, red, parcel)
  blue.announce([Parcel { ..parcel, route: ["red", "blue"], batch: uuid.nil }])
}

test "a pass that was abandoned never gives its receiver the cue to edit" with scenarios {
  in_studio(() => {
    lend_and_work()
    start_pass_to_blue()
    for command in ["label studio green green", "pass red green", "return studio red"] {
      succeed(command)
    }

    interrupt("return studio blue")
    expect editors() == ["green"]

    for drive in ["blue", "green"] { finish("return studio {drive}") }
    expect not is_out() and files_in("studio/reel1/1m1") == cue_with_work
  })
}

test "a loan comes home from a drive whose stale copy of it was being returned" with scenarios {
  in_studio(() => {
    lend_and_work()
    start_pass_to_blue()
    for command in ["label studio green green", "pass red green", "return studio red"] {
      succeed(command)
    }

    interrupt("return studio blue")
    if run_command("status blue").stdout != "blue carries 0 folders\n" { return }
    for command in ["pass green blue", "return studio blue"] { finish(command) }
    expect not is_out() and files_in("studio/reel1/1m1") == cue_with_work
  })
}

test "a cue that's being passed back isn't taken for the stale copy that was returned"
    with scenarios {
  in_studio(() => {
    succeed("lend studio red reel1/1m1")
    kill_after(:loan_given_up, "pass red blue")  // Blue's copy is still hidden.
    write_file("red/reel1/1m1/late", "late")
    succeed("pass red blue")
    kill_after(:copy_removed, "return studio red")  // The studio still has its receipt.
    expect not io.exists("red/reel1/1m1")
      and read_file("studio/reel1/1m1.review-red/late") == "late"
    expect read_file("studio/.takeaway/studio.json")?.contains(`"receipts":[]`) == false

    write_file("blue/reel1/1m1/score", "PRECIOUS")
    kill_after(:loan_given_up, "pass blue red")
    expect not io.exists("red/reel1/1m1")
    for command in ["check-in studio red", "pass blue red"] { succeed(command) }
    expect read_file("red/reel1/1m1/score") == "PRECIOUS" and editors() == ["red"]
  })
}
