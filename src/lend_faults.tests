// A lend or a write-off meets a kill, a power cut or a failing disk at its file operations.
import io
import server/scenarios { run_command }
import ./scene { editors, files_in, finish, in_studio, interrupt }
import ./worked_cue { cue_as_lent, cue_with_work, expect_work_is_home, is_out, lend_and_work }

test "an interrupted lend happens wholly or not at all" with scenarios {
  in_studio(() => {
    interrupt("lend studio red reel1/1m1 --ref sounds")
    if not is_out() { expect not io.exists("red/reel1/1m1") }

    finish("lend studio red reel1/1m1 --ref sounds")
    expect is_out() and files_in("red/reel1/1m1") == cue_as_lent
    expect files_in("red/sounds") == files_in("studio/sounds")
  })
}

test "a cue whose lend was interrupted is never on a second drive too" with scenarios {
  in_studio(() => {
    interrupt("lend studio red reel1/1m1")
    is_free = run_command("lend studio blue reel1/1m1").exit_code == 0
    expect run_command("lend studio red reel1/1m1").exit_code == if is_free { 1 } else { 0 }
    expect editors() == [if is_free { "blue" } else { "red" }]
    expect io.exists("red/reel1/1m1") != is_free and is_out()
  })
}

fn due_date_in(place: Str) -> Text? {
  (try run_command("status {place}").stdout.cut_text(", due ").1).trim()
}

test "a new due date that's interrupted reaches the drive, wherever the cue has gone"
    with scenarios {
  in_studio(() => {
    lend_and_work()
    drive = each("red", "blue")
    interrupt("lend studio red reel1/1m1 --due 2099-04-01")
    if drive == "blue" { finish("pass red blue") }
    finish("lend studio {drive} reel1/1m1")
    expect due_date_in(drive) == due_date_in("studio")

    finish("lend studio {drive} reel1/1m1 --due 2099-04-01")
    expect due_date_in(drive) == "2099-04-01" and due_date_in("studio") == "2099-04-01"
    expect is_out() and files_in("./{drive}/reel1/1m1") == cue_with_work
  })
}

test "an interrupted write-off leaves no original read-only for good" with scenarios {
  in_studio(() => {
    lend_and_work()
    interrupt("write-off studio red")
    finish("write-off studio red")
    expect not is_out()
  })
}

test "an interrupted write-off of one loan lets its work in, or places it for review"
    with scenarios {
  in_studio(() => {
    lend_and_work()
    interrupt("write-off studio red reel1/1m1")
    is_written_off = not is_out()
    finish("return studio red")
    if not is_written_off { return expect_work_is_home() }
    expect files_in("studio/reel1/1m1") == cue_as_lent
    expect files_in("studio/reel1/1m1.review-red") == cue_with_work
  })
}
