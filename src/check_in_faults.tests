// A check-in meets a kill, a power cut or a failing disk at its file operations.
import file_details
import io
import server/scenarios { power_loss, run_command, write_file }
import ./scene {
  editors, files_in, finish, in_studio, interrupt, kill_once_committed, listing_of, output_of,
  read_only_paths, succeed,
}
import ./worked_cue { cue_as_lent, cue_with_work, expect_work_is_home, is_out, lend_and_work }

// Any command will do to tidy up after the check-in.
fn interrupt_check_in() {
  exit_code = simulate(() => run_command("check-in studio red").exit_code)
  if each(false, true) { power_loss() }
  status = run_command("status studio")
  expect status.exit_code == 0 and status.stdout.starts_with("reel1/1m1 is on red\n")
  expect read_only_paths().size == listing_of("studio/reel1/1m1").size + 1
  if exit_code == 0 { expect status.stdout.contains("last checked in") }
}

test "an interrupted check-in happens wholly or not at all, and the cue is read-only again"
    with scenarios {
  in_studio(() => {
    lend_and_work()
    on_drive = listing_of("red")
    interrupt_check_in()
    is_done = run_command("status studio").stdout.contains("last checked in")
    expect files_in("studio/reel1/1m1") == if is_done { cue_with_work } else { cue_as_lent }
    expect listing_of("red") == on_drive and editors() == ["red"]

    expect (output_of("check-in studio red").size == 1) == is_done
    finish("write-off studio red")
    expect listing_of("studio/reel1/1m1") == ["755 mix/", "644 mix/left=mix", "644 score=new theme"]
    finish("return studio red")
    expect_work_is_home()
  })
}

test "a copy can be edited and passed on after an interrupted check-in" with scenarios {
  in_studio(() => {
    lend_and_work()
    interrupt("check-in studio red {each("", "reel1/1m1/mix")}")
    write_file("red/reel1/1m1/score", "theme")
    write_file("red/reel1/1m1/takes/a", "take a")
    io.remove_tree("red/reel1/1m1/mix")
    for command in ["pass red blue", "return studio blue"] { finish(command) }
    expect not is_out() and files_in("studio/reel1/1m1") == cue_as_lent
    expect io.list_names("studio/reel1") == ["1m1", "1m2"]
    expect io.list_names("studio/reel1/1m1") == ["score", "takes"]
  })
}

test "interrupted or not, a check-in places a conflict for review once" with scenarios {
  in_studio(() => {
    lend_and_work()
    write_file("studio/reel1/1m1/score", "home")
    file_details.chmod("studio/reel1/1m1/score", 0o444)
    interrupt_check_in()
    finish("check-in studio red")
    expect listing_of("studio/reel1") == [
      "555 1m1/",
      "755 1m1.review-red/",
      "644 1m1.review-red/score=new theme",
      "555 1m1/mix/",
      "444 1m1/mix/left=mix",
      "444 1m1/score=home",
      "755 1m2/",
      "644 1m2/score=chase",
    ]
  })
}

test "interrupted or not, a check-in lets a file and a folder change places" with scenarios {
  in_studio(() => {
    file_details.make_hard_link("studio/reel1/1m1/score", "studio/sounds/theme")
    succeed("lend studio red reel1/1m1")
    io.remove("red/reel1/1m1/score")
    io.remove_tree("red/reel1/1m1/takes")
    write_file("red/reel1/1m1/score/horns", "horns")
    write_file("red/reel1/1m1/takes", "none kept")
    interrupt("check-in studio red")
    finish("check-in studio red")
    expect read_only_paths()
      == ["reel1/1m1", "reel1/1m1/score", "reel1/1m1/score/horns", "reel1/1m1/takes"]
    expect output_of("return studio red") == ["returned reel1/1m1 from red"]
    expect listing_of("studio/reel1/1m1")
      == ["755 score/", "644 score/horns=horns", "644 takes=none kept"]
  })
}

test "a killed check-in's work comes next time, if it's tidied away or its cue is renamed"
    with scenarios {
  is_renamed = each(false, true)
  in_studio(() => {
    lend_and_work()
    kill_once_committed("check-in studio red")
    if is_renamed {
      io.rename("studio/reel1/1m1", "studio/reel1/opening")
    } else {
      io.remove_tree("studio/reel1/.takeaway-incoming")
    }

    outcome = run_command("status studio")
    expect outcome.stdout == "reel1/1m1 is on red\n"
    expect outcome.stderr.contains(
      if is_renamed { "interrupted check-in" } else { "Check it in again" }
    )
    if is_renamed {
      io.rename("studio/reel1/opening", "studio/reel1/1m1")
      io.remove_tree("studio/reel1/1m1.review-red")
    }

    for command in ["check-in studio red", "return studio red"] { finish(command) }
    expect_work_is_home()
  })
}
