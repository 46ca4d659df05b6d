// A new folder's return meets a kill, a power cut or a failing disk at its file operations.
import io
import server/scenarios { power_loss, run_command, write_file }
import ./return_faults { Places, expect_return_ends_with, notice_of }
import ./scene {
  files_in, finish, in_studio, interrupt, kill_once_committed, listing_of, output_of, stays,
}

fn write_on_the_road(cue: Str) {
  write_file("red/{cue}/score", "sting")
  write_file("red/{cue}/takes/a", "first")
}

const new_cue: List<Text> = ["score=sting", "takes/a=first"]

test "interrupted or not, a new folder comes home whole before any of it leaves the drive"
    with scenarios {
  cue = each("reel1/1m3", "demos")
  in_studio(() => {
    write_on_the_road(cue)
    arrived: List<Text> = [
      "755 {cue}/",
      "644 {cue}/score=sting",
      "755 {cue}/takes/",
      "644 {cue}/takes/a=first",
    ]
    after = Places(listing_of("studio") + arrived, red: ["644 own="])
    expect_return_ends_with("return studio red {cue}", after)
  })
}

test "a new folder whose return didn't take effect only comes home if it's named again"
    with scenarios {
  in_studio(() => {
    write_on_the_road("demos")
    interrupt("return studio red demos")
    expect output_of("return studio red")
      == [if io.exists("red/demos") { stays("demos") } else { "red carries nothing" }]
    expect io.exists("studio/demos") != io.exists("red/demos")
    expect files_in(if io.exists("red/demos") { "red/demos" } else { "studio/demos" }) == new_cue
    expect io.list_names("studio").all(name => not name.contains("-"))
  })
}

test "a new folder outlasts a power cut, even in a parent that has only just been made"
    with scenarios {
  in_studio(() => {
    write_on_the_road("reel1/extras/1m3")
    io.make_folders("studio/reel1/extras", durable: false)
    finish("return studio red reel1/extras/1m3")
    expect files_in("studio/reel1/extras/1m3") == new_cue and files_in("red") == ["own="]
  })
}

test "a copy that's passed to where a new folder was isn't removed in its place" with scenarios {
  option = each("", "--ref")
  in_studio(() => {
    write_on_the_road("demos")
    interrupt("return studio red demos")
    power_loss()  // Otherwise a later one could bring back a folder that seems to have gone.
    if io.exists("red/demos") { return }

    // The studio may still have the receipt, since it doesn't meet red again until the end.
    for command in [
      "lend studio blue reel2 {option} demos",
      "pass blue red",
      "lend studio red reel2",
    ] {
      finish(command)
    }

    expect files_in("red/demos") == new_cue
  })
}

test "a new folder that's edited after a killed return stays, and can come under another name"
    with scenarios {
  in_studio(() => {
    write_on_the_road("demos")
    kill_once_committed("return studio red demos")
    write_file("red/demos/score", "newest")
    expect output_of("return studio red") == [
      "demos changed on red after it came home, and needs a new name and a return",
      stays("demos"),
    ]
    io.rename("red/demos", "red/later")
    finish("return studio red later")
    expect files_in("studio/demos") == new_cue
    expect files_in("studio/later") == ["score=newest", "takes/a=first"]
  })
}

test "a new folder whose staged work is tidied away after a kill stays on its drive"
    with scenarios {
  is_all_gone = each(true, false)
  in_studio(() => {
    write_on_the_road("demos")
    kill_once_committed("return studio red demos")
    staging: Path = "studio/.takeaway-incoming"
    io.remove_tree(if is_all_gone { staging } else { "{staging}/takes" })
    outcome = run_command("return studio red")
    expect outcome.exit_code == 0 and outcome.stderr.contains("still has the new folder")
    expect files_in("red/demos") == new_cue and io.exists("studio/demos") != is_all_gone
  })
}

test "a folder that's made at home after a killed return keeps its files, and so does the new one"
    with scenarios {
  in_studio(() => {
    write_on_the_road("demos")
    kill_once_committed("return studio red demos")
    write_file("studio/demos/score", "home")
    outcome = run_command("return studio red demos")
    expect (outcome.exit_code, outcome.stderr) == (0, notice_of("demos.review-red"))
    expect files_in("studio/demos") == ["score=home", "takes/a=first"]
    expect files_in("studio/demos.review-red") == ["score=sting"] and files_in("red") == ["own="]
  })
}
