import file_details
import io
import server/scenarios { main_host, read_file, write_file }
import ./scene {
  files_in, in_studio, listing_of, mode_of, output_of, read_only_paths, refusal_of, succeed,
}

test "work comes home, and the loan and the drive's copy stay as they are" with scenarios {
  in_studio(() => {
    succeed("lend studio red reel1/1m1 --due 2099-04-01")
    write_file("red/reel1/1m1/score", "THEME")
    write_file("red/reel1/1m1/mix/left", "mix")
    write_file("red/reel1/1m3/score", "sketch")
    io.remove_tree("red/reel1/1m1/takes")
    on_drive = (listing_of("red"), output_of("status red"))

    expect output_of("check-in studio red") == [
      "checked in reel1/1m1 from red, due 2099-04-01",
      "  deleted reel1/1m1/takes/a",
      "  deleted reel1/1m1/takes",
      "  added reel1/1m1/mix",
      "  added reel1/1m1/mix/left",
      "  edited reel1/1m1/score",
      "reel1/1m3 isn't in any lent folder, and stays on red",
    ]
    expect listing_of("studio/reel1") == [
      "555 1m1/",
      "555 1m1/mix/",
      "444 1m1/mix/left=mix",
      "444 1m1/score=THEME",
      "755 1m2/",
      "644 1m2/score=chase",
    ]
    expect (listing_of("red"), output_of("status red")) == on_drive
    expect refusal_of("lend studio blue reel1/1m1/mix").contains("is out on red")
  })
}

test "after a check-in, only what has changed since comes home, on whichever drive" with scenarios {
  (drive, (command, done)) =
    (each("red", "blue"), each(("check-in", "checked in"), ("return", "returned")))
  in_studio(() => {
    succeed("lend studio red reel2")
    for name in ["score", "part", "idea"] { write_file("red/reel2/2m1/{name}", "away") }
    succeed("check-in studio red")
    expect output_of("check-in studio red") == ["checked in reel2 from red"]

    write_file("red/reel2/2m1/score", "finale")
    io.remove("red/reel2/2m1/idea")
    if drive == "blue" { succeed("pass red blue") }
    expect output_of("{command} studio {drive}")
      == ["{done} reel2 from {drive}", "  deleted reel2/2m1/idea", "  edited reel2/2m1/score"]
    expect files_in("studio/reel2") == ["2m1/part=away", "2m1/score=finale"]
  })
}

test "what was checked in gets a return's modes when its loan ends" with scenarios {
  in_studio(() => {
    file_details.chmod("studio/reel2/2m1", 0o775)
    succeed("lend studio red reel2/2m1")
    write_file("red/reel2/2m1/mix/left", "away")
    for (name, mode) in [("bounce", 0o755), ("fees", 0o600), ("score", 0o600)] {
      write_file("red/reel2/2m1/{name}", "away")
      file_details.chmod("red/reel2/2m1/{name}", mode)
    }

    succeed("check-in studio red")
    expect (mode_of("studio/reel2/2m1/fees"), mode_of("studio/reel2/2m1/score")) == (0o400, 0o444)
    write_file("red/reel2/2m1/mix/left", "later")
    for name in ["bounce", "fees"] { file_details.chmod("red/reel2/2m1/{name}", 0o644) }
    succeed("check-in studio red")

    succeed(each("return studio red", "write-off studio red"))
    expect listing_of("studio/reel2") == [
      "775 2m1/",
      "775 2m1/bounce=away",
      "600 2m1/fees=away",
      "775 2m1/mix/",
      "664 2m1/mix/left=later",
      "644 2m1/score=away",
    ]
  })
}

test "a folder that was checked in can't go out again under a new name" with scenarios {
  in_studio(() => {
    succeed("lend studio red reel2")
    write_file("red/reel2/2m2/score", "credits")
    succeed("check-in studio red reel2/2m2")
    file_details.chmod("studio/reel2", 0o755)
    file_details.chmod("studio/reel2/2m2", 0o755)
    io.rename("studio/reel2/2m2", "studio/credits")
    expect refusal_of("lend studio blue credits")
      == "credits is already out under its old name, reel2/2m2"
  })
}

type Obstacle = drive_renamed | studio_renamed | session | pipe | staging | no_parent | no_folder

test "a check-in or its dry run is refused where a return would be" with scenarios {
  obstacle = each(Obstacle.all)
  in_studio(() => {
    succeed("lend studio red reel2")
    write_file("red/reel2/2m2/mix/left", "mix")
    _session =
      io.open_to_write(if obstacle is :session { "red/reel2/2m1/score" } else { "red/own" })
    var named = ""
    match obstacle {
      :drive_renamed => io.rename("red/reel2", "red/last")
      :studio_renamed => io.rename("studio/reel2", "studio/last")
      :session => {}
      :pipe => file_details.make_pipe("red/reel2/live", 0o644)
      :staging => write_file("studio/.takeaway-incoming/notes", "mine")
      :no_parent => named = "reel2/2m2/mix"
      :no_folder => named = "reel2 reel3"
    }

    before = listing_of("studio")
    refusal = refusal_of("check-in studio red {named} {each("", "--dry-run")}")
    expect listing_of("studio") == before and refusal == refusal_of("return studio red {named}")
  })
}

test "a conflict is listed and placed once, and the return places whatever differs" with scenarios {
  in_studio(() => {
    succeed("lend studio red reel1")
    write_file("studio/reel1/1m2/score", "home")
    expect output_of("check-in studio red") == ["checked in reel1 from red"]

    for path in ["score", "takes/a"] { write_file("studio/reel1/1m1/{path}", "home") }
    write_file("red/reel1/1m1/score", "away")
    io.remove("red/reel1/1m1/takes/a")
    expect output_of("check-in studio red") == [
      "checked in reel1 from red",
      "  kept reel1/1m1/takes/a, which changed in the studio",
      "  kept reel1/1m1/score, which changed in the studio",
      "  for review: reel1.review-red",
    ]
    expect listing_of("studio/reel1.review-red") == ["755 1m1/", "644 1m1/score=away"]
    expect output_of("check-in studio red") == ["checked in reel1 from red"]

    write_file("red/reel1/1m1/score", each("further", "theme"))
    expect output_of("check-in studio red")[1..]
      == ["  kept reel1/1m1/score, which changed in the studio", "  for review: reel1.review-red-2"]
    score = read_file("red/reel1/1m1/score") else panic("it was just written")
    expect output_of("return studio red")
      == ["returned reel1 from red", "  for review: reel1.review-red-3"]
    expect files_in("studio/reel1") == ["1m1/score=home", "1m1/takes/a=home", "1m2/score=home"]
    expect files_in("studio/reel1.review-red-3") == ["1m1/score={score}", "1m2/score=chase"]
  })
}

test "copies that aren't on loan are passed over, and can't be named" with scenarios {
  in_studio(() => {
    succeed("lend studio red reel1/1m1 reel1/1m2 --ref sounds --ref reel2/2m1")
    succeed("write-off studio red reel1/1m1")
    for path in ["reel1/1m1/score", "reel1/1m2/score", "sounds/harp"] {
      write_file("red/{path}", "away")
    }

    before = (listing_of("studio"), listing_of("red"))
    for (named, refusal) in [
      ("sounds", "the reference copy of sounds can't be checked in"),
      ("sounds/harp", "the reference copy of sounds can't be checked in"),
      ("reel1/1m1", "reel1/1m1 is no longer on loan. Return it for review"),
      ("reel1/1m1/takes", "reel1/1m1/takes is no longer on loan. Return it for review"),
    ] {
      expect refusal_of("check-in studio red reel1/1m2 {named}") == refusal
    }

    expect (listing_of("studio"), listing_of("red")) == before
    expect output_of("check-in studio red {each("", "reel1 reel2")}") == [
      "reel1/1m1 is no longer on loan. Return it for review",
      "checked in reel1/1m2 from red",
      "  edited reel1/1m2/score",
    ]
    expect files_in("studio/reel1") == ["1m1/score=theme", "1m1/takes/a=take a", "1m2/score=away"]
    expect read_file("studio/sounds/harp") == "harp" and listing_of("red") == before.1
  })
}

test "a drive with no loans has nothing to check in" with scenarios {
  in_studio(() => {
    expect output_of("check-in studio red") == ["red has nothing to check in"]
    for command in ["lend studio red reel2 --ref sounds", "write-off studio red"] {
      succeed(command)
    }

    expect output_of("check-in studio red")
      == ["reel2 is no longer on loan. Return it for review", "red has nothing to check in"]
  })
}

test "a cue that came home early is left alone, even if it's made again on the drive"
    with scenarios {
  in_studio(() => {
    for command in ["lend studio red reel1", "return studio red reel1/1m1"] { succeed(command) }
    expect output_of("check-in studio red") == ["checked in reel1 from red"]
    expect output_of("check-in studio red reel1/1m1") == ["red has nothing left of reel1/1m1"]

    write_file("red/reel1/1m1/score", "afterthought")
    before = listing_of("studio")
    notice = "reel1/1m1 is no longer on loan. Return it for review"
    expect refusal_of("check-in studio red reel1/1m1") == notice
    expect output_of("check-in studio red") == ["checked in reel1 from red", notice]
    expect listing_of("studio") == before
  })
}

test "once a conflict is settled either way, the drive's next change comes home" with scenarios {
  (command, is_undone) = (each("check-in", "return"), each(true, false))
  in_studio(() => {
    succeed("lend studio red reel2/2m1")
    for name in ["part", "score"] {
      write_file("studio/reel2/2m1/{name}", "home")
      write_file("red/reel2/2m1/{name}", "away")
    }

    succeed("check-in studio red")
    if is_undone {
      scenarios.remove_file("studio/reel2/2m1/part")
      write_file("studio/reel2/2m1/score", "finale")
    } else {
      for name in ["part", "score"] { write_file("studio/reel2/2m1/{name}", "away") }
    }

    expect output_of("check-in studio red").size == 1
    for name in ["part", "score"] { write_file("red/reel2/2m1/{name}", "further") }
    expect output_of("{command} studio red")[1..] == [
      "  {if is_undone { "added" } else { "edited" }} reel2/2m1/part",
      "  edited reel2/2m1/score",
    ]
    expect files_in("studio/reel2/2m1") == ["part=further", "score=further"]
  })
}

test "an original that was only open for writing is tried again" with scenarios {
  in_studio(() => {
    succeed("lend studio red reel1/1m1")
    io.remove_tree("red/reel1/1m1/takes")
    file_details.chmod("studio/reel1/1m1/takes/a", 0o644)
    session = io.open_to_write("studio/reel1/1m1/takes/a")
    expect output_of("check-in studio red").count(line => line.starts_with("  kept")) == 2

    session.close()
    expect output_of("{each("check-in", "return")} studio red")[1..]
      == ["  deleted reel1/1m1/takes/a", "  deleted reel1/1m1/takes"]
  })
}

test "a file's other name is writable again once no name of it is out" with scenarios {
  (change, is_other_out) = (each("edit", "delete", "conflict"), each(false, true))
  in_studio(() => {
    file_details.make_hard_link("studio/sounds/harp", "studio/reel2/harp")
    succeed("lend studio red reel2")
    if is_other_out { succeed("lend studio blue sounds") }
    if change == "delete" {
      io.remove("red/reel2/harp")
    } else {
      write_file("red/reel2/harp", "away")
    }

    if change == "conflict" {
      file_details.chmod("studio/reel2/harp", 0o644)
      io.open_to_write("studio/reel2/harp").write_at(0, "home")
    }

    succeed("check-in studio red")
    is_out = is_other_out or change == "conflict"
    expect mode_of("studio/sounds/harp") == if is_out { 0o444 } else { 0o644 }
    if change != "delete" { expect mode_of("studio/reel2/harp") == 0o444 }
    for drive in ["red", "blue"] { succeed("return studio {drive}") }
    expect read_only_paths() == []
  })
}

test "a cue that was moved in the studio stays out, whatever is checked in at its old path"
    with scenarios {
  in_studio(() => {
    succeed("lend studio red reel2")
    file_details.chmod("studio/reel2", 0o755)
    file_details.chmod("studio/reel2/2m1", 0o755)
    io.rename("studio/reel2/2m1", "studio/finale")
    io.remove_tree("red/reel2/2m1")
    for _ in 0..2 {
      succeed("check-in studio red")
      expect refusal_of("lend studio blue finale").contains("already out under its old name")
      write_file("red/reel2/2m1/score", "afresh")
    }

    for command in ["return studio red", "lend studio blue finale"] { succeed(command) }
  })
}

test "a lost copy is unchanged only if it's as it was last checked in" with scenarios {
  (score, drive) = (each("recorded", "theme", "later"), each("red", "blue"))
  in_studio(() => {
    succeed("lend studio red reel1/1m1")
    write_file("red/reel1/1m1/score", "recorded")
    for command in ["check-in studio red", "write-off studio red"] { succeed(command) }
    write_file("red/reel1/1m1/score", score)
    if drive == "blue" { succeed("pass red blue") }

    succeed("return studio {drive}")
    expect read_file("studio/reel1/1m1/score") == "recorded"
    expect io.exists("studio/reel1/1m1.review-{drive}") == (score != "recorded")
    if score != "recorded" {
      expect files_in("studio/reel1/1m1.review-{drive}") == ["score={score}", "takes/a=take a"]
    }
  })
}

test "a checked-in copy that's lost doesn't count as changed because a part was returned"
    with scenarios {
  (first, second) = ("return studio red reel1/1m1/mix", "write-off studio red")
  in_studio(() => {
    succeed("lend studio red reel1/1m1")
    write_file("red/reel1/1m1/mix/left", "mix")
    succeed("check-in studio red")
    for command in each([first, second], [second, first]) { succeed(command) }
    expect output_of("return studio red") == ["took reel1/1m1 off red, whose loan had ended"]
    expect files_in("studio/reel1").size == 4 and read_only_paths() == []
  })
}

test "a return leaves no record of check-ins behind" with scenarios {
  in_studio(() => {
    at_first = read_file("studio/.takeaway/studio.json")
    succeed("lend studio red reel1")
    write_file("red/reel1/1m1/mix/left", "mix")
    io.remove_tree("red/reel1/1m2")
    for command in ["check-in studio red", "return studio red"] { succeed(command) }
    expect read_file("studio/.takeaway/studio.json") == at_first
  })
}

test "what the studio kept gets its own mode back, even if the drive comes to match it"
    with scenarios {
  in_studio(() => {
    succeed("lend studio red reel2")
    write_file("studio/reel2/mix", "same")
    write_file("red/reel2/mix/left", "away")
    succeed("check-in studio red")
    expect mode_of("studio/reel2/mix") == 0o444

    io.remove_tree("red/reel2/mix")
    write_file("red/reel2/mix", "same")
    for command in ["check-in studio red", "return studio red"] { succeed(command) }
    expect mode_of("studio/reel2/mix") == 0o644
  })
}

test "a name that only changed its case is checked in to a studio that ignores case"
    with scenarios {
  in_studio(() => {
    main_host().edit_disk(disk => { disk.ignores_case = true })
    succeed("lend studio red reel1/1m1")
    for (name, new_name) in [("score", "Score"), ("takes", "Takes")] {
      io.rename("red/reel1/1m1/{name}", "red/aside")
      io.rename("red/aside", "red/reel1/1m1/{new_name}")
    }

    succeed("check-in studio red")
    expect listing_of("studio/reel1/1m1") == ["444 Score=theme", "555 Takes/", "444 Takes/a=take a"]
    expect output_of("return studio red") == ["returned reel1/1m1 from red"]
    expect read_only_paths() == []
  })
}

test "naming a new folder is refused before any work comes home" with scenarios {
  (folder, option) = (each("reel1/1m3", "demos"), each("", "--dry-run"))
  in_studio(() => {
    succeed("lend studio red reel1/1m1")
    for cue in ["reel1/1m1", folder] { write_file("red/{cue}/score", "away") }
    before = (listing_of("studio"), listing_of("red"))
    expect refusal_of("check-in studio red reel1/1m1 {folder} {option}")
      == "{folder} isn't in any lent folder. Return it by name"
    expect (listing_of("studio"), listing_of("red")) == before
  })
}
