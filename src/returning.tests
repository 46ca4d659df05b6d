import file_details
import io
import server/scenarios { main_host, read_file, run_command, write_file }
import ./scene {
  files_in, in_studio, listing_of, mode_of, output_of, read_only_paths, refusal_of, succeed,
}

test "edits, additions and deletions come home, and the old modes are back" with scenarios {
  in_studio(() => {
    file_details.chmod("studio/reel1/1m1/score", 0o660)
    file_details.chmod("studio/reel1/1m1/takes", 0o550)
    succeed("lend studio red reel1/1m1")
    write_file("red/reel1/1m1/score", "THEME")
    write_file("red/reel1/1m1/takes/b", "take b")
    io.remove("red/reel1/1m1/takes/a")

    expect output_of("return studio red") == [
      "returned reel1/1m1 from red",
      "  deleted reel1/1m1/takes/a",
      "  edited reel1/1m1/score",
      "  added reel1/1m1/takes/b",
    ]
    expect files_in("studio/reel1") == ["1m1/score=THEME", "1m1/takes/b=take b", "1m2/score=chase"]
    expect mode_of("studio/reel1/1m1/score") == 0o660 and mode_of("studio/reel1/1m1") == 0o755
    expect mode_of("studio/reel1/1m1/takes") == 0o550
    expect io.list_names("red") == [".takeaway", "own"]
    expect output_of("return studio red") == ["red carries nothing"]
    succeed("lend studio blue reel1")
  })
}

test "changes to a reference copy go beside the studio's sounds" with scenarios {
  in_studio(() => {
    succeed("lend studio red --ref sounds --ref reel2")
    write_file("red/sounds/harp", "detuned")
    write_file("red/sounds/gong", "gong")
    io.remove("red/sounds/horn")
    write_file("studio/reel2/2m1/score", "new finale")

    expect output_of("return studio red") == [
      "took the reference copy of sounds off red",
      "  for review: sounds.review-red",
      "took the reference copy of reel2 off red",
    ]
    expect files_in("studio/sounds") == ["harp=harp", "horn=horn"]
    expect files_in("studio/sounds.review-red") == ["gong=gong", "harp=detuned"]
    expect files_in("studio/reel2") == ["2m1/score=new finale"]
  })
}

test "an original that was forced open and changed is kept, and so is the drive's" with scenarios {
  in_studio(() => {
    succeed("lend studio red reel1")
    for path in ["1m1/score", "1m1/takes/a", "1m2/score"] {
      write_file("studio/reel1/{path}", "home")
    }

    write_file("red/reel1/1m1/score", "away")
    io.remove("red/reel1/1m1/takes/a")

    expect output_of("return studio red") == [
      "returned reel1 from red",
      "  kept reel1/1m1/takes/a, which changed in the studio",
      "  kept reel1/1m1/score, which changed in the studio",
      "  for review: reel1.review-red",
    ]
    expect files_in("studio/reel1") == ["1m1/score=home", "1m1/takes/a=home", "1m2/score=home"]
    expect files_in("studio/reel1.review-red") == ["1m1/score=away", "1m2/score=chase"]
  })
}

test "a cue that was renamed isn't taken for deleted" with scenarios {
  in_studio(() => {
    succeed("lend studio red reel2")
    place = each("red", "studio")
    io.rename("./{place}/reel2", "./{place}/last")
    expect refusal_of("return studio red").starts_with("reel2 is missing from")
    io.rename("./{place}/last", "./{place}/reel2")
    succeed("return studio red")
    expect read_file("studio/reel2/2m1/score") == "finale"
  })
}

test "another name of an edited file becomes writable again" with scenarios {
  in_studio(() => {
    file_details.make_hard_link("studio/sounds/harp", "studio/reel2/harp")
    succeed("lend studio red reel2")
    write_file("red/reel2/harp", "trimmed")
    succeed("return studio red")
    expect read_only_paths() == [] and io.read_text("studio/sounds/harp") == "harp"
  })
}

test "one cue comes home while the others stay out with their sounds" with scenarios {
  in_studio(() => {
    succeed("lend studio red reel1/1m1 reel1/1m2 reel2 --ref sounds")
    write_file("red/reel2/2m1/score", "unfinished")
    expect output_of("return studio red reel1")
      == ["returned reel1/1m1 from red", "returned reel1/1m2 from red"]
    expect read_only_paths() == ["reel2", "reel2/2m1", "reel2/2m1/score"]
    expect read_file("studio/reel2/2m1/score") == "finale"
    expect io.list_names("red") == [".takeaway", "own", "reel2", "sounds"]
    expect output_of("return studio red reel1") == ["red has nothing left of reel1"]
    expect refusal_of("return studio red reel2 reel3") == "reel3 isn't on red"
    expect refusal_of("return studio blue reel2") == "reel2 isn't on blue"
  })
}

test "a cue that comes home ahead of its reel belongs to the studio again" with scenarios {
  in_studio(() => {
    succeed("lend studio red reel1")
    write_file("red/reel1/1m1/score", "recorded")
    succeed("return studio red reel1/1m1/takes")
    succeed("return studio red reel1/1m1")
    expect read_only_paths() == ["reel1", "reel1/1m2", "reel1/1m2/score"]
    expect files_in("red") == ["own=", "reel1/1m2/score=chase"]
    for drive in ["red", "blue"] {
      expect refusal_of("lend studio {drive} reel1/1m1").contains("reel1 is out on red")
    }

    write_file("red/reel1/1m1/idea", "afterthought")
    expect output_of("return studio red")
      == ["returned reel1 from red", "  for review: reel1.review-red"]
    expect files_in("studio/reel1/1m1") == ["score=recorded", "takes/a=take a"]
    expect files_in("studio/reel1.review-red") == ["1m1/idea=afterthought"]
    expect read_only_paths() == []
  })
}

test "a cue that was written on the road can come home first" with scenarios {
  in_studio(() => {
    succeed("lend studio red reel2")
    write_file("red/reel2/2m2/score", "credits")
    succeed("return studio red reel2/2m2")
    expect read_only_paths() == ["reel2", "reel2/2m1", "reel2/2m1/score"]
    succeed("return studio red")
    expect files_in("studio/reel2") == ["2m1/score=finale", "2m2/score=credits"]
  })
}

test "a reference copy that was deleted or replaced doesn't hold up the return" with scenarios {
  in_studio(() => {
    succeed("lend studio red --ref sounds")
    io.remove_tree("red/sounds")
    replacement = each("nothing", "file", "link")
    if replacement == "file" { write_file("red/sounds", "see the laptop") }
    if replacement == "link" { file_details.make_symlink("own", "red/sounds") }
    succeed("return studio red")
    expect files_in("studio/sounds") == ["harp=harp", "horn=horn"]
    expect io.exists("studio/sounds.review-red") == (replacement != "nothing")
    expect io.list_names("red") == [".takeaway", "own"]
  })
}

test "new work outside the lent folders stays on the drive, and is pointed out" with scenarios {
  in_studio(() => {
    succeed("lend studio red reel1/1m1 reel1/1m2")
    write_file("red/reel1/1m3/score", "sketch")
    expect output_of("return studio red reel1/1m1")
      == ["returned reel1/1m1 from red", "reel1/1m3 isn't in any lent folder, and stays on red"]
    expect read_file("red/reel1/1m3/score") == "sketch"
  })
}

test "a copy that was made read-only on the drive is still taken off it" with scenarios {
  in_studio(() => {
    (lent, named) = each(("reel1", "reel1/1m1"), ("reel1/1m1/takes", "reel1/1m1/takes"))
    succeed("lend studio red {lent}")
    write_file("red/reel1/1m1/takes/a", "final")
    file_details.chmod("red/reel1/1m1/takes", 0o555)
    file_details.chmod("red/reel1/1m1", 0o555)
    file_details.chmod("red/reel1", 0o555)

    succeed("return studio red {named}")
    expect read_file("studio/reel1/1m1/takes/a") == "final"
    expect not io.exists("red/reel1/1m1/takes") and mode_of("red/reel1") == 0o555
    succeed("return studio red")
    expect files_in("red") == ["own="]
  })
}

test "a folder of the staging folder's name is never taken for the program's own" with scenarios {
  in_studio(() => {
    succeed("lend studio red reel2")
    write_file("studio/.takeaway-incoming/notes", "mine")
    expect refusal_of("return studio red") == "studio/.takeaway-incoming is in the way"
    succeed("status studio")
    expect files_in("studio/.takeaway-incoming") == ["notes=mine"]
    expect files_in("red") == ["own=", "reel2/2m1/score=finale"]
  })
}

test "work that doesn't fit in the studio stays on the drive, and on loan" with scenarios {
  in_studio(() => {
    succeed("lend studio red reel2")
    write_file("red/reel2/2m1/take", "x".repeat(50_000))
    before = (listing_of("studio"), listing_of("red"))
    main_host().edit_disk(disk => { disk.free_bytes = 20_000 })
    expect run_command("return studio red").exit_code == 1
    expect (listing_of("studio"), listing_of("red")) == before
    expect output_of("status studio") == ["reel2 is on red"]
  })
}

test "a name that only changed its case comes home to a studio that ignores case" with scenarios {
  in_studio(() => {
    main_host().edit_disk(disk => { disk.ignores_case = true })
    succeed("lend studio red reel1/1m1")
    for (name, new_name) in [("score", "Score"), ("takes", "Takes")] {
      io.rename("red/reel1/1m1/{name}", "red/aside")
      io.rename("red/aside", "red/reel1/1m1/{new_name}")
    }

    succeed("return studio red")
    expect files_in("studio/reel1") == ["1m1/Score=theme", "1m1/Takes/a=take a", "1m2/score=chase"]
    expect read_only_paths() == []
  })
}

test "a new folder that can't come home alone is refused without advice to write it off"
    with scenarios {
  in_studio(() => {
    succeed("lend studio red reel1")
    io.remove("red/reel1/1m2/score")
    (folder, parent) = each(("reel1/1m3/mix", "reel1/1m3"), ("reel1/1m2/score", "reel1/1m2"))
    write_file("red/{folder}/horns", "horns")
    expect refusal_of("return studio red {folder}")
      == "{folder} can't come home by itself. Return {parent}"
    succeed("return studio red {parent}")
    expect read_file("studio/{folder}/horns") == "horns"
  })
}

test "a private file stays private when it's renamed or placed for review" with scenarios {
  is_written_off = each(true, false)
  in_studio(() => {
    file_details.chmod("studio/reel1/1m1/score", 0o600)
    file_details.chmod("studio/reel1/1m1/takes", 0o700)
    succeed("lend studio red reel1/1m1")
    io.rename("red/reel1/1m1/score", "red/reel1/1m1/fees")
    io.rename("red/reel1/1m1/takes", "red/reel1/1m1/drafts")
    if is_written_off { succeed("write-off studio red") }
    succeed("return studio red")
    cue: Path = if is_written_off { "studio/reel1/1m1.review-red" } else { "studio/reel1/1m1" }
    expect (mode_of("{cue}/fees"), mode_of("{cue}/drafts")) == (0o600, 0o700)
  })
}
