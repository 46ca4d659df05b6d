import io
import server/scenarios { read_file, write_file }
import ./scene { back_up, files_in, in_studio, output_of, read_only_paths, refusal_of, succeed }

test "a cue is passed on without the studio, and the work of both drives comes home"
    with scenarios {
  in_studio(() => {
    succeed("lend studio red reel1/1m1 reel2 --ref sounds")
    write_file("red/reel1/1m1/score", "red's theme")
    io.rename("studio", "far")
    expect output_of("pass red blue reel1/1m1")
      == ["passed reel1/1m1 from red to blue", "copied sounds to blue for reference"]
    io.rename("far", "studio")
    expect io.list_names("red") == [".takeaway", "own", "reel2", "sounds"]
    expect read_file("blue/sounds/harp") == "harp"
    io.remove("blue/reel1/1m1/takes/a")

    if each(false, true) {
      succeed("return studio red")
      expect refusal_of("lend studio red reel1") == "can't lend reel1: reel1/1m1 is out on blue"
    }

    succeed("return studio blue")
    expect files_in("studio/reel1") == ["1m1/score=red's theme", "1m2/score=chase"]
  })
}

test "a cue can be passed back" with scenarios {
  in_studio(() => {
    succeed("lend studio red reel2 --ref sounds")
    succeed("pass red blue")
    write_file("blue/reel2/2m1/score", "orchestrated")
    expect output_of("pass blue red") == ["passed reel2 from blue to red"]
    for drive in ["blue", "red"] { succeed("return studio {drive}") }
    expect read_file("studio/reel2/2m1/score") == "orchestrated" and read_only_paths() == []
  })
}

test "only a whole loan can be passed, and only to another drive of its studio" with scenarios {
  in_studio(() => {
    succeed("lend studio red reel1 --ref sounds")
    for folder in ["sounds", "reel1/1m1", "reel2"] {
      expect refusal_of("pass red blue {folder}") == "red has no whole loan within {folder}"
    }

    expect refusal_of("pass red red").ends_with("separate places")
    io.make_folders("rival")
    for command in ["init rival", "label rival green green"] { succeed(command) }
    expect refusal_of("pass red green") == "red and green belong to different studios"
  })
}

test "a pass doesn't get work from a written-off drive into the cue" with scenarios {
  in_studio(() => {
    succeed("label studio green green")
    succeed("lend studio red reel2")
    write_file("red/reel2/2m1/score", "late")
    for command in ["pass red blue", "pass blue green"] { succeed(command) }
    succeed("write-off studio {each("red", "blue", "green")}")
    succeed("return studio green")
    expect read_file("studio/reel2/2m1/score") == "finale" and read_only_paths() == []
    expect read_file("studio/reel2.review-green/2m1/score") == "late"
  })
}

test "a drive's backup doesn't count as the loan once that has moved on" with scenarios {
  in_studio(() => {
    succeed("lend studio red reel2")
    back_up("red", "backup")
    write_file("backup/reel2/2m1/score", "stale")
    for command in ["pass red blue", "return studio red", "return studio backup"] {
      succeed(command)
    }

    expect read_file("studio/reel2/2m1/score") == "finale"
    expect read_file("studio/reel2.review-red/2m1/score") == "stale"
  })
}

test "a loan that's missing from its drive isn't passed on as empty" with scenarios {
  in_studio(() => {
    succeed("lend studio red reel2")
    io.rename("red/reel2", "red/last")
    expect refusal_of("pass red blue") == "reel2 is missing from red"
    expect output_of("status blue") == ["blue carries 0 folders"]
  })
}

test "a loan can't be passed to a copy of its own drive" with scenarios {
  in_studio(() => {
    back_up("red", "backup")
    succeed("lend studio red reel2")
    expect refusal_of("pass red backup") == "both drives are labeled red"
  })
}
