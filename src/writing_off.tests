import io
import server/scenarios { read_file, write_file }
import ./scene { files_in, in_studio, mode_of, output_of, read_only_paths, refusal_of, succeed }

fn lose_red_with_work() {
  succeed("lend studio red reel1/1m1 reel2")
  write_file("red/reel1/1m1/score", "lost theme")
  expect output_of("write-off studio red")
    == ["wrote off red", "reel1/1m1 is the studio's again", "reel2 is the studio's again"]
  expect read_only_paths() == []
}

test "a lost drive's work goes beside the cue, whole, even if nobody touched the cue"
    with scenarios {
  in_studio(() => {
    lose_red_with_work()
    current = each("theme", "rewritten")
    write_file("studio/reel1/1m1/score", current)
    expect output_of("return studio red") == [
      "took reel1/1m1 off red, whose loan had ended",
      "  for review: reel1/1m1.review-red",
      "took reel2 off red, whose loan had ended",
    ]
    expect read_file("studio/reel1/1m1/score") == current
    expect files_in("studio/reel1/1m1.review-red") == ["score=lost theme", "takes/a=take a"]
    expect files_in("red") == ["own="]
  })
}

test "a lost drive turns up while the whole reel is out on another" with scenarios {
  in_studio(() => {
    lose_red_with_work()
    succeed("lend studio blue reel1")
    write_file("blue/reel1/1m1/score", "new theme")
    closed = read_only_paths()
    succeed("return studio red")
    expect read_only_paths() == closed

    succeed("return studio blue")
    expect read_file("studio/reel1/1m1/score") == "new theme"
    expect read_file("studio/reel1/1m1.review-red/score") == "lost theme"
    expect mode_of("studio/reel1") == 0o755
  })
}

test "an earlier review folder is never replaced" with scenarios {
  in_studio(() => {
    for _ in 0..2 {
      lose_red_with_work()
      succeed("return studio red")
    }

    expect io.list_names("studio/reel1") == ["1m1", "1m1.review-red", "1m1.review-red-2", "1m2"]
  })
}

test "the last copy of a cue is kept, even if it has no new work" with scenarios {
  in_studio(() => {
    succeed("lend studio red reel2/2m1")
    succeed("write-off studio red")
    io.remove_tree("studio/reel2")
    succeed("return studio red")
    expect files_in("studio/2m1.review-red") == ["score=finale"]
  })
}

test "one loan can be written off by itself" with scenarios {
  in_studio(() => {
    succeed("lend studio red reel1 reel2")
    io.remove_tree("red/reel1")
    write_file("red/reel2/2m1/score", "recorded")
    expect refusal_of("write-off studio pink") == "no drive is called pink"
    expect refusal_of("write-off studio red reel1/1m1") == "red has no whole loan within reel1/1m1"
    expect output_of("write-off studio red reel1") == ["reel1 is the studio's again"]
    succeed("return studio red")
    expect read_file("studio/reel1/1m1/score") == "theme"
    expect read_file("studio/reel2/2m1/score") == "recorded"
  })
}

test "part of a lost copy is placed beside the lent folder, and the rest follows without it"
    with scenarios {
  in_studio(() => {
    for command in ["lend studio red reel1", "write-off studio red"] { succeed(command) }
    for cue in ["1m1", "1m2"] { write_file("red/reel1/{cue}/score", "late") }
    for command in ["return studio red reel1/1m2", "return studio red"] { succeed(command) }
    expect files_in("studio/reel1") == ["1m1/score=theme", "1m1/takes/a=take a", "1m2/score=chase"]
    expect files_in("studio/reel1.review-red") == ["1m2/score=late"]
    expect files_in("studio/reel1.review-red-2") == ["1m1/score=late", "1m1/takes/a=take a"]
  })
}

test "the rest of a lost copy doesn't count as changed because a part has left it" with scenarios {
  in_studio(() => {
    for command in ["lend studio red reel1", "write-off studio red"] { succeed(command) }
    succeed("return studio red reel1/1m2")
    expect output_of("return studio red") == ["took reel1 off red, whose loan had ended"]
  })
}

test "a copy that was renamed on its drive isn't said to have been taken off it" with scenarios {
  in_studio(() => {
    (folder, option) = (each("reel2", "reel2/2m1"), each("", "--ref"))
    for command in ["lend studio red {option} {folder}", "write-off studio red"] {
      succeed(command)
    }

    io.Folder.open_to_edit("red").rename(folder, "final")
    expect output_of("return studio red") == [
      "{folder} is missing from red. If it was renamed or moved, its work is still there",
      "final isn't in any lent folder, and stays on red",
    ]
  })
}

test "a lost cue's takes go beside the cue, which is out on another drive" with scenarios {
  in_studio(() => {
    lose_red_with_work()
    write_file("red/reel1/1m1/takes/a", "lost take")
    succeed("lend studio blue reel1/1m1")
    expect output_of("return studio red reel1/1m1/takes") == [
      "took reel1/1m1/takes off red, whose loan had ended",
      "  for review: reel1/1m1.review-red",
    ]
    expect files_in("studio/reel1/1m1.review-red") == ["takes/a=lost take"]
    expect files_in("red/reel1/1m1") == ["score=lost theme"]
  })
}
