import file_details
import io
import server/scenarios { main_host, read_file, run_command, write_file }
import ./scene {
  files_in, in_studio, listing_of, mode_of, output_of, path_of, read_only_paths, refusal_of, stays,
  succeed,
}

test "a new folder comes home whole from a drive with no loans, and can then be lent"
    with scenarios {
  cue = each("reel1/1m3", "demos")
  in_studio(() => {
    write_file("red/{cue}/score", "sting")
    write_file("red/{cue}/takes/a", "first")
    expect output_of("return studio red {cue}") == [
      "returned {cue} from red, as a new folder",
      "  added {cue}",
      "  added {cue}/score",
      "  added {cue}/takes",
      "  added {cue}/takes/a",
    ]
    expect read_file("studio/{cue}/score") == "sting" and read_only_paths() == []
    expect io.list_names("red") == [".takeaway", "own"]
    expect output_of("status studio") == ["nothing is out"]
    expect output_of("return studio red {cue}") == ["red has nothing left of {cue}"]
    succeed("lend studio blue {cue}")
    expect files_in("blue") == ["own=", "{cue}/score=sting", "{cue}/takes/a=first"].sorted()
  })
}

test "an empty folder comes home too, but a file or a link isn't a folder" with scenarios {
  in_studio(() => {
    io.make_folders("red/demos")
    file_details.make_symlink("demos", "red/latest")
    for name in ["own", "latest"] {
      expect refusal_of("return studio red {name}") == "{name} isn't on red"
    }

    expect output_of("return studio red demos")
      == ["returned demos from red, as a new folder", "  added demos"]
    expect io.list_names("studio/demos") == [] and not io.exists("red/demos")
  })
}

test "new folders and loans go in the order named, up to the first that fails" with scenarios {
  in_studio(() => {
    succeed("lend studio red reel1/1m1 reel1/1m2 reel2")
    for cue in ["reel1/1m3", "reel1/1m4", "demos/waltz"] { write_file("red/{cue}/score", "new") }
    outcome = run_command("return studio red reel2 reel1/1m3 reel1/1m1 demos/waltz reel1/1m2")
    expect outcome.stdout.lines().filter(line => not line.starts_with(" ")) == [
      "returned reel2 from red",
      "returned reel1/1m3 from red, as a new folder",
      "returned reel1/1m1 from red",
    ]
    expect (outcome.exit_code, outcome.stderr)
      == (1, "takeaway: demos/waltz can't come home by itself. Return demos\n")
    expect files_in("red")
      == ["demos/waltz/score=new", "own=", "reel1/1m2/score=chase", "reel1/1m4/score=new"]
  })
}

test "a new folder that isn't named stays on the drive" with scenarios {
  in_studio(() => {
    succeed("lend studio red reel1/1m1")
    for cue in ["reel1/1m3", "demos"] { write_file("red/{cue}/score", "new") }
    before = files_in("studio")
    named = each("", "reel1")
    staying: List<Text> = if named == "" { ["demos", "reel1/1m3"] } else { ["reel1/1m3"] }
    expect output_of("return studio red {named}")
      == ["returned reel1/1m1 from red"] + staying.map(path => stays(path))
    expect refusal_of("return studio red reel1").starts_with("the studio already has reel1.")
    expect files_in("studio") == before
    expect files_in("red") == ["demos/score=new", "own=", "reel1/1m3/score=new"]
  })
}

test "a new folder has the modes and group of the folder that it goes into, unless it's private"
    with scenarios {
  parent = each("", "/reel1")
  in_studio(() => {
    (home, away) = (path_of("studio{parent}"), path_of("red{parent}/new"))
    file_details.chown(home, none, 20)
    file_details.chmod(home, 0o775)
    for (name, mode) in [
      ("bounce", 0o755),
      ("deal/terms", 0o640),
      ("fees", 0o600),
      ("score", 0o444),
    ] {
      write_file("red{parent}/new/{name}", "")
      file_details.chmod(path_of("red{parent}/new/{name}"), mode)
    }

    file_details.chmod("{away}/deal", 0o700)
    succeed("return studio red .{parent}/new")
    expect listing_of("{home}/new")
      == ["775 bounce=", "700 deal/", "600 deal/terms=", "600 fees=", "664 score="]
    expect (mode_of(home), mode_of("{home}/new")) == (0o775, 0o775)
    expect file_details.metadata("{home}/new/score", follow: false)?.group == 20
  })
}

// The refusal has to change nothing, and leave nothing that a later return would act on.
fn refusal_to_take(folder: Str) -> Text {
  before = (listing_of("studio"), listing_of("red"))
  refusal = refusal_of("return studio red {folder}")
  lines = output_of("return studio red")
  staying = lines.filter_map(line => line.strip_suffix(stays("")))
  expect staying.size == lines.size and staying.count(path => branches.overlap(path, folder)) == 1
  expect (listing_of("studio"), listing_of("red")) == before
  refusal
}

test "a new folder never mixes with what the studio has at its path" with scenarios {
  in_studio(() => {
    write_file("red/reel1/1m3/score", "sting")
    (path, text) =
      each(("1m3/score", "sting"), ("1m3/score", "home"), ("1m3/part", ""), ("1m3", ""))
    write_file("studio/reel1/{path}", text)
    expect refusal_to_take("reel1/1m3").starts_with("the studio already has reel1/1m3.")
  })
}

test "a new folder never replaces a link, or goes through a link or a file" with scenarios {
  in_studio(() => {
    file_details.make_symlink(each("reel2", "nowhere", "sounds/harp"), "studio/demos")
    for cue in ["demos/waltz", "demos/old/waltz", "sounds/harp/solo", "sounds/harp/old/solo"] {
      write_file("red/{cue}/score", "new")
      expect refusal_of("return studio red {cue}").contains("can't come home by itself")
    }

    expect refusal_of("return studio red demos").starts_with("the studio already has demos.")
  })
}

test "a new folder stays on the drive if it's in use, can't be copied or doesn't fit"
    with scenarios {
  in_studio(() => {
    write_file("red/demos/take", "x".repeat(50_000))
    session = io.open_to_write("red/demos/take")
    expect refusal_to_take("demos") == "red/demos/take is open for writing. Close it first"
    session.close()

    file_details.make_pipe("red/demos/wire", 0o644)
    expect refusal_of("return studio red demos").starts_with("red/demos/wire is a pipe")
    io.remove("red/demos/wire")

    main_host().edit_disk(disk => { disk.free_bytes = 20_000 })
    expect refusal_to_take("demos").starts_with("studio/")
    expect io.list_names("studio") == [".takeaway", "reel1", "reel2", "sounds"]
  })
}

test "a new folder waits while it would lie in or hold something that's out" with scenarios {
  (lent, folder, moved) = each(
    ("reel1", "reel1/1m3", ""),
    ("reel1/1m2", "reel1/1m2", "reel1/1m2"),
    ("reel1/1m2", "reel1", "reel1"),
  )
  in_studio(() => {
    succeed("lend studio blue {lent}")
    if moved != "" {
      io.rename(path_of("studio/{moved}"), path_of("studio/{moved}-old"))
    }

    write_file("red/{folder}/score", "new")
    expect refusal_to_take(folder) == "{folder} can't come home while {lent} is out on blue"
    succeed("write-off studio blue")
    succeed("return studio red {folder}")
    expect read_file("studio/{folder}/score") == "new"
  })
}

test "a new folder doesn't go into a cue that's out under another name" with scenarios {
  in_studio(() => {
    succeed("lend studio blue reel2")
    io.rename("studio/reel2", "studio/last")
    write_file("red/last/2m2/score", "credits")
    expect refusal_to_take("last/2m2") == "last is already out under its old name, reel2"
  })
}

test "a new folder can go into a cue that came home early, and is left alone by its reel"
    with scenarios {
  in_studio(() => {
    for command in ["lend studio blue reel1", "return studio blue reel1/1m2"] { succeed(command) }
    closed = read_only_paths()
    write_file("red/reel1/1m2/mix/left", "mix")
    succeed("return studio red reel1/1m2/mix")
    expect read_only_paths() == closed
    expect output_of("return studio blue") == ["returned reel1 from blue"]
    expect files_in("studio/reel1/1m2") == ["mix/left=mix", "score=chase"]
  })
}

test "a new folder that overlaps another studio or drive is refused" with scenarios {
  records = each("red/reel2/new/old", "red/reel2/new", "red/reel2", "studio/reel2")
  in_studio(() => {
    write_file("{records}/.takeaway/studio.json", "")
    write_file("red/reel2/new/score", "new")
    expect refusal_to_take("reel2/new") == "reel2/new overlaps another studio or drive"
  })
}

test "a copy isn't taken for new when its name changes case, on a drive that ignores that"
    with scenarios {
  folder = each("Reel1", "Reel1/1m1")
  in_studio(() => {
    main_host().edit_disk(disk => { disk.ignores_case = true })
    succeed("lend studio red --ref reel1/1m1")
    io.remove_tree(if folder == "Reel1" { "studio/reel1" } else { "studio/reel1/1m1" })
    io.rename("red/reel1", "red/aside")
    io.rename("red/aside", "red/Reel1")
    expect refusal_of("return studio red {folder}")
      == "{folder} overlaps the copy of reel1/1m1, since red ignores case"
  })
}

test "a lent cue that's renamed on the drive comes home as new, and its loan goes on"
    with scenarios {
  in_studio(() => {
    succeed("lend studio red reel1/1m2")
    closed = read_only_paths()
    io.rename("red/reel1/1m2", "red/reel1/chase")
    succeed("return studio red reel1/chase")
    expect read_file("studio/reel1/chase/score") == "chase" and read_only_paths() == closed
    expect refusal_of("lend studio blue reel1/1m2").contains("is out on red")
  })
}
