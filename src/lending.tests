import file_details
import server/scenarios { main_host, run_command, write_file }
import ./scene {
  files_in, in_studio, listing_of, mode_of, output_of, read_only_paths, refusal_of, succeed,
}

test "a cue is copied with its sounds, and only its originals become read-only" with scenarios {
  in_studio(() => {
    expect output_of("lend studio red reel1/1m1/ --ref sounds")
      == ["lent reel1/1m1 to red", "copied sounds to red for reference"]
    expect files_in("red") == [
      "own=",
      "reel1/1m1/score=theme",
      "reel1/1m1/takes/a=take a",
      "sounds/harp=harp",
      "sounds/horn=horn",
    ]
    expect read_only_paths()
      == ["reel1/1m1", "reel1/1m1/score", "reel1/1m1/takes", "reel1/1m1/takes/a"]
    expect (mode_of("red/reel1/1m1/score"), mode_of("red/sounds/harp")) == (0o644, 0o444)
  })
}

test "a folder that's out can't be lent by any route, but can be a reference" with scenarios {
  in_studio(() => {
    succeed("lend studio red reel1/1m1")
    for folder in ["reel1", "reel1/1m1", "reel1/1m1/takes"] {
      expect refusal_of("lend studio blue reel2 {folder}")
        == "can't lend {folder}: reel1/1m1 is out on red"
    }

    file_details.make_symlink("reel1", "studio/alias")
    expect refusal_of("lend studio blue alias/1m1") == "alias/1m1 isn't a folder in the studio"
    expect refusal_of("lend studio blue reel2/../reel1").contains("isn't a folder's path")
    expect files_in("blue") == ["own="]
    succeed("lend studio blue reel1/1m2 --ref reel1/1m1")
  })
}

test "a disk that ignores case doesn't give a folder a second name" with scenarios {
  in_studio(() => {
    main_host().edit_disk(disk => { disk.ignores_case = true })
    succeed("lend studio red reel1")
    expect refusal_of("lend studio blue Reel1") == "Reel1 isn't a folder in the studio"
  })
}

test "a studio that's made above another can't lend its folders" with scenarios {
  in_studio(() => {
    write_file("outer/inner/cue/score", "")
    for command in ["init outer/inner", "init outer", "label outer green green"] {
      succeed(command)
    }

    expect refusal_of("lend outer green {each("inner", "inner/cue")}").contains("another studio")
    expect refusal_of("lend outer red inner") == "red isn't one of this studio's drives"
  })
}

test "nothing on the drive is overwritten" with scenarios {
  in_studio(() => {
    write_file("red/reel1", "mine")
    expect refusal_of("lend studio red {each("reel1", "reel1/1m1")}") == "red/reel1 is in the way"
    succeed("lend studio red --ref sounds")
    expect output_of("lend studio red --ref sounds")
      == ["red keeps the copy of sounds that it already has"]
    expect refusal_of("lend studio red sounds") == "red already carries sounds. Return that first"
    expect refusal_of("label studio red ruby") == "red is in use as red. Return it first"
  })
}

test "a mount point with no drive gets no copies" with scenarios {
  in_studio(() => {
    expect refusal_of("lend studio green reel1").contains("Is it mounted?")
  })
}

test "a drive that fills up leaves everything as it was" with scenarios {
  in_studio(() => {
    write_file("studio/sounds/organ", "x".repeat(50_000))
    main_host().edit_disk(disk => { disk.free_bytes = 20_000 })
    expect run_command("lend studio red reel1 --ref sounds").exit_code == 1
    expect read_only_paths() == [] and files_in("red") == ["own="]
    expect io.list_names("red/.takeaway/incoming") == []
    succeed("lend studio blue reel1")
  })
}

test "a folder with another disk mounted in it isn't lent" with scenarios {
  in_studio(() => {
    main_host().edit_disk(disk => disk.mount("studio/reel1/1m2"))
    expect refusal_of("lend studio red {each("reel1", "reel1/1m2")}")
      == "another disk is mounted at reel1/1m2. Lend the folders inside it instead"
    expect read_only_paths() == [] and files_in("red") == ["own="]
  })
}

test "one command can't name a folder twice, even through its parent" with scenarios {
  in_studio(() => {
    command =
      each("lend studio red reel1", "lend studio red --ref reel1", "return studio red reel1")
    expect refusal_of("{command} {each("reel1/", "reel1/1m1")}")
      .ends_with("overlap. Name only one of them")
    expect read_only_paths() == [] and files_in("red") == ["own="]
  })
}

test "a cue that root lends can still be edited by its owner" with scenarios {
  in_studio(() => {
    file_details.chown("studio/reel2/2m1/score", 500, 20)
    succeed("lend studio red reel2")
    expect file_details.metadata("red/reel2/2m1/score", follow: false)?.user == 500
  })
}

fn access_to(path: Path) -> (Int, Int, Int) {
  details = file_details.metadata(path, follow: false) else panic("there's no such file")
  (details.user, details.group, details.mode)
}

test "whoever may use a file at home may use it on every drive that it reaches" with scenarios {
  mode = each(0o700, 0o750, 0o770, 0o775, 0o777)
  in_studio(() => {
    for entry in io.walk("studio", below => below != ".takeaway") {
      if entry.name == ".takeaway" { continue }
      file_details.chmod(entry.path, if entry.stat.kind is :folder { mode } else { mode & 0o666 })
      file_details.chown(entry.path, 500, 20)
    }

    for (command, drive) in [
      ("lend studio red reel2 --ref sounds", "red"),
      ("pass red blue", "blue"),
    ] {
      succeed(command)
      expect access_to("./{drive}/reel2/2m1") == (500, 20, mode)
      expect access_to("./{drive}/reel2/2m1/score") == (500, 20, mode & 0o666)
      expect access_to("./{drive}/sounds/harp") == (500, 20, mode & 0o444)
    }
  })
}

test "a folder keeps every bit of its mode on each drive, but no program runs as its owner there" (
  bits: modes.Mode,
) with scenarios {
  mode = bits | 0o700
  in_studio(() => {
    for path in ["reel2", "reel2/2m1/score", "sounds"] {
      file_details.set_metadata(io.Folder.open_to_edit("studio"), path, mode)
    }

    for (command, drive) in [
      ("lend studio red reel2 --ref sounds", "red"),
      ("pass red blue", "blue"),
    ] {
      succeed(command)
      expect mode_of("./{drive}/reel2") == mode and mode_of("./{drive}/sounds") == mode
      expect mode_of("./{drive}/reel2/2m1") == 0o755
      expect mode_of("./{drive}/reel2/2m1/score") == mode & 0o777
    }
  })
}

test "a cue that's renamed and made writable doesn't go out again" with scenarios {
  in_studio(() => {
    succeed("lend studio red reel1/1m2")
    io.rename("studio/reel1/1m2", "studio/reel1/1m2v2")
    file_details.chmod("studio/reel1/1m2v2", 0o755)
    file_details.chmod("studio/reel1/1m2v2/score", 0o644)
    expect refusal_of("lend studio blue reel1/1m2v2")
      == "reel1/1m2v2 is already out under its old name, reel1/1m2"
  })
}

test "whatever a lent folder's name and modes, nothing that overlaps it goes out until it's back"
    with scenarios {
  (from, to, moved) = each(
    ("reel1/1m1", "reel1/opening", "reel1/opening"),
    ("reel1/1m1", "reel1/1M1", "reel1/1M1"),
    ("reel1/1m1", "reel2/2m1/old", "reel2/2m1/old"),
    ("reel1", "act1", "act1/1m1"),
    ("reel1", "Reel1", "Reel1/1m1"),
    ("reel1/1m1/takes", "reel2/takes", "reel2/takes"),
  )
  (mode, ignores_case) = (each(0o555, 0o755, 0o577), each(false, true))
  in_studio(() => {
    main_host().edit_disk(disk => { disk.ignores_case = ignores_case })
    succeed("lend studio red reel1/1m1")
    top = io.Folder.open_to_edit("studio")
    set_all_modes(top, "reel1/1m1", 0o755)
    top.rename(from, "aside")
    top.rename("aside", to)
    top.make_folders("{moved}/new/newer")
    set_all_modes(top, moved, mode)

    before = listing_of("studio")
    for entry in top.walk("", _ => true) {
      if entry.stat.kind is :folder and branches.overlap(entry.name, moved) {
        expect refusal_of("lend studio blue {entry.name}")
          .contains("already out under its old name")
      }
    }

    expect listing_of("studio") == before and files_in("blue") == ["own="]
    _ = trees.copy_tree(top, moved, top, "duplicate", false)
    succeed("lend studio blue duplicate sounds")
    for command in ["write-off studio red", "lend studio blue {moved}"] { succeed(command) }
  })
}

fn set_all_modes(top: io.Folder, folder: Str, mode: modes.Mode) {
  for (path, _) in trees.survey(top, folder) { modes.set_mode(top, path, mode) }
}
