// However a file or a folder reaches the studio, it's closed to whoever couldn't read it before.
import file_details
import server/scenarios { write_file }
import ./scene { in_studio, kill_once_committed, mode_of, succeed }

type Way = added | conflict | written_off | written_off_part | reference

table Readers | file: Int | folder: Int | has_group: Bool | has_others: Bool {
  everyone    | 0o644     | 0o755       | true            | true
  group       | 0o640     | 0o750       | true            | false
  others      | 0o604     | 0o705       | false           | true
  owner       | 0o600     | 0o700       | false           | false
  drop_box    | 0o622     | 0o733       | false           | false
}

fn let_read(takes: Path, readers: Readers) {
  file_details.chmod(takes, readers.folder)
  file_details.chmod("{takes}/a", readers.file)
}

test "what arrives has its cue's mode, less whoever can't read the drive's copy or the original"
    with scenarios {
  set_time_limit(120s)
  (way, keeps_modes) = (each(Way.all), each(true, false))
  (at_home, on_drive) = (each(Readers.all), each(Readers.all))
  in_studio(() => {
    file_details.chmod("studio/reel1", 0o775)
    file_details.chmod("studio/reel1/1m1", 0o775)
    let_read("studio/reel1/1m1/takes", at_home)
    succeed(if way is :reference { "lend studio red --ref reel1" } else { "lend studio red reel1" })
    if way is :conflict { write_file("studio/reel1/1m1/takes/a", "home") }
    if way is :written_off | :written_off_part { succeed("write-off studio red") }

    name: Str = if way is :added { "retakes" } else { "takes" }
    write_file("red/reel1/1m1/{name}/a", "away")
    let_read("red/reel1/1m1/{name}", on_drive)
    if not keeps_modes { file_details.chmod("red/.takeaway/drive.json", 0o777) }
    succeed(
      if way is :written_off_part { "return studio red reel1/1m1" } else { "return studio red" }
    )

    var mode = 0o775
    for (readers, counts) in [(at_home, way is not :added), (on_drive, keeps_modes)] {
      if counts and not readers.has_group { mode &= 0o707 }
      if counts and not readers.has_others { mode &= 0o770 }
    }

    reel: Path = if way is :added { "studio/reel1" } else { "studio/reel1.review-red" }
    expect (mode_of("{reel}/1m1/{name}"), mode_of("{reel}/1m1/{name}/a")) == (mode, mode & 0o666)
  })
}

test "a private original still counts if it's deleted or opened up while it's out" with scenarios {
  in_studio(() => {
    file_details.chmod("studio/reel2/2m1/score", 0o600)
    succeed("lend studio red reel2")
    file_details.chmod("red/reel2/2m1/score", 0o644)
    scenarios.remove_file("studio/reel2/2m1/score")
    if each(false, true) { write_file("studio/reel2/2m1/score", "home") }
    succeed("return studio red")
    expect mode_of("studio/reel2.review-red/2m1/score") == 0o600
  })
}

test "what only one group could read isn't opened to the cue's group" with scenarios {
  (mode, arrives_as) = each((0o640, 0o600), (0o644, 0o644))
  place = each("studio", "red")
  in_studio(() => {
    for command in ["lend studio red reel2", "write-off studio red"] { succeed(command) }
    write_file("red/reel2/2m1/score", "away")
    file_details.chown("./{place}/reel2/2m1/score", none, 20)
    file_details.chmod("./{place}/reel2/2m1/score", mode)
    succeed("return studio red")
    expect mode_of("studio/reel2.review-red/2m1/score") == arrives_as
  })
}

test "an original that can't be looked at counts as private, and holds up no review"
    with scenarios {
  in_studio(() => {
    for command in ["lend studio red reel2", "write-off studio red"] { succeed(command) }
    write_file("red/reel2/2m1/score", "away")
    file_details.chmod("studio/reel2/2m1", 0)
    succeed("return studio red")
    expect mode_of("studio/reel2.review-red/2m1/score") == 0o600
  })
}

test "an edit keeps its original's mode, but is private if a late conflict sends it to review"
    with scenarios {
  (at_home, on_drive, for_review) =
    each((0o600, 0o644, 0o600), (0o644, 0o600, 0o600), (0o644, 0o640, 0o660))
  is_conflict = each(true, false)
  in_studio(() => {
    file_details.chmod("studio/reel2/2m1", 0o775)
    file_details.chmod("studio/reel2/2m1/score", at_home)
    succeed("lend studio red reel2/2m1")
    for name in ["part", "score"] { write_file("red/reel2/2m1/{name}", "away") }
    file_details.chmod("red/reel2/2m1/score", on_drive)
    kill_once_committed("return studio red")
    if is_conflict { write_file("studio/reel2/2m1/score", "home") }
    expect scenarios.run_command("status studio").exit_code == 0
    expect mode_of("studio/reel2/2m1/score") == at_home
    if is_conflict {
      expect mode_of("studio/reel2/2m1.review-red/score") == for_review
    }
  })
}
