import file_details
import io
import server/scenarios { run_command, write_file }
import ./scene { files_in, in_studio, kill_after, output_of, stays, succeed }
import ./branches

test "new folders are pointed out, at the top of the drive and after its loans have gone"
    with scenarios {
  in_studio(() => {
    write_file("studio/song/score", "verse")
    write_file("studio/cues/1m1/score", "theme")
    for path in ["lost+found/scrap", ".Trash-1000/files/old"] { write_file("red/{path}", "junk") }
    succeed("lend studio red song cues/1m1")

    write_file("red/song/score", "verse, chorus")
    write_file("red/song2/score", "ballad")
    expect output_of("return studio red song")
      == ["returned song from red", "  edited song/score", stays("song2")]

    write_file("red/cues/1m3/score", "sting")
    write_file("red/demos/waltz/score", "waltz")
    staying: List<Text> = [stays("cues/1m3"), stays("demos"), stays("song2")]
    expect output_of("return studio red") == ["returned cues/1m1 from red"] + staying
    expect output_of("return studio red") == staying

    expect output_of("return studio red song2 cues/1m3 demos") == [
      "returned song2 from red, as a new folder",
      "  added song2",
      "  added song2/score",
      "returned cues/1m3 from red, as a new folder",
      "  added cues/1m3",
      "  added cues/1m3/score",
      "returned demos from red, as a new folder",
      "  added demos",
      "  added demos/waltz",
      "  added demos/waltz/score",
    ]
    expect output_of("return studio red") == ["red carries nothing"]
  })
}

// The studio has some of these files' folders, and not others.
table Made     | path: Str {
  new_reel     | "reel3/3m1/score"
  like_a_reel  | "reel1-old/score"
  new_cue      | "reel1/1m3/score"
  loose_file   | "reel1/notes"
  same_cue     | "reel1/1m2/score"
  new_in_cue   | "reel1/1m2/mix/left"
  hidden_cue   | "reel2/.draft/score"
  deep_and_old | "reel2/2m1/score"
  in_sounds    | "sounds/brass/solo/horn"
}

type Lent = nothing | cue | cue_and_sounds

// This goes by what the program will really bring home.
test "a return with no names points out all the work that stays, by the names that bring it home" (
  made: List<Made>,
  lent: Lent,
) with scenarios {
  in_studio(() => {
    if lent is not :nothing { succeed("lend studio red reel1/1m1") }
    if lent is :cue_and_sounds { succeed("lend studio red sounds") }
    for file in made { write_file("red/{file.path}", "new") }

    lines = output_of("return studio red")
    pointed_out = lines.filter_map(line => line.strip_suffix(stays("")).map(path => copy path))
    expect lines.last_items(pointed_out.size) == pointed_out.sorted().map(path => stays(path))
    expect lines.has("red carries nothing") == (lent is :nothing and made.is_empty())
    for file in files_in("red").filter(file => file != "own=") {
      expect pointed_out.count(path => branches.is_within(file.cut('=').0, path)) == 1
    }

    for path in pointed_out { _ = run_command("return studio red {path}") }
    for entry in io.walk("red", below => below != ".takeaway") {
      if entry.stat.kind is :folder and entry.name != ".takeaway" {
        expect run_command("return studio red {entry.name}").exit_code == 1
      }
    }
  })
}

test "a folder that the studio has too is pointed out whole, unless it's empty" with scenarios {
  in_studio(() => {
    succeed("lend studio red reel1/1m2")
    for path in ["reel1/1m1/takes/a", "reel2/2m1/score"] { write_file("red/{path}", "again") }
    io.make_folders("red/sounds")
    expect output_of("return studio red")[1..] == [stays("reel1/1m1"), stays("reel2/2m1")]
  })
}

test "a return by name points out only what's beside it, and a check-in nothing at the top"
    with scenarios {
  in_studio(() => {
    succeed("lend studio red reel1/1m1 reel1/1m2 reel2 sounds")
    for path in ["reel1/1m3/score", "song/score", "demos/score"] { write_file("red/{path}", "") }
    file_details.make_symlink("song", "red/latest")
    expect output_of("check-in studio red")[4..] == [stays("reel1/1m3")]
    expect output_of("return studio red reel2")[1..] == [stays("demos"), stays("song")]
    expect output_of("return studio red sounds reel1/1m1")[2..]
      == [stays("demos"), stays("reel1/1m3"), stays("song")]
    expect output_of("return studio red reel1/1m2")[1..] == [stays("reel1/1m3")]
  })
}

test "a folder that can't be read is pointed out, and stops nothing" with scenarios {
  in_studio(() => {
    for path in ["reel1/1m3/score", "reel2/2m2/score"] { write_file("red/{path}", "new") }
    file_details.chmod("red/reel1", each(0, 0o300, 0o600))
    file_details.chmod("studio/reel2", 0)
    expect output_of("return studio red") == [stays("reel1"), stays("reel2/2m2")]
  })
}

test "a drive with a hidden copy isn't said to carry nothing" with scenarios {
  in_studio(() => {
    succeed("lend studio blue reel2")
    kill_after(:loan_given_up, "pass blue red")
    expect output_of("return studio red")
      == ["reel2 was being passed to red. Run that pass again to finish it"]
  })
}
