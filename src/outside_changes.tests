// Someone changes a file while a command runs, before each of its file operations in turn.
import file_details
import io
import sim
import tasks
import server/scenarios { read_file, run_command, start_command, write_file }
import ./scene { copies_of, files_in, in_studio, read_only_paths, succeed }

fn lend_afresh() {
  io.remove_tree("studio/reel2")
  io.remove_tree("red/reel2")
  write_file("studio/reel2/2m1/score", "finale")
  succeed("lend studio red reel2/2m1")
  write_file("red/reel2/2m1/score", "recorded")
}

fn holds(place: Path, text: Str) -> Bool { copies_of(text, place) > 0 }

// Some tag editors do this.
fn edit_keeping_time(path: Str, text: Str) {
  file = io.Folder.open_to_edit(".").open_to_write(path)
  modified = file_details.metadata_of(file).modified
  file.write_at(0, text)
  file_details.set_metadata(file, modified: modified)
}

// Runs `command` afresh for each of its file operations, with `meddle` just before that one. Then
// `check` gets what `meddle` returned, or none after the last run, which nothing disturbs.
fn at_each_moment<T>(command: Str, prepare: fn(), meddle: concurrent fn() -> T, check: fn(T?)) {
  var operation = 0
  loop {
    operation += 1
    prepare()
    (_, meddled) =
      sim.pause_at_file_operation(operation, 1m, () => run_command(command), _ => meddle())
    check(meddled)
    if meddled is none { break }
  }

  expect operation > 100
}

fn remove_top_reviews() {
  for name in io.list_names("studio") {
    if name.contains(".review-") { io.remove_tree("studio/{name}") }
  }
}

// Counts the moments during `command` at which a save to `path` is lost.
fn moments_of_loss(command: Str, path: Str, is_disguised: Bool = false) -> Int {
  text: Str = if is_disguised { "RECORDED" } else { "late" }
  var lost = 0
  at_each_moment(
    command,
    prepare: () => lend_afresh(),
    meddle: () => {
      is_over_work = read_file(path) == "recorded"
      if is_disguised and is_over_work {
        edit_keeping_time(path, text)
      } else {
        write_file(path, text)
      }

      is_over_work
    },
    check: saved_over_work => {
      for drive in ["red", "blue"] { succeed("return studio {drive}") }
      expect read_only_paths() == []
      if saved_over_work != true { expect holds("studio", "recorded") }
      if saved_over_work is none { return }
      if not holds("studio", text) and not holds("red", text) { lost += 1 }
    },
  )

  lost
}

test "a file that's added on the drive during a return or a pass is never lost" with scenarios {
  set_time_limit(120s)
  command = each("return studio red", "pass red blue")
  in_studio(() => { expect moments_of_loss(command, "red/reel2/2m1/idea") == 0 })
}

// Linux can't remove or replace a file only if it's unchanged, so a few calls always come between
// the last look at it and that change.
test "an edit during a return or a pass is kept, up to the last look at its file" with scenarios {
  set_time_limit(120s)
  (command, path, calls_between) = each(
    ("return studio red", "red/reel2/2m1/score", 2),
    ("pass red blue", "red/reel2/2m1/score", 2),
    ("return studio red", "studio/reel2/2m1/score", 3),
  )
  in_studio(() => { expect moments_of_loss(command, path) <= calls_between })
}

test "an edit that keeps its file's size and time survives a return or a pass, up to the last look"
    with scenarios {
  set_time_limit(120s)
  command = each("return studio red", "pass red blue")
  in_studio(() => {
    expect moments_of_loss(command, "red/reel2/2m1/score", is_disguised: true) <= 2
  })
}

test "a file that's saved on the drive during a check-in comes home with the return"
    with scenarios {
  set_time_limit(120s)
  name = each("score", "idea")
  in_studio(
    () => at_each_moment(
      "check-in studio red",
      prepare: () => lend_afresh(),
      meddle: () => write_file("red/reel2/2m1/{name}", "late"),
      check: saved => {
        if saved is none { return }
        succeed("return studio red")
        expect read_file("studio/reel2/2m1/{name}") == "late"
        expect io.list_names("studio/reel2") == ["2m1"] and read_only_paths() == []
      },
    )
  )
}

type Meddling = tidy_staging | rename_reel

test "work that's moved or deleted on its way into the studio isn't lost" with scenarios {
  set_time_limit(120s)
  (meddling, is_written_off) = (each(Meddling.all), each(false, true))
  staging: Path = "studio/reel2/.takeaway-incoming"
  in_studio(
    () => at_each_moment(
      "return studio red",
      prepare: () => {
        lend_afresh()
        if is_written_off { succeed("write-off studio red") }
      },
      meddle: () => match meddling {
        :tidy_staging => io.remove_tree(staging)
        :rename_reel => io.rename("studio/reel2", "studio/last")
      },
      check: meddled => {
        if meddled is none { return }
        if meddling is :rename_reel {
          expect run_command("status studio").exit_code == 0
          io.rename("studio/last", "studio/reel2")
          io.remove_tree(staging)
        }

        expect run_command("return studio red").exit_code == 0
        expect holds("studio", "recorded") and files_in("red") == ["own="]

        // A cue whose loan ends while it's renamed stays read-only, as README.md says.
        file_details.chmod("studio/reel2/2m1", 0o755)
        remove_top_reviews()
      },
    )
  )
}

test "a session that's opened while its cue is being removed keeps its file" with scenarios {
  set_time_limit(120s)
  in_studio(() => {
    // Files are removed from last to first, so this looks for a moment among the takes.
    for operation in 20..2000 by 20 {
      lend_afresh()
      for number in 0..10 { write_file("red/reel2/2m1/take{number}", "take") }
      (outcome, opened) = sim.pause_at_file_operation(
        operation,
        1m,
        () => run_command("return studio red"),
        _ => open_score_among_removals(),
      )

      some(some(session)) = opened else continue
      session.write_at(0, "RECORDED")
      expect read_file("red/reel2/2m1/score") == "RECORDED" and outcome.exit_code == 1
      return
    }

    panic("the return was never paused among the takes")
  })
}

fn open_score_among_removals() -> io.File? {
  if io.exists("red/reel2/2m1/take9") or not io.exists("red/reel2/2m1/take0") { return none }
  io.open_to_write("red/reel2/2m1/score")
}

type Surprise = new_file | same_cue_at_home | tidy_staging | rename_reel

test "whatever happens during a new folder's return, no work is lost" with scenarios {
  set_time_limit(120s)
  surprise = each(Surprise.all)
  in_studio(
    () => at_each_moment(
      "return studio red extras/1m3",
      prepare: () => {
        for place in ["studio", "red"] { io.remove_tree("./{place}/extras") }
        io.make_folders("studio/extras")
        write_file("red/extras/1m3/score", "sting")
      },
      meddle: () => {
        has_arrived = io.exists("studio/extras/1m3")
        match surprise {
          :new_file => write_file("red/extras/1m3/idea", "late")
          :same_cue_at_home => if not has_arrived { write_file("studio/extras/1m3/score", "late") }
          :tidy_staging => io.remove_tree("studio/extras/.takeaway-incoming")
          :rename_reel => io.rename("studio/extras", "studio/last")
        }

        surprise is :new_file or (surprise is :same_cue_at_home and not has_arrived)
      },
      check: happened => {
        has_late_work = happened else return
        expect run_command("return studio red").exit_code == 0
        if surprise is :rename_reel { io.rename("studio/last", "studio/extras") }
        io.remove_tree("studio/extras/.takeaway-incoming")
        expect holds("studio", "sting") or holds("red", "sting")
        expect (holds("studio", "late") or holds("red", "late")) == has_late_work
        remove_top_reviews()
      },
    )
  )
}
