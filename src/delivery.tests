import system { FakeDisk }
import uuid
import ./ledger { Loan }
import ./scene { files_in, mode_of }

with Fs, Disk, FileInfo, FileControl = FakeDisk.new(), Process = unix.FakeProcess.new()

// Gives a studio and a drive the same cue, lets `work` change both, and delivers the drive's.
fn deliver<E>(work: fn(io.Folder, io.Folder) fails E) -> Outcome {
  staged(work).apply(io.Folder.open_to_edit("studio"))
}

fn staged<E>(work: fn(io.Folder, io.Folder) fails E, keeps_modes: Bool = true) -> Delivery {
  (studio, drive) = (io.Folder.open_or_create("studio"), io.Folder.open_or_create("drive"))
  studio.make_folders("cue/takes")
  studio.save("cue/score", "theme")
  studio.save("cue/takes/a", "a")
  lent = trees.copy_tree(studio, "cue", drive, "cue", false)
  work(studio, drive)

  returned = trees.scan(drive, "cue")
  steps = merge.plan(:current(Loan { id: uuid.nil, folder: "cue", route: ["red"] }), lent, returned)
  var wanted = copy returned
  wanted.retain((path, content) => content is :folder or lent.get(path) != content)
  staging = staging_for(studio, "cue")
  delivery = Delivery { folder: "cue", staging, drive: "red", steps, wanted }
  access = Access { user: 500, group: 20, mode: 0o770 }
  delivery.stage(studio, drive, access, Modes.new(), keeps_modes)
  delivery
}

test "edits, additions and deletions arrive, and new files get the cue's permissions" {
  outcome = deliver((_, drive) => {
    drive.save("cue/score", "theme 2")
    drive.remove_tree("cue/takes")
    drive.make_folders("cue/mix")
    drive.save("cue/mix/left", "l", mode: 0o644)
    drive.save("cue/bounce", "#!", mode: 0o755)
  })

  expect outcome == Outcome { refused: Set(), review: none, is_whole: true }
  expect files_in("studio") == ["cue/bounce=#!", "cue/mix/left=l", "cue/score=theme 2"]
  expect io.list_names("studio") == ["cue"] and not io.exists("studio/cue/takes")
  expect (mode_of("studio/cue/mix/left"), mode_of("studio/cue/bounce")) == (0o660, 0o770)
}

test "what changed in the studio stays, and the drive's version goes beside it" {
  outcome = deliver((studio, drive) => {
    studio.save("cue/score", "home")
    drive.save("cue/score", "away")
    studio.save("cue/takes/b", "b")
    drive.remove_tree("cue/takes")
    drive.save("cue/takes", "a file now")
  })

  expect outcome.review == "cue.review-red"
  expect files_in("studio/cue") == ["score=home", "takes/b=b"]
  expect files_in("studio/cue.review-red") == ["score=away", "takes=a file now"]
}

test "an addition isn't written through a link that has replaced its folder" {
  _ = deliver((studio, drive) => {
    studio.rename("cue/takes", "elsewhere")
    file_details.make_symlink_below(studio, "cue/takes", "../elsewhere")
    drive.save("cue/takes/b", "b")
  })

  expect files_in("studio/elsewhere") == ["a=a"]
  expect files_in("studio/cue.review-red") == ["takes/b=b"]
}

test "an original that's opened after staging is kept, and the drive's is writable for review" {
  delivery = staged((studio, drive) => {
    drive.save("cue/score", "away")
    modes.set_mode(studio, "cue/score", 0o444)
  })

  studio = io.Folder.open_to_edit("studio")
  modes.set_mode(studio, "cue/score", 0o644)
  _session = studio.open_to_write("cue/score")
  expect delivery.apply(studio).refused.keys() == ["cue/score"]
  expect studio.read_text("cue/score") == "theme"
  expect files_in("studio/cue.review-red") == ["score=away"]
  expect mode_of("studio/cue.review-red/score") == 0o664
}

test "a new file gets the cue's group, and its owner too if root brings it home" {
  user = each(0, 1000)
  Process.own_user = user
  _ = deliver((_, drive) => drive.save("cue/part", "horns"))
  details = trees.details_of(io.Folder.open_to_read("studio"), "cue/part")
  expect (details.user, details.group) == (if user == 0 { 500 } else { Fs.user }, 20)
}

test "nothing becomes a program because its drive can't keep modes" {
  delivery = staged((_, drive) => drive.save("cue/part", "horns", mode: 0o777), keeps_modes: false)
  _ = delivery.apply(io.Folder.open_to_edit("studio"))
  expect mode_of("studio/cue/part") == 0o660
}
