import system { FakeDisk }
import uuid
import ./branches { Branch }
import ./ledger { Loan }

with Fs, Disk, FileInfo, FileControl = FakeDisk.new()

fn top_with_cues() -> io.Folder {
  top = io.Folder.open_or_create("top")
  for cue in ["1m1", "1m2"] {
    top.make_folders(cue)
    top.save("{cue}/score", "theme")
  }

  top
}

fn Modes.lend(edit self, top: io.Folder, folder: Str) {
  @remember(top, folder)
  @make_read_only(top, folder)
}

fn ledger_with(folder: Branch) -> Ledger {
  var ledger = Ledger.new()
  ledger.lend(Loan { id: uuid.nil, folder, route: ["red"] })
  ledger
}

fn mode_of(top: io.Folder, path: Str) -> Int { trees.details_of(top, path).mode }

test "every bit of a mode comes back, once its folder is home" {
  top = top_with_cues()
  (mode, while_out) = each((0o666, 0o444), (0o440, 0o440), (0o2770, 0o2550))
  set_mode(top, "1m1/score", mode)
  var modes = Modes.new()
  for cue in ["1m1", "1m2"] { modes.lend(top, cue) }
  expect (mode_of(top, "1m1"), mode_of(top, "1m1/score")) == (0o555, while_out)

  modes.restore(top, ledger_with("1m2"))
  expect (mode_of(top, "1m1"), mode_of(top, "1m1/score")) == (0o755, mode)
  expect (mode_of(top, "1m2"), mode_of(top, "1m2/score")) == (0o555, 0o444)
}

test "a file with a name in two cues is read-only until both are home" {
  top = top_with_cues()
  file_details.make_hard_link_in(top, "1m1/score", "1m2/same")
  var modes = Modes.new()
  for cue in ["1m1", "1m2"] { modes.lend(top, cue) }

  modes.restore(top, ledger_with(each("1m1", "1m2")))
  expect mode_of(top, "1m2/same") == 0o444
  modes.restore(top, Ledger.new())
  expect mode_of(top, "1m2/same") == 0o644
}

test "a renamed folder can't go out a second time" {
  top = top_with_cues()
  var modes = Modes.new()
  modes.lend(top, "1m1")
  top.rename("1m1", "opening")
  expect modes.remember(top, "opening") fails Refusal { .. }
}

test "a file that arrives while its folder is being lent is noticed" {
  top = top_with_cues()
  var modes = Modes.new()
  modes.remember(top, "1m1")
  top.save("1m1/late", "")
  expect modes.make_read_only(top, "1m1") fails io.Error { reason: :changed, .. }
}

test "a folder isn't lent if any of it stays writable, as on a disk that ignores modes" {
  top = top_with_cues()
  Fs.fixed_mode = each(0o777, 0o755)
  if each(false, true) { top.make_folders("1m1/takes") } else { top.save("1m1/part", "horns") }
  var modes = Modes.new()
  expect modes.lend(top, "1m1") fails Refusal { .. }
}

fn Modes.check_in(edit self, top: io.Folder, paths: [Text]) {
  @adopt(top, paths, arrived: Set.of(paths))
  @close_adopted(top)
}

test "what a check-in adds is out like the rest, until its loan ends" {
  top = top_with_cues()
  var modes = Modes.new()
  modes.lend(top, "1m1")
  set_mode(top, "1m1", 0o755)
  top.make_folders("1m1/mix", 0o750)
  top.save("1m1/mix/left", "mix", mode: 0o640)
  modes.check_in(top, ["1m1/mix", "1m1/mix/left"])
  expect (mode_of(top, "1m1/mix"), mode_of(top, "1m1/mix/left")) == (0o550, 0o440)

  top.rename("1m1/mix", "1m1/final")
  expect modes.remember(top, "1m1/final") fails Refusal { .. }
  top.rename("1m1/final", "1m1/mix")
  modes.restore(top, Ledger.new())
  expect (mode_of(top, "1m1/mix"), mode_of(top, "1m1/mix/left")) == (0o750, 0o640)
}

test "an edit takes its original's mode, and what the studio kept only loses its write bits" {
  top = top_with_cues()
  var modes = Modes.new()
  modes.lend(top, "1m1")
  set_mode(top, "1m1/score", 0o600)
  (arrived, while_out) = each(("1m1/score", 0o444), ("1m1/part", 0o400))
  modes.adopt(top, ["1m1/score"], Set.of([copy arrived]))
  modes.close_adopted(top)
  expect mode_of(top, "1m1/score") == while_out
}

test "a deleted original still says who may read its path, but gives it no mode" {
  top = top_with_cues()
  set_mode(top, "1m1/score", 0o640)
  var modes = Modes.new()
  modes.lend(top, "1m1")
  set_mode(top, "1m1", 0o755)
  top.remove("1m1/score")
  modes.forget("1m1/score")
  expect modes.readers_at(top, "1m1/score", group: 0) == 0o040

  top.save("1m1/score", "new", mode: 0o600)
  modes.restore(top, Ledger.new())
  expect mode_of(top, "1m1/score") == 0o600 and modes == Modes.new()
}
