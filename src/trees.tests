import system { FakeDisk }

with Fs, Disk, FileInfo, FileControl = FakeDisk.new(), Process = unix.FakeProcess.new()

fn top_with_cue() -> io.Folder {
  top = io.Folder.open_or_create("top")
  top.make_folders("cue/empty")
  top.save("cue/score", "theme")
  make_link(top, "cue/library", "/samples")
  top
}

test "a copy has the same files, empty folders, links and times" {
  top = top_with_cue()
  file_details.set_metadata(top, "cue/score", modified: system.FileTime.from_seconds(1000))
  other = io.Folder.open_or_create("other")
  is_read_only = each(false, true)
  written = copy_tree(top, "cue", other, "cue", is_read_only)

  expect written.keys() == ["cue", "cue/empty", "cue/library", "cue/score"]
  expect written == scan(top, "cue") and written == scan(other, "cue")
  copied = details_of(other, "cue/score")
  expect copied.modified.seconds == 1000
  expect copied.mode == if is_read_only { 0o444 } else { 0o644 }
}

test "a link isn't followed" {
  top = top_with_cue()
  expect content_at(top, "cue/library") == :link("/samples")
  expect content_at(top, "cue/library/harp") == :other
  expect content_at(top, each("cue/absent", "cue/score/below")) is none
  expect scan(top, each("absent", "absent/below", "cue/score/below")).is_empty()
}

test "a pipe isn't silently left out of a copy" {
  top = top_with_cue()
  file_details.make_pipe("top/cue/pipe", 0o600)
  expect copy_tree(top, "cue", top, "copy", false) fails Refusal { .. }
}

test "a file that's being written is noticed" {
  top = top_with_cue()
  refuse_if_in_use(top, "cue")
  _writer = top.open_to_write("cue/score")
  expect refuse_if_in_use(top, "cue") fails Refusal { .. }
}

test "a drive that keeps no modes or owners still takes a copy" {
  top = top_with_cue()
  file_details.set_metadata(top, "cue/score", user: 500, group: 20)
  (Fs.fixed_mode, Fs.mapped_user) = (0o777, 1000)
  other = io.Folder.open_or_create("other")
  expect copy_tree(top, "cue", other, "cue", each(false, true)) == scan(other, "cue")
}

test "removing one name of a file doesn't make its other name count as changed" {
  top = top_with_cue()
  file_details.make_hard_link_in(top, "cue/score", "cue/same")
  expect remove_if_unchanged(top, "cue", scan(top, "cue")) and not top.exists("cue")
}
