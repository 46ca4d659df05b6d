import file_details
import server/scenarios { main_host, read_file, write_file }
import ./scene { in_studio, output_of, succeed }

// Runs a dry run, which has to change nothing, and then the check-in that it has to foretell.
fn expect_foretold(arguments: Str) {
  before = (everything_in("studio"), everything_in("red"))
  foretold = output_of("check-in {arguments} --dry-run")
  expect (everything_in("studio"), everything_in("red")) == before
  expect foretold
    == output_of("check-in {arguments}")
      .filter(line => not line.starts_with("  for review: "))
      .map(line => line.replace("checked in ", "would check in "))
}

fn everything_in(place: Path) -> List<(Text, Int, Content?)> {
  top = io.Folder.open_to_read(place)
  top.list_names("")
    .flat_map(name => trees.survey(top, name))
    .map(((path, details)) => { (path, Int(details.mode), trees.content_at(top, path)) })
}

type Change = nothing | edit_inside | add_inside | delete_inside | delete | to_file | to_link

// Changes the folder of takes, whatever its modes are.
fn change_takes(place: Str, change: Change, text: Str) {
  top = io.Folder.open_to_edit("./{place}/reel1/1m1")
  for path in ["", "takes", "takes/a"] { file_details.set_metadata(top, path, 0o755) }
  if change is :delete | :to_file | :to_link { top.remove_tree("takes") }
  match change {
    :nothing | :delete => {}
    :edit_inside => top.save("takes/a", text)
    :add_inside => {
      top.make_folders("takes/new")
      top.save("takes/new/b", text)
    }
    :delete_inside => top.remove("takes/a")
    :to_file => top.save("takes", text)
    :to_link => file_details.make_symlink_below(top, "takes", ".")
  }
}

test "a dry run foretells a check-in, whatever has changed on each side" with scenarios {
  set_time_limit(120s)
  (at_home, on_drive, text) = (each(Change.all), each(Change.all), each("home", "away"))
  in_studio(() => {
    succeed("lend studio red reel1")
    change_takes("studio", at_home, text)
    change_takes("red", on_drive, "away")
    expect_foretold("studio red")
    expect output_of("check-in studio red") == ["checked in reel1 from red"]
  })
}

test "a dry run foretells a link that became a folder, an open file and a change of case"
    with scenarios {
  in_studio(() => {
    main_host().edit_disk(disk => { disk.ignores_case = true })
    file_details.make_symlink("takes", "studio/reel1/1m1/best")
    succeed("lend studio red reel1")
    io.remove("red/reel1/1m1/best")
    io.remove_tree("red/reel1/1m1/takes")
    for path in ["1m1/best/a", "1m1/Takes/a", "1m2/score"] {
      write_file("red/reel1/{path}", "away")
    }

    file_details.chmod("studio/reel1/1m2/score", 0o644)
    _session = io.open_to_write("studio/reel1/1m2/score")
    expect_foretold("studio red")
    expect read_file("studio/reel1/1m1/Takes/a") == "away"
  })
}
