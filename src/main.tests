// These tests run the real main on a simulated machine.
import server/scenarios { run_command, write_file }
import ./scene { files_in, in_studio, output_of, read_only_paths, refusal_of, succeed }

test "a wrong command line exits with 2" with scenarios {
  in_studio(() => {
    expect run_command(each("", "borrow", "label studio green a/b")).exit_code == 2
    expect run_command("--help").stdout.contains("usage")
  })
}

test "damaged records are refused, and not replaced" with scenarios {
  in_studio(() => {
    write_file("studio/.takeaway/studio.json", "\{")
    expect refusal_of(each("init studio", "label studio green green")).contains("is damaged")
  })
}

test "a cue gets a later date, is written off, and comes back in two parts" with scenarios {
  in_studio(() => {
    write_file("studio/cues/1m1/score", "theme")
    write_file("studio/cues/1m1/takes/t1", "first")
    expect output_of("lend studio red cues/1m1 --due 2098-03-01") == ["lent cues/1m1 to red"]
    expect output_of("lend studio red cues/1m1 --due 2099-04-01")
      == ["red keeps the copy of cues/1m1 that it already has", "cues/1m1 is now due 2099-04-01"]
    expect output_of("status red")
      == ["red carries 1 folder", "cues/1m1 is for editing, due 2099-04-01"]
    expect output_of("write-off studio red") == ["wrote off red", "cues/1m1 is the studio's again"]

    write_file("red/cues/1m1/takes/t1", "second")
    write_file("red/cues/1m1/score", "theme, slower")
    expect output_of("return studio red cues/1m1/takes")
      == ["took cues/1m1/takes off red, whose loan had ended", "  for review: cues/1m1.review-red"]
    expect output_of("return studio red")
      == ["took cues/1m1 off red, whose loan had ended", "  for review: cues/1m1.review-red-2"]
    expect files_in("studio/cues/1m1") == ["score=theme", "takes/t1=first"]
    expect files_in("studio/cues/1m1.review-red") == ["takes/t1=second"]
    expect files_in("studio/cues/1m1.review-red-2") == ["score=theme, slower"]
  })
}

test "two cues are looked at, checked in by parts, and then returned" with scenarios {
  in_studio(() => {
    write_file("studio/cues/1m1/score", "theme")
    write_file("studio/cues/1m1/takes/t1", "first")
    write_file("studio/cues/1m2/score", "chase")
    succeed("lend studio red cues/1m1 cues/1m2 --ref sounds --due 2099-04-01")

    write_file("red/cues/1m1/score", "theme, slower")
    write_file("red/cues/1m1/takes/t2", "second")
    expect output_of("check-in studio red --dry-run") == [
      "would check in cues/1m1 from red, due 2099-04-01",
      "  edited cues/1m1/score",
      "  added cues/1m1/takes/t2",
      "would check in cues/1m2 from red, due 2099-04-01",
    ]
    expect refusal_of("check-in studio red cues/1m1 sounds").contains("reference")
    expect output_of("check-in studio red cues/1m1/takes")
      == ["checked in cues/1m1/takes from red, due 2099-04-01", "  added cues/1m1/takes/t2"]

    write_file("red/cues/1m2/score", "chase, with brass")
    expect output_of("check-in studio red") == [
      "checked in cues/1m1 from red, due 2099-04-01",
      "  edited cues/1m1/score",
      "checked in cues/1m2 from red, due 2099-04-01",
      "  edited cues/1m2/score",
    ]

    write_file("red/cues/1m1/score", "theme")
    write_file("red/cues/1m1/takes/t2", "second, trimmed")
    expect output_of("return studio red") == [
      "returned cues/1m1 from red, due 2099-04-01",
      "  edited cues/1m1/score",
      "  edited cues/1m1/takes/t2",
      "returned cues/1m2 from red, due 2099-04-01",
      "took the reference copy of sounds off red",
    ]
    expect files_in("studio/cues") == [
      "1m1/score=theme",
      "1m1/takes/t1=first",
      "1m1/takes/t2=second, trimmed",
      "1m2/score=chase, with brass",
    ]
  })
}

test "cues that were written on the road come home by name, and are lent again" with scenarios {
  in_studio(() => {
    write_file("studio/cues/1m1/score", "theme")
    succeed("lend studio red cues/1m1")
    write_file("red/cues/1m1/score", "theme, slower")
    write_file("red/cues/1m3/score", "sting")
    write_file("red/cues/1m3/takes/t1", "first")
    write_file("red/cues/1m4/score", "sketch")
    write_file("red/demos/waltz/score", "waltz")

    expect refusal_of("check-in studio red cues/1m1 cues/1m3").contains("Return it by name")
    expect output_of("return studio red cues/1m3") == [
      "returned cues/1m3 from red, as a new folder",
      "  added cues/1m3",
      "  added cues/1m3/score",
      "  added cues/1m3/takes",
      "  added cues/1m3/takes/t1",
      "cues/1m4 isn't in any lent folder, and stays on red",
    ]
    expect refusal_of("return studio red demos/waltz").contains("can't come home by itself")
    expect output_of("return studio red demos cues/1m1") == [
      "returned demos from red, as a new folder",
      "  added demos",
      "  added demos/waltz",
      "  added demos/waltz/score",
      "returned cues/1m1 from red",
      "  edited cues/1m1/score",
      "cues/1m4 isn't in any lent folder, and stays on red",
    ]
    expect output_of("lend studio red cues/1m3 demos")
      == ["lent cues/1m3 to red", "lent demos to red"]
  })
}

test "a reel is passed on, and one of its cues comes home with a changed reference copy"
    with scenarios {
  in_studio(() => {
    expect output_of("lend studio red reel1 --ref sounds --due 2099-04-01")
      == ["lent reel1 to red", "copied sounds to red for reference"]
    expect refusal_of("lend studio blue reel1/1m2").contains("reel1 is out on red")

    write_file("red/reel1/1m1/score", "theme, slower")
    expect output_of("pass red blue")
      == ["passed reel1 from red to blue", "copied sounds to blue for reference"]

    write_file("blue/reel1/1m1/take", "first")
    write_file("blue/reel1/1m2/score", "chase, with brass")
    write_file("blue/sounds/gong", "gong")
    expect output_of("return studio blue reel1/1m1 sounds") == [
      "returned reel1/1m1 from blue, due 2099-04-01",
      "  edited reel1/1m1/score",
      "  added reel1/1m1/take",
      "took the reference copy of sounds off blue",
      "  for review: sounds.review-blue",
    ]
    expect output_of("status studio")
      == ["reel1 is on blue, by way of red, due 2099-04-01", "  reel1/1m1 is home already"]

    expect files_in("studio/reel1")
      == ["1m1/score=theme, slower", "1m1/take=first", "1m1/takes/a=take a", "1m2/score=chase"]
    expect read_only_paths() == ["reel1", "reel1/1m2", "reel1/1m2/score"]
    expect files_in("studio/sounds") == ["harp=harp", "horn=horn"]
    expect files_in("studio/sounds.review-blue") == ["gong=gong"]
  })
}
