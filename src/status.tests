import file_details
import server/scenarios { move_clock, read_file, run_command, write_file }
import ./scene { in_studio, output_of, refusal_of, succeed }

// The simulated machine starts on 1 March 2027.
test "an overdue cue stays out, and still comes home as usual" with scenarios {
  in_studio(() => {
    succeed("lend studio red reel2 --due 2027-03-03")
    write_file("red/reel2/2m1/score", "at last")
    expect output_of("status studio") == ["reel2 is on red, due 2027-03-03"]

    move_clock(24h * 7)
    expect output_of("status studio") == ["reel2 is on red, 5 days overdue"]
    expect refusal_of("lend studio blue reel2").contains("is out on red")
    expect output_of("return studio red")[0] == "returned reel2 from red, 5 days overdue"
    expect read_file("studio/reel2/2m1/score") == "at last"
    expect output_of("status studio") == ["nothing is out"]
  })
}

test "each place tells what it knows" with scenarios {
  in_studio(() => {
    for command in ["lend studio red reel1 --ref sounds", "pass red blue"] { succeed(command) }
    expect output_of("status red")
      == ["red carries 1 folder", "sounds is for reference", "reel1 was passed to blue"]
    expect output_of("status blue") == [
      "blue carries 2 folders",
      "reel1 is for editing, by way of red",
      "sounds is for reference",
    ]

    for command in ["return studio blue reel1/1m1", "write-off studio red"] { succeed(command) }
    expect output_of("status studio")
      == ["reel1 is on blue, by way of red", "  reel1/1m1 is home already", "red is written off"]
    expect refusal_of("status green") == "green is neither a studio nor a drive"
  })
}

test "lending a cue again moves its due date, which follows a pass" with scenarios {
  in_studio(() => {
    succeed("lend studio red reel2 {each("--due 2098-03-01", "--due 2100-01-01", "")}")
    write_file("red/reel2/2m1/score", "recorded")
    expect output_of("lend studio red reel2 reel1 --due 2099-04-01") == [
      "red keeps the copy of reel2 that it already has",
      "reel2 is now due 2099-04-01",
      "lent reel1 to red",
    ]
    expect output_of("status studio")[1] == "reel2 is on red, due 2099-04-01"
    succeed("pass red blue reel2")
    expect output_of("status blue")[1] == "reel2 is for editing, by way of red, due 2099-04-01"
    expect read_file("blue/reel2/2m1/score") == "recorded"
  })
}

test "a lend that's refused, or gives no other date, moves none" with scenarios {
  in_studio(() => {
    succeed("lend studio red reel1/1m1 reel2 --due 2098-03-01")
    succeed("lend studio blue reel1/1m2")
    file_details.make_pipe("studio/sounds/live", 0o644)
    before = (output_of("status studio"), output_of("status red"))
    for (other, reason) in [
      ("reel1/1m1/takes", "is only part of the loan of reel1/1m1"),
      ("reel1/1m2", "is out on blue"),
      ("reel3", "isn't a folder"),
      ("--ref sounds", "can't be copied"),
    ] {
      expect refusal_of("lend studio red reel2 {other} --due 2099-04-01").contains(reason)
    }

    (folder, option) = (each("reel2", "reel2/2m1"), each("", "--due 2098-03-01"))
    expect output_of("lend studio red {folder} {option}")
      == ["red keeps the copy of {folder} that it already has"]
    expect (output_of("status studio"), output_of("status red")) == before
  })
}

test "a time zone that can't be found is taken for UTC, with one warning" with scenarios {
  in_studio(() => {
    succeed("lend studio red reel1 --due 2027-03-01")
    succeed("lend studio red reel2 --due 2027-03-02")
    move_clock(each(15h + 5m, 38h + 55m))  // to either end of 2 March in UTC
    for (command, stdout) in [
      ("status studio", "reel1 is on red, 1 day overdue\nreel2 is on red, due 2027-03-02\n"),
      (
        "status red",
        "red carries 2 folders\nreel1 is for editing, 1 day overdue\nreel2 is for editing, due 2027-03-02\n",
      ),
      (
        "check-in studio red",
        "checked in reel1 from red, 1 day overdue\nchecked in reel2 from red, due 2027-03-02\n",
      ),
      (
        "return studio red",
        "returned reel1 from red, 1 day overdue\nreturned reel2 from red, due 2027-03-02\n",
      ),
      ("status red", "red carries 0 folders\n"),
    ] {
      outcome = run_command("TZ=Nowhere/Land {command}")
      expect (outcome.exit_code, outcome.stdout) == (0, stdout)
      expect outcome.stderr.lines().size == 1 and outcome.stderr.contains("UTC")
    }
  })
}

test "a time zone that can be found says which day it is" with scenarios {
  in_studio(() => {
    succeed("lend studio red reel2 --due 2027-03-01")
    move_clock(7h)
    expect output_of("TZ=UTC status studio") == ["reel2 is on red, due 2027-03-01"]
    expect output_of("TZ=JST-9 status studio") == ["reel2 is on red, 1 day overdue"]
  })
}

test "the studio says when a loan was last checked in whole, in local time" with scenarios {
  in_studio(() => {
    for command in ["lend studio red reel1 reel2", "return studio red reel1/1m2"] {
      succeed(command)
    }

    succeed("check-in studio red reel1/1m1")
    expect not output_of("status studio").any(line => line.contains("checked in"))

    move_clock(7h)
    succeed("TZ=JST-9 check-in studio red reel1")
    move_clock(48h)
    succeed("check-in studio red reel1/1m1")
    expect output_of("status studio") == [
      "reel1 is on red",
      "  last checked in 2027-03-02",
      "  reel1/1m2 is home already",
      "reel2 is on red",
    ]

    for command in ["pass red blue reel1", "check-in studio blue"] { succeed(command) }
    expect output_of("status studio")[..2]
      == ["reel1 is on blue, by way of red", "  last checked in 2027-03-03"]
    for command in ["write-off studio blue reel1", "lend studio red reel1"] { succeed(command) }
    expect output_of("status studio") == ["reel1 is on red", "reel2 is on red"]
  })
}
