// The simulated disks share their free space, so these tests go by which place a failure names.
import server/scenarios { main_host, read_file, run_command, write_file }
import ./scene { in_studio, succeed }

test "a drive that turns up full isn't refused for that" with scenarios {
  in_studio(() => {
    for command in ["lend studio red reel2", "write-off studio red reel2"] { succeed(command) }
    main_host().edit_disk(disk => { disk.free_bytes = 0 })
    expect not run_command("return studio red").stderr.contains("red/")
  })
}

test "only a lack of room where the work is going keeps it on a drive" with scenarios {
  (before, command) = each(
    ("status red", "pass red blue"),
    ("status red", "return studio red reel1/1m1"),
    ("pass red blue reel2", "pass red blue"),
    ("pass red blue reel2", "return studio red"),
    ("write-off studio red reel2", "return studio red"),
  )
  free_bytes = each(0..16) * 250
  in_studio(() => {
    succeed("lend studio red reel1 reel2 --ref sounds")
    write_file("red/reel1/1m1/score", "recorded")
    succeed(before)
    main_host().edit_disk(disk => { disk.free_bytes = free_bytes })
    outcome = run_command(command)
    expect outcome.exit_code == 0
      or (outcome.exit_code == 1 and not outcome.stderr.contains("red/"))

    main_host().edit_disk(disk => { disk.free_bytes = 1_000_000_000 })
    for again in [command, "return studio red", "return studio blue"] { succeed(again) }
    expect read_file("studio/reel1/1m1/score") == "recorded"
  })
}
