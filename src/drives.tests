// The simulated disks share their free space, so these tests go by which place a failure names.
import server/scenarios { main_host, read_file, run_command, write_file }
import ./main { in_studio }
import ./scene { succeed }

test "a drive that turns up full isn't refused for that" with scenarios {
  in_studio(() => {
    for command in ["lend studio red reel2", "write-off studio red reel2"] { succeed(command) }
    main_host().edit_disk(disk => { disk.free_bytes = 0 })
    expect not run_command("return studio red").stderr.contains("red/")
  })
}
