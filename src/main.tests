// These tests run the real main on a simulated machine.
import server/scenarios { main_host, run_command, write_file }
import ./scene { refusal_of, succeed }

// Runs `steps` in a studio with two reels and some shared sounds, beside the drives red and blue.
// Each drive is a disk of its own, so nothing can be renamed or linked from one place to another.
pub fn in_studio(steps: fn()) {
  scenarios.run(
    main,
    autostart: false,
    files: [
      ("studio/reel1/1m1/score", "theme"),
      ("studio/reel1/1m1/takes/a", "take a"),
      ("studio/reel1/1m2/score", "chase"),
      ("studio/reel2/2m1/score", "finale"),
      ("studio/sounds/harp", "harp"),
      ("studio/sounds/horn", "horn"),
      ("red/own", ""),
      ("blue/own", ""),
      ("green/own", ""),
    ],
    () => {
      main_host().edit_disk(disk => {
        for drive in ["red", "blue", "green"] { disk.mount(drive) }
      })

      succeed("init studio")
      for name in ["red", "blue"] { succeed("label studio {name} {name}") }
      steps()
    },
  )
}

test "a wrong command line exits with 2" with scenarios {
  in_studio(() => {
    expect run_command(each("", "borrow", "label studio green a/b")).exit_code == 2
    expect run_command("--help").stdout.contains("usage")
  })
}

test "damaged records are refused, and not replaced" with scenarios {
  in_studio(() => {
    write_file("studio/.takeaway/studio.json", "\{")
    expect refusal_of(each("init studio", "label studio green green")).contains("is damaged")
  })
}
