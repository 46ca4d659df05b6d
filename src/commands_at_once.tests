// Two commands run at the same time, and have to take turns.
import server/scenarios { check_concurrent, write_file }
import ./scene { in_studio }
import ./worked_cue { lend_and_work }

test "two commands at once act as if one ran after the other" with scenarios {
  set_time_limit(120s)
  (first, second) = each(
    ("lend studio red reel2", "lend studio blue reel2/2m1"),
    ("return studio red", "write-off studio red"),
    ("return studio red", "lend studio blue reel1"),
    ("pass red blue", "return studio red"),
    ("pass red blue", "pass blue red"),
    ("pass red blue", "lend studio red reel1/1m1 --due 2099-04-01"),
    ("return studio red reel1/1m1/mix", "write-off studio red reel1/1m1"),
  )
  in_studio(() => {
    lend_and_work()
    check_concurrent(first, second, reads: ["status studio", "status red", "status blue"])
  })
}

test "a check-in takes turns with another command" with scenarios {
  set_time_limit(480s)
  other = each("check-in studio red", "return studio red", "pass red blue", "write-off studio red")
  in_studio(() => {
    lend_and_work()
    check_concurrent("check-in studio red", other, reads: [
      "status studio", "status red", "return studio red",
    ])
  })
}

test "a new folder's return takes turns with another command" with scenarios {
  set_time_limit(240s)
  other = each("return studio blue reel1/1m3", "lend studio blue reel1")
  in_studio(() => {
    for drive in ["red", "blue"] { write_file("{drive}/reel1/1m3/score", drive) }
    check_concurrent("return studio red reel1/1m3", other, reads: ["status studio"])
  })
}
