// A backup of a drive is used after the drive itself has been checked in.
import server/scenarios { write_file }
import ./main { in_studio }
import ./scene { back_up, files_in, listing_of, refusal_of, succeed }

test "a backup that missed a check-in is refused, and goes for review once it's written off"
    with scenarios {
  command = each("return studio", "check-in studio", "check-in --dry-run studio")
  (named, is_passed) = (each("", "reel1/1m1/takes"), each(false, true))
  in_studio(() => {
    succeed("lend studio red reel1/1m1")
    back_up("red", "backup")
    write_file("red/reel1/1m1/score", "new theme")
    write_file("red/reel1/1m1/takes/b", "take b")
    succeed("check-in studio red")

    (place, name): (Str, Str) = if is_passed { ("blue", "blue") } else { ("backup", "red") }
    if is_passed { succeed("pass backup blue") }
    before = (listing_of("studio"), listing_of("./{place}"))
    refusal = refusal_of("{command} {place} {named}")
    expect refusal.contains("older than its last check-in") and refusal.contains("write-off")
    expect (listing_of("studio"), listing_of("./{place}")) == before

    for advised in ["write-off studio {name} reel1/1m1", "return studio {place}"] {
      succeed(advised)
    }

    expect files_in("studio/reel1/1m1") == ["score=new theme", "takes/a=take a", "takes/b=take b"]
    expect files_in("studio/reel1/1m1.review-{name}") == ["score=theme", "takes/a=take a"]
  })
}
