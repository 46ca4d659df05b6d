import io
import server/scenarios { write_file }
import ./main { in_studio }
import ./scene { output_of, succeed }

fn stays(path: Str) -> Text { "{path} isn't in any lent folder, and stays on red" }

test "new folders are pointed out, at the top of the drive and after its loans have gone"
    with scenarios {
  in_studio(() => {
    write_file("studio/song/score", "verse")
    write_file("studio/cues/1m1/score", "theme")
    for path in ["lost+found/scrap", ".Trash-1000/files/old"] { write_file("red/{path}", "junk") }
    succeed("lend studio red song cues/1m1")

    write_file("red/song/score", "verse, chorus")
    write_file("red/song2/score", "ballad")
    expect output_of("return studio red song")
      == ["returned song from red", "  edited song/score", stays("song2")]

    write_file("red/cues/1m3/score", "sting")
    write_file("red/demos/waltz/score", "waltz")
    staying: List<Text> = [stays("cues/1m3"), stays("demos"), stays("song2")]
    expect output_of("return studio red") == ["returned cues/1m1 from red"] + staying
    expect output_of("return studio red") == staying

    expect output_of("return studio red song2 cues/1m3 demos") == [
      "returned song2 from red, as a new folder",
      "  added song2",
      "  added song2/score",
      "returned cues/1m3 from red, as a new folder",
      "  added cues/1m3",
      "  added cues/1m3/score",
      "returned demos from red, as a new folder",
      "  added demos",
      "  added demos/waltz",
      "  added demos/waltz/score",
    ]
    expect output_of("return studio red") == ["red carries nothing"]
  })
}
