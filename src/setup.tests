import server/scenarios
import ./scene { in_studio, refusal_of, succeed }

test "setting up twice is harmless, and a name belongs to one drive" with scenarios {
  in_studio(() => {
    succeed("init studio")
    succeed("label studio red red")
    expect refusal_of("label studio green red") == "another drive is already called red"
    succeed("label studio green green")
  })
}

test "studios and drives don't nest" with scenarios {
  in_studio(() => {
    expect refusal_of("init studio/reel1")
      == "studio/reel1 is inside /here/studio, which is a studio or a drive"
    expect refusal_of("init red") == "red is a drive"
    expect refusal_of("label studio {each("studio", "studio/reel1", ".")} x")
      .ends_with("have to be separate places")
    expect refusal_of("label green red x").starts_with("green isn't a studio")
  })
}
