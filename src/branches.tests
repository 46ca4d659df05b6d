test "a folder has one spelling" {
  expect parse(each("cues/1m1", "./cues//1m1/", "cues/./1m1")) == "cues/1m1"
}

test "a branch is below the top, and is none of the program's own folders" {
  expect parse(each("", ".", "/cues", "..", "cues/../x", ".takeaway", "a/.takeaway/b")) is none
}

expect overlap("cues", "cues/1m1") and overlap("cues/1m1", "cues") and overlap("cues", "cues")
expect not overlap("cues/1m1", "cues/1m10")
expect parent("cues/1m1/audio") == "cues/1m1" and parent("cues") == ""
expect join("", "cues") == "cues" and join("cues", "1m1") == "cues/1m1"
expect ancestors("film/reel1/1m1") == ["film/reel1", "film"]
