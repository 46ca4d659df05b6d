fn file(version: u8) -> Content { :file([version; 32]) }

fn cue() -> Parcel {
  var lent: Tree = Map()
  lent["cue"] = :folder
  lent["cue/part"] = file(1)
  lent["cue/score"] = file(2)
  Parcel {
    id: uuid.nil,
    folder: "cue",
    role: :editing,
    route: ["red"],
    due: none,
    lent,
    batch: none,
  }
}

test "the baseline has what was checked in, with each folder before its contents" {
  var check_ins = CheckIns.new()
  expect check_ins.baseline(cue(), "cue") == cue().lent

  check_ins.record(Step { path: "cue/part", from: file(1), to: none }, true)
  check_ins.record(Step { path: "cue/score", from: file(2), to: file(3) }, true)
  check_ins.record(Step { path: "cue/mix/left", from: none, to: file(4) }, true)
  check_ins.record(Step { path: "cue/mix", from: none, to: :folder }, true)
  saved = json.decode<CheckIns>(json.encode(check_ins))
  expect saved.baseline(cue(), "cue").into_list()
    == [("cue", :folder), ("cue/mix", :folder), ("cue/mix/left", file(4)), ("cue/score", file(3))]
}

test "a saved conflict that isn't among the changes isn't read" {
  expect json.try_decode<CheckIns>(`{"changes":{"cue/part":null},"conflicts":{"cue/part":null}}`)
    is not none
  expect json.try_decode<CheckIns>(`{"changes":{},"conflicts":{"cue/part":null}}`) is none
}
