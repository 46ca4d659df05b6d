import uuid

const on_red: Standing = :current(Loan { id: uuid.nil, folder: "cue", route: ["red"] })

fn file(version: u8) -> Content { :file([version; 32]) }

fn tree(entries: [(Str, Content)]) -> Tree {
  var built: Tree = Map()
  built["cue"] = :folder
  for (name, content) in entries { built["cue/{name}"] = content }
  built
}

test "a folder that became a file is emptied, deleted and then replaced" {
  lent = tree([("mix", :folder), ("mix/a", file(1)), ("same", file(2)), ("score", file(3))])
  returned = tree([("mix", file(4)), ("same", file(2)), ("score", file(5))])
  expect plan(on_red, lent, returned) == [
    Step { path: "cue/mix/a", from: file(1), to: none },
    Step { path: "cue/mix", from: :folder, to: none },
    Step { path: "cue/mix", from: none, to: file(4) },
    Step { path: "cue/score", from: file(3), to: file(5) },
  ]
  expect plan(:reference, lent, returned) == []
}

test "a step waits for exactly what was lent" {
  step = Step { path: "cue/score", from: file(1), to: file(2) }
  expect step.verdict(file(1)) is :due and step.verdict(file(2)) is :done
  expect step.verdict(file(3)) is :conflict and step.verdict(none) is :conflict
}
