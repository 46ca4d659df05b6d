fn id(number: u64) -> Uuid { Uuid { high: 0, low: number } }

fn loan_of(number: u64, folder: Branch, drive: DriveName) -> Loan {
  Loan { id: id(number), folder, route: [drive] }
}

fn with_reel_on_red() -> Ledger {
  var ledger = Ledger.new()
  ledger.lend(loan_of(1, "film/reel1", "red"))
  ledger
}

test "a folder that's out can't be lent, nor can its parent or its child" {
  var ledger = with_reel_on_red()
  folder = each("film/reel1", "film", "film/reel1/1m1")
  expect ledger.lend(loan_of(2, folder, "blue")) fails AlreadyOut { .. }

  ledger.end_loan(id(1))
  ledger.lend(loan_of(2, folder, "blue"))
}

test "a folder whose name only starts the same is free" {
  var ledger = with_reel_on_red()
  expect ledger.is_out("film/reel1/a.wav") and not ledger.is_out("film/reel10")
  ledger.lend(loan_of(2, "film/reel10", "blue"))
}

test "a saved ledger that lends a folder twice isn't read" {
  var ledger = with_reel_on_red()
  ledger.lend(loan_of(2, "trailer", "blue"))
  saved = json.encode(ledger)
  expect json.try_decode<Ledger>(saved) == ledger
  expect json.try_decode<Ledger>(saved.replace("trailer", "film")) is none
}

test "a cue that comes home early isn't out, and the rest of its reel still is" {
  var ledger = with_reel_on_red()
  for cue in ["1m1", "1m2", "1m1"] { ledger.end_part(id(1), "film/reel1/{cue}") }
  expect ledger.loans[0].home == ["film/reel1/1m1", "film/reel1/1m2"]
  expect not ledger.is_out(each("film/reel1/1m1", "film/reel1/1m1/score", "film/reel1/1m2"))
  expect ledger.is_out("film/reel1") and ledger.is_out("film/reel1/1m10")
}

test "two drives can't share a name" {
  var ledger = Ledger.new()
  expect ledger.add_drive("red", id(1))
  expect not ledger.add_drive("red", id(2))
  expect ledger.add_drive("red", id(1))
}

test "a loan follows its copy, in whichever order the news comes" {
  var ledger = with_reel_on_red()
  var news: List<Route> = [["red", "blue"], ["red", "blue", "green"]]
  if each(false, true) { news.reverse() }
  for route in news { ledger.follow(id(1), route) }
  ledger.follow(id(1), ["red", "pink", "blue", "red"])
  expect ledger.loans.map(loan => loan.route) == [["red", "blue", "green"]]
}

test "a loan ends if it turns out to have gone through a written-off drive" {
  var ledger = with_reel_on_red()
  ledger.write_off("blue")
  ledger.follow(id(1), ["red", "blue", "green"])
  expect ledger.loans == []
}
