fn id(number: u64) -> Uuid { Uuid { high: 0, low: number } }

fn loan_of(number: u64, folder: Branch, drive: DriveName) -> Loan {
  Loan { id: id(number), folder, drive }
}

fn with_reel_on_red() -> Ledger {
  var ledger = Ledger.new()
  ledger.lend(loan_of(1, "film/reel1", "red"))
  ledger
}

test "a folder that's out can't be lent, nor can its parent or its child" {
  var ledger = with_reel_on_red()
  folder = each("film/reel1", "film", "film/reel1/1m1")
  expect ledger.lend(loan_of(2, folder, "blue")) fails AlreadyOut { .. }

  ledger.end_loan(id(1))
  ledger.lend(loan_of(2, folder, "blue"))
}

test "a folder whose name only starts the same is free" {
  var ledger = with_reel_on_red()
  expect ledger.is_out("film/reel1/a.wav") and not ledger.is_out("film/reel10")
  ledger.lend(loan_of(2, "film/reel10", "blue"))
}

test "a saved ledger that lends a folder twice isn't read" {
  var ledger = with_reel_on_red()
  ledger.lend(loan_of(2, "trailer", "blue"))
  saved = json.encode(ledger)
  expect json.try_decode<Ledger>(saved) == ledger
  expect json.try_decode<Ledger>(saved.replace("trailer", "film")) is none
}

test "two drives can't share a name" {
  var ledger = Ledger.new()
  expect ledger.add_drive("red", id(1))
  expect not ledger.add_drive("red", id(2))
  expect ledger.add_drive("red", id(1))
}
