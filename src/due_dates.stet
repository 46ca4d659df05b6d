// A due date is only a reminder. A loan lasts until it's returned or written off.
import system
import time { Date }
import zone

// Returns words to add to a line about a loan, or "" if it has no due date.
pub fn note(due: Date?) -> Text {
  date = due else return ""
  note_on(date, zone.local(system.time_zone()).to_local(Clock.now()).date)
}

fn note_on(due: Date, today: Date) -> Text {
  days_late = Int(today.day_number()) - due.day_number()
  if days_late > 0 { ", {days_late.with_noun("day", "days")} overdue" } else { ", due {due}" }
}

test "a loan is overdue from the day after its date" {
  due = Date { year: 2027, month: 2, day: 28 }
  expect note_on(due, due) == ", due 2027-02-28"
  expect note_on(due, Date { year: 2027, month: 3, day: 1 }) == ", 1 day overdue"
}
