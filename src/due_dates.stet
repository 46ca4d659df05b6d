// A due date is only a reminder. A loan lasts until it's returned or written off.
import system
import time { Date }
import zone

// Warns if the time zone can't be found, so call it once in a command.
pub fn local_date() -> Date {
  local = zone.local(system.time_zone()) catch _ {
    Log.line("takeaway: the time zone can't be found, so dates are in UTC. Check TZ")
    zone.Zone.new_utc()
  }

  local.to_local(Clock.now()).date
}

// Returns words to add to a line about a loan, or "" if it has no due date.
pub fn note(due: Date?, today: Date) -> Text {
  date = due else return ""
  days_late = Int(today.day_number()) - date.day_number()
  if days_late > 0 { ", {days_late.with_noun("day", "days")} overdue" } else { ", due {date}" }
}

test "a loan is overdue from the day after its date" {
  due = Date { year: 2027, month: 2, day: 28 }
  expect note(due, due) == ", due 2027-02-28"
  expect note(due, Date { year: 2027, month: 3, day: 1 }) == ", 1 day overdue"
}
