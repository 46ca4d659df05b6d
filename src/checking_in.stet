// The command `check-in`. It delivers work as a return does, but it only stamps the drive's
// records, and the save that commits to a delivery leaves the loan as it is.
import io
import time { Date }
import uuid { Uuid }
import ./branches { Branch, is_within }
import ./check_ins { CheckIn }
import ./choosing
import ./contents { Tree }
import ./delivery { Delivery, staging_for }
import ./drives { Drive, Parcel }
import ./due_dates
import ./forecast
import ./ledger { Ledger, Loan }
import ./meeting
import ./merge { Step }
import ./output { report_steps, say }
import ./refusal { Refusal }
import ./strays
import ./studios { Studio }
import ./trees
import ./work { Work }

// Checks in the loans within the `named` folders, or all of them if there are none.
pub fn check_in(edit studio: Studio, edit drive: Drive, named: [Branch], is_dry_run: Bool) {
  // Only these write anything, and a dry run calls none of them.
  claim never uses files except [files.read, Drive.stamp, check_in_folder, Studio.recover]
  claim if is_dry_run {
    Drive.stamp never called and check_in_folder never called and Studio.recover never called
  }

  // The studio only asks for a stamp that the drive has saved, wherever the command is stopped.
  claim before check_in_folder(_, _, _, _, _, stamp) {
    stamp is none or any Drive.stamp(_, saved) returned _ { saved == stamp }
  }

  // No work is taken from a reference copy, or from one whose loan has ended.
  claim before plan_delivery(of, _, parcel, loan, _) {
    meeting.standing_of(parcel, of.state.ledger) == :current(loan)
  }

  claim before check_in_folder(_, _, _, delivery, _, _) { plan_delivery returned delivery }

  today = due_dates.local_date()
  for folder in named { refuse_unless_on_loan(folder, studio.state.ledger, drive) }

  var checked_in = List<Text>(), stamp: Uuid? = none, has_found_work = false
  for folder in choosing.chosen_folders(named, studio, drive) {
    parcel = drive.parcel_with(folder) else panic("only folders on the drive are chosen")
    standing = meeting.standing_of(parcel, studio.state.ledger)
    if standing is :lapsed { say(no_longer_on_loan(folder)) }
    :current(loan) = standing else continue
    delivery = plan_delivery(studio, drive, parcel, loan, folder)
    if is_dry_run {
      preview(studio, drive, loan, delivery, today)
    } else {
      // One stamp does for all the loans, since the drive's records may be large.
      if not has_found_work and not delivery.steps.is_empty() {
        stamp = try_to_stamp(edit drive)
        has_found_work = true
      }

      check_in_folder(edit studio, drive, loan, delivery, today, stamp) catch failure {
        studio.recover()
        fail failure
      }
    }

    checked_in.push(folder)
    for early in loan.home {
      if not is_within(early, folder) or drive.is_left_over(early) { continue }
      if trees.is_folder(drive.top, early) { say(no_longer_on_loan(early)) }
    }
  }

  strays.report(strays.find(:beside_below_top, checked_in, drive, studio.top), drive)
  if not drive.carried()
      .any(parcel => meeting.standing_of(parcel, studio.state.ledger) is :current(_)) {
    say("{drive.name()} has nothing to check in")
  }
}

fn try_to_stamp(edit drive: Drive) -> Uuid? {
  stamp = uuid.v4(Random.bytes(16))
  drive.stamp(stamp) catch io.Error(error) {
    Log.line("takeaway: a backup that misses this check-in won't be recognized: {error}")
    return none
  }

  stamp
}

// For a folder that was named. One that's above a copy, or isn't on the drive, passes.
fn refuse_unless_on_loan(folder: Str, ledger: Ledger, drive: Drive) {
  if drive.has_new_folder(folder) {
    fail Refusal("{folder} isn't in any lent folder. Return it by name")
  }

  parcel = drive.parcel_with(folder) else return
  match meeting.standing_of(parcel, ledger) {
    :reference => fail Refusal("the reference copy of {parcel.folder} can't be checked in")
    :lapsed => fail Refusal(no_longer_on_loan(folder))
    :current(loan) => {
      // It came home early, and has been made again on the drive.
      if not loan.covers(folder) and trees.is_folder(drive.top, folder) {
        fail Refusal(no_longer_on_loan(folder))
      }
    }
  }
}

fn no_longer_on_loan(folder: Str) -> Text { "{folder} is no longer on loan. Return it for review" }

// Plans the delivery of what has changed in `folder` since it was lent or last checked in.
fn plan_delivery(
  studio: Studio,
  drive: Drive,
  parcel: Parcel,
  loan: Loan,
  folder: Str,
) -> Delivery {
  // The steps are a return's plan for what the drive was seen to hold.
  claim if succeeds {
    any trees.scan(top, scanned, skipped) returned found {
      identical(top, drive.top)
        and scanned == folder
        and skipped == drive.leftover_folders()
        and any Studio.baseline_for(of, carried, taken_as, part, held) returned baseline {
          identical((of, carried, held), (studio, parcel, found))
            and part == folder
            and taken_as == :current(loan)
            and any merge.plan(standing, from, to) returned steps {
              standing == :current(loan)
                and identical((from, to), (baseline, found))
                and steps == result.steps
            }
        }
    }
  }

  claim if succeeds {
    every step in result.steps { step.to is none or result.wanted.get(step.path) == step.to }
  }

  Work { found, steps, .. } = work.find(studio, drive, parcel, :current(loan), folder)

  // After the commit, an original that can't be read would hold up every command.
  for step in steps { _ = trees.content_at(studio.top, step.path) }

  staging = staging_for(studio.top, folder)
  Delivery { folder, staging, drive: drive.name(), steps, wanted: needed_by(steps, found) }
}

// Only what the steps bring is staged, so what changed just in the studio makes no review folder.
fn needed_by(steps: [Step], found: Tree) -> Tree {
  claim every step in steps {
    step.to is none or result.get(step.path) == found.get(step.path)
  }

  var paths = Set<Text>()
  for at, step in steps {
    invariant every done in steps[..at] { done.to is none or paths.has(done.path) }

    if step.to is none { continue }
    paths.add(step.path)
    for above in branches.ancestors(step.path) { paths.add(above) }
  }

  found.filter((path, _) => paths.has(path))
}

fn preview(studio: Studio, drive: Drive, loan: Loan, delivery: Delivery, today: Date) {
  studio.require_free(delivery.staging)
  for path, content in delivery.wanted {
    if content is :other { fail trees.uncopyable(drive.top, path) }
  }

  refused = forecast.refused_paths(studio.top, delivery.steps)
  say("would check in {delivery.folder} from {delivery.drive}{due_dates.note(loan.due, today)}")
  report_steps(delivery.steps, refused, review: none)
}

fn check_in_folder(
  edit studio: Studio,
  drive: Drive,
  loan: Loan,
  delivery: Delivery,
  today: Date,
  stamp: Uuid?,
) {
  // The ledger is saved as it was, so no loan ends, shrinks or changes its date.
  claim before Studio.save(saved) { saved.state.ledger == old studio.state.ledger }

  // Nothing lets a copy leave its drive, or changes what the drive has it for.
  claim never uses Studio.commit
  claim never uses Drive.clear
  claim never uses Drive.set_role

  claim before Studio.commit_check_in(_, committed, check_in) {
    (committed == delivery and check_in.stamp == stamp)
      and any Delivery.stage(staged, _, _, _, _, _) returned _ { staged == delivery }
  }

  studio.stage(delivery, drive, delivery.folder)
  studio.commit_check_in(delivery, CheckIn {
    loan: loan.id,
    lent_folder: loan.folder,
    date: today,
    stamp,
  })

  outcome = studio.deliver()
  say("checked in {delivery.folder} from {delivery.drive}{due_dates.note(loan.due, today)}")
  report_steps(delivery.steps, outcome.refused, outcome.review)
}
