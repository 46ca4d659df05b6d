// The command `return`. Each folder comes home by itself: its work is staged in the studio, one
// save ends the loan and commits to the delivery, and only after that is the drive's copy removed.
import io
import time { Date }
import ./branches { Branch, is_within }
import ./choosing
import ./contents { Content, Tree }
import ./delivery { Delivery, Outcome, staging_for }
import ./drives { Drive, Parcel }
import ./due_dates
import ./ledger { Ledger }
import ./meeting
import ./merge { Standing, Step }
import ./new_folders
import ./output { report_steps, say }
import ./strays { Scope }
import ./studios { Receipt, Studio }
import ./trees
import ./work { Work }

// Brings home the `named` folders that are new, and the copies within the others. With no names, it
// brings every copy.
pub fn bring_home(edit studio: Studio, edit drive: Drive, named: [Branch]) {
  // No folder comes home as a new one unless it was named.
  claim before new_folders.return_new_folder(_, _, folder) {
    any name in named { name == folder }
  }

  today = due_dates.local_date()
  named_new = named.filter(folder => drive.has_new_folder(folder))
  folders = choosing.chosen_folders(named, studio, drive, named_new)
  for folder in folders {
    {
      if named_new.any(name => name == folder) {
        new_folders.return_new_folder(edit studio, edit drive, folder)
      } else {
        return_copy(edit studio, edit drive, folder, today)
      }
    } catch failure {
      studio.recover()
      fail failure
    }
  }

  scope: Scope = if named.is_empty() { :whole_drive } else { :beside }
  staying = strays.find(scope, folders, drive, studio.top)
  if named.is_empty() and folders.is_empty() { explain_empty_return(drive, staying) }
  strays.report(staying.sorted(), drive)
  drive.require_cleared(named)
}

// For a drive that had no copies to return.
fn explain_empty_return(drive: Drive, staying: [Text]) {
  drive.mention_leftovers()

  // Someone who reads this may wipe the drive.
  is_bare = staying.is_empty() and not drive.has_leftovers() and drive.arriving().is_empty()
  if is_bare { say("{drive.name()} carries nothing") }
}

fn return_copy(edit studio: Studio, edit drive: Drive, folder: Str, today: Date) {
  // A receipt lists only what was lent or checked in, what the studio was seen to have, and what's
  // been staged.
  claim before Studio.commit(_, delivery, receipt) {
    any Drive.parcel_with returned some(parcel) {
      (receipt.parcel, receipt.folder) == (parcel.id, folder)
        and any Delivery.stage(staged, top, _, _, _, _) returned _ {
          staged == delivery
            and identical(top, old studio.top)
            and every path, content in receipt.tree {
              (old studio).check_ins_of(parcel.id).held_at(parcel, path) == content
                or staged.wanted.get(path) == content
                or was_seen(old studio.top, path, content)
            }
        }
    }
  }

  // All that a step puts in the cue has been staged, so none of it depends on what's there now.
  claim before Delivery.stage(delivery, _, _, _, _, _) {
    every step in delivery.steps { step.to is none or delivery.wanted.get(step.path) == step.to }
  }

  // The steps that are committed to are the plan for what the drive was just seen to hold.
  claim before Studio.commit(_, delivery, receipt) {
    last trees.scan(old drive.top, folder, (old drive).leftover_folders()) returned scanned
      and identical(scanned, receipt.tree)
      and any merge.plan(_, _, returned) returned steps {
        identical(returned, scanned) and steps == delivery.steps
      }
  }

  // That plan goes by the ledger, and by all that was lent or checked in of the folder.
  claim before merge.plan(standing, lent, returned) {
    any Drive.parcel_with(_, within) returned some(parcel) {
      within == folder
        and standing == meeting.standing_of(parcel, old studio.state.ledger)
        and any Studio.baseline_for(of, carried, taken_as, part, found) returned baseline {
          identical(of, old studio)
            and identical((carried, found, baseline), (parcel, returned, lent))
            and part == folder
            and taken_as == standing
        }
    }
  }

  // Without a current loan, work is staged beside the whole folder that the drive was given, and
  // its review folder is named after that. Otherwise it goes by the folder that's being returned.
  claim before Studio.commit(_, delivery, _) {
    any Drive.parcel_with(_, within) returned some(parcel) {
      is_current = meeting.standing_of(parcel, old studio.state.ledger) is :current(_)
      within == folder
        and (if is_current { delivery.folder == folder } else { delivery.folder == parcel.folder })
        and any staging_for(_, beside) returned staging {
          beside == delivery.folder and staging == delivery.staging
        }
    }
  }

  // A loan only ends, which frees its folder for another drive, once this one has stopped offering
  // it.
  claim before Ledger.end_loan(_, id) {
    any Drive.set_role(_, ids, role) returned _ { ids.has(id) and role is not :editing }
  }

  // The drive's copy is touched last, once the work has been committed to and then delivered.
  claim before meeting.clear_returned(_, _) {
    Studio.commit returned _ and after Studio.commit returned _ { Studio.settle returned _ }
  }

  claim never uses Drive.clear except [meeting.clear_returned]

  parcel = drive.parcel_with(folder) else panic("only folders on the drive are chosen")
  standing = meeting.standing_of(parcel, studio.state.ledger)
  Work { baseline, found, steps } = work.find(studio, drive, parcel, standing, folder)

  // The copy is about to leave the drive, so this stages more than the steps need, for review.
  cue: Str = if standing is :current(_) { folder } else { parcel.folder }
  entries = wanted_entries(studio, folder, standing, baseline, found)
  prove every step in steps { step.to is none or entries.get(step.path) == step.to }
  wanted = with_folders_between(cue, folder, entries)

  staging = staging_for(studio.top, cue)
  delivery = Delivery { folder: cue, staging, drive: drive.name(), steps, wanted }
  studio.stage(delivery, drive, folder)

  if standing is :current(loan) {
    if folder == loan.folder {
      drive.set_role([parcel.id], :returning)
      studio.state.ledger.end_loan(loan.id)
    } else {
      studio.state.ledger.end_part(loan.id, folder)
    }
  }

  studio.commit(delivery, Receipt { drive: drive.name(), parcel: parcel.id, folder, tree: found })

  outcome = studio.deliver()
  if found.is_empty() {
    say(
      "{folder} is missing from {drive.name()}. If it was renamed or moved, its work is still there"
    )
  } else {
    report(folder, standing, delivery, outcome, today)
  }

  meeting.clear_returned(edit studio, edit drive)
}

// What has to be copied from the drive, with the folders that it's in.
fn wanted_entries(
  studio: Studio,
  folder: Str,
  standing: Standing,
  lent: Tree,
  returned: Tree,
) -> Tree {
  claim if succeeds {
    every path, content in returned {
      lent.get(path) == content
        or result.get(path) == content
        or was_seen(studio.top, path, content)
    }
  }

  claim if succeeds and standing is :current(loan) {
    every path, content in returned {
      if loan.covers(path) and lent.get(path) != content { result.get(path) == content }
    }
  }

  // If the studio's folder has gone, even an untouched copy may be the last one.
  has_work = returned != lent or not trees.is_folder(studio.top, folder)
  var paths = Set<Text>()
  for path, content in returned {
    invariant every done, held in returned {
      _rest.has(done)
        or lent.get(done) == held
        or paths.has(done)
        or was_seen(studio.top, done, held)
    }

    invariant if standing is :current(loan) {
      every done, held in returned {
        _rest.has(done) or not loan.covers(done) or lent.get(done) == held or paths.has(done)
      }
    }

    // Only a current loan is compared with the studio, which spares reading a whole sound library.
    in_studio = if standing is :current(_) { trees.content_at(studio.top, path) } else { none }
    if merge.is_wanted(standing, has_work, path, lent.get(path), in_studio, content) {
      paths.add(path)
      for above in branches.ancestors(path) { paths.add(above) }
    }
  }

  var wanted = copy returned
  wanted.retain((path, _) => paths.has(path))
  wanted
}

// Adds the folders that lead from `cue` to its `part`, if anything is wanted of that.
fn with_folders_between(cue: Str, part: Str, wanted: Tree) -> Tree {
  claim every path, content in wanted { result.get(path) == content }

  var tree: Tree = Map()
  if wanted.is_empty() { return tree }
  for above in reverse branches.ancestors(part) {
    if is_within(above, cue) { tree[above] = :folder }
  }

  for path, content in wanted { tree[path] = content }
  tree
}

spec fn was_seen(top: io.Folder, path: Str, content: Content) -> Bool {
  any trees.content_at(place, at) returned found {
    identical(place, top) and at == path and found == content
  }
}

fn report(folder: Str, standing: Standing, delivery: Delivery, outcome: Outcome, today: Date) {
  // The loan has ended by now, so a failure here would leave the return half done.
  claim succeeds

  say(match standing {
    :current(loan) => "returned {folder} from {delivery.drive}{due_dates.note(loan.due, today)}"
    :reference => "took the reference copy of {folder} off {delivery.drive}"
    :lapsed => "took {folder} off {delivery.drive}, whose loan had ended"
  })

  report_steps(delivery.steps, outcome.refused, outcome.review)
}
