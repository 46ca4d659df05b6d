// The command `pass`, which moves loans between drives on the road, without the studio.
//
// The receiver's copy stays hidden until the giver has durably given up its own, so an interruption
// never leaves both drives free to edit. The studio hears of it from whichever it meets first.
import io
import uuid
import ./branches { Branch, is_within }
import ./drives { Drive, Handover, Parcel }
import ./output { say }
import ./refusal { Refusal }
import ./trees

// Passes the loans within the `named` folders, or all of them if there are none.
pub fn pass(edit giver: Drive, edit receiver: Drive, named: [Branch]) {
  if giver.label().studio != receiver.label().studio {
    fail Refusal("{giver.name()} and {receiver.name()} belong to different studios")
  }

  if giver.name() == receiver.name() { fail Refusal("both drives are labeled {giver.name()}") }
  resume_either_way(edit giver, edit receiver, named)

  loans = chosen_loans(giver, receiver, named)
  if loans.is_empty() {
    say("{giver.name()} has nothing left to pass")
  } else {
    pass_loans(edit giver, edit receiver, loans)
  }

  giver.require_cleared(named, passed_to: receiver.name())
}

fn pass_loans(edit giver: Drive, edit receiver: Drive, loans: [Parcel]) {
  for parcel in loans {
    receiver.require_room_for(parcel.folder)
    if not trees.is_folder(giver.top, parcel.folder) {
      fail Refusal("{parcel.folder} is missing from {giver.name()}")
    }

    giver.refuse_if_in_use(parcel.folder)
  }

  references = references_to_share(giver, receiver)
  hand_over(edit giver, edit receiver, loans + references) catch failure {
    receiver.recover()
    fail failure
  }

  for parcel in loans {
    say("passed {parcel.folder} from {giver.name()} to {receiver.name()}")
  }

  for parcel in references {
    say("copied {parcel.folder} to {receiver.name()} for reference")
  }
}

// A pass between these drives may have been interrupted, whichever way it was going. This command
// only asks for copies to reach `receiver`, so one that's stuck on its way to `giver` doesn't stop
// it.
fn resume_either_way(edit giver: Drive, edit receiver: Drive, named: [Branch]) {
  hidden = receiver.arriving().map(parcel => parcel.folder)
  resume(giver, edit receiver, must_arrive: hidden.filter(folder => is_chosen(folder, named)))
  resume(receiver, edit giver, must_arrive: [])
}

// Finishes or undoes an interrupted pass from `giver`. A copy that's stuck is only mentioned,
// unless it `must_arrive`.
fn resume(giver: Drive, edit receiver: Drive, must_arrive: [Text]) {
  // A hidden copy is only shown if the giver gave it up, and only dropped if the giver still has
  // it, and isn't a backup that's known to be older.
  claim before Drive.accept(_, parcel) {
    any given in giver.handovers() { given.id == parcel.id and given.route == parcel.route }
  }

  claim before Drive.forget(_, id) {
    any kept in giver.carried() {
      kept.id == id
        and kept.role is :editing
        and any hidden in (old receiver).arriving() { hidden.id == id and supersedes(kept, hidden) }
    }
  }

  for parcel in receiver.arriving() {
    if giver.handovers().any(given => (given.id, given.route) == (parcel.id, parcel.route)) {
      receiver.accept(parcel) catch Refusal(refusal) {
        if must_arrive.has(parcel.folder) { fail refusal }
        say(refusal.message)
      }
    } else if loans_on(giver).any(kept => kept.id == parcel.id and supersedes(kept, parcel)) {
      receiver.forget(parcel.id)
    }
  }

  receiver.sweep()
}

// Whether `kept` has been wherever `hidden` had, and through all of its check-ins.
fn supersedes(kept: Parcel, hidden: Parcel) -> Bool {
  came_by = hidden.route[..hidden.route.size - 1]
  kept.route.first_items(came_by.size) == came_by
    and (hidden.stamps else []).all(stamp => kept.has_stamp(stamp))
}

fn loans_on(drive: Drive) -> List<Parcel> {
  drive.carried().filter(parcel => parcel.role is :editing)
}

fn chosen_loans(giver: Drive, receiver: Drive, named: [Branch]) -> List<Parcel> {
  loans = loans_on(giver)
  on_either = loans + loans_on(receiver)
  for folder in named {
    if not on_either.any(parcel => is_within(parcel.folder, folder)) {
      fail Refusal("{giver.name()} has no whole loan within {folder}")
    }
  }

  loans.filter(parcel => is_chosen(parcel.folder, named))
}

fn is_chosen(folder: Str, named: [Branch]) -> Bool {
  named.is_empty() or named.any(name => is_within(folder, name))
}

// Nothing says which sounds a cue uses, so the receiver gets all that it lacks.
fn references_to_share(giver: Drive, receiver: Drive) -> List<Parcel> {
  var references = List<Parcel>()
  for parcel in giver.carried() {
    if parcel.role is not :reference or receiver.parcel_with(parcel.folder) is not none { continue }
    if not trees.is_folder(giver.top, parcel.folder) { continue }
    receiver.require_room_for(parcel.folder) catch Refusal(refusal) {
      say("not copying {parcel.folder}: {refusal.message}")
      continue
    }

    references.push(parcel)
  }

  references
}

fn hand_over(edit giver: Drive, edit receiver: Drive, parcels: [Parcel]) {
  claim before Drive.give_up(_, _) { Drive.announce returned _ }
  claim before Drive.accept(_, _) { Drive.give_up returned _ }
  claim before Drive.clear_given(_) { Drive.give_up returned _ }

  // What the receiver records is every parcel that's passed.
  claim before Drive.announce(drive, copies) {
    identical(drive.top, old receiver.top) and every parcel in parcels {
      any made in copies { made.id == parcel.id and made.batch is not none }
    }
  }

  // The giver gives up every loan that's passed, and may then remove just what was copied.
  claim before Drive.give_up(_, handovers) {
    every parcel in parcels {
      parcel.role is not :editing or any handover in handovers { handover.id == parcel.id }
    }
  }

  claim before Drive.give_up(_, handovers) {
    every handover in handovers { was_copied(handover, to: old receiver.top) }
  }

  batch = uuid.v4(Random.bytes(16))
  var copies = List<Parcel>(), handovers = List<Handover>()
  for parcel in parcels {
    delivered = receiver.stage_passed(batch, giver, parcel)
    route = parcel.route + [receiver.name()]
    copies.push(Parcel { ..parcel, route, batch })
    if parcel.role is :editing {
      handovers.push(Handover { id: parcel.id, folder: parcel.folder, route, delivered })
    }
  }

  receiver.announce(copies)
  giver.give_up(handovers)
  for parcel in copies { receiver.accept(parcel) }
  receiver.sweep()
  giver.clear_given()
}

spec fn was_copied(handover: Handover, to: io.Folder) -> Bool {
  any Drive.stage(drive, _, _, folder, _) returned tree {
    identical(drive.top, to)
      and folder == handover.folder
      and handover.delivered is some(delivered)
      and identical(delivered, tree)
  }
}
