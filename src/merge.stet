// Decides what a copy that has come back may change in the studio. Work that has been checked in
// counts here as if it had been `lent`.
import json { Json }
import ./branches { is_within }
import ./contents { Content, Tree }
import ./ledger { Loan }

// What a copy is to the studio when it comes back. It has `lapsed` if its loan has ended.
pub type Standing = current(Loan) | reference | lapsed

// Whether the studio has to take in something from the drive before the drive's copy is removed.
// What no step then uses is placed for review.
pub fn is_wanted(
  standing: Standing,
  has_work: Bool,
  path: Str,
  lent: Content?,
  in_studio: Content?,
  returned: Content,
) -> Bool {
  // Work is only left behind if the studio already has the very same.
  claim if has_work and returned != lent and returned != in_studio { result }

  match standing {
    // What the studio seems to have may be another name for something that a step deletes.
    :current(loan) => returned != in_studio or (returned != lent and loan.covers(path))
    :reference => returned != lent

    // A session can only be heard with all of its files, so the unchanged ones come too.
    :lapsed => has_work
  }
}

// One change to the studio. `none` means that nothing is at the path.
pub data Step { path: Text, from: Content?, to: Content? }

pub Step is Json

// Returns the changes to make, in order. A folder is emptied before it's deleted, and made before
// it's filled.
pub fn plan(standing: Standing, lent: Tree, returned: Tree) -> List<Step> {
  // Only a current loan changes anything, and only in its own folder.
  claim every step in result { standing is :current(loan) and loan.covers(step.path) }

  // Every change was made on the drive, and replaces nothing but what was lent.
  claim every step in result { is_drives_work(step, lent, returned) }

  // No edit, addition or deletion is left out.
  claim if standing is :current(loan) {
    every path, content in returned {
      if loan.covers(path) and lent.get(path) != content {
        any step in result { step.path == path and step.to == content }
      }
    }
  }

  claim if standing is :current(loan) {
    every path, _ in lent {
      if loan.covers(path) and not returned.has(path) {
        any step in result { step.path == path and step.to is none }
      }
    }
  }

  :current(loan) = standing else return []
  var steps = List<Step>()
  for path, before in lent {
    after = returned.get(path)
    if loan.covers(path) and after != before and not is_edit(before, after) {
      steps.push(Step { path, from: before, to: none })
    }
  }

  steps.reverse()
  for path, after in returned {
    before = lent.get(path)
    if loan.covers(path) and before != after {
      steps.push(Step { path, from: if is_edit(before, after) { before } else { none }, to: after })
    }
  }

  steps
}

// A cue that came home early is the studio's, whatever the rest of its reel brings back later.
pub proof fn early_return_is_left_alone(loan: Loan, lent: Tree, returned: Tree) {
  claim every step in plan(:current(loan), lent, returned) {
    is_within(step.path, loan.folder)
      and every early in loan.home { not is_within(step.path, early) }
  }
}

spec fn is_drives_work(step: Step, lent: Tree, returned: Tree) -> Bool {
  lent.get(step.path) != returned.get(step.path)
    and (step.from is none or step.from == lent.get(step.path))
    and (step.to is none or step.to == returned.get(step.path))
}

// A file replaces a file in one step. Any other change is a deletion and then an addition.
fn is_edit(before: Content?, after: Content?) -> Bool {
  before is some(:file(_)) and after is some(:file(_))
}

pub type Verdict = due | done | conflict

// Says what to do about a step, given what's in the studio now.
pub fn Step.verdict(self, found: Content?) -> Verdict {
  claim (result is :due) == (found == @from)
  claim (result is :conflict) == (found != @from and found != @to)

  if found == @from { :due } else if found == @to { :done } else { :conflict }
}
