// Finds the work in a drive's copy. A return and a check-in both start here, so they refuse the
// same things and make the same plan.
import ./branches
import ./contents { Tree }
import ./drives { Drive, Parcel }
import ./merge { Standing, Step }
import ./refusal { Refusal }
import ./studios { Studio }
import ./trees

pub data Work {
  baseline: Tree,  // what the folder held when it was last checked in, or else lent
  found: Tree,     // what it holds now
  steps: List<Step>,
}

// `folder` is all or part of `parcel`.
pub fn find(studio: Studio, drive: Drive, parcel: Parcel, standing: Standing, folder: Str) -> Work {
  // Each step brings what the drive holds, at a path that has changed and is still on loan.
  claim if succeeds {
    every step in result.steps {
      standing is :current(loan)
        and loan.covers(step.path)
        and result.baseline.get(step.path) != result.found.get(step.path)
        and (step.to is none or step.to == result.found.get(step.path))
    }
  }

  if standing is :current(_) {
    require_up_to_date(studio, drive, parcel)
    require_both_in_place(studio, drive, parcel, folder)
  }

  drive.refuse_if_in_use(folder)
  found = drive.scan(folder)
  baseline = studio.baseline_for(parcel, standing, folder, found)
  steps = merge.plan(standing, baseline, found)
  Work { baseline, found, steps }
}

fn require_up_to_date(studio: Studio, drive: Drive, parcel: Parcel) {
  claim fails == studio.check_ins_of(parcel.id).were_missed_by(parcel)

  if not studio.check_ins_of(parcel.id).were_missed_by(parcel) { return }
  advice = "If the newer copy is lost, write it off with `takeaway write-off`, and return this one"
  fail Refusal(
    "{parcel.folder} on {drive.name()} is older than its last check-in. {advice} for review"
  )
}

// A folder that's missing was more likely moved than deleted, so neither side takes it as a change.
fn require_both_in_place(studio: Studio, drive: Drive, parcel: Parcel, folder: Str) {
  advice = "Put it back, or if it's lost, write it off"
  if not trees.is_folder(drive.top, folder) {
    fail Refusal("{folder} is missing from {drive.name()}. {advice}")
  }

  check_ins = studio.check_ins_of(parcel.id)
  original = if check_ins.held_at(parcel, folder) is not none {
    folder
  } else {
    branches.parent(folder)
  }

  if trees.is_folder(studio.top, original) { return }
  if check_ins.held_at(parcel, original) == :folder {
    fail Refusal("{original} is missing from the studio. {advice}")
  }

  fail needs_its_parent(folder)
}

pub fn needs_its_parent(folder: Str) -> Refusal {
  Refusal("{folder} can't come home by itself. Return {branches.parent(folder)}")
}
