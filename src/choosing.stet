// Turns the names that a return or a check-in was given into folders on the drive.
import ./branches { Branch, is_within }
import ./drives { Drive }
import ./output { say }
import ./refusal { Refusal }
import ./studios { Studio }
import ./trees

// No names stand for every copy. A name in `new_folders` stands for itself.
pub fn chosen_folders(
  named: [Branch],
  studio: Studio,
  drive: Drive,
  new_folders: [Branch] = [],
) -> List<Text> {
  if named.is_empty() { return drive.carried().map(parcel => parcel.folder) }
  var folders = List<Text>()
  for folder in named {
    if new_folders.has(folder) {
      folders.push(folder)
    } else {
      folders.append(folders_meant_by(folder, studio, drive))
    }
  }

  folders
}

// A name can stand for the parcels within it, or for a part of one parcel.
fn folders_meant_by(named: Str, studio: Studio, drive: Drive) -> List<Text> {
  var folders = List<Text>()
  for parcel in drive.carried() {
    if is_within(parcel.folder, named) {
      folders.push(parcel.folder)
    } else if is_within(named, parcel.folder)
        and not drive.is_left_over(named)
        and trees.is_folder_as_spelled(drive.top, named) {
      if parcel.role is :reference {
        fail Refusal("the reference copy of {parcel.folder} can only be returned whole")
      }

      folders.push(named)
    }
  }

  if folders.is_empty() { explain_absence(named, studio, drive) }
  folders
}

// A name that stands for nothing is no mistake if its folder has left, as it has if a command is
// run twice.
fn explain_absence(named: Str, studio: Studio, drive: Drive) {
  if drive.overlaps_leftover(named) {
    drive.mention_leftovers(named)
  } else if studio.state.ledger.is_out(named) or not trees.is_folder(studio.top, named) {
    fail Refusal("{named} isn't on {drive.name()}")
  } else {
    say("{drive.name()} has nothing left of {named}")
  }
}
