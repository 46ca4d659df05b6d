// A studio and a drive each keep their state in one JSON file, which is replaced whole.
import file_details
import io
import json { Json }
import ./branches { records_folder }
import ./refusal { Refusal }
import ./trees

pub fn exist(top: io.Folder, name: Str) -> Bool { top.exists("{records_folder}/{name}") }

pub fn load<T: Json + Owned>(top: io.Folder, name: Str) -> T {
  path = "{records_folder}/{name}"
  saved = top.read(path)

  // The last run may have been killed before its save was durable, and this one will act on it.
  top.sync(records_folder)
  json.decode_saved<T>(saved) catch e { fail Refusal("{top.name_of(path)} is damaged: {e}") }
}

pub fn save<T: Json>(top: io.Folder, name: Str, state: T) {
  top.save("{records_folder}/{name}", json.encode(state))
}

// A studio inside another could lend the same folders, and a drive inside one could be lent itself.
pub fn refuse_nesting(place: Path) {
  found = file_details.find_upward("{place}/..", [records_folder]) else return
  fail Refusal("{place} is inside {io.real_path(found.folder)}, which is a studio or a drive")
}

// A studio or a drive may have been made above an older one, whose records it knows nothing about.
pub fn refuse_shared(top: io.Folder, folder: Str) {
  is_shared = branches.ancestors(folder).any(above => top.exists("{above}/{records_folder}"))
    or trees.survey(top, folder).any(((path, _)) => path.ends_with("/{records_folder}"))
  if is_shared { fail Refusal("{folder} overlaps another studio or drive") }
}
