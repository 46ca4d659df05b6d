// The commands that prepare a studio and its drives.
import io
import uuid
import ./drives { Label }
import ./ledger { DriveName }
import ./records
import ./refusal { Refusal }
import ./studios { Studio }

pub fn init(path: Path) {
  top = io.Folder.open_to_edit(path)
  if drives.is_drive(top) { fail Refusal("{top.name} is a drive") }
  records.refuse_nesting(path)
  studios.create(top)
}

// The drive is written before the studio, so an interrupted run leaves the name free.
pub fn label(edit studio: Studio, path: Path, name: DriveName) {
  top = io.Folder.open_to_edit(path)
  if studios.is_studio(top) { fail Refusal("{top.name} is a studio") }
  records.refuse_nesting(path)
  drives.write_label(top, had => {
    id = had?.id else uuid.v4(Random.bytes(16))
    if not studio.state.ledger.add_drive(name, id) {
      fail Refusal("another drive is already called {name}")
    }

    Label { studio: studio.state.id, id, name }
  })

  studio.save()
}
