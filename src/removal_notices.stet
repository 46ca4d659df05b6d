// Tells the user of the folders that didn't leave a drive, and decides when that fails a command.
part of drives

// Call this before the removal is recorded. A folder that was stuck already is no news.
fn Drive.report_removal(edit self, departure: Departure, removal: Removal) {
  match removal {
    :gone_already | :removed => {}
    :changed => say(departure.change_notice(@name()))
    :changed_meanwhile => {
      say(departure.change_notice(@name()))
      @failed_removals[departure.folder] = departure.passed_to
    }
    :stuck(leftover) => if not @is_stuck(departure.folder) {
      say(leftover.notice(@name()))
      @failed_removals[departure.folder] = departure.passed_to
    }
  }
}

// Mentions those that overlap `folder`, or else all, unless this command has already.
pub fn Drive.mention_leftovers(self, folder: Str? = none) {
  for leftover in @leftovers() {
    is_meant = folder is not some(named) or overlap(leftover.folder, named)
    if is_meant and not @failed_removals.has(leftover.folder) { say(leftover.notice(@name())) }
  }
}

// Fails if this command couldn't remove one of the `named` folders, or with no names any, that went
// home or was `passed_to` a drive. Call it last, so that the other folders aren't held up.
pub fn Drive.require_cleared(self, named: [Branch], passed_to: Str? = none) {
  for folder, receiver in @failed_removals {
    if receiver == passed_to and (named.is_empty() or named.any(name => overlap(name, folder))) {
      fail Refusal("not everything could be removed from {@name()}")
    }
  }
}

fn Leftover.notice(self, drive: Str) -> Text {
  place: Text = if @passed_to is some(receiver) { "was passed to {receiver}" } else { "is home" }
  "{@folder} {place}, but couldn't be removed from {drive}: {@obstacle}"
}

fn Departure.change_notice(self, drive: Str) -> Text {
  if @passed_to is not none {
    return "{@folder} changed on {drive} after it was passed on. Return it for review"
  }

  remedy: Str = if @origin is :new_folder { "a new name and a return" } else { "another return" }
  "{@folder} changed on {drive} after it came home, and needs {remedy}"
}
