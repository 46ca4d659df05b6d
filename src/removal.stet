// Takes a folder off a drive, once its work is safe elsewhere.
part of drives

// How a folder came to be on a drive: as all or part of a parcel, or by being made there.
pub type Origin = parcel(id: Uuid) | new_folder

// Receipts and leftovers save an Origin as its parcel's id, or none.
pub fn Origin.new(saved: Uuid?) -> Origin {
  if saved is some(id) { :parcel(id) } else { :new_folder }
}

pub fn Origin.parcel_id(self) -> Uuid? {
  if self is :parcel(id) { id } else { none }
}

// A folder that may leave its drive, as long as it holds nothing but what was `delivered`.
pub data Departure {
  origin: Origin,
  folder: Str,
  delivered: read Tree,
  passed_to: Text?,  // none if it went home
}

// A folder is `gone_already` if an earlier run removed it. One that has `changed` holds newer work,
// and stays. That's `changed_meanwhile` if the work was saved while the folder was being removed.
pub type Removal = gone_already | removed | changed | changed_meanwhile | stuck(Leftover)

pub fn Removal.found_newer_work(self) -> Bool { self is :changed | :changed_meanwhile }

pub fn Drive.clear(edit self, departure: Departure) -> Removal {
  claim before trees.remove_if_unchanged(_, removed, expected) {
    removed == departure.folder and is_safe(expected, departure.delivered, (old self).leftovers())
  }

  // A leftover is tried again later, so it lists no more than could be removed now.
  claim every leftover in @leftovers() {
    (old self).leftovers().has(leftover)
      or ((leftover.parcel == departure.origin.parcel_id() and leftover.folder == departure.folder)
        and is_safe(leftover.delivered, departure.delivered, (old self).leftovers()))
  }

  // No part of a copy is ever removed as a new folder.
  claim before trees.remove_if_unchanged(_, removed, _) {
    departure.origin is :parcel(_)
      or every parcel in old @state.parcels { not overlap(parcel.folder, removed) }
  }

  // A hidden copy may be the only one, and is swept away if its record goes. So the records only
  // change for a copy that's in its place, where its files have been looked at.
  claim every parcel in old @state.parcels { parcel.batch is none or @state.parcels.has(parcel) }

  // Whatever is in the folder's way, this only fails if the records can't be kept.
  claim if fails { Drive.save called }

  removal = @remove_files(departure)

  // The user hears first, since a check-in goes on even if the records can't be saved.
  @report_removal(departure, removal)
  @record_removal(departure, removal)
  removal
}

// Removes the copies that were passed on.
pub fn Drive.clear_given(edit self) {
  claim before Drive.clear(_, departure) {
    any handover in old @state.handovers {
      departure.origin == :parcel(handover.id)
        and handover.folder == departure.folder
        and handover.delivered is some(delivered)
        and identical(delivered, departure.delivered)
    }
  }

  for index, handover in copy @state.handovers {
    delivered = handover.delivered else continue
    @state.handovers[index].delivered = none
    _ = @clear(Departure {
      origin: :parcel(handover.id),
      folder: handover.folder,
      delivered,
      passed_to: handover.receiver(),
    })

    @save()
  }
}

// A receipt can outlast its folder. A copy can then be passed to the same place, and it has the
// same id if it's of the same loan. So a parcel that's still hidden is never the one that's meant.
fn Drive.find_parcel(self, origin: Origin) -> Size? {
  :parcel(id) = origin else return none
  @state.parcels.find_where(parcel => parcel.id == id and parcel.batch is none)
}

fn Drive.remove_files(self, departure: Departure) -> Removal {
  claim succeeds

  folder = departure.folder
  index = @find_parcel(departure.origin)
  has_gone = match departure.origin {
    :parcel(_) => index is none
    :new_folder => @overlaps_copy(folder)  // A copy could only take its place once it was free.
  }

  if has_gone { return :gone_already }

  is_part = index is some(at) and @state.parcels[at].folder != folder
  expected = with_leftovers(departure.delivered, folder, @leftovers())
  refusal.in_words(() => remove_folder(@top, folder, expected, is_part)) catch Refusal { message } {
    :stuck(Leftover {
      parcel: departure.origin.parcel_id(),
      folder,
      delivered: expected,
      passed_to: departure.passed_to,
      obstacle: message,
    })
  }
}

// Removes a folder durably, unless something in it isn't in `expected`. The empty folders above it
// go too, unless it `is_part` of a copy.
fn remove_folder(top: io.Folder, folder: Str, expected: Tree, is_part: Bool) -> Removal {
  {
    if not trees.remove_if_unchanged(top, folder, expected) { return :changed }
    if not is_part { remove_empty_ancestors(top, folder) }
    trees.sync_ancestors(top, folder)
  } catch io.Error { reason: :changed | :not_empty, .. } {
    return :changed_meanwhile
  }

  :removed
}

fn remove_empty_ancestors(top: io.Folder, folder: Str) {
  for above in branches.ancestors(folder) {
    _ = top.remove_folder_if_empty(above, durable: false) catch error {
      // One that can't be removed is no reason to hold up the return.
      if error.reason is :denied | :busy | :not_folder { return }
      fail error
    }
  }
}

fn Drive.record_removal(edit self, departure: Departure, removal: Removal) {
  folder = departure.folder
  was_stuck = @is_stuck(folder)
  match removal {
    :gone_already => {}
    :changed | :changed_meanwhile => if was_stuck {
      @set_leftovers(@leftovers().filter(leftover => leftover.folder != folder))
      @save()
    }
    :removed => {
      @set_leftovers(@leftovers_outside(folder))
      @stop_carrying(departure, has_remains: false)
    }
    :stuck(leftover) => {
      @set_leftovers(@leftovers_outside(folder) + [leftover])
      if not was_stuck { @stop_carrying(departure, has_remains: true) }
    }
  }
}

// Takes the folder out of its parcel, if it has one, and saves the records.
fn Drive.stop_carrying(edit self, departure: Departure, has_remains: Bool) {
  folder = departure.folder
  if @find_parcel(departure.origin) is some(at) {
    if @state.parcels[at].folder != folder {
      @state.parcels[at].lent.retain((path, _) => not is_within(path, folder))
      @state.parcels[at].gone.push_unique(folder)
    } else if not has_remains {
      _ = @state.parcels.remove(at)
    } else if @state.parcels[at].role is not :reference {
      @state.parcels[at].role = :lapsed  // If what's left is edited, it's returned for review.
    }
  }

  @save()
  @keep_spare()
}
