// The terms that the claims about a State use. None of this is built into the program.
part of state

spec fn State.entry(self, id: Id) -> Entry? { @messages.row(id)?.entry }

spec fn State.shows(self, id: Id, slot: Slot) -> Bool {
  @entry(id) is some(:kept(message)) and message.slot == slot
}

spec fn State.mail_of(self, id: Id) -> Mail? {
  if @entry(id) is some(:kept(message)) { message } else { none }
}

spec fn State.undeleted_count(self) -> Int {
  @messages.contents().filter((_, row) => row.entry is not :deleted).size()
}

spec fn State.means(self, target: Target, id: Id) -> Bool {
  match target {
    :slot(slot) => @shows(id, slot)
    :id(named) => named == id
  }
}

// Whether every message is as it was, apart from any that the target meant.
spec fn State.differs_only_at(self, earlier: State, target: Target) -> Bool {
  every id: Id { earlier.means(target, id) or @entry(id) == earlier.entry(id) }
}

spec fn State.has_passed(self, earlier: State) -> Bool {
  @floor >= earlier.floor
    and every folder: Folder { @next_number(folder) >= earlier.next_number(folder) }
}

// ## Numbers

// Whether every number in use has been given out, and to just one message.
spec fn State.is_well_numbered(self) -> Bool {
  every id: Id {
    if @entry(id) is some(:kept(message)) { @can_only_mean(message.slot, id) }
  }
}

// Whether a mail program that remembers this message here can't be misled.
spec fn State.can_only_mean(self, slot: Slot, id: Id) -> Bool {
  slot.number < @next_number(slot.folder)
    and every other: Id { other == id or not @shows(other, slot) }
}

// Whether every number means what it meant earlier, or nothing.
spec fn State.keeps_meanings(self, earlier: State) -> Bool {
  every slot: Slot {
    every id: Id {
      if earlier.can_only_mean(slot, id) { @can_only_mean(slot, id) }
    }
  }
}

// ## Folders

spec fn State.is_removed(self, folder: Folder) -> Bool { @removals_of(folder).any_stands() }

// Whether it's one of the folders that `FOLDERS` should list.
spec fn State.is_listed(self, folder: Folder) -> Bool {
  @folders.row(folder) is not none and not @is_removed(folder)
}

spec fn State.listed_count(self) -> Int {
  @folders.contents().filter((_, row) => not row.removals.any_stands()).size()
}

spec fn State.is_occupied(self, folder: Folder) -> Bool {
  any id: Id {
    @entry(id) is some(:kept(message)) and message.slot.folder == folder
  }
}

spec fn State.hides_no_mail(self) -> Bool {
  every id: Id {
    if @entry(id) is some(:kept(message)) { not @is_removed(message.slot.folder) }
  }
}

spec fn State.folders_differ_only_at(self, earlier: State, folder: Folder) -> Bool {
  every other: Folder {
    other == folder or identical(@folders.row(other), earlier.folders.row(other))
  }
}

// Whether no folder has been forgotten, removed or brought back.
spec fn State.keeps_folders(self, earlier: State) -> Bool {
  every folder: Folder {
    identical(@removals_of(folder), earlier.removals_of(folder))
      and (earlier.folders.row(folder) is none or @folders.row(folder) is not none)
  }
}

// Whether a folder with mail isn't removed, and an empty one has just the removals that the two
// offices had between them.
spec fn State.has_merged_removals(self, folder: Folder, before: State, batch: Batch) -> Bool {
  if @is_occupied(folder) { return not @is_removed(folder) }
  (ours, theirs) = (before.removals_of(folder), batch.removals_of(folder))
  every run: Run {
    @removals_of(folder).count(run) == max(ours.count(run), theirs.count(run))
  }
}

// Whether that's so of every folder that either office has.
spec fn State.has_merged_folders(self, before: State, batch: Batch) -> Bool {
  every folder: Folder {
    if before.folders.row(folder) is not none or batch.folders.has(folder) {
      @folders.row(folder) is not none and @has_merged_removals(folder, before, batch)
    }
  }
}

// An exchange only brings a removed folder back if there's mail in it, or if the other office has
// already undone each removal. It only takes one away for a removal that's news here.
pub proof fn exchange_needs_a_reason(before: State, batch: Batch, after: State, folder: Folder) {
  require after.has_merged_folders(before, batch)

  claim if before.is_removed(folder) and not after.is_removed(folder) {
    after.is_occupied(folder) or every run: Run {
      count = before.removals_of(folder).count(run)
      count % 2 == 0 or batch.removals_of(folder).count(run) > count
    }
  }

  claim if before.is_listed(folder) and not after.is_listed(folder) {
    not after.is_occupied(folder)
      and batch.removals_of(folder).any_stands()
      and not before.removals_of(folder).has_passed(batch.removals_of(folder))
  }
}

// ## Bodies

// Whether each message that's kept or staged has the bytes that its id stands for, and no other
// bytes are saved.
spec fn State.has_right_bodies(self) -> Bool {
  every id: Id {
    if @entry(id) is some(:kept(_)) or (@entry(id) is none and @staged.row(id) is not none) {
      any body: Body { body.id == id and has_parts(@bodies, id, body.bytes) }
    } else {
      has_no_parts(@bodies, id)
    }
  }
}

spec fn is_part(row: BodyPart?, bytes: [u8], i: Int) -> Bool {
  start = i * body_part_size
  if not 0 <= start < bytes.size { return row is none }
  row is some(part) and part.bytes == bytes[start..min(start + body_part_size, bytes.size)]
}

spec fn has_parts(bodies: Bodies, id: Id, bytes: [u8]) -> Bool {
  every i: Int { is_part(bodies.row((id, i)), bytes, i) }
}

spec fn has_no_parts(bodies: Bodies, id: Id) -> Bool {
  every i: Int { bodies.row((id, i)) is none }
}

spec fn differ_only_in(a: Bodies, b: Bodies, id: Id) -> Bool {
  every other: Id {
    every i: Int {
      other == id or identical(a.row((other, i)), b.row((other, i)))
    }
  }
}

pub proof fn new_state_is_sound() {
  claim State {}.is_well_numbered() and State {}.has_right_bodies() and State {}.hides_no_mail()
}

// ## Changes

// Whether `LIST` would show the same of both, where none is a message that it doesn't show.
spec fn is_shown_alike(a: Mail?, b: Mail?) -> Bool {
  match (a, b) {
    (some(x), some(y)) => x.slot == y.slot and every flag: Flag { x.has(flag) == y.has(flag) }
    (none, none) => true
    else => false
  }
}

spec fn State.stamp_of(self, id: Id) -> Int { @messages.row(id)?.stamp else 0 }

// Whether each message that's shown differently has a new stamp, and no mark has gone stale.
spec fn State.has_stamped(self, earlier: State) -> Bool {
  opaque
  @stamp >= earlier.stamp
    and (every mark: Mark { not earlier.knows(mark) or @knows(mark) })
    and every id: Id {
      earlier.stamp <= @stamp_of(id) < @stamp
        or (@stamp_of(id) == earlier.stamp_of(id)
          and is_shown_alike(@mail_of(id), earlier.mail_of(id)))
    }
}

// ## Merging

// What the two offices know of a message between them, if either has heard of it.
spec fn combined(ours: Entry?, theirs: Entry?) -> Entry? {
  a = ours else return theirs
  b = theirs else return ours
  entries.merge(a, b)
}

// Whether merging `batch` into `before` concerns this message, and it's as that should leave it. It
// has the combined folder and flags. At each office, its number is the one that it had there or one
// that's new there, and it keeps a number that both agree on.
spec fn State.has_merged(self, id: Id, before: State, batch: Batch) -> Bool {
  if not before.is_concerned(id, batch) { return false }
  theirs = batch.entries.get(id)
  match combined(before.entry(id), theirs) {
    some(:kept(wanted)) => {
      some(:kept(message)) = @entry(id) else return false
      Slot { folder, number } = message.slot
      folder == wanted.slot.folder
        and message.moves == wanted.moves
        and message.toggles == wanted.toggles
        and number < @next_number(folder)
        and (number >= before.next_number(folder) or before.shows(id, message.slot))
        and (number >= batch.next_number(folder) or batch.shows(id, message.slot))
        and (message.slot == wanted.slot
          or not (before.shows(id, wanted.slot) and batch.shows(id, wanted.slot)))
    }
    some(:deleted) => @entry(id) is some(:deleted)
    none => false
  }
}

// Whether some of `batch` has been merged into `before`, and nothing else has happened.
spec fn State.is_merging(self, before: State, batch: Batch) -> Bool {
  @has_passed(before)
    and @has_stamped(before)
    and (not before.is_well_numbered() or @is_well_numbered())
    and (not before.has_right_bodies() or @has_right_bodies())
    and every id: Id {
      @entry(id) == before.entry(id) or @has_merged(id, before, batch)
    }
}

// Whether some of the deletions in `batch` have been done, and nothing else has happened.
spec fn State.only_deletes(self, before: State, batch: Batch) -> Bool {
  identical(@folders, before.folders)
    and @has_stamped(before)
    and (not before.has_right_bodies() or @has_right_bodies())
    and every id: Id {
      @entry(id) == before.entry(id)
        or (@entry(id) is some(:deleted) and batch.entries.get(id) is some(:deleted))
    }
}

// Whether this message has taken its number since the peer last heard from us.
spec fn State.has_news(self, id: Id, batch: Batch) -> Bool {
  @messages.row(id) is some(row) and min(row.changed, row.numbered) >= batch.heading.merged
}

// A merge leaves every other message alone.
spec fn State.is_concerned(self, id: Id, batch: Batch) -> Bool {
  batch.entries.has(id) or @has_news(id, batch)
}

// Whether all of it has been merged, and we won't give out a number that the peer has used.
spec fn State.is_merge_of(self, before: State, batch: Batch) -> Bool {
  @is_merging(before, batch)
    and (every folder: Folder { @next_number(folder) >= batch.next_number(folder) })
    and every id: Id {
      if before.is_concerned(id, batch) { @has_merged(id, before, batch) }
    }
}

// If the offices gave one number to different mail, it means nothing after the merge. Each of the
// two messages survives, unless the other office had deleted it.
pub proof fn collision_spares_both(
  before: State,
  batch: Batch,
  after: State,
  slot: Slot,
  ours: Id,
  theirs: Id,
) {
  require before.is_well_numbered() and batch.is_well_numbered()
  require after.is_merge_of(before, batch)
  require before.shows(ours, slot) and batch.shows(theirs, slot) and ours != theirs
  require before.has_news(ours, batch)

  claim every id: Id { not after.shows(id, slot) }
  claim after.entry(ours) is some(:kept(_)) or batch.entries.get(ours) is some(:deleted)
  claim after.entry(theirs) is some(:kept(_)) or before.entry(theirs) is some(:deleted)
}

// If the batch has only what we have, and the peer has heard all of our news, no message changes.
pub proof fn nothing_new_alters_nothing(before: State, batch: Batch, after: State) {
  require after.is_merge_of(before, batch)
  require every id: Id {
    if batch.entries.has(id) or before.has_news(id, batch) {
      batch.entries.get(id) == before.entry(id)
    }
  }

  claim every id: Id { after.entry(id) == before.entry(id) }
}

spec fn Merging.is_from(self, before: State, batch: Batch) -> Bool {
  before.is_concerned(@id, batch)
    and @ours == before.entry(@id)
    and @theirs == batch.entries.get(@id)
    and combined(@ours, @theirs) == @merged
}

spec fn Merging.is_in(self, folder: Folder) -> Bool {
  @merged is :kept(message) and message.slot.folder == folder
}

spec fn includes(mergings: [Merging], id: Id) -> Bool {
  any merging in mergings { merging.id == id }
}
