// The terms that the claims about a State use. None of this is built into the program.
part of state

spec fn State.entry(self, id: Id) -> Entry? { @messages.row(id)?.entry }

spec fn State.shows(self, id: Id, slot: Slot) -> Bool {
  @entry(id) is some(:kept(message)) and message.slot == slot
}

spec fn State.has_passed(self, earlier: State) -> Bool {
  every folder: Folder { @next_number(folder) >= earlier.next_number(folder) }
}

// ## Merging

// What the two offices know of a message between them, if either has heard of it.
spec fn combined(ours: Entry?, theirs: Entry?) -> Entry? {
  a = ours else return theirs
  b = theirs else return ours
  entries.merge(a, b)
}

// Whether this message is as merging `batch` into `before` should leave it. It has the combined
// folder and flags. At each office, its number is the one that it had there or one that's new
// there, and it keeps a number that both agree on.
spec fn State.has_merged(self, id: Id, before: State, batch: Batch) -> Bool {
  theirs = batch.entries.get(id)
  match combined(before.entry(id), theirs) {
    some(:kept(wanted)) => {
      some(:kept(message)) = @entry(id) else return false
      Slot { folder, number } = message.slot
      folder == wanted.slot.folder
        and message.moves == wanted.moves
        and message.toggles == wanted.toggles
        and number < @next_number(folder)
        and (number >= before.next_number(folder) or before.shows(id, message.slot))
        and (number >= batch.next_number(folder) or batch.shows(id, message.slot))
        and (message.slot == wanted.slot
          or not (before.shows(id, wanted.slot) and batch.shows(id, wanted.slot)))
    }
    some(:deleted) => @entry(id) is some(:deleted)
    none => false
  }
}

// Whether some of `batch` has been merged into `before`, and nothing else has happened.
spec fn State.is_merging(self, before: State, batch: Batch) -> Bool {
  @has_passed(before) and every id: Id {
    @entry(id) == before.entry(id) or @has_merged(id, before, batch)
  }
}

// Whether all of it has.
spec fn State.is_merge_of(self, before: State, batch: Batch) -> Bool {
  @is_merging(before, batch)
    and every id: Id { not batch.entries.has(id) or @has_merged(id, before, batch) }
}

spec fn Merging.is_from(self, before: State, batch: Batch) -> Bool {
  @ours == before.entry(@id)
    and @theirs == batch.entries.get(@id)
    and combined(@ours, @theirs) == @merged
}

spec fn Merging.is_in(self, folder: Folder) -> Bool {
  @merged is :kept(message) and message.slot.folder == folder
}
