// What two offices tell each other in an exchange.
import ./entries { Entry, Mail }
import ./mail { Count, Floor, Folder, Id, Number, Slot }
import ./removals { Removals }

// Each office counts its own changes from 1, and a change's version is its place in that count.
pub type Version = Count

// A random name for one run of one office's server. Versions are only compared within a run, since
// between two runs an office may have been restored from a backup, or replaced.
pub type Run = Text where 1 <= it.size <= 64

// Says that a batch has one run's changes from version `since` up to, but not including, `until`.
// If `since` is 0, it has the whole mailbox.
pub data Heading {
  run: Run,
  since: Version,
  until: Version,
  receiver: Run? = none,  // the run whose versions `merged` counts, unless that's 0
  merged: Version = 0,    // The sender has merged the receiver's changes before this version.
}

pub data Batch {
  heading: Heading,
  floor: Floor = 1,
  folders: Map<Folder, Number> = Map(),     // every folder's next number, even a removed one's
  removals: Map<Folder, Removals> = Map(),  // those of every folder that has ever been removed
  entries: Map<Id, Entry> = Map(),
}

pub fn Batch.next_number(self, folder: Folder) -> Number {
  max(@folders.get(folder) else 1, @floor)
}

pub fn Batch.removals_of(self, folder: Folder) -> Removals {
  @removals.get(folder) else Removals {}
}

pub spec fn Batch.shows(self, id: Id, slot: Slot) -> Bool {
  @entries.get(id) is some(:kept(message)) and message.slot == slot
}

pub spec fn Batch.is_well_numbered(self) -> Bool {
  every id: Id {
    if @entries.get(id) is some(:kept(Mail { slot, .. })) {
      slot.number < @next_number(slot.folder)
        and every other: Id { other == id or not @shows(other, slot) }
    }
  }
}

// Returns whether an office could have sent this.
pub fn Batch.is_possible(self) -> Bool {
  claim if result { @is_well_numbered() }

  var taken = Set<Slot>()
  for _, entry in @entries {
    invariant every id: Id {
      if not _rest.has(id) and @entries.get(id) is some(:kept(Mail { slot, .. })) {
        taken.has(slot)
          and slot.number < @next_number(slot.folder)
          and every other: Id { other == id or _rest.has(other) or not @shows(other, slot) }
      }
    }

    slot = entry.slot() else continue
    if slot.number >= @next_number(slot.folder) or not taken.add(slot) { return false }
  }

  @heading.since <= @heading.until
}

pub type Side = caller | answerer

pub fn Side.other(self) -> Side {
  if self is :caller { :answerer } else { :caller }
}

// At one side, a message changes its number within a folder.
pub data Step { side: Side, id: Id, folder: Folder, from: Number, to: Number }

// The batch's entries already have the numbers that the steps lead to.
pub data Answer { batch: Batch, steps: List<Step> }
