// One office's copy of the mailbox, and the rules that every change to it has to follow.
part bodies, changes, exchange, state_claims

import system
import server/saved_state
import server/store
import ./batches { Answer, Batch, Heading, Run, Side, Step, Version }
import ./entries { Entry, Flag, Mail }
import ./mail { Body, Floor, Folder, Id, Number, Slot, Target }
import ./marks { Mark, Place, Stamp }
import ./numbering
import ./rejection { Rejection }
import ./removals { Removals }

// These quotas only stop mail programs, and an exchange may take an office past them. They also
// keep the largest exchange to about a minute, apart from the deleted messages that it lists.
const max_messages = 250_000  // Deleted ones don't count.
const max_folders = 10_000    // Nor do removed ones.

// `next` is above every number that the folder has ever had. The floor may be higher still. A
// removed folder keeps its row, so that its numbers aren't given again.
data FolderRow { next: Number, removals: Removals = Removals {} }
data FolderIndexes { is_shown: store.Index<Bool> }

FolderIndexes is store.Indexes<Folder, FolderRow> {
  fn add_keys(edit self, _folder: Folder, row: FolderRow) {
    if not row.removals.any_stands() { @is_shown.add(true) }
  }
}

// `changed` is the version of the entry's last change, and `numbered` of its slot's. Each is 0 if
// the peer has shown that it has the same (but see Link). `stamp` is 0 if mail programs have seen
// no change since there were stamps, and only `save` sets it.
data MessageRow { entry: Entry, changed: Version, numbered: Version, stamp: Stamp = 0 }
data Staged {}

data MessageIndexes {
  slot: store.Index<(Folder, Number)>,
  changed: store.Index<Version>,
  is_kept: store.Index<Bool>,         // Deleted messages are left out, since they're never counted.
  stamp: store.Index<(Bool, Stamp)>,  // The Bool is whether it's deleted.
}

MessageIndexes is store.Indexes<Id, MessageRow> {
  fn add_keys(edit self, _id: Id, row: MessageRow) {
    @changed.add(row.changed)
    if row.entry.slot() is some(slot) {
      @slot.add_unique((slot.folder, slot.number))
      @is_kept.add(true)
      @stamp.add((false, row.stamp))
    } else if row.stamp > 0 {
      @stamp.add((true, row.stamp))
    }
  }
}

pub type State {
  folders: store.Table<Folder, FolderRow, store.InMemory, FolderIndexes> = store.Table(),
  messages: store.Table<Id, MessageRow, store.InMemory, MessageIndexes> = store.Table(),
  bodies: store.Table<(Id, Int), BodyPart, store.OnDisk> = store.Table(),
  staged: store.Table<Id, Staged> = store.Table(),  // bodies from the peer that have no entry yet
  version: Version = 1,                             // the version that the next change will have
  received: store.Table<Run, Received> = store.Table(),
  link: Link? = none,
  floor: Floor = 1,
  stamp: Stamp = 1,      // the stamp that the next change will have
  stamper: Run? = none,  // the run that gave the last stamp, or else the first to start
  past_stampers: store.Table<Run, PastStamper> = store.Table(),
  running: store.Table<Int, Run, store.Unsaved> = store.Table(),  // this run, in row 0
}

pub State is store.Tables

pub const database = saved_state.Database<State>.new()

// An exchange is one change, however much it carries.
pub const store_options: saved_state.Options = saved_state.Options {
  max_change_bytes: system.no_limit,
}

pub fn State.new() -> State { State {} }

pub State is saved_state.Stored {
  // These are proved of every change, including any that's added later. They also run after each
  // one, and nothing is saved if a rule is broken.
  fn rules(before: State, after: State, edit tx: saved_state.Tx) {
    never_falls = after.floor >= before.floor
      and after.folders.all_changes(
        before.folders,
        (folder, _, _) => after.next_number(folder) >= before.next_number(folder),
      )
    kept_never_falls = tx.keeps_rule("a folder's next number never falls", never_falls)
    proved require kept_never_falls

    are_unused = after.messages.all_new_values(
      before.messages,
      row => row.entry.slot(),
      place => match place {
        some(slot) =>
          before.next_number(slot.folder) <= slot.number < after.next_number(slot.folder)
        none => true
      },
    )
    kept_are_unused =
      tx.keeps_rule("a message only takes a number that its folder never had", are_unused)
    proved require kept_are_unused

    stay_deleted = after.messages.all_changes(before.messages, (_, was, now) => {
      now is some(row) and (was?.entry is not some(:deleted) or row.entry is :deleted)
    })

    kept_stay_deleted =
      tx.keeps_rule("no message is forgotten, and a deleted one never returns", stay_deleted)
    proved require kept_stay_deleted

    // These are only proved, since they're about all of the rows.
    if not tx.skips_proof {
      proved require if before.is_well_numbered() { after.is_well_numbered() }
      proved require after.keeps_meanings(before)
      proved require after.has_stamped(before)
      proved require if before.hides_no_mail() { after.hides_no_mail() }
      proved require if before.has_right_bodies() { after.has_right_bodies() }
    }
  }
}

// ## Reading

pub fn State.next_number(self, folder: Folder) -> Number {
  max(@folders.get(folder)?.next else 1, @floor)
}

fn State.mail_at(self, target: Target) -> (Id, Mail) {
  claim if succeeds {
    @entry(result.0) == some(Entry.kept(result.1)) and @means(target, result.0)
  }

  // A staged body doesn't count, since its message isn't shown yet.
  claim if target is :id(id) {
    match @entry(id) {
      some(:kept(_)) => succeeds
      some(:deleted) => fails Rejection.deleted
      none => fails Rejection.missing
    }
  }

  match target {
    :slot(slot) => {
      (id, row) =
        @messages.find(it => it.slot, (slot.folder, slot.number)) else fail Rejection.missing
      (id, row.entry.mail())
    }
    :id(id) => {
      row = @messages.get(id) else fail Rejection.missing
      :kept(message) = row.entry else fail Rejection.deleted
      (id, message)
    }
  }
}

pub fn State.id_at(self, target: Target) -> Id { @mail_at(target).0 }

fn State.kept_count(self) -> Int {
  claim result == min(@undeleted_count(), 1 << 50)  // The store counts no higher.

  @messages.count_by(it => it.is_kept, true)
}

fn State.removals_of(self, folder: Folder) -> Removals {
  @folders.get(folder)?.removals else Removals {}
}

fn State.has_folder(self, folder: Folder) -> Bool {
  @folders.get(folder) is some(row) and not row.removals.any_stands()
}

fn State.has_mail_in(self, folder: Folder) -> Bool {
  claim result == @is_occupied(folder)

  for _ in @messages.all_by(it => it.slot).under(folder) { return true }

  false
}

pub fn State.folder_count(self) -> Int {
  claim result == min(@listed_count(), 1 << 50)

  @folders.count_by(it => it.is_shown, true)
}

// Returns each folder's name and next number, and how many messages it has.
pub fn State.list_folders(self) -> List<(Folder, Number, Size)> {
  @folders.all_with_key(it => it.is_shown, true).map(row => {
    folder = row.key()
    (folder, @next_number(folder), @messages.all_by(it => it.slot).under(folder).count())
  })
}

// Returns the folder's first `limit` messages whose numbers are `first` or more, in order.
pub fn State.list(self, folder: Folder, first: Number, limit: Size) -> List<(Id, Mail)> {
  walk = @messages.all_by(it => it.slot).under(folder).from((folder, first)).limit(limit)
  walk.map(row => (row.key(), row.value().entry.mail()))
}

pub fn State.fetch(self, target: Target) -> List<u8> {
  claim if succeeds and @has_right_bodies() { @means(target, mail.id_of(result)) }

  (id, _) = @mail_at(target)
  @body(id) else panic("a deleted message has no slot")
}

// ## What the operator does

// From now on, whatever appears in any folder takes this number or more.
pub fn State.raise_floor(edit self, floor: Floor) {
  claim every folder: Folder {
    @next_number(folder) == max((old self).next_number(folder), floor)
  }

  claim identical(self, State { ..old self, floor: @floor })

  @floor = max(@floor, floor)
}

// ## What mail programs do

// Returns where the message is. Mail that's already here stays where it is, so a retry is safe.
pub fn State.deliver(edit self, folder: Folder, body: Body) -> Slot {
  // Mail that's accepted is where the reply says, and no other mail is touched.
  claim if succeeds { @shows(body.id, result) }
  claim every id: Id { id == body.id or @entry(id) == (old self).entry(id) }
  claim if (old self).entry(body.id) is not none { identical(self, old self) }

  claim @folders_differ_only_at(old self, folder)

  // New mail gets the folder's next number, and is refused just when a quota is used up.
  claim if (old self).entry(body.id) is none {
    number = (old self).next_number(folder)
    if (old self).undeleted_count() >= 250_000
        or (not (old self).is_listed(folder) and (old self).listed_count() >= 10_000) {
      fails Rejection.full
    } else if max(number, old @version) < mail.max_number {
      succeeds
        and result == Slot { folder, number }
        and @mail_of(body.id) == Mail { slot: result }
        and @is_listed(folder)
    }
  }

  id = body.id
  if @messages.get(id) is some(known) { return known.entry.slot() else fail Rejection.deleted }
  if @kept_count() >= max_messages { fail Rejection.full }

  slot = @take_slot(folder)
  if not @staged.has(id) { save_body(edit @bodies, body) }
  @record(id, :kept(Mail { slot }))
  slot
}

// Returns the message's new slot.
pub fn State.move(edit self, target: Target, to: Folder) -> Slot {
  claim @differs_only_at(old self, target) and @folders_differ_only_at(old self, to)
  claim if succeeds {
    result.folder == to and any id: Id {
      (old self).means(target, id)
        and @shows(id, result)
        and @mail_of(id) is some(now)
        and (old self).mail_of(id) is some(was)
        and now.toggles == was.toggles
        and (now == was or now.moves > was.moves)  // Otherwise an exchange could undo the move.
    }
  }

  var (id, message) = @mail_at(target)
  if to == message.slot.folder { return message.slot }

  slot = @take_slot(to)
  message.move_to(slot)
  @record(id, :kept(message))
  slot
}

pub fn State.set_flag(edit self, target: Target, flag: Flag, is_on: Bool) {
  claim @differs_only_at(old self, target) and identical(@folders, old @folders)
  claim if succeeds {
    any id: Id {
      (old self).means(target, id)
        and @mail_of(id) is some(now)
        and (old self).mail_of(id) is some(was)
        and now.slot == was.slot
        and now.moves == was.moves
        and now.has(flag) == is_on
        and every other: Flag { other == flag or now.has(other) == was.has(other) }
    }
  }

  var (id, message) = @mail_at(target)
  if message.has(flag) == is_on { return }

  message.set(flag, is_on)
  @record(id, :kept(message))
}

pub fn State.delete(edit self, target: Target) {
  claim @differs_only_at(old self, target) and identical(@folders, old @folders)
  claim if succeeds {
    any id: Id {
      (old self).means(target, id) and @entry(id) is some(:deleted)
    }
  }

  // Deleting by id is safe to repeat, and can't delete mail ahead of its arrival.
  claim if target is :id(id) and (old self).mail_of(id) is none {
    identical(self, old self) and succeeds == ((old self).entry(id) is some(:deleted))
  }

  (id, _) = @mail_at(target) catch :deleted { return }
  @record(id, :deleted)
}

pub fn State.remove_folder(edit self, run: Run, folder: Folder) {
  claim if not (old self).is_listed(folder) {
    fails Rejection.missing
  } else if (old self).is_occupied(folder) {
    fails Rejection.occupied
  } else if (old self).removals_of(folder).count(run) < mail.max_number {
    succeeds and @is_removed(folder)
  }

  // No message, stamp or other folder changes, and the folder's numbers stay used.
  claim if fails { identical(self, old self) }
  claim identical(self, State { ..old self, folders: @folders })
  claim @folders_differ_only_at(old self, folder)
  claim @next_number(folder) == (old self).next_number(folder)

  if not @has_folder(folder) { fail Rejection.missing }
  if @has_mail_in(folder) { fail Rejection.occupied }
  _ = @folders.update(folder, row => row.removals.add(run))
}

// Uses up the folder's next number, and creates the folder if it's new or has been removed.
fn State.take_slot(edit self, folder: Folder) -> Slot {
  if not @has_folder(folder) and @folder_count() >= max_folders { fail Rejection.full }
  number = @next_number(folder)
  var removals = @removals_of(folder)
  removals.undo()
  @folders.put(folder, FolderRow { next: Number.of(number + 1) else fail Rejection.full, removals })
  Slot { folder, number }
}

// ## Saving

// Makes a change that the peer has to be told of.
fn State.record(edit self, id: Id, entry: Entry) {
  known = @messages.get(id)
  row = @revised(known, entry)
  @save(id, known, row)
}

// Returns the row for this entry, with a new version for whatever differs from the known one.
fn State.revised(edit self, known: MessageRow?, entry: Entry) -> MessageRow {
  if known is some(same) and same.entry == entry { return same }
  changed = @take_version()
  numbered = if known is some(was) and was.entry.slot() == entry.slot() {
    was.numbered
  } else {
    changed
  }

  MessageRow { entry, changed, numbered }
}

fn State.take_version(edit self) -> Version {
  taken = @version
  @version = Version.of(taken + 1) else fail Rejection.full
  taken
}

// Every entry is written here, so that none changes without mail programs being told.
fn State.save(edit self, id: Id, known: MessageRow?, take row: MessageRow) {
  proved require known == @messages.row(id)
  claim @has_stamped(old self)

  // No other message is stamped, and nor is this one unless it's shown differently.
  claim every each: Id {
    if is_shown_alike(@mail_of(each), (old self).mail_of(each)) {
      @stamp_of(each) == (old self).stamp_of(each)
    }
  }

  row.stamp = @stamp_for(known, row.entry)
  if known == row { return }

  @messages.put(id, row)
  @staged.remove(id)
  if row.entry is :deleted { remove_body(edit @bodies, id) }
}
