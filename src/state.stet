// One office's copy of the mailbox, and the rules that every change to it has to follow.
import server/saved_state
import server/store
import ./mail { Folder, Id, Number, Slot }
import ./rejection { Rejection }

const max_messages = 1_000_000
const max_folders = 10_000

// A folder's next number is above every number that it has ever had.
data FolderRow { next: Number }
data Message { slot: Slot }
data Body { bytes: List<u8> }

data MessageIndexes { slot: store.Index<(Folder, Number)> }

MessageIndexes is store.Indexes<Id, Message> {
  fn add_keys(edit self, _id: Id, message: Message) {
    @slot.add_unique((message.slot.folder, message.slot.number))
  }
}

pub type State {
  folders: store.Table<Folder, FolderRow> = store.Table(),
  messages: store.Table<Id, Message, store.InMemory, MessageIndexes> = store.Table(),
  bodies: store.Table<Id, Body, store.OnDisk> = store.Table(),
}

pub State is store.Tables

pub const database = saved_state.Database<State>.new()

pub fn State.new() -> State { State {} }

pub State is saved_state.Stored {
  // This runs after every change, and nothing is saved if a rule is broken.
  fn rules(before: State, after: State, edit tx: saved_state.Tx) {
    never_falls = after.folders.all_changes(
      before.folders,
      (folder, _, _) => after.next_number(folder) >= before.next_number(folder),
    )
    tx.guard_rule("a folder's next number never falls", never_falls)

    are_unused = after.messages.all_new_values(
      before.messages,
      message => message.slot,
      slot => before.next_number(slot.folder) <= slot.number < after.next_number(slot.folder),
    )
    tx.guard_rule("a message only takes a number that its folder never had", are_unused)
  }
}

// ## Reading

pub fn State.next_number(self, folder: Folder) -> Number { @folders.get(folder)?.next else 1 }

pub fn State.id_at(self, slot: Slot) -> Id {
  (id, _) = @messages.find(it => it.slot, (slot.folder, slot.number)) else fail Rejection.missing
  id
}

pub fn State.fetch(self, slot: Slot) -> List<u8> {
  body = @bodies.get(@id_at(slot)) else panic("every message in a folder has a body")
  body.bytes
}

// ## What mail programs do

// Returns where the message is. Mail that's already here stays where it is, so a retry is safe.
pub fn State.deliver(edit self, folder: Folder, id: Id, bytes: [u8]) -> Slot {
  if @messages.get(id) is some(known) { return known.slot }
  if @messages.size() >= max_messages { fail Rejection.full }

  slot = @take_slot(folder)
  @messages.insert(id, Message { slot })
  @bodies.put(id, Body { bytes })
  slot
}

// Uses up the folder's next number, and creates the folder if it's new.
fn State.take_slot(edit self, folder: Folder) -> Slot {
  if not @folders.has(folder) and @folders.size() >= max_folders { fail Rejection.full }
  number = @next_number(folder)
  @folders.put(folder, FolderRow { next: Number.of(number + 1) else fail Rejection.full })
  Slot { folder, number }
}
