// Writes every reply that a mail program can get. README.md shows them.
import ./batches { Step }
import ./entries { Entry, Flag, Mail }
import ./mail { Folder, Id, Number, Slot }
import ./rejection { Rejection }
import ./state { Page }
import ./wire

pub type Reply =
  | done
  | folders(List<(Folder, Number, Size)>)
  | messages(List<(Id, Mail)>)
  | body(List<u8>)
  | delivered(Slot, Id)
  | moved(Slot)
  | changes(Page)
  | steps(List<Step>)
  | rejected(Rejection)

pub fn Reply.encode(self) -> List<u8> {
  text: Text = match self {
    :done => "OK\n"
    :folders(folders) => listing(folders, "", ((name, next, count)) => "{name} {count} {next}\n")
    :messages(page) =>
      listing(page, "", ((id, message)) => end_with_flags("{message.slot.number} {id}", message))
    :body(bytes) => return concat(["OK {bytes.size}\n", bytes])
    :delivered(slot, id) => "OK {slot.folder} {slot.number} {id}\n"
    :moved(slot) => "OK {slot.folder} {slot.number}\n"
    :changes(page) =>
      listing(page.changes, " {page.mark.encode()}", ((id, entry)) => change_line(id, entry))
    :steps(steps) => listing(steps, "", step => wire.Line.renumber(step).encode())
    :rejected(reason) => rejection.error_line(reason.name)
  }

  text.into_bytes()
}

// A reply of several lines begins with their count.
fn listing<T>(items: [T], after_count: Str, to_line: fn(T) -> Text) -> Text {
  var reply: Text = "OK {items.size}{after_count}\n"
  for item in items { reply.add(to_line(item)) }

  reply
}

fn change_line(id: Id, entry: Entry) -> Text {
  match entry {
    :kept(message) =>
      end_with_flags("MESSAGE {id} {message.slot.folder} {message.slot.number}", message)
    :deleted => "DELETED {id}\n"
  }
}

fn end_with_flags(take line: Text, message: Mail) -> Text {
  for flag in Flag.all {
    if message.has(flag) { line.add(" {flag.name}") }
  }

  line.add("\n")
  line
}
