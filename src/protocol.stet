// Parses a client's line into a request.
import ./entries { Flag, Mail }
import ./mail { Folder, Id, MessageSize, Number, Slot }

pub const max_line_size = 1_024

pub type Request =
  | folders
  | list(folder: Folder, first: Number)
  | fetch(Slot)
  | deliver(folder: Folder, size: MessageSize)
  | move(from: Slot, to: Folder)
  | set_flag(slot: Slot, flag: Flag, is_on: Bool)
  | delete(Slot)
  | sync

// Returns the token, if this is a mail program's first line.
pub fn parse_login(line: [u8]) -> Str? { (try line.utf8()).strip_prefix("LOGIN ") }

pub fn parse(line: [u8]) -> Request? {
  match (try line.utf8()).words().list() {
    ["FOLDERS"] => :folders
    ["LIST", folder] => :list(try Folder.of(folder), 1)
    ["LIST", folder, first] => :list(try Folder.of(folder), try parse_number(first))
    ["FETCH", folder, number] => :fetch(try parse_slot(folder, number))
    ["DELIVER", folder, size] => :deliver(try Folder.of(folder), try parse_size(size))
    ["MOVE", folder, number, to] => :move(try parse_slot(folder, number), try Folder.of(to))
    ["FLAG", folder, number, flag] =>
      :set_flag(try parse_slot(folder, number), try Flag.from_name(flag), true)
    ["UNFLAG", folder, number, flag] =>
      :set_flag(try parse_slot(folder, number), try Flag.from_name(flag), false)
    ["DELETE", folder, number] => :delete(try parse_slot(folder, number))
    ["SYNC"] => :sync
    else => none
  }
}

pub fn parse_size(word: Str) -> MessageSize? { MessageSize.of(try word.parse_digits(10)) }

pub fn parse_number(word: Str) -> Number? { Number.of(try word.parse_digits(10)) }

pub fn parse_slot(folder: Str, number: Str) -> Slot? {
  Slot { folder: try Folder.of(folder), number: try parse_number(number) }
}

// A reply of several lines begins with their count.
pub fn listing(lines: [Text]) -> Text {
  var reply: Text = "OK {lines.size}\n"
  for line in lines { reply.add("{line}\n") }

  reply
}

pub fn describe(id: Id, message: Mail) -> Text {
  var line: Text = "{message.slot.number} {id}"
  for flag in Flag.all {
    if message.has(flag) { line.add(" {flag.name}") }
  }

  line
}
