// Parses a client's line into a request.
import ./mail { Folder, MessageSize, Number, Slot }

pub const max_line_size = 1_024

pub type Request = deliver(folder: Folder, size: MessageSize) | fetch(Slot)

// Returns the token in a connection's first line.
pub fn parse_login(line: [u8]) -> Str? {
  ["LOGIN", token] = (try line.utf8()).words().list() else return none
  token
}

pub fn parse(line: [u8]) -> Request? {
  match (try line.utf8()).words().list() {
    ["DELIVER", folder, size] => :deliver(try Folder.of(folder), try parse_size(size))
    ["FETCH", folder, number] => :fetch(try parse_slot(folder, number))
    else => none
  }
}

fn parse_size(word: Str) -> MessageSize? { MessageSize.of(try word.parse_digits(10)) }

fn parse_number(word: Str) -> Number? { Number.of(try word.parse_digits(10)) }

fn parse_slot(folder: Str, number: Str) -> Slot? {
  Slot { folder: try Folder.of(folder), number: try parse_number(number) }
}
