// Parses a mail program's line into a request.
import ./entries { Flag }
import ./mail { Folder, Id, MessageSize, Number, Slot, Target }

pub const max_line_size = 1_024

type WaitSeconds = Int where 1 <= it <= 240

pub type Request =
  | folders
  | list(folder: Folder, first: Number)
  | fetch(Target)
  | deliver(folder: Folder, size: MessageSize)
  | move(target: Target, to: Folder)
  | set_flag(target: Target, flag: Flag, is_on: Bool)
  | delete(Target)
  | remove(Folder)
  | changes(mark: Text, wait: Duration?)
  | sync

// Returns the token, if this is a mail program's first line.
pub fn parse_login(line: [u8]) -> Str? { (try line.utf8()).strip_prefix("LOGIN ") }

pub fn parse(line: [u8]) -> Request? {
  text = line.utf8_lossy()
  words = text.words().list()
  match words {
    ["CHANGES", mark] => :changes(mark, none)
    ["CHANGES", mark, seconds] => :changes(mark, try parse_wait(seconds))
    _ if line.utf8() is none => none  // A mark that isn't even text is still only stale.
    ["FOLDERS"] => :folders
    ["LIST", folder] => :list(try Folder.of(folder), 1)
    ["LIST", folder, first] => :list(try Folder.of(folder), try parse_number(first))
    ["FETCH", ..] => :fetch(try parse_target(words[1..]))
    ["DELIVER", folder, size] => :deliver(try Folder.of(folder), try parse_size(size))
    ["MOVE", .., to] => :move(try parse_target(words[1..words.size - 1]), try Folder.of(to))
    ["FLAG" | "UNFLAG", .., flag] => {
      target = try parse_target(words[1..words.size - 1])
      :set_flag(target, try Flag.from_name(flag), words[0] == "FLAG")
    }
    ["DELETE", ..] => :delete(try parse_target(words[1..]))
    ["REMOVE", folder] => :remove(try Folder.of(folder))
    ["SYNC"] => :sync
    else => none
  }
}

pub fn parse_size(word: Str) -> MessageSize? { MessageSize.of(try word.parse_digits(10)) }

pub fn parse_number(word: Str) -> Number? { Number.of(try word.parse_digits(10)) }

pub fn parse_slot(folder: Str, number: Str) -> Slot? {
  Slot { folder: try Folder.of(folder), number: try parse_number(number) }
}

fn parse_wait(word: Str) -> Duration? {
  Duration.from_seconds(try WaitSeconds.of(try word.parse_digits(10)))
}

fn parse_target(words: [Str]) -> Target? {
  match words {
    [folder, number] => :slot(try parse_slot(folder, number))
    [id] => :id(try Id.of(id))
    else => none
  }
}
