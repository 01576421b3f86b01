// What a message is called, and where it can be. Each range is part of a type, so it's checked
// once, where a value is read from the network or the disk.
import codec
import sha256

pub const max_message_size = 25 << 20
pub const max_number = 1_000_000_000_000_000

pub type MessageSize = Int where 0 <= it <= max_message_size

// A message's permanent identity: the SHA-256 of its bytes, in hex.
pub type Id = Text where it.size == 64 and it.bytes.all(c => c is '0'..='9' | 'a'..='f')

// A folder's name is one word.
pub type Folder = Text where 1 <= it.size <= 255 and it.bytes.all(c => c > ' ' and c != 0x7f)

pub type Number = Int where 1 <= it <= max_number
pub type Count = Int where 0 <= it <= max_number

// Every number below an office's floor counts as used, in every folder (--numbers-from).
pub type Floor = Int where 1 <= it <= 1_000_000_000_000

// Where a mail program finds a message.
pub data Slot { folder: Folder, number: Number }

// The message that a request is about.
pub type Target = slot(Slot) | id(Id)

pub fn id_of(body: [u8]) -> Id { codec.hex(sha256.sha256(body)) }

// A message's bytes, with the id that they have. There's no way to pair them with another.
pub type Body { pub readonly id: Id, pub readonly bytes: List<u8> }
  claim @id == id_of(@bytes)

pub fn Body.new(take bytes: List<u8>) -> Body { Body { id: id_of(bytes), bytes } }

expect id_of("abc") == "ba7816bf8f01cfea414140de5dae2223b00361a396177a9cb410ff61f20015ad"
