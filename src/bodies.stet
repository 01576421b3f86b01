// Each message's bytes, which are kept on disk in parts.
part of state

const body_part_size = 512 << 10  // Writing a much larger row would hold up every other client.

data BodyPart { bytes: List<u8> }
type Bodies = store.Table<(Id, Int), BodyPart, store.OnDisk>

// ## Reading

// Returns none if the message has been deleted.
pub fn State.body(self, id: Id) -> List<u8>? {
  claim (result is none) == (@entry(id) is some(:deleted))
  claim if @has_right_bodies() and result is some(bytes) { mail.id_of(bytes) == id }

  row = @messages.get(id) else panic("only a known message's body is asked for")
  if row.entry is :deleted { return none }

  bytes = read_body(@bodies, id)
  if bytes.is_empty() and id != mail.id_of("") { panic("a kept message's body is missing") }
  bytes
}

// Returns 0 if there's no body. It only reads the last part.
pub fn State.body_size(self, id: Id) -> Int {
  [((_, part), last)] = @bodies.all().under(id).reversed().limit(1).to_list() else return 0
  part * body_part_size + last.bytes.size
}

fn read_body(bodies: Bodies, id: Id) -> List<u8> {
  claim every saved: List<u8> {
    if has_parts(bodies, id, saved) { result == saved }
  }

  var bytes = List<u8>(), part = 0
  while bodies.get((id, part)) is some(row) {
    invariant every saved: List<u8> {
      if has_parts(bodies, id, saved) { bytes == saved[..min(part * body_part_size, saved.size)] }
    }

    bytes.extend(row.bytes)
    part += 1
  }

  bytes
}

// ## Writing

fn save_body(edit bodies: Bodies, body: Body) {
  claim if has_no_parts(old bodies, body.id) { has_parts(bodies, body.id, body.bytes) }
  claim differ_only_in(bodies, old bodies, body.id)

  (id, bytes) = (body.id, body.bytes)
  for part in 0..bytes.size.ceil_div(body_part_size) {
    invariant differ_only_in(bodies, old bodies, id)

    // The parts so far are saved, and the rest are untouched.
    invariant every i: Int {
      if 0 <= i < part {
        is_part(bodies.row((id, i)), bytes, i)
      } else {
        bodies.row((id, i)) == (old bodies).row((id, i))
      }
    }

    start = part * body_part_size
    bodies.put((id, part), BodyPart {
      bytes: bytes[start..min(start + body_part_size, bytes.size)],
    })
  }
}

fn remove_body(edit bodies: Bodies, id: Id) {
  claim has_no_parts(bodies, id) and differ_only_in(bodies, old bodies, id)

  for key in bodies.all().under(id).keys() { bodies.remove(key) }
}
