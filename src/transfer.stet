// Carries one batch across a connection, with the bodies that the receiver lacks. The offer and the
// answer both travel this way.
import server/listener { Connection }
import server/store
import ./batches { Batch }
import ./mail { Body, Id }
import ./memory
import ./protocol
import ./rejection { Rejection }
import ./removals { Removals }
import ./saving
import ./state { database }
import ./wire { Line }

const send_buffer_size = 64 << 10

// Bodies are saved and removed in groups. Each change waits for the disk, and until it ends it
// holds every body that it has touched in memory.
const group_size = 4 << 20
const max_group_count = 1_000

// The other office sent ERR.
pub data Refused { reason: Text }

pub fn read(edit connection: Connection) -> Line {
  line = wire.parse(connection.read_line(protocol.max_line_size)) else fail Rejection.bad
  if line is :error(reason) { fail Refused { reason } }
  line
}

// Sends the lines, and then END.
pub fn send_list<T>(edit connection: Connection, items: [T], to_line: fn(T) -> Line) {
  var buffer: Text = ""
  for item in items { add_line(edit connection, edit buffer, to_line(item)) }
  connection.send(buffer + Line.end.encode())
}

fn add_line(edit connection: Connection, edit buffer: Text, line: Line) {
  buffer.add(line.encode())
  if buffer.size >= send_buffer_size {
    connection.send(buffer)
    buffer.clear()
  }
}

// ## Sending

pub fn send_batch(edit connection: Connection, batch: Batch) {
  var buffer =
    Line.batch(Batch { ..batch, folders: Map(), removals: Map(), entries: Map() }).encode()
  if batch.floor > 1 { add_line(edit connection, edit buffer, :floor(batch.floor)) }
  for name, next in batch.folders { add_line(edit connection, edit buffer, :folder(name, next)) }
  for folder, removals in batch.removals {
    for run, count in removals.counts {
      add_line(edit connection, edit buffer, :removal(folder, run, count))
    }
  }

  for id, entry in batch.entries { add_line(edit connection, edit buffer, :entry(id, entry)) }
  connection.send(buffer + Line.end.encode())

  for id in read_wanted(edit connection, batch) {
    reserve_for_body(edit connection, id)
    match store.read_state(database.state(), state => state.body(id)) {
      some(body) => connection.send(concat([Line.body(size_of(body)).encode(), body]))
      none => connection.send(Line.gone.encode())
    }
  }

  connection.flush()
}

// Waits until there's memory to read this body and build a reply from it, which takes three copies.
pub fn reserve_for_body(edit connection: Connection, id: Id) {
  size = store.read_state(database.state(), state => state.body_size(id)) catch e {
    if e.cause is not :damaged { fail e }

    // Finding the last part also reads what's filed beside it, so this body may still be sound.
    store.read_state(database.state(), state => state.body(id)?.size else 0)
  }

  memory.reserve(edit connection, 3 * size)
}

fn size_of(body: [u8]) -> mail.MessageSize {
  mail.MessageSize.of(body.size) else panic("a body's size was checked when it arrived")
}

fn read_wanted(edit connection: Connection, batch: Batch) -> Set<Id> {
  var wanted = Set<Id>()
  loop {
    match read(edit connection) {
      :want(id) => if not batch.entries.has(id) or not wanted.add(id) { fail Rejection.bad }
      :end => return wanted
      else => fail Rejection.bad
    }
  }
}

// ## Receiving

// Returns a batch that's ready to merge, since its new messages' bodies are on disk and its deleted
// messages' are gone.
pub fn receive_batch(edit connection: Connection) -> Batch {
  var batch = read_batch(edit connection)
  discard_unwanted(batch)  // This comes first, since it may make room for the new bodies.
  wanted = database.state().wanted(batch)
  send_list(edit connection, wanted, id => :want(id))

  var group = List<Body>(), bytes_in_group = 0
  for id in wanted {
    match read(edit connection) {
      :body(size) => {
        body = Body(connection.read_exact(size))
        if body.id != id { fail Rejection.bad }
        group.push(body)
        bytes_in_group += size
      }
      :gone => batch.entries[id] = :deleted
      else => fail Rejection.bad
    }

    if bytes_in_group >= group_size or group.size >= max_group_count {
      stage(replace(edit group, []))
      bytes_in_group = 0
    }
  }

  if not group.is_empty() { stage(group) }
  batch
}

fn read_batch(edit connection: Connection) -> Batch {
  :batch(heading) = read(edit connection) else fail Rejection.bad
  var batch = heading
  loop {
    match read(edit connection) {
      :floor(floor) if batch.floor == 1 => batch.floor = floor
      :folder(name, next) if not batch.folders.has(name) => batch.folders[name] = next
      :removal(folder, run, count) if batch.folders.has(folder) => {
        edit removals = batch.removals.get_or_insert(folder, Removals {})
        if removals.counts.put(run, count) is not none { fail Rejection.bad }
      }
      :entry(id, entry) if not batch.entries.has(id) => batch.entries[id] = entry
      :end => return batch
      else => fail Rejection.bad
    }
  }
}

fn stage(bodies: [Body]) {
  saving.change((state, _) => {
    for body in bodies { state.stage(body) }
  })
}

fn discard_unwanted(batch: Batch) {
  ids = database.state().unwanted(batch)
  var done = 0
  while done < ids.size {
    group = ids[done..].first_items(max_group_count)
    done += saving.change((state, tx) => {
      tx.allow_when_full()
      state.discard(batch, group, group_size)
    })
  }
}
