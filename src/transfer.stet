// Carries one batch across a connection, with the bodies that the receiver lacks. The offer and the
// answer both travel this way.
import server/store
import ./batches { Batch }
import ./channel { Channel }
import ./mail { Body, Id }
import ./memory
import ./rejection { Rejection }
import ./removals { Removals }
import ./saving
import ./state { database }
import ./wire { Line }

// Bodies are saved and removed in groups. Each change waits for the disk, and until it ends it
// holds every body that it has touched in memory.
const group_size = 4 << 20
const max_group_count = 1_000

const lines_per_check = 1_000

// Sends the lines, and then END.
pub fn send_list<T>(edit channel: Channel, items: [T], to_line: fn(T) -> Line) {
  for item in items { channel.send(to_line(item)) }
  channel.send(:end)
}

// Passes on each line up to END.
fn read_list<E>(edit channel: Channel, take_line: fn(Line) fails E) {
  loop {
    line = channel.read()
    if line is :end { return }
    take_line(line)
  }
}

// The same, for a list that the peer can make any length. It fails as soon as there are too many
// lines to merge.
pub fn read_unbounded_list(edit channel: Channel, take_line: fn(Line) fails Rejection) {
  var count = 0
  read_list(edit channel, line => {
    take_line(line)
    count += 1
    if count % lines_per_check == 0 { memory.with_room(room => memory.check_lines(count, room)) }
  })
}

// ## Sending

pub fn send_batch(edit channel: Channel, batch: Batch) {
  channel.send(:heading(batch.heading))
  if batch.floor > 1 { channel.send(:floor(batch.floor)) }
  for name, next in batch.folders { channel.send(:folder(name, next)) }
  for folder, removals in batch.removals {
    for run, count in removals.counts { channel.send(:removal(folder, run, count)) }
  }

  for id, entry in batch.entries { channel.send(:entry(id, entry)) }
  channel.send(:end)

  for id in read_wanted(edit channel, batch) {
    found = memory.reserve_for_transfer(channel.socket, memory.for_saved_body(id), () => {
      store.read_state(database.state(), state => state.body(id))
    })

    match found {
      some(body) => {
        channel.send(:body(size_of(body)))
        channel.send_bytes(body)
      }
      none => channel.send(:gone)
    }
  }

  channel.flush()
}

fn size_of(body: [u8]) -> mail.MessageSize {
  mail.MessageSize.of(body.size) else panic("a body's size was checked when it arrived")
}

// This needs no check of memory, since it can't be longer than the batch that we already hold.
fn read_wanted(edit channel: Channel, batch: Batch) -> Set<Id> {
  var wanted = Set<Id>()
  read_list(edit channel, line => {
    :want(id) = line else fail Rejection.bad
    if not batch.entries.has(id) or not wanted.add(id) { fail Rejection.bad }
  })

  wanted
}

// ## Receiving

// Returns a batch that's ready to merge, since its new messages' bodies are on disk and its deleted
// messages' are gone.
pub fn receive_batch(edit channel: Channel) -> Batch {
  var batch = read_batch(edit channel)
  discard_unwanted(batch)  // This comes first, since it may make room for the new bodies.
  wanted = database.state().wanted(batch)
  send_list(edit channel, wanted, id => :want(id))

  var group = List<Body>(), bytes_in_group = 0
  for id in wanted {
    match channel.read() {
      :body(size) => memory.reserve_for_transfer(channel.socket, memory.for_body(size), () => {
        body = Body(channel.read_bytes(size))
        if body.id != id { fail Rejection.bad }
        group.push(body)
        bytes_in_group += size
        if bytes_in_group >= group_size or group.size >= max_group_count {
          stage(replace(edit group, []))
          bytes_in_group = 0
        }
      })
      :gone => batch.entries[id] = :deleted
      else => fail Rejection.bad
    }
  }

  channel.flush()  // If nothing was wanted, no read has sent the END.
  if not group.is_empty() { stage(group) }
  batch
}

fn read_batch(edit channel: Channel) -> Batch {
  :heading(heading) = channel.read() else fail Rejection.bad
  var batch = Batch { heading }
  read_unbounded_list(edit channel, line => {
    match line {
      :floor(floor) if batch.floor == 1 => batch.floor = floor
      :folder(name, next) if not batch.folders.has(name) => batch.folders[name] = next
      :removal(folder, run, count) if batch.folders.has(folder) => {
        edit removals = batch.removals.get_or_insert(folder, Removals {})
        if removals.counts.put(run, count) is not none { fail Rejection.bad }
      }
      :entry(id, entry) if not batch.entries.has(id) => batch.entries[id] = entry
      else => fail Rejection.bad
    }
  })

  batch
}

fn stage(bodies: [Body]) {
  saving.change_for_exchange((state, _) => {
    for body in bodies { state.stage(body) }
  })
}

fn discard_unwanted(batch: Batch) {
  ids = database.state().unwanted(batch)
  var done = 0
  while done < ids.size {
    group = ids[done..].first_items(max_group_count)
    done += saving.change_for_exchange((state, tx) => {
      tx.allow_when_full()
      state.discard(batch, group, group_size)
    })
  }
}
