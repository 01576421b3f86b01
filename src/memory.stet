// Shares out the process's memory. A request that doesn't fit yet waits its turn, and an exchange
// that doesn't fit fails.
import error
import net
import runtime
import tasks
import server/listener { Connection }
import server/slots
import server/store
import ./mail { Id }
import ./state { database }

const max_wait = 1m  // This is as long as the listener's own wait.
const retry_pause = 5ms

// ## What things take

// A line of a batch takes about this much to hold, and more than this again to merge.
const memory_per_line = 200

// Building a reply to FOLDERS takes up to three copies of each line.
pub fn for_folders(count: Int) -> Int { count * 1_024 }

// And one to CHANGES takes up to five.
pub fn for_changes(count: Int) -> Int { count * 2_048 }

// Taking a body in, or reading one and sending it, takes three copies.
pub fn for_body(size: Int) -> Int { 3 * size }

pub fn for_saved_body(id: Id) -> Int {
  size = store.read_state(database.state(), state => state.body_size(id)) catch e {
    if e.cause is not :damaged { fail e }

    // Finding the last part also reads what's filed beside it, so this body may still be sound.
    store.read_state(database.state(), state => state.body(id)?.size else 0)
  }

  for_body(size)
}

// ## What there is

// Only a simulation has no limit, and doesn't count what's in use.
fn limit() -> Int { runtime.read(:memory_limit) else Size.max_items() }

fn in_use() -> Int { runtime.read(:memory) else 0 }

// The listener's reservations leave this much of the limit free, and so does an exchange.
fn margin() -> Int { limit() / 4 }

// From 75% of the limit on, the runtime may stop any request that asks for memory. Staying well
// short of that leaves room for the store's cache to fill, and for mail programs' usual requests.
fn spare() -> Int { limit() / 100 * 74 - min(32 << 20, limit() / 6) - in_use() }

// An exchange always has a little, so that a full office still takes the peer's deletions.
fn room() -> Int { max(spare(), limit() / 100) }

// A smaller request is in nobody's way.
fn is_large(bytes: Int) -> Bool { bytes > limit() / 256 }

// ## For a mail program

// Every request begins with this, however small it is.
pub fn wait_before_request(edit connection: Connection) {
  wait_behind_exchanges(edit connection, 0)
}

// This reserves nothing, since the listener does that as it reads the body.
pub fn wait_before_delivery(edit connection: Connection, bytes: Int) {
  wait_behind_half_closed(edit connection, bytes)
  wait_behind_exchanges(edit connection, bytes)
}

// Waits until there's memory to build a reply, or fails with :full. It's ours until that's sent.
pub fn reserve_for_reply(edit connection: Connection, bytes: Int) {
  wait_behind_half_closed(edit connection, bytes)
  if not try_reserve(edit connection, bytes) { reserve_half_closed(edit connection, bytes) }
  wait_behind_exchanges(edit connection, bytes)
}

// ## For an exchange

// A body that goes to or from the peer waits as a reply does, and the memory is ours until `f`
// ends. It asks for no more than could come free, so that a body that's too large fails quickly.
pub fn reserve_for_transfer<T: Owned, E>(
  socket: net.ConnId,
  bytes: Int,
  f: fn() -> T fails E,
) -> T {
  var holder = listener.wrap_outgoing(socket, max_wait)
  reserve_for_reply(edit holder, min(bytes, margin()))
  result = f()
  holder.mark_idle()
  result
}

// Runs `f` with the number of bytes that an exchange may add.
pub inline fn with_room<T: Owned, E>(f: fn(Int) -> T fails E) -> T {
  Queue.exchanges.take_turn(() => f(room())) else fail error.stopped("the server is stopping")
}

// Fails unless there's room for this many lines of a batch.
pub fn check_lines(count: Int, room: Int) {
  if count > room / memory_per_line {
    fail error.failed("there isn't enough memory for the exchange", :no_memory, :app)
  }
}

// ## Queues

// The listener's own queue drops a program that has closed its sending side, though it may be
// reading, so such programs wait here instead. Exchanges take turns with the room, or two of them
// could both count on the same.
table Queue   | patience: Duration | ends_at_shutdown: Bool {
  half_closed | max_wait           | true
  exchanges   | forever            | false
}

// Returns none if the turn doesn't come in time, or the server is stopping.
inline fn Queue.take_turn<T: Owned, E>(self, f: fn() -> T fails E) -> T? {
  slots.run_when_free(
    @name,
    () => if @ends_at_shutdown and listener.is_draining() { none } else { 1 },
    @patience,
    f,
  )
}

// Waits until all who are in the queue now have had their turns.
fn Queue.wait_out(self, edit connection: Connection) {
  connection.flush()  // Earlier replies needn't wait too.
  _ = @take_turn(() => {})
}

fn wait_behind_half_closed(edit connection: Connection, bytes: Int) {
  if is_large(bytes) { Queue.half_closed.wait_out(edit connection) }
}

// An exchange's change has been promised all of the room. So a request waits for it to be saved or
// stopped once that's used up, and a large one as soon as it might be.
fn wait_behind_exchanges(edit connection: Connection, bytes: Int) {
  is_short = if is_large(bytes) { in_use() + bytes > margin() } else { spare() < 0 }
  if is_short { Queue.exchanges.wait_out(edit connection) }
}

// Returns false if it would have to wait, and the other end has closed its sending side.
fn try_reserve(edit connection: Connection, bytes: Int) -> Bool {
  connection.reserve_memory(bytes) catch :full {
    socket = connection.socket
    if tasks.limit_waits(retry_pause, () => Net.wait_for_close(socket)) is :closed { return false }
    fail listener.EndReason.full
  }

  true
}

// The first in this queue keeps asking the listener, while later large requests wait behind it.
fn reserve_half_closed(edit connection: Connection, bytes: Int) {
  deadline = Clock.monotonic() + max_wait
  is_reserved = Queue.half_closed.take_turn(() => {
    while not try_reserve(edit connection, bytes) {
      if Clock.monotonic() >= deadline or listener.is_draining() { return false }
      if tasks.sleep(retry_pause) is not :woke { return false }
    }

    true
  })

  if is_reserved != true { fail listener.EndReason.full }
}
