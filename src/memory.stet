// Shares out the process's memory. A reply that doesn't fit yet waits its turn, and an exchange
// that doesn't fit fails.
import error
import net
import runtime
import tasks
import server/listener { Connection }
import server/slots

const max_wait = 1m  // This is as long as the listener's own wait.
const retry_pause = 5ms

// Only a simulation has no limit, and doesn't count what's in use.
fn limit() -> Int { runtime.read(:memory_limit) else Size.max_items() }

fn in_use() -> Int { runtime.read(:memory) else 0 }

// A smaller request is in nobody's way.
fn is_large(bytes: Int) -> Bool { bytes > limit() / 256 }

// ## Replies

// Waits until there's memory to build a reply, or fails with :full.
pub fn reserve(edit connection: Connection, bytes: Int) {
  hold_back(edit connection, bytes)
  if not try_reserve(edit connection, bytes) { keep_trying(edit connection, bytes) }
  wait_out_exchange(edit connection, bytes)
}

// The same before a read, which reserves its own memory.
pub fn wait_to_read(edit connection: Connection, bytes: Int) {
  hold_back(edit connection, bytes)
  wait_out_exchange(edit connection, bytes)
}

// The same for an exchange, whose socket the listener doesn't use. The memory is ours until `f`
// ends. It asks for no more than could come free, so that a body that's too large fails quickly.
pub fn with_reserved<T: Owned, E>(socket: net.ConnId, bytes: Int, f: fn() -> T fails E) -> T {
  var holder = listener.wrap_outgoing(socket, max_wait)
  reserve(edit holder, min(bytes, limit() / 4))
  result = f()
  holder.mark_idle()
  result
}

// The listener's queue drops a program that has closed its sending side, though it may be reading.
// So such programs have a queue here, whose first keeps asking while later requests hold back.
fn keep_trying(edit connection: Connection, bytes: Int) {
  deadline = Clock.monotonic() + max_wait
  is_reserved = in_turn(() => {
    while not try_reserve(edit connection, bytes) {
      if Clock.monotonic() >= deadline or listener.is_draining() { return false }
      if tasks.sleep(retry_pause) is not :woke { return false }
    }

    true
  })

  if is_reserved != true { fail listener.EndReason.full }
}

fn hold_back(edit connection: Connection, bytes: Int) {
  if not is_large(bytes) { return }

  connection.flush()
  _ = in_turn(() => true)
}

// Returns none if the turn doesn't come in time, or the server is stopping.
fn in_turn(f: fn() -> Bool fails listener.EndReason) -> Bool? {
  slots.run_when_free("memory", () => if listener.is_draining() { none } else { 1 }, max_wait, f)
}

// Returns false if it would have to wait, and the other end has closed its sending side.
fn try_reserve(edit connection: Connection, bytes: Int) -> Bool {
  connection.reserve_memory(bytes) catch :full {
    socket = connection.socket
    if tasks.limit_waits(retry_pause, () => Net.wait_for_close(socket)) is :closed { return false }
    fail listener.EndReason.full
  }

  true
}

// ## Exchanges

// A line takes about this much to hold, and more than this again to merge.
const memory_per_line = 200

// Runs `f` with the number of bytes that an exchange may add. Exchanges take turns at this, or two
// of them could both count on the same room.
pub inline fn with_room<T: Owned, E>(f: fn(Int) -> T fails E) -> T {
  slots.run_when_free("room", () => 1, forever, () => f(room()))
    else fail error.stopped("the server is stopping")
}

// Fails unless there's room for this many lines of a batch.
pub fn check_lines(count: Int, room: Int) {
  if count > room / memory_per_line {
    fail error.failed("there isn't enough memory for the exchange", :no_memory, :app)
  }
}

// An exchange's change has been promised all of the room. So a request waits for it to be saved or
// stopped once that's used up, and a large one as soon as it might be.
pub fn wait_out_exchange(edit connection: Connection, bytes: Int = 0) {
  is_short = if is_large(bytes) { in_use() + bytes > limit() / 4 } else { spare() < 0 }
  if not is_short { return }

  connection.flush()
  _ = slots.run_when_free("room", () => 1, forever, () => true)
}

// There's always a little, so that a full office still takes the peer's deletions.
fn room() -> Int { max(spare(), limit() / 100) }

// From 75% of the limit on, the runtime may stop any request that asks for memory. Staying well
// short of that leaves room for the store's cache to fill, and for mail programs' usual requests.
fn spare() -> Int { limit() / 100 * 74 - min(32 << 20, limit() / 6) - in_use() }
