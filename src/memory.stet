// Shares out the process's memory, so that what doesn't fit yet waits its turn.
import net
import runtime
import tasks
import server/listener { Connection }
import server/slots

const max_wait = 1m  // This is as long as the listener's own wait.
const retry_pause = 5ms

// Waits until there's memory to build a reply, or fails with :full.
//
// The listener's queue drops a program that has closed its sending side, though it may be reading.
// So such programs have a queue here, whose first keeps asking while later requests hold back.
pub fn reserve(edit connection: Connection, bytes: Int) {
  hold_back(edit connection, bytes)
  if try_reserve(edit connection, bytes) { return }

  deadline = Clock.monotonic() + max_wait
  is_reserved = in_turn(() => {
    while not try_reserve(edit connection, bytes) {
      if Clock.monotonic() >= deadline or listener.is_draining() { return false }
      if tasks.sleep(retry_pause) is not :woke { return false }
    }

    true
  })

  if is_reserved != true { fail listener.EndReason.full }
}

// The same for a socket that the listener doesn't read or write. The memory is ours until `f` ends.
pub fn with_reserved<T: Owned, E>(socket: net.ConnId, bytes: Int, f: fn() -> T fails E) -> T {
  var holder = listener.wrap_outgoing(socket, max_wait)
  reserve(edit holder, bytes)
  result = f()
  holder.mark_idle()
  result
}

// Lets the programs in our own queue go first, unless this needs too little to be in their way.
pub fn hold_back(edit connection: Connection, bytes: Int) {
  limit = runtime.read(:memory_limit) else return
  if bytes <= limit / 256 { return }

  connection.flush()
  _ = in_turn(() => true)
}

// Returns none if the turn doesn't come in time, or the server is stopping.
fn in_turn(f: fn() -> Bool fails listener.EndReason) -> Bool? {
  slots.run_when_free("memory", () => if listener.is_draining() { none } else { 1 }, max_wait, f)
}

// Returns false if it would have to wait, and the other end has closed its sending side.
fn try_reserve(edit connection: Connection, bytes: Int) -> Bool {
  connection.reserve_memory(bytes) catch :full {
    socket = connection.socket
    if tasks.limit_waits(retry_pause, () => Net.wait_for_close(socket)) is :closed { return false }
    fail listener.EndReason.full
  }

  true
}
