// An exchange with the other office, over one connection.
import net
import settings
import tasks
import server/listener
import server/saved_state
import server/slots
import ./batches { Answer, Batch, Run, Step }
import ./channel { Channel, Refused, silence_timeout }
import ./handshake
import ./memory
import ./office { Office }
import ./rejection { Rejection }
import ./saving
import ./state { database }
import ./transfer

const connect_timeout = 10s
const handshake_timeout = 20s  // Otherwise a stranger could keep a call going a byte at a time.

// The merge is on disk before any of the answer is sent, so the caller never acts on a number that
// this office could forget.
pub fn answer_call(edit channel: Channel, office: Office) {
  offer = transfer.receive_batch(edit channel)
  answer = saving.change_for_exchange((state, _) => state.answer(office.run, offer))
  transfer.send_list(edit channel, answer.steps, step => :renumber(step))
  transfer.send_batch(edit channel, answer.batch)
}

// Calls the other office, and returns both sides' steps. A call that fails is safe to repeat.
pub fn call(office: Office) -> List<Step> {
  claim never uses saved_state.Store except [exchange]

  address = office.peer else fail Rejection.alone

  // Calls take turns. Overlapping ones would be safe, but each would carry the same changes.
  steps = slots.run_when_free("peer", () => 1, silence_timeout, () => {
    // If the answer is too large for memory, or there's a panic, only this call should end.
    tasks.isolated(() => call_or_start_over(office, address)) catch e {
      Log.line("the exchange failed: {e}")
      fail Rejection.peer
    }
  })

  steps else fail Rejection.busy
}

fn call_or_start_over(office: Office, address: settings.Peer) -> List<Step> {
  exchange(office, address, is_whole: false) catch Refused(refusal) {
    if refusal.reason != Rejection.stale.name { fail refusal }
    exchange(office, address, is_whole: true)
  }
}

fn exchange(office: Office, address: settings.Peer, is_whole: Bool) -> List<Step> {
  // The mail isn't read or changed until the answerer has shown that it holds the token.
  claim never uses saved_state.Store except [trade]
  claim before trade(_, _, _) { handshake.greet_answerer returned _ }

  socket = tasks.limit_waits(connect_timeout, () => net.connect(address.host, address.port))
  var connection = listener.wrap_outgoing(socket.id(), connect_timeout)
  tasks.limit_waits(handshake_timeout, () => handshake.greet_answerer(edit connection, office))
  var channel = Channel(edit connection)
  trade(edit channel, office.run, is_whole)
}

fn trade(edit channel: Channel, run: Run, is_whole: Bool) -> List<Step> {
  transfer.send_batch(edit channel, make_offer(run, is_whole))

  steps = read_steps(edit channel)
  answer = Answer { batch: transfer.receive_batch(edit channel), steps }
  saving.change_for_exchange((state, _) => state.accept(run, answer))
}

// Nothing else runs while it's made, and it's only kept if there's room for it and for a like
// answer.
fn make_offer(run: Run, is_whole: Bool) -> Batch {
  memory.with_room(room => {
    offer = if is_whole { database.state().offer_all(run) } else { database.state().offer(run) }
    memory.check_lines(2 * (offer.entries.size + offer.folders.size), room)
    offer
  })
}

fn read_steps(edit channel: Channel) -> List<Step> {
  var steps = List<Step>()
  transfer.read_unbounded_list(edit channel, line => {
    :renumber(step) = line else fail Rejection.bad
    steps.push(step)
  })

  steps
}

// Calls now, and again after each pause, until the server stops.
pub fn keep_calling(office: Office, pause: Duration) {
  if office.peer is none { return }
  loop {
    _ = call(office) catch _ {}  // The next call carries the same changes.
    if tasks.sleep(pause) is not :woke { return }
  }
}
