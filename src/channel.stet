// The connection between two offices, once each has shown that it holds the token.
//
// A tunnel may hold minutes of data, so a write that succeeds says nothing of the other office, and
// a reply may rightly be long in coming. Only bytes that arrive show that it's alive. So an office
// that's receiving says MORE now and then, and one that's sending listens as it writes.
import net
import tasks
import server/listener { Connection, EndReason }
import ./protocol
import ./rejection { Rejection }
import ./wire { Line }

// The peer says nothing while it merges, which may be a whole mailbox.
pub const silence_timeout = 5m
const more_interval = 30s
const buffer_size = 64 << 10
const max_unread = 1 << 20  // While we send, this holds months of MOREs.

// The other office sent ERR.
pub data Refused { reason: Text }

pub type Channel {
  pub readonly socket: net.ConnId,
  input: List<u8>,
  consumed: Size = 0,  // how much of `input` has been read
  output: List<u8> = [],
  heard_at: MonotonicTime,
  spoke_at: MonotonicTime,
  has_ended: Bool = false,  // The other office has closed its sending side.
}

// Takes over from the connection, which mustn't be read or written again.
pub fn Channel.new(edit connection: Connection) -> Channel {
  connection.flush()
  input = copy connection.buffered()
  connection.skip(input.size)
  now = Clock.monotonic()
  Channel { socket: connection.socket, input, heard_at: now, spoke_at: now }
}

// ## Sending

// Short output is held back until the next read or flush.
pub fn Channel.send(edit self, line: Line) { @send_bytes(line.encode()) }

pub fn Channel.send_bytes(edit self, bytes: [u8]) {
  for piece in bytes.chunks(buffer_size) {
    @output.extend(piece)
    if @output.size >= buffer_size { @flush() }
  }
}

pub fn Channel.flush(edit self) {
  while not @output.is_empty() {
    _ = @listen()
    :sent(count) = Net.write_some(@socket, @output) else fail EndReason.aborted
    @output.remove_range(0, count)
    @spoke_at = Clock.monotonic()
    if count == 0 { @wait(or_room: true) }
  }
}

// Ends our side, and waits for the other office to end its own. If we closed at once, its next MORE
// would reset the connection, and lose whatever was still on its way there.
pub fn Channel.hang_up(edit self) {
  Net.shutdown(@socket)
  while not @has_ended {
    @consumed = @input.size
    if not @listen() { @wait(or_room: false) }
  }
}

// ## Receiving

pub fn Channel.read(edit self) -> Line {
  loop {
    (text, rest) = @unread().cut('\n')
    if text.size > protocol.max_line_size { fail EndReason.too_long }
    if rest is none {
      @read_more()
      continue
    }

    line = wire.parse(text) else fail Rejection.bad
    @consumed += text.size + 1
    match line {
      :more => {}
      :error(reason) => fail Refused { reason }
      else => return line
    }
  }
}

pub fn Channel.read_bytes(edit self, size: Size) -> List<u8> {
  var bytes = List<u8>()
  bytes.reserve(size)
  loop {
    piece = @unread().first_items(size - bytes.size)
    bytes.extend(piece)
    @consumed += piece.size
    if bytes.size == size { return bytes }
    @read_more()
  }
}

fn Channel.unread(self) -> [u8] { @input[@consumed..] }

fn Channel.read_more(edit self) {
  if @heard_at > @spoke_at and Clock.monotonic() - @spoke_at >= more_interval { @send(:more) }

  known = @unread().size
  @flush()
  while @unread().size == known {
    if @has_ended { fail EndReason.closed }
    if not @listen() { @wait(or_room: false) }
  }
}

// ## Noticing silence

fn Channel.is_listening(self) -> Bool { not @has_ended and @unread().size < max_unread }

// Takes in what has arrived, and returns whether there was any news. Other tasks get a turn first.
fn Channel.listen(edit self) -> Bool {
  if not tasks.yield_now() { fail EndReason.aborted }
  if @is_listening() {
    @input.remove_range(0, replace(edit @consumed, 0))
    match Net.read_some(@socket, edit @input, buffer_size) {
      :ok(0) => {}
      :ok(_) => {
        @heard_at = Clock.monotonic()
        return true
      }
      :closed => {
        @has_ended = true
        return true
      }
      :broken => fail EndReason.aborted
    }
  }

  if @time_left() <= 0s { fail EndReason.idle }
  false
}

// Waits for input, or for room to write, or until the other office has been silent for too long.
fn Channel.wait(self, or_room: Bool) {
  socket = [@socket]
  to_read = socket.first_items(if @is_listening() { 1 } else { 0 })
  to_write = socket.first_items(if or_room { 1 } else { 0 })
  _ = tasks.limit_waits(@time_left(), () => Net.wait_for_any(to_read, to_write))
}

fn Channel.time_left(self) -> Duration { @heard_at + silence_timeout - Clock.monotonic() }
