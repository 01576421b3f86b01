// Two real servers exchange through a simulated tunnel that's slow, and holds a lot in transit.
import net
import tasks
import server/scenarios { TestHost, host, wait }
import ./clients { ask, deliver_at, delivery }
import ../mail { id_of }
import ./servers { start_office, with_machines }

with scenarios

const tick = 1s

// What the tunnel carries each way. If an office is to lose power, it does so `lasts` into the
// call.
data Tunnel { bytes_per_tick: Size, capacity: Size, dying: End? = none, lasts: Duration = forever }
type End = caller | answerer

// One direction of a connection.
data Lane {
  source: net.ConnId,
  target: net.ConnId,
  taken: List<u8> = [],
  delivered: Size = 0,
  last_delivery: MonotonicTime,
  is_closed: Bool = false,
}

fn Lane.take_in(edit self, room: Int) {
  if room > 0 and Net.read_some(@source, edit @taken, room) is not :ok(_) { @is_closed = true }
}

// Returns false once the source has closed, and all that it sent has been delivered.
fn Lane.carry(edit self, tunnel: Tunnel) -> Bool {
  @take_in(tunnel.capacity - (@taken.size - @delivered))
  due = @taken[@delivered..].first_items(tunnel.bytes_per_tick)
  if due.is_empty() {
    if @is_closed { Net.shutdown(@target) }
    return not @is_closed
  }

  match Net.write_some(@target, due) {
    :sent(count) => @delivered += count
    else => @delivered += due.size
  }

  @last_delivery = Clock.monotonic()
  true
}

// Carries one call. If an office loses power, it returns how long the other then waited, counting
// from the last byte that reached it.
fn Tunnel.carry_call(self, listening: net.Conn) -> Duration? {
  :ok(near) = Net.accept(listening) else return none
  far = net.connect("south", 8090)
  began = Clock.monotonic()
  var there = Lane { source: near.id(), target: far.id(), last_delivery: began }
  var back = Lane { source: far.id(), target: near.id(), last_delivery: began }
  while Clock.monotonic() - began < @lasts {
    are_open = [there.carry(self), back.carry(self)]
    if not are_open.has(true) or tasks.sleep(tick) is not :woke { return none }
  }

  // The tunnel goes on taking what the survivor sends, so only the silence can tell it.
  var (from_dead, to_dead) = if @dying is some(:caller) { (there, back) } else { (back, there) }
  while not to_dead.is_closed and tasks.sleep(tick) is :woke { to_dead.take_in(@bytes_per_tick) }
  Clock.monotonic() - from_dead.last_delivery
}

// Has north call south through the tunnel. Returns the first line of the reply to SYNC.
fn Tunnel.sync(self, north: TestHost) -> (Text, Duration?) {
  tasks.all(
    () => {
      _ = tasks.sleep(tick)
      Text(ask(north, "SYNC", patience: 24h).lines()[0])
    },
    () => host("tunnel")
      .run_function(
        () => {
          listening = net.listen("0.0.0.0", 8090)
          @carry_call(listening)
        } catch e {
          panic("the tunnel couldn't connect")
        }
      ),
  )
}

// Runs two offices, of which north calls south through the tunnel.
fn with_tunnel(scene: fn(TestHost, TestHost)) {
  with_machines((north, south) => {
    start_office(north, "--listen 0.0.0.0:8090 --peer {host("tunnel").address()}:8090 --pause 24h")
    start_office(south, "--listen 0.0.0.0:8090")
    wait(20s)
    scene(north, south)
  })
}

// Each office has 100 KB of entries, and a body of that size, that the other lacks.
fn with_much_to_exchange(scene: fn(TestHost, TestHost)) {
  with_tunnel((north, south) => {
    for (office, letter) in [(north, "n"), (south, "s")] {
      bodies = List.filled_by(170, i => Text("{letter}{i}")) + [letter.repeat(100_000)]
      requests = bodies.map(body => delivery(letter.repeat(250) + body.first_bytes(5), body))
      expect ask(office, requests.join("")).count("OK ") == bodies.size
    }

    scene(north, south)
  })
}

fn expect_agreement(north: TestHost, south: TestHost) {
  folders = ask(north, "FOLDERS")
  expect folders.count(" 1 2\n") == 342 and ask(south, "FOLDERS") == folders
}

test "a slow line only makes an exchange take longer, however much it holds in transit" {
  set_time_limit(120s)
  with_much_to_exchange((north, south) => {
    // At the slowest, each of the four turns takes more than five minutes to arrive.
    tunnel = Tunnel { bytes_per_tick: each(200, 1_000, 32_000), capacity: each(1_000, 2 << 20) }
    expect tunnel.sync(north).0 == "OK 0"
    expect_agreement(north, south)
  })
}

test "whenever an office loses power, the other gives up five minutes after its last byte" {
  set_time_limit(120s)
  with_much_to_exchange((north, south) => {
    // These fall in the offer, the caller's bodies, the answer and the answerer's bodies.
    lasts = each(50s, 170s, 300s, 480s)
    dying = each(End.all)
    (reply, waited) = Tunnel { bytes_per_tick: 1_000, capacity: 1_000, dying, lasts }.sync(north)
    expect reply == "ERR peer" and waited is some(time) and time <= 5m + 2 * tick

    expect Tunnel { bytes_per_tick: 1 << 20, capacity: 1 << 20 }.sync(north).0 == "OK 0"
    expect_agreement(north, south)
  })
}

test "a SYNC behind a long call gets ERR busy after five minutes, and its connection carries on" {
  with_tunnel((north, south) => {
    body = "owls".repeat(100_000)
    expect deliver_at(north, "inbox", body) == "OK inbox 1 {id_of(body)}\n"
    tunnel = Tunnel { bytes_per_tick: 1_000, capacity: 1_000 }
    tasks.all(
      () => { expect tunnel.sync(north).0 == "OK 0" },
      () => {
        _ = tasks.sleep(tick + 10s)
        asked = Clock.monotonic()
        expect ask(north, "SYNC\nFOLDERS", patience: 24h) == "ERR busy\nOK 1\ninbox 1 2\n"
        expect 5m <= Clock.monotonic() - asked < 5m + 1s
      },
    )
    expect ask(south, "LIST inbox") == "OK 1\n1 {id_of(body)}\n"
  })
}
