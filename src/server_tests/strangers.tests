// Someone without the token answers at --peer, or calls. These tests run the real main, and don't
// depend on how the offices greet each other.
import server/scenarios { checkpoint, close, connect_to, listen_at, main_host, wait }
import ./clients { say }
import ../mail { id_of }
import ./servers { mail_token, peer_token, start_office, with_server }

with scenarios

// Runs an office that has "owls" as inbox 1, and a mail program that's logged in to it as "ann".
fn with_north(scene: fn()) {
  with_server(["--peer", "127.0.0.1:7002", "--pause", "24h"], () => {
    expect say("ann", "LOGIN {mail_token}\nDELIVER inbox 4\nowls").starts_with("OK\nOK inbox 1 ")
    wait(20s)  // Nobody answers its first call.
    scene()
  })
}

// What a peer would say to fetch "owls" and then delete it, once it had been greeted.
fn theft() -> Text {
  owls = id_of("owls")
  "WANT {owls}\nEND\nEND\nBATCH stranger 0 2\nDELETED {owls}\nEND\n"
}

// Has north call a stranger, who is given north's first words and returns all else that it hears.
fn expect_call_fails(stranger: fn(Text) -> Text) {
  since = checkpoint()
  listen_at("stranger", 7002)
  expect say("ann", "SYNC\n") == ""
  greeting = say("stranger", "")
  heard = greeting + stranger(greeting)
  close("stranger")

  expect_no_secrets(heard)
  expect say("ann", "") == "ERR peer\n"
  expect since.was_logged("didn't show that it holds the token")
  expect say("ann", "LIST inbox\n") == "OK 1\n1 {id_of("owls")}\n"
}

fn expect_no_secrets(heard: Str) {
  for secret in [peer_token, "inbox", "owls", id_of("owls")] { expect not heard.contains(secret) }
}

test "a stranger that answers OK gets no token or mail, and deletes nothing" {
  with_north(() => expect_call_fails(_ => say("stranger", "OK\n") + say("stranger", theft())))
}

test "a stranger can't pass a call back to the office that made it" {
  with_north(() => expect_call_fails(greeting => {
    var heard: Text = "", from_caller = copy greeting
    for _ in 0..4 {
      from_answerer = say("mirror", from_caller)
      from_caller = say("stranger", from_answerer)
      heard.add(from_answerer + from_caller)
    }

    heard
  }))
}

// What each office said in one exchange, turn by turn.
data Recording { north: List<Text> = [], south: List<Text> = [] }

const south_port = 7003

// Starts the real south, and listens in while north calls it.
fn record_exchange() -> Recording {
  start_office(main_host(), "DATA=south --listen 127.0.0.1:{south_port}")
  listen_at("north", 7002)
  connect_to("south", south_port)
  _ = say("ann", "SYNC\n")

  var recording = Recording {}, from_north = say("north", "")
  while not from_north.is_empty() {
    from_south = say("south", from_north)
    recording.north.push(from_north)
    recording.south.push(from_south)
    from_north = say("north", from_south)
  }

  for connection in ["north", "south"] { close(connection) }
  expect say("ann", "") == "OK 0\n"
  recording
}

test "the token isn't sent even to the real peer" {
  with_north(() => {
    recording = record_exchange()
    expect not (recording.north + recording.south).join("").contains(peer_token)
  })
}

test "a stranger can't answer with what the real peer said before" {
  with_north(() => {
    recording = record_exchange()
    expect_call_fails(_ => recording.south.map(turn => say("stranger", turn)).join(""))
  })
}

test "a stranger can't call with what the real peer said before" {
  with_north(() => {
    recording = record_exchange()
    turns = if each(true, false) { recording.north } else { [recording.north.join("")] }
    connect_to("stranger", south_port)
    heard = turns.map(turn => say("stranger", turn)).join("")
    expect heard.ends_with("ERR denied\n")
    expect_no_secrets(heard)
  })
}
