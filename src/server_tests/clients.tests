// Plays a mail program or the other office, for the server tests.
import codec
import net
import sha256
import tasks
import server/listener
import server/scenarios { TestHost, close, main_host, write_bytes }
import ../mail { id_of }
import ./servers { mail_token, peer_token }

// The request that delivers this body.
pub fn delivery(folder: Str, body: Str) -> Text { "DELIVER {folder} {body.size}\n{body}" }

// The line that CHANGES gives for this body.
pub fn message(body: Str, rest: Str) -> Text { "MESSAGE {id_of(body)} {rest}" }

// ## On a named connection

// Sends text, and returns the reply if it begins within that time. The connection stays open.
pub fn say(connection: Str, text: Str, patience: Duration = 1s) -> Text {
  write_bytes(connection, text, patience).bytes().utf8_lossy()
}

// Sends text as a mail program that has just connected.
pub fn send(connection: Str, text: Str) -> Text {
  reply = say(connection, "LOGIN {mail_token}\n{text}", 10s)
  close(connection)
  reply.trim_prefix("OK\n")
}

pub fn deliver(connection: Str, folder: Str, body: Str) -> Text {
  send(connection, delivery(folder, body))
}

// Checks that the server hangs up after this long, give or take two seconds, and says nothing.
pub fn expect_closed_after(connection: Str, limit: Duration) {
  early = write_bytes(connection, "", limit - 2s)
  expect early.bytes().is_empty() and not early.is_closed()
  late = write_bytes(connection, "", 4s)
  expect late.bytes().is_empty() and late.is_closed()
}

// ## From any office's machine

// Sends requests from a mail program in that office. The reply is empty if none came.
pub fn ask(office: TestHost, requests: Str, patience: Duration = 1m) -> Text {
  office.run_function(() => converse(requests, patience) catch _ { "" })
}

fn converse(requests: Str, patience: Duration) -> Text {
  socket = tasks.limit_waits(5s, () => net.connect("127.0.0.1", 8090))
  var connection = listener.wrap_outgoing(socket.id(), patience), reply: Text = ""

  // The bad line marks the reply's end.
  connection.send_while_reading("LOGIN {mail_token}\n{requests}\nBYE\n", 1 << 20)
  _ = connection.read_line(100)
  loop {
    line = connection.read_line(1_000).utf8_lossy()
    if line.ends_with("ERR bad") { return reply + line.trim_suffix("ERR bad") }
    reply.add("{line}\n")
  }
}

pub fn deliver_at(office: TestHost, folder: Str, body: Str) -> Text {
  ask(office, delivery(folder, body))
}

// Returns the reply's mark and its lines.
pub fn changes(arguments: Str, office: TestHost = main_host()) -> (Text, List<Text>) {
  lines = ask(office, "CHANGES {arguments}").lines().map(line => Text(line))
  ["OK", count, mark] = lines[0].words().list() else panic("CHANGES gave {lines[0]}")
  expect count == "{lines.size - 1}"
  (mark, lines[1..])
}

// ## As the other office

// Works out a PROOF line as README.md describes it, from the two lines that came before.
pub fn proof_line(side: Str, exchange: Str, challenge: Str) -> Text {
  hellos = [exchange, challenge].map(line => Text(line.trim_end().cut(' ').1 else ""))
  "PROOF {codec.hex(sha256.hmac_bytes(peer_token, "mailbox {side} {hellos.join(" ")}"))}\n"
}

// Calls as the other office, and sends text once both have proved themselves.
pub fn call_as_peer(connection: Str, text: Str) -> Text {
  exchange = "EXCHANGE south a-nonce\n"
  challenge = say(connection, exchange)
  expect say(connection, proof_line("caller", exchange, challenge))
    == proof_line("answerer", exchange, challenge)
  say(connection, text)
}
