// How long an office waits for a mail program or a caller that's slow or silent.
import server/scenarios { send_sigterm, wait, write_bytes }
import ./clients { call_as_peer, expect_closed_after, say, send }
import ../mail { id_of }
import ./servers { mail_token, with_server }

with scenarios

test "a connection is closed after five idle minutes, counted from its last request" {
  with_server(() => {
    if each(true, false) {
      expect say("ann", "LOGIN {mail_token}\n") == "OK\n"
      wait(4m)
      expect say("ann", "FOLDERS\n") == "OK 0\n"
    }

    expect_closed_after("ann", 5m)
  })
}

test "a minute of silence inside a request closes the connection, and saves nothing" {
  with_server(() => {
    unfinished = each("DELIVER inb", "DELIVER inbox 4\n", "DELIVER inbox 4\now")
    expect say("ann", "LOGIN {mail_token}\n{unfinished}") == "OK\n"
    expect_closed_after("ann", 1m)
    expect send("bo", "FOLDERS\n") == "OK 0\n"
  })
}

test "a caller may be silent for a minute before it has proved itself, and for five afterwards" {
  with_server(() => {
    if each(true, false) {
      expect say("peer", "EXCHANGE south a-nonce\n").starts_with("CHALLENGE ")
      expect_closed_after("peer", 1m)
    } else {
      expect call_as_peer("peer", "BATCH south 0 2\nFOLDER inbox 2\n") == ""
      expect_closed_after("peer", 5m)
    }

    expect send("bo", "FOLDERS\n") == "OK 0\n"
  })
}

test "an office says MORE while a call keeps arriving, and a body may look like that line" {
  with_server(() => {
    body = "MORE\n"
    lines = "BATCH south 0 2\nMORE\nFOLDER inbox 2\nMESSAGE {id_of(body)} inbox 1 0 0 0 0 0\nEND\n"
    expect call_as_peer("peer", lines) == "WANT {id_of(body)}\nEND\n"
    expect say("peer", "MORE\nBODY 5\n", 40s) == ""
    expect say("peer", "MO", 1s) == "MORE\n"
    expect say("peer", "R", 4m) == ""
    expect say("peer", "E\n", 1s).starts_with("END\nBATCH ")
    expect send("ann", "FETCH inbox 1\n") == "OK 5\n{body}"
  })
}

test "a shutdown doesn't wait for a caller that has had its answer to hang up" {
  with_server(() => {
    expect call_as_peer("peer", "BATCH south 0 1\nEND\nEND\n").contains("BATCH ")
    (before, began) = (scenarios.checkpoint(), Clock.monotonic())
    send_sigterm()
    expect Clock.monotonic() - began < 500ms and before.exit_codes() == [0]
  })
}

test "a slow delivery is accepted, as long as it's never silent for a minute" {
  with_server(() => {
    _ = say("ann", "LOGIN {mail_token}\nDELIVER inbox 3\n")
    for byte in ["o", "w"] { expect not write_bytes("ann", byte, 55s).is_closed() }
    expect say("ann", "l") == "OK inbox 1 {id_of("owl")}\n"
  })
}
