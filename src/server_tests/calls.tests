// One office answers and makes calls, and the test plays the other line by line.
import server/scenarios { close, listen_at, wait, write_bytes }
import ./clients { call_as_peer, deliver, expect_closed_after, proof_line, say, send }
import ../mail { id_of }
import ./servers { mail_token, peer_token, with_server }

with scenarios

// ## Being called

// Calls as a peer whose inbox has only "owls", and returns the reply.
fn offer_owls(connection: Str) -> Text {
  call_as_peer(connection, """
    BATCH south 0 2
    FOLDER inbox 2
    MESSAGE {id_of("owls")} inbox 1 0 1 0 0 0
    END

    """)
}

test "a caller without the right proof is denied, and nothing that it sends is acted on" {
  with_server(() => {
    _ = deliver("ann", "inbox", "owls")
    exchange = "EXCHANGE south a-nonce\n"
    challenge = say("stranger", exchange)
    attempt: Text = each(
      "",
      "PROOF\n",
      "PROOF {"00".repeat(each(1, 32, 1_000))}\n",
      "PROOF {peer_token}\n",
      proof_line("answerer", exchange, challenge),
      proof_line("caller", exchange, say("other", exchange)),
    )
    batch = "BATCH south 0 2\nDELETED {id_of("owls")}\nEND\n"
    reply = write_bytes("stranger", attempt + batch, 1s)
    expect reply.bytes() == "ERR denied\n" and reply.is_closed()
    expect send("ann", "FETCH inbox 1\n") == "OK 4\nowls"
  })
}

test "a peer's call is answered with the steps, the changes and the bodies that it wants" {
  with_server(() => {
    (owls, eels) = (id_of("owls"), id_of("eels"))
    _ = deliver("ann", "inbox", "eels")
    expect offer_owls("peer") == "WANT {owls}\nEND\n"

    answer = say("peer", "BODY 4\nowls")
    run = answer.lines()[3].words().list()[1]
    expect answer == """
      RENUMBER answerer {eels} inbox 1 2
      RENUMBER caller {owls} inbox 1 3
      END
      BATCH {run} 0 4 south 2
      FOLDER inbox 4
      MESSAGE {eels} inbox 2 0 0 0 0 0
      MESSAGE {owls} inbox 3 0 1 0 0 0
      END

      """
    expect say("peer", "WANT {eels}\nEND\n") == "BODY 4\neels"
    expect send("ann", "LIST inbox\nFETCH inbox 1\nFETCH inbox 3\n")
      == "OK 2\n2 {eels}\n3 {owls} seen\nERR missing\nOK 4\nowls"

    expect call_as_peer("again", "BATCH south 2 2 {run} 4\nFOLDER inbox 4\nEND\n")
      == "END\nEND\nBATCH {run} 4 4 south 2\nFOLDER inbox 4\nEND\n"
  })
}

test "the answer undoes a removal of a folder that has mail here" {
  with_server(() => {
    _ = deliver("ann", "inbox", "owls")
    lines = "FOLDER inbox 1\nFOLDER spam 2\nREMOVAL inbox south 1\nREMOVAL spam south 1\n"
    expect call_as_peer("peer", "BATCH south 0 1\n{lines}END\n").lines()[3..7]
      == ["FOLDER inbox 2", "FOLDER spam 2", "REMOVAL inbox south 2", "REMOVAL spam south 1"]
    expect send("ann", "FOLDERS\n") == "OK 1\ninbox 1 2\n"
  })
}

test "a body that isn't the message's, or is cut short, merges nothing" {
  with_server(() => {
    _ = offer_owls("liar")
    expect say("liar", "BODY 4\nbees") == "ERR bad\n"
    _ = offer_owls("dropped")
    _ = say("dropped", "BODY 4\now")
    close("dropped")
    expect send("ann", "FOLDERS\n") == "OK 0\n"
  })
}

test "mail that either office deletes during an exchange stays deleted" {
  with_server(() => {
    _ = deliver("ann", "yes", "eels")
    _ = offer_owls("peer")
    expect say("peer", "GONE\n").contains("DELETED {id_of("owls")}\n")
    expect send("ann", "DELETE yes 1\n") == "OK\n"
    expect say("peer", "WANT {id_of("eels")}\nEND\n") == "GONE\n"
    expect deliver("ann", "inbox", "owls") == "ERR deleted\n"
  })
}

test "a call that's out of order, or builds on an unknown exchange, is refused" {
  with_server(() => {
    for (lines, reply) in [
      ("LIST inbox\n", "ERR bad\n"),
      ("CHANGES 0\n", "ERR bad\n"),
      ("REMOVE inbox\n", "ERR bad\n"),
      ("END\n", "ERR bad\n"),
      ("BATCH south 0 1\nFOLDER inbox 2\nFOLDER inbox 3\nEND\n", "ERR bad\n"),
      ("BATCH south 0 1\nREMOVAL inbox south 1\nEND\n", "ERR bad\n"),
      ("BATCH south 0 1\nFOLDER a 2\nREMOVAL a south 1\nREMOVAL a south 2\nEND\n", "ERR bad\n"),
      ("BATCH south 0 1\nDELETED {id_of("")}\nDELETED {id_of("")}\nEND\n", "ERR bad\n"),
      ("BATCH south 2 3 north 1\nFOLDER inbox 9\nEND\n", "END\nERR stale\n"),
    ] {
      expect call_as_peer("peer", lines) == reply
      close("peer")
    }

    expect send("ann", "FOLDERS\n") == "OK 0\n"
    _ = call_as_peer("peer", "BATCH south 0 1\nEND\n")
    expect say("peer", "WANT {id_of("owls")}\nEND\n") == "ERR bad\n"
  })
}

test "a peer can't ask for one body twice" {
  with_server(() => {
    _ = deliver("ann", "inbox", "owls")
    _ = call_as_peer("peer", "BATCH south 0 1\nEND\n")
    expect say("peer", "WANT {id_of("owls")}\n".repeat(2) + "END\n") == "ERR bad\n"
  })
}

test "an office with no peer has nobody to call" {
  with_server(() => { expect send("ann", "SYNC\n") == "ERR alone\n" })
}

// ## Calling

// Runs a server whose first call has come to the connection "peer", and passes on its first line.
fn with_caller(scene: fn(Text)) {
  with_server(["--peer", "127.0.0.1:7002"], () => {
    listen_at("peer", 7002)
    scene(say("peer", "", 1m))
  })
}

const south_challenge = "CHALLENGE south a-nonce\n"

test "a caller gives a silent peer five minutes to merge, and then hangs up" {
  with_caller(exchange => {
    expect say("peer", south_challenge) == proof_line("caller", exchange, south_challenge)
    expect say("peer", proof_line("answerer", exchange, south_challenge)).starts_with("BATCH ")
    expect_closed_after("peer", 5m)
  })
}

test "the next SYNC waits behind a call whose answerer has gone silent" {
  with_caller(exchange => {
    _ = say("peer", south_challenge)
    _ = say("peer", proof_line("answerer", exchange, south_challenge))
    wait(1m)
    listen_at("next call", 7002)
    expect say("ann", "LOGIN {mail_token}\nSYNC\n") == "OK\n"
    expect say("next call", "", 4m - 2s) == ""
    expect say("next call", "", 4s).starts_with("EXCHANGE ")
  })
}

test "a caller hangs up on an answerer without the right proof, even one that echoes its own" {
  with_caller(exchange => {
    own_proof = say("peer", south_challenge)
    attempt: Text = each(own_proof, "OK\n", "PROOF 00\n", "ERR stale\n", south_challenge)
    reply = write_bytes("peer", attempt, 1s)
    expect reply.bytes().is_empty() and reply.is_closed()
  })
}

test "a caller hangs up on an answerer that drags out its proof" {
  with_caller(_ => {
    for byte in ["C", "H"] { expect not write_bytes("peer", byte, 8s).is_closed() }
    expect write_bytes("peer", "A", 8s).is_closed()
  })
}
