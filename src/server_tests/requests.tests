// A mail program logs in to one office, and delivers, reads and changes mail there.
import tasks
import server/scenarios { close, power_loss, start, write_bytes }
import ./clients { call_as_peer, deliver, say, send }
import ../mail { id_of }
import ./servers { mail_token, peer_token, with_server }

with scenarios

test "each folder numbers its mail from 1, and keeps it through a power failure" {
  with_server(() => {
    expect deliver("ann", "inbox", "owls\r\n") == "OK inbox 1 {id_of("owls\r\n")}\n"
    expect deliver("ann", "inbox", "") == "OK inbox 2 {id_of("")}\n"
    expect deliver("ann", "spiked", "eels") == "OK spiked 1 {id_of("eels")}\n"

    power_loss()
    start([])
    expect send("bo", "FETCH inbox 1\nFETCH inbox 2\n") == "OK 6\nowls\r\nOK 0\n"
    expect send("bo", "FETCH inbox 3\n") == "ERR missing\n"
    expect deliver("bo", "inbox", "bees") == "OK inbox 3 {id_of("bees")}\n"
  })
}

test "mail that's delivered twice is one message" {
  with_server(() => {
    first = deliver("ann", "inbox", "owls")
    expect deliver("ann", "spiked", "owls") == first
    expect send("ann", "FETCH spiked 1\n") == "ERR missing\n"
  })
}

test "deliveries at the same time get different numbers" {
  with_server(() => {
    replies = simulate(only: [], () => tasks.map_index(3, i => deliver("c{i}", "inbox", "{i}")))
    expect replies.map(reply => Text(reply.first_bytes(11))).sorted()
      == ["OK inbox 1 ", "OK inbox 2 ", "OK inbox 3 "]
  })
}

test "whatever fails, confirmed mail is kept and its number isn't given again" {
  with_server(() => {
    reply = simulate(() => deliver("ann", "inbox", "owls"))
    _ = deliver("bo", "inbox", "eels")
    first = send("bo", "FETCH inbox 1\n")
    expect first == "OK 4\nowls" or (first == "OK 4\neels" and not reply.starts_with("OK"))
  })
}

test "without a token, nobody reads or delivers mail" {
  with_server(() => {
    _ = deliver("ann", "inbox", "owls")
    first_line = each(
      "",
      "LOGIN",
      "LOGIN desk",
      "LOGIN {mail_token}x",
      "FETCH inbox 1",
      "CHANGES 0",
      "REMOVE inbox",
      "LOGIN {peer_token}",
      "EXCHANGE {mail_token}",
      "EXCHANGE {peer_token}",
    )
    reply = write_bytes("stranger", "{first_line}\nFETCH inbox 1\nDELIVER inbox 1\nx", 1s)
    expect reply.bytes() == "ERR denied\n"
    expect reply.is_closed()
    expect send("ann", "FETCH inbox 2\n") == "ERR missing\n"
  })
}

test "mail is listed, flagged, moved and deleted, and a number that it leaves stays empty" {
  with_server(() => {
    for body in ["owls", "eels"] { _ = deliver("ann", "inbox", body) }
    (owls, eels) = (id_of("owls"), id_of("eels"))
    expect send("ann", "FLAG inbox 1 flagged\nFLAG inbox 1 seen\nFLAG inbox 1 seen\n")
      == "OK\nOK\nOK\n"
    expect send("ann", "LIST inbox\n") == "OK 2\n1 {owls} seen flagged\n2 {eels}\n"
    expect send("ann", "LIST inbox 2\nLIST inbox 3\nLIST in\n") == "OK 1\n2 {eels}\nOK 0\nOK 0\n"

    expect send("ann", "UNFLAG inbox 1 flagged\nMOVE inbox 1 später\n") == "OK\nOK später 1\n"
    expect send("ann", "MOVE später 1 inbox\nMOVE inbox 3 inbox\n") == "OK inbox 3\nOK inbox 3\n"
    expect send("ann", "DELETE inbox 2\nLIST inbox\n") == "OK\nOK 1\n3 {owls} seen\n"
    expect send("ann", "FOLDERS\n") == "OK 2\ninbox 1 4\nspäter 0 2\n"
    expect deliver("ann", "inbox", "eels") == "ERR deleted\n"
    for command in ["FETCH inbox 1", "FLAG inbox 2 seen", "MOVE inbox 2 x", "DELETE später 1"] {
      expect send("ann", "{command}\n") == "ERR missing\n"
    }
  })
}

test "when two editors move one message at once, one of them is told that it has gone" {
  with_server(() => {
    _ = deliver("ann", "inbox", "owls")
    replies = simulate(only: [], () => tasks.map_index(2, i => send("c{i}", "MOVE inbox 1 yes\n")))
    expect replies.sorted() == ["ERR missing\n", "OK yes 1\n"]
  })
}

// ## Reading a line

test "a bad line closes the connection, so a message's bytes never run as commands" {
  with_server(() => {
    line = each("HELLO", "FETCH inbox 0", "DELIVER inbox 26214401", "DELIVER in box 1")
    reply = write_bytes("ann", "LOGIN {mail_token}\n{line}\nDELIVER inbox 1\nx", 1s)
    expect reply.bytes() == "OK\nERR bad\n"
    expect reply.is_closed()
    expect send("bo", "FETCH inbox 1\n") == "ERR missing\n"
  })
}

test "a request may end with CR LF, and its reply ends with LF alone" {
  with_server(() => {
    expect say("ann", "LOGIN {mail_token}\r\n") == "OK\n"
    expect say("ann", "DELIVER inbox 4\r\nowls") == "OK inbox 1 {id_of("owls")}\n"
    expect say("ann", "FETCH inbox 1\r\n") == "OK 4\nowls"
  })
}

test "a newline after a message is a bad line, and so is a request in lower case" {
  with_server(() => {
    expect say("ann", "LOGIN {mail_token}\n") == "OK\n"
    reply = write_bytes("ann", "DELIVER inbox 4\neels\nFOLDERS\n", 1s)
    expect reply.bytes() == "OK inbox 1 {id_of("eels")}\nERR bad\n" and reply.is_closed()
    expect send("bo", "FETCH inbox 1\nfolders\n") == "OK 4\neelsERR bad\n"
  })
}

test "a line may have 1,024 bytes before its newline" {
  with_server(() => {
    expect say("ann", "LOGIN {mail_token}\n") == "OK\n"
    expect say("ann", "CHANGES {"x".repeat(1_016)}\n") == "ERR stale\n"
    expect say("ann", "FOLDERS\n") == "OK 0\n"
    reply = write_bytes("ann", "CHANGES {"x".repeat(1_017)}\n", 1s)
    expect reply.bytes() == "ERR bad\n" and reply.is_closed()
  })
}

test "a folder's name is measured in bytes" {
  with_server(() => {
    longest: Text = "{"é".repeat(127)}x"
    expect deliver("ann", longest, "owls") == "OK {longest} 1 {id_of("owls")}\n"
    expect deliver("ann", "é".repeat(128), "owls") == "ERR bad\n"
  })
}

// ## Acting by id

test "a request by id does what one by number does, and to no other message" {
  with_server(() => {
    for body in ["owls", "eels"] { _ = deliver("ann", "inbox", body) }
    (owls, eels) = (id_of("owls"), id_of("eels"))
    expect send("ann", "FLAG {eels} seen\nFLAG {eels} draft\nUNFLAG {eels} seen\n")
      == "OK\nOK\nOK\n"
    expect send("ann", "MOVE {eels} yes\n".repeat(2)) == "OK yes 1\nOK yes 1\n"
    expect send("ann", "FETCH {eels}\nLIST yes\n") == "OK 4\neelsOK 1\n1 {eels} draft\n"

    expect send("ann", "DELETE {eels}\n".repeat(2)) == "OK\nOK\n"
    expect send("ann", "FETCH {eels}\nMOVE {eels} x\nFLAG {eels} seen\nUNFLAG {eels} seen\n")
      == "ERR deleted\n".repeat(4)
    expect send("ann", "FOLDERS\nLIST inbox\n") == "OK 2\ninbox 1 3\nyes 0 2\nOK 1\n1 {owls}\n"
  })
}

test "an id that isn't shown yet is missing, even once an exchange has saved its body" {
  with_server(() => {
    body = "owls".repeat(1 << 20)  // This is large enough to be saved before the next arrives.
    owls = id_of(body)
    if each(true, false) {
      entries = "MESSAGE {owls} inbox 1 0 0 0 0 0\nMESSAGE {id_of("eels")} inbox 2 0 0 0 0 0\n"
      _ = call_as_peer("peer", "BATCH south 0 3\nFOLDER inbox 3\n{entries}END\n")
      _ = say("peer", "BODY {body.size}\n{body}")
      close("peer")
      expect call_as_peer("again", "BATCH south 0 3\nFOLDER inbox 3\n{entries}END\n")
        == "WANT {id_of("eels")}\nEND\n"
    }

    expect send("ann", "FETCH {owls}\nMOVE {owls} x\nFLAG {owls} seen\nDELETE {owls}\nFOLDERS\n")
      == "ERR missing\n".repeat(4) + "OK 0\n"
    expect deliver("ann", "inbox", body) == "OK inbox 1 {owls}\n"
  })
}

test "an id is 64 lower-case hex digits, and a folder may be named like one" {
  with_server(() => {
    owls = id_of("owls")
    _ = deliver("ann", "inbox", "owls")
    _ = deliver("ann", owls, "eels")
    expect send("ann", "FETCH {owls} 1\nMOVE {owls} 1\n") == "OK 4\neelsOK 1 1\n"

    words: List<Text> = ["", "inbox", owls.upper_ascii(), owls[1..], "{owls}0", "g{owls[1..]}"]
    for word in words {
      for line in ["FETCH {word}", "MOVE {word} x", "FLAG {word} seen", "DELETE {word}"] {
        expect send("ann", "{line}\nFOLDERS\n") == "ERR bad\n"
      }
    }
  })
}
