// These tests run the real main on a simulated network, disk and clock.
import tasks
import server/scenarios {
  close, kill, listen_at, main_host, send_sigterm, power_loss, set_disk_fault, start, wait,
  write_bytes, write_bytes_until, write_file,
}
import ./clients {
  call_as_peer, changes, deliver, delivery, expect_closed_after, message, proof_line, say, send,
}
import ./mail { id_of }
import ./servers { mail_token, peer_token, with_server }

with scenarios

test "each folder numbers its mail from 1, and keeps it through a power failure" {
  with_server(() => {
    expect deliver("ann", "inbox", "owls\r\n") == "OK inbox 1 {id_of("owls\r\n")}\n"
    expect deliver("ann", "inbox", "") == "OK inbox 2 {id_of("")}\n"
    expect deliver("ann", "spiked", "eels") == "OK spiked 1 {id_of("eels")}\n"

    power_loss()
    start([])
    expect send("bo", "FETCH inbox 1\nFETCH inbox 2\n") == "OK 6\nowls\r\nOK 0\n"
    expect send("bo", "FETCH inbox 3\n") == "ERR missing\n"
    expect deliver("bo", "inbox", "bees") == "OK inbox 3 {id_of("bees")}\n"
  })
}

test "mail that's delivered twice is one message" {
  with_server(() => {
    first = deliver("ann", "inbox", "owls")
    expect deliver("ann", "spiked", "owls") == first
    expect send("ann", "FETCH spiked 1\n") == "ERR missing\n"
  })
}

test "a bad line closes the connection, so a message's bytes never run as commands" {
  with_server(() => {
    line = each("HELLO", "FETCH inbox 0", "DELIVER inbox 26214401", "DELIVER in box 1")
    reply = write_bytes("ann", "LOGIN {mail_token}\n{line}\nDELIVER inbox 1\nx", 1s)
    expect reply.bytes() == "OK\nERR bad\n"
    expect reply.is_closed()
    expect send("bo", "FETCH inbox 1\n") == "ERR missing\n"
  })
}

test "deliveries at the same time get different numbers" {
  with_server(() => {
    replies = simulate(only: [], () => tasks.map_index(3, i => deliver("c{i}", "inbox", "{i}")))
    expect replies.map(reply => Text(reply.first_bytes(11))).sorted()
      == ["OK inbox 1 ", "OK inbox 2 ", "OK inbox 3 "]
  })
}

test "whatever fails, confirmed mail is kept and its number isn't given again" {
  with_server(() => {
    reply = simulate(() => deliver("ann", "inbox", "owls"))
    _ = deliver("bo", "inbox", "eels")
    first = send("bo", "FETCH inbox 1\n")
    expect first == "OK 4\nowls" or (first == "OK 4\neels" and not reply.starts_with("OK"))
  })
}

test "on a full disk, mail isn't accepted, but can still be read" {
  with_server(() => {
    _ = deliver("ann", "inbox", "owls")
    set_disk_fault(:full)
    expect deliver("ann", "inbox", "eels") == "ERR down\n"
    expect send("ann", "FETCH inbox 1\nFETCH inbox 2\n") == "OK 4\nowlsERR missing\n"

    set_disk_fault(:ok)
    expect deliver("ann", "inbox", "bees").starts_with("OK inbox 2 ")
  })
}

// Leaves no free space on a disk that has these messages. The store still has its reserve.
fn fill_disk(bodies: [Text]) {
  for body in bodies { _ = deliver("ann", "inbox", body) }
  main_host().edit_disk(disk => { disk.free_bytes = 0 })
  expect deliver("ann", "inbox", "eels".repeat(100_000)) == "ERR down\n"
}

test "on a full disk, mail can be deleted, even if that frees nothing" {
  with_server(() => {
    body = "owls".repeat(each(0, 1_000))
    fill_disk([body])
    target: Text = each("inbox 1", id_of(body))
    expect send("ann", "DELETE {target}\nFOLDERS\n") == "OK\nOK 1\ninbox 0 2\n"
  })
}

test "on a full disk, an office still starts with --numbers-from" {
  with_server(() => {
    fill_disk(["owls"])
    start(["--listen", "127.0.0.1:8090", "--numbers-from", "1000"])
    expect send("ann", "FOLDERS\n") == "OK 1\ninbox 1 1000\n"
  })
}

test "an office restarts and can be read, even if no write works" {
  with_server(() => {
    _ = deliver("ann", "inbox", "owls")
    kill()
    set_disk_fault(:full)
    start([])
    expect send("ann", "FOLDERS\n") == "OK 1\ninbox 1 2\n"
  })
}

test "a full disk takes the peer's deletions, even if the rest of the batch doesn't fit" {
  with_server(() => {
    (owls, eels) = ("owls".repeat(each(0, 1_000)), "eels".repeat(100_000))
    fill_disk([owls])
    _ = call_as_peer(
      "peer",
      """
        BATCH south 0 4
        FOLDER inbox 3
        DELETED {id_of(owls)}
        MESSAGE {id_of(eels)} inbox 2 0 0 0 0 0
        END

        """,
    )
    expect say("peer", "BODY {eels.size}\n{eels}") == "ERR down\n"
    expect send("ann", "FOLDERS\n") == "OK 1\ninbox 0 2\n"
  })
}

test "without a token, nobody reads or delivers mail" {
  with_server(() => {
    _ = deliver("ann", "inbox", "owls")
    first_line = each(
      "",
      "LOGIN",
      "LOGIN desk",
      "LOGIN {mail_token}x",
      "FETCH inbox 1",
      "CHANGES 0",
      "REMOVE inbox",
      "LOGIN {peer_token}",
      "EXCHANGE {mail_token}",
      "EXCHANGE {peer_token}",
    )
    reply = write_bytes("stranger", "{first_line}\nFETCH inbox 1\nDELIVER inbox 1\nx", 1s)
    expect reply.bytes() == "ERR denied\n"
    expect reply.is_closed()
    expect send("ann", "FETCH inbox 2\n") == "ERR missing\n"
  })
}

test "mail is listed, flagged, moved and deleted, and a number that it leaves stays empty" {
  with_server(() => {
    for body in ["owls", "eels"] { _ = deliver("ann", "inbox", body) }
    (owls, eels) = (id_of("owls"), id_of("eels"))
    expect send("ann", "FLAG inbox 1 flagged\nFLAG inbox 1 seen\nFLAG inbox 1 seen\n")
      == "OK\nOK\nOK\n"
    expect send("ann", "LIST inbox\n") == "OK 2\n1 {owls} seen flagged\n2 {eels}\n"
    expect send("ann", "LIST inbox 2\nLIST inbox 3\nLIST in\n") == "OK 1\n2 {eels}\nOK 0\nOK 0\n"

    expect send("ann", "UNFLAG inbox 1 flagged\nMOVE inbox 1 später\n") == "OK\nOK später 1\n"
    expect send("ann", "MOVE später 1 inbox\nMOVE inbox 3 inbox\n") == "OK inbox 3\nOK inbox 3\n"
    expect send("ann", "DELETE inbox 2\nLIST inbox\n") == "OK\nOK 1\n3 {owls} seen\n"
    expect send("ann", "FOLDERS\n") == "OK 2\ninbox 1 4\nspäter 0 2\n"
    expect deliver("ann", "inbox", "eels") == "ERR deleted\n"
    for command in ["FETCH inbox 1", "FLAG inbox 2 seen", "MOVE inbox 2 x", "DELETE später 1"] {
      expect send("ann", "{command}\n") == "ERR missing\n"
    }
  })
}

test "when two editors move one message at once, one of them is told that it has gone" {
  with_server(() => {
    _ = deliver("ann", "inbox", "owls")
    replies = simulate(only: [], () => tasks.map_index(2, i => send("c{i}", "MOVE inbox 1 yes\n")))
    expect replies.sorted() == ["ERR missing\n", "OK yes 1\n"]
  })
}

// A data folder that the first release wrote, less its two reserves of empty space.
const first_layout = embed "../test/first_layout/"

// And one that the last release without CHANGES wrote. It has "owls", and has deleted "eels".
const second_layout = embed "../test/second_layout/"

fn start_with_data(files: [(Str, [u8])]) {
  kill()
  main_host().edit_disk(disk => disk.files.retain((path, _) => not path.starts_with("data/")))
  for (name, bytes) in files { write_file("data/{name}", bytes) }
  start([])
}

test "the first release's data still opens" {
  with_server(() => {
    start_with_data(first_layout)
    expect send("ann", "LIST inbox\nFETCH inbox 1\n") == "OK 1\n1 {id_of("owls")}\nOK 4\nowls"
    expect deliver("ann", "inbox", "eels") == "ERR deleted\n"
    expect deliver("ann", "inbox", "bats") == "OK inbox 3 {id_of("bats")}\n"
    expect deliver("ann", "yes", "newts") == "OK yes 1 {id_of("newts")}\n"
  })
}

// ## Acting by id

test "a request by id does what one by number does, and to no other message" {
  with_server(() => {
    for body in ["owls", "eels"] { _ = deliver("ann", "inbox", body) }
    (owls, eels) = (id_of("owls"), id_of("eels"))
    expect send("ann", "FLAG {eels} seen\nFLAG {eels} draft\nUNFLAG {eels} seen\n")
      == "OK\nOK\nOK\n"
    expect send("ann", "MOVE {eels} yes\n".repeat(2)) == "OK yes 1\nOK yes 1\n"
    expect send("ann", "FETCH {eels}\nLIST yes\n") == "OK 4\neelsOK 1\n1 {eels} draft\n"

    expect send("ann", "DELETE {eels}\n".repeat(2)) == "OK\nOK\n"
    expect send("ann", "FETCH {eels}\nMOVE {eels} x\nFLAG {eels} seen\nUNFLAG {eels} seen\n")
      == "ERR deleted\n".repeat(4)
    expect send("ann", "FOLDERS\nLIST inbox\n") == "OK 2\ninbox 1 3\nyes 0 2\nOK 1\n1 {owls}\n"
  })
}

test "an id that isn't shown yet is missing, even once an exchange has saved its body" {
  with_server(() => {
    body = "owls".repeat(1 << 20)  // This is large enough to be saved before the next arrives.
    owls = id_of(body)
    if each(true, false) {
      entries = "MESSAGE {owls} inbox 1 0 0 0 0 0\nMESSAGE {id_of("eels")} inbox 2 0 0 0 0 0\n"
      _ = call_as_peer("peer", "BATCH south 0 3\nFOLDER inbox 3\n{entries}END\n")
      _ = say("peer", "BODY {body.size}\n{body}")
      close("peer")
      expect call_as_peer("again", "BATCH south 0 3\nFOLDER inbox 3\n{entries}END\n")
        == "WANT {id_of("eels")}\nEND\n"
    }

    expect send("ann", "FETCH {owls}\nMOVE {owls} x\nFLAG {owls} seen\nDELETE {owls}\nFOLDERS\n")
      == "ERR missing\n".repeat(4) + "OK 0\n"
    expect deliver("ann", "inbox", body) == "OK inbox 1 {owls}\n"
  })
}

test "an id is 64 lower-case hex digits, and a folder may be named like one" {
  with_server(() => {
    owls = id_of("owls")
    _ = deliver("ann", "inbox", "owls")
    _ = deliver("ann", owls, "eels")
    expect send("ann", "FETCH {owls} 1\nMOVE {owls} 1\n") == "OK 4\neelsOK 1 1\n"

    words: List<Text> = ["", "inbox", owls.upper_ascii(), owls[1..], "{owls}0", "g{owls[1..]}"]
    for word in words {
      for line in ["FETCH {word}", "MOVE {word} x", "FLAG {word} seen", "DELETE {word}"] {
        expect send("ann", "{line}\nFOLDERS\n") == "ERR bad\n"
      }
    }
  })
}

// ## Asking what has changed

test "a mailbox comes in pages of 1,000, which keep up with what changes between them" {
  with_server(() => {
    requests = List.filled_by(2_600, i => delivery("inbox", (i + 1).zero_pad(4)))
      + List.filled_by(100, i => Text("DELETE inbox {2_501 + i}\n"))
    _ = say("ann", "LOGIN {mail_token}\n")
    for some_requests in requests.chunks(300) {
      _ = write_bytes_until(
        "ann",
        some_requests.join(""),
        1m,
        reply => reply.bytes().count(byte => byte == '\n') == some_requests.size,
      )
    }

    all = List.filled_by(2_501, n => message(n.zero_pad(4), "inbox {n}"))
    (first, first_lines) = changes("0")
    expect first_lines == all[1..1_001]
    expect send("bo", "DELETE inbox 1\nFLAG inbox 1500 seen\n") == "OK\nOK\n"
    (second, second_lines) = changes(first)
    expect second_lines == all[1_001..1_500] + all[1_501..2_002]
    expect changes(second).1 == all[2_002..] + ["DELETED {id_of("0001")}", "{all[1_500]} seen"]
  })
}

test "mail from before there was CHANGES is listed, unless it's deleted" {
  with_server(() => {
    start_with_data(second_layout)
    (mark, lines) = changes("0")
    expect lines == [message("owls", "inbox 1")] and changes(mark).1 == []
    expect send("ann", "FLAG {id_of("owls")} seen\n") == "OK\n"
    expect changes(mark).1 == [message("owls", "inbox 1 seen")]

    // That data was another office's, or is this one's backup.
    start_with_data(second_layout)
    expect send("ann", "CHANGES {mark}\n") == "ERR stale\n"
  })
}

test "a word that isn't a mark is stale, and the connection stays open" {
  with_server(() => {
    mark = changes("0").0
    _ = say("ann", "LOGIN {mail_token}\n")
    words: List<Text> = ["nonsense", "00", "1", ".....", mark[1..], "{mark}0", "x".repeat(201)]
    for word in words { expect say("ann", "CHANGES {word}\n") == "ERR stale\n" }
    expect write_bytes("ann", concat(["CHANGES ", [0xff], "\n"]), 1s).bytes() == "ERR stale\n"
    expect write_bytes("ann", concat(["LIST ", [0xff], "\n"]), 1s).bytes() == "ERR bad\n"
    expect send("bo", "CHANGES\n") == "ERR bad\n"
  })
}

test "CHANGES works on a full disk, and lists what's deleted there" {
  with_server(() => {
    fill_disk(["owls"])
    if each(true, false) { start([]) }
    (mark, lines) = changes("0")
    expect lines == [message("owls", "inbox 1")]
    expect send("ann", "DELETE {id_of("owls")}\n") == "OK\n"
    expect changes(mark).1 == ["DELETED {id_of("owls")}"]
  })
}

test "whatever fails, a mark that was given out still works, and misses nothing" {
  with_server(() => {
    reply = simulate(() => send("ann", "DELIVER inbox 4\nowlsCHANGES 0\n")).lines()
    _ = deliver("bo", "inbox", "eels")
    if reply.size == 3 {
      expect changes(reply[1].words().list()[2]).1 == [message("eels", "inbox 2")]
    }
  })
}

test "a lost change's mark is stale, even if the restored office's first write failed" {
  with_server(() => {
    _ = deliver("ann", "inbox", "owls")
    backup = main_host().edit_disk(disk => copy disk.files)
    _ = deliver("ann", "inbox", "moths")
    mark = changes("0").0

    kill()
    main_host().edit_disk(disk => {
      for path, bytes in backup { disk.write_file(path, bytes) }
    })

    start([])
    set_disk_fault(each(:full, :error))
    expect deliver("ann", "inbox", "eels") == "ERR down\n"
    set_disk_fault(:ok)
    wait(1m)
    for body in ["newts", "voles"] { expect deliver("ann", "later", body).starts_with("OK ") }
    expect send("ann", "CHANGES {mark}\n") == "ERR stale\n"
  })
}

// ## Waiting

// Leaves a mail program waiting. It has had the reply to its earlier request.
fn begin_waiting(connection: Str, mark: Str, seconds: Int) {
  expect say(connection, "LOGIN {mail_token}\nCHANGES {mark} {seconds}\n", 1s) == "OK\n"
}

test "a wait that runs out gives no lines, and then the connection carries on" {
  with_server(() => {
    seconds = each(2, 240)
    begin_waiting("ann", each("0", changes("0").0), seconds)
    expect say("ann", "FOLDERS\n", Duration.from_seconds(seconds) - 500ms) == ""
    expect say("ann", "", 1s) == "OK 0 {changes("0").0}\nOK 0\n"
    expect_closed_after("ann", 5m)
  })
}

test "a change ends every wait at once, and what isn't one ends none" {
  with_server(() => {
    _ = deliver("bo", "inbox", "owls")
    mark = changes("0").0
    for i in 0..3 { begin_waiting("c{i}", mark, 60) }
    _ = deliver("bo", "inbox", "owls")
    expect send("bo", "UNFLAG inbox 1 seen\n") == "OK\n"
    expect call_as_peer("peer", "BATCH south 0 2\nDELETED {id_of("eels")}\nEND\n").contains("BATCH")
    expect say("c0", "", 5s) == ""

    expect send("bo", "FLAG inbox 1 seen\n") == "OK\n"
    for i in 0..3 {
      expect say("c{i}", "", 100ms) == "OK 1 {changes(mark).0}\n{message("owls", "inbox 1 seen")}\n"
    }
  })
}

test "a change is never missed by a wait that begins at the same time" {
  with_server(() => {
    mark = changes("0").0
    (reply, _) = simulate(
      only: [],
      () => tasks.all(
        () => write_bytes_until(
          "ann",
          "LOGIN {mail_token}\nCHANGES {mark} 240\n",
          30s,
          reply => reply.bytes().contains("MESSAGE"),
        ),
        () => deliver("bo", "inbox", "owls"),
      ),
    )
    expect reply.bytes().ends_with("{message("owls", "inbox 1")}\n")
  })
}

test "there's no wait for a reply that has lines, for a stale mark or for bad seconds" {
  with_server(() => {
    _ = deliver("bo", "inbox", "owls")
    expect changes("0 240").1 == [message("owls", "inbox 1")]
    expect send("ann", "CHANGES nonsense 60\n") == "ERR stale\n"
    for seconds in ["0", "241", "-1", "+1", "1.5", "1s", "1 1", "99999999999999999999"] {
      expect send("ann", "CHANGES 0 {seconds}\nFOLDERS\n") == "ERR bad\n"
    }
  })
}

test "a shutdown ends a wait, and doesn't wait for it" {
  with_server(() => {
    empty: Text = "OK 0 {changes("0").0}\n"
    begin_waiting("ann", "0", 240)
    (next, replies) = each(("", empty), ("CHANGES 0 240\n", empty.repeat(2)))
    expect say("ann", next, 1s) == ""

    tasks.all(
      () => {
        (before, began) = (scenarios.checkpoint(), Clock.monotonic())
        send_sigterm()
        expect Clock.monotonic() - began < 500ms and before.exit_codes() == [0]
      },
      () => {
        reply = write_bytes("ann", "", 1s)
        expect reply.bytes() == replies and reply.is_closed()
      },
    )
  })
}

// ## Removing a folder

// Leaves "owls" in `accepted`, and nothing in `acepted` or `inbox`.
fn make_a_slip() {
  expect deliver("ann", "inbox", "owls").starts_with("OK inbox 1 ")
  expect send("ann", "MOVE inbox 1 acepted\nMOVE acepted 1 accepted\nFOLDERS\n")
    == "OK acepted 1\nOK accepted 1\nOK 3\naccepted 1 2\nacepted 0 2\ninbox 0 2\n"
}

const without_slip = "OK 2\naccepted 1 2\ninbox 0 2\n"

test "a removed folder isn't listed and is no change, and a restart doesn't bring it back" {
  with_server(() => {
    make_a_slip()
    mark = changes("0").0
    expect send("ann", "REMOVE acepted\n") == "OK\n"
    for _ in 0..2 {
      expect send("ann", "FOLDERS\nLIST acepted\n") == without_slip + "OK 0\n"
      expect changes(mark).1 == []
      if each(true, false) { kill() } else { power_loss() }
      start([])
    }
  })
}

test "only a folder that's shown and empty is removed, and only after a LOGIN" {
  with_server(() => {
    make_a_slip()
    expect send("ann", "REMOVE acepted\n") == "OK\n"
    expect send("ann", "REMOVE accepted\nREMOVE acepted\nREMOVE Inbox\nFETCH accepted 1\n")
      == "ERR occupied\nERR missing\nERR missing\nOK 4\nowls"
    for words in ["", " inbox accepted", " in\u{7f}box", " {"x".repeat(256)}"] {
      expect send("ann", "REMOVE{words}\nFOLDERS\n") == "ERR bad\n"
    }

    expect say("stranger", "REMOVE inbox\n") == "ERR denied\n"
    expect send("ann", "FOLDERS\n") == without_slip
  })
}

test "new mail makes a removed folder again, with the next number, and then it stays" {
  with_server(() => {
    make_a_slip()
    expect send("ann", "REMOVE acepted\n") == "OK\n"
    expect deliver("ann", "acepted", "owls").starts_with("OK accepted 1 ")
    expect send("ann", "FOLDERS\n") == without_slip

    expect deliver("ann", "acepted", "eels").starts_with("OK acepted 2 ")
    expect send("ann", "DELETE acepted 2\nREMOVE acepted\nMOVE accepted 1 acepted\n")
      == "OK\nOK\nOK acepted 3\n"
    expect send("ann", "DELETE acepted 3\nFOLDERS\n")
      == "OK\nOK 3\naccepted 0 2\nacepted 0 4\ninbox 0 2\n"
  })
}

test "when a folder is removed twice and delivered to at once, the mail is shown" {
  with_server(() => {
    make_a_slip()
    requests = ["REMOVE inbox\n", "REMOVE inbox\n", "DELIVER inbox 4\neels"]
    replies = simulate(only: [], () => tasks.map_index(3, i => send("c{i}", requests[i])))
    expect replies[2].starts_with("OK inbox 2 ")
    expect replies[..2].sorted().join("") is "ERR missing\nOK\n" | "ERR occupied\nOK\n"
      | "ERR occupied\nERR occupied\n"
    expect send("ann", "FOLDERS\n") == "OK 3\naccepted 1 2\nacepted 0 2\ninbox 1 3\n"
  })
}

test "whatever fails, a removal that was confirmed stands" {
  with_server(() => {
    make_a_slip()
    reply = simulate(() => send("ann", "REMOVE acepted\n"))
    again = send("bo", "REMOVE acepted\n")
    expect again == "ERR missing\n" or (again == "OK\n" and reply != "OK\n")
    expect send("bo", "FOLDERS\n") == without_slip
  })
}

// ## Silence

test "a connection is closed after five idle minutes, counted from its last request" {
  with_server(() => {
    if each(true, false) {
      expect say("ann", "LOGIN {mail_token}\n") == "OK\n"
      wait(4m)
      expect say("ann", "FOLDERS\n") == "OK 0\n"
    }

    expect_closed_after("ann", 5m)
  })
}

test "a minute of silence inside a request closes the connection, and saves nothing" {
  with_server(() => {
    unfinished = each("DELIVER inb", "DELIVER inbox 4\n", "DELIVER inbox 4\now")
    expect say("ann", "LOGIN {mail_token}\n{unfinished}") == "OK\n"
    expect_closed_after("ann", 1m)
    expect send("bo", "FOLDERS\n") == "OK 0\n"
  })
}

test "a caller may be silent for a minute before it has proved itself, and for five afterwards" {
  with_server(() => {
    if each(true, false) {
      expect say("peer", "EXCHANGE south a-nonce\n").starts_with("CHALLENGE ")
      expect_closed_after("peer", 1m)
    } else {
      expect call_as_peer("peer", "BATCH south 0 2\nFOLDER inbox 2\n") == ""
      expect_closed_after("peer", 5m)
    }

    expect send("bo", "FOLDERS\n") == "OK 0\n"
  })
}

test "an office says MORE while a call keeps arriving, and a body may look like that line" {
  with_server(() => {
    body = "MORE\n"
    lines = "BATCH south 0 2\nMORE\nFOLDER inbox 2\nMESSAGE {id_of(body)} inbox 1 0 0 0 0 0\nEND\n"
    expect call_as_peer("peer", lines) == "WANT {id_of(body)}\nEND\n"
    expect say("peer", "MORE\nBODY 5\n", 40s) == ""
    expect say("peer", "MO", 1s) == "MORE\n"
    expect say("peer", "R", 4m) == ""
    expect say("peer", "E\n", 1s).starts_with("END\nBATCH ")
    expect send("ann", "FETCH inbox 1\n") == "OK 5\n{body}"
  })
}

test "a shutdown doesn't wait for a caller that has had its answer to hang up" {
  with_server(() => {
    expect call_as_peer("peer", "BATCH south 0 1\nEND\nEND\n").contains("BATCH ")
    (before, began) = (scenarios.checkpoint(), Clock.monotonic())
    send_sigterm()
    expect Clock.monotonic() - began < 500ms and before.exit_codes() == [0]
  })
}

test "a slow delivery is accepted, as long as it's never silent for a minute" {
  with_server(() => {
    _ = say("ann", "LOGIN {mail_token}\nDELIVER inbox 3\n")
    for byte in ["o", "w"] { expect not write_bytes("ann", byte, 55s).is_closed() }
    expect say("ann", "l") == "OK inbox 1 {id_of("owl")}\n"
  })
}

// ## Being called

// Calls as a peer whose inbox has only "owls", and returns the reply.
fn offer_owls(connection: Str) -> Text {
  call_as_peer(connection, """
    BATCH south 0 2
    FOLDER inbox 2
    MESSAGE {id_of("owls")} inbox 1 0 1 0 0 0
    END

    """)
}

test "a caller without the right proof is denied, and nothing that it sends is acted on" {
  with_server(() => {
    _ = deliver("ann", "inbox", "owls")
    exchange = "EXCHANGE south a-nonce\n"
    challenge = say("stranger", exchange)
    attempt: Text = each(
      "",
      "PROOF\n",
      "PROOF {"00".repeat(each(1, 32, 1_000))}\n",
      "PROOF {peer_token}\n",
      proof_line("answerer", exchange, challenge),
      proof_line("caller", exchange, say("other", exchange)),
    )
    batch = "BATCH south 0 2\nDELETED {id_of("owls")}\nEND\n"
    reply = write_bytes("stranger", attempt + batch, 1s)
    expect reply.bytes() == "ERR denied\n" and reply.is_closed()
    expect send("ann", "FETCH inbox 1\n") == "OK 4\nowls"
  })
}

test "a peer's call is answered with the steps, the changes and the bodies that it wants" {
  with_server(() => {
    (owls, eels) = (id_of("owls"), id_of("eels"))
    _ = deliver("ann", "inbox", "eels")
    expect offer_owls("peer") == "WANT {owls}\nEND\n"

    answer = say("peer", "BODY 4\nowls")
    run = answer.lines()[3].words().list()[1]
    expect answer == """
      RENUMBER answerer {eels} inbox 1 2
      RENUMBER caller {owls} inbox 1 3
      END
      BATCH {run} 0 4 south 2
      FOLDER inbox 4
      MESSAGE {eels} inbox 2 0 0 0 0 0
      MESSAGE {owls} inbox 3 0 1 0 0 0
      END

      """
    expect say("peer", "WANT {eels}\nEND\n") == "BODY 4\neels"
    expect send("ann", "LIST inbox\nFETCH inbox 1\nFETCH inbox 3\n")
      == "OK 2\n2 {eels}\n3 {owls} seen\nERR missing\nOK 4\nowls"

    expect call_as_peer("again", "BATCH south 2 2 {run} 4\nFOLDER inbox 4\nEND\n")
      == "END\nEND\nBATCH {run} 4 4 south 2\nFOLDER inbox 4\nEND\n"
  })
}

test "the answer undoes a removal of a folder that has mail here" {
  with_server(() => {
    _ = deliver("ann", "inbox", "owls")
    lines = "FOLDER inbox 1\nFOLDER spam 2\nREMOVAL inbox south 1\nREMOVAL spam south 1\n"
    expect call_as_peer("peer", "BATCH south 0 1\n{lines}END\n").lines()[3..7]
      == ["FOLDER inbox 2", "FOLDER spam 2", "REMOVAL inbox south 2", "REMOVAL spam south 1"]
    expect send("ann", "FOLDERS\n") == "OK 1\ninbox 1 2\n"
  })
}

test "a body that isn't the message's, or is cut short, merges nothing" {
  with_server(() => {
    _ = offer_owls("liar")
    expect say("liar", "BODY 4\nbees") == "ERR bad\n"
    _ = offer_owls("dropped")
    _ = say("dropped", "BODY 4\now")
    close("dropped")
    expect send("ann", "FOLDERS\n") == "OK 0\n"
  })
}

test "mail that either office deletes during an exchange stays deleted" {
  with_server(() => {
    _ = deliver("ann", "yes", "eels")
    _ = offer_owls("peer")
    expect say("peer", "GONE\n").contains("DELETED {id_of("owls")}\n")
    expect send("ann", "DELETE yes 1\n") == "OK\n"
    expect say("peer", "WANT {id_of("eels")}\nEND\n") == "GONE\n"
    expect deliver("ann", "inbox", "owls") == "ERR deleted\n"
  })
}

test "a call that's out of order, or builds on an unknown exchange, is refused" {
  with_server(() => {
    for (lines, reply) in [
      ("LIST inbox\n", "ERR bad\n"),
      ("CHANGES 0\n", "ERR bad\n"),
      ("REMOVE inbox\n", "ERR bad\n"),
      ("END\n", "ERR bad\n"),
      ("BATCH south 0 1\nFOLDER inbox 2\nFOLDER inbox 3\nEND\n", "ERR bad\n"),
      ("BATCH south 0 1\nREMOVAL inbox south 1\nEND\n", "ERR bad\n"),
      ("BATCH south 0 1\nFOLDER a 2\nREMOVAL a south 1\nREMOVAL a south 2\nEND\n", "ERR bad\n"),
      ("BATCH south 0 1\nDELETED {id_of("")}\nDELETED {id_of("")}\nEND\n", "ERR bad\n"),
      ("BATCH south 2 3 north 1\nFOLDER inbox 9\nEND\n", "END\nERR stale\n"),
    ] {
      expect call_as_peer("peer", lines) == reply
      close("peer")
    }

    expect send("ann", "FOLDERS\n") == "OK 0\n"
    _ = call_as_peer("peer", "BATCH south 0 1\nEND\n")
    expect say("peer", "WANT {id_of("owls")}\nEND\n") == "ERR bad\n"
  })
}

test "a peer can't ask for one body twice" {
  with_server(() => {
    _ = deliver("ann", "inbox", "owls")
    _ = call_as_peer("peer", "BATCH south 0 1\nEND\n")
    expect say("peer", "WANT {id_of("owls")}\n".repeat(2) + "END\n") == "ERR bad\n"
  })
}

test "an office with no peer has nobody to call" {
  with_server(() => { expect send("ann", "SYNC\n") == "ERR alone\n" })
}

// ## Calling

// Runs a server whose first call has come to the connection "peer", and passes on its first line.
fn with_caller(scene: fn(Text)) {
  with_server(["--peer", "127.0.0.1:7002"], () => {
    listen_at("peer", 7002)
    scene(say("peer", "", 1m))
  })
}

const south_challenge = "CHALLENGE south a-nonce\n"

test "a caller gives a silent peer five minutes to merge, and then hangs up" {
  with_caller(exchange => {
    expect say("peer", south_challenge) == proof_line("caller", exchange, south_challenge)
    expect say("peer", proof_line("answerer", exchange, south_challenge)).starts_with("BATCH ")
    expect_closed_after("peer", 5m)
  })
}

test "the next SYNC waits behind a call whose answerer has gone silent" {
  with_caller(exchange => {
    _ = say("peer", south_challenge)
    _ = say("peer", proof_line("answerer", exchange, south_challenge))
    wait(1m)
    listen_at("next call", 7002)
    expect say("ann", "LOGIN {mail_token}\nSYNC\n") == "OK\n"
    expect say("next call", "", 4m - 2s) == ""
    expect say("next call", "", 4s).starts_with("EXCHANGE ")
  })
}

test "a caller hangs up on an answerer without the right proof, even one that echoes its own" {
  with_caller(exchange => {
    own_proof = say("peer", south_challenge)
    attempt: Text = each(own_proof, "OK\n", "PROOF 00\n", "ERR stale\n", south_challenge)
    reply = write_bytes("peer", attempt, 1s)
    expect reply.bytes().is_empty() and reply.is_closed()
  })
}

test "a caller hangs up on an answerer that drags out its proof" {
  with_caller(_ => {
    for byte in ["C", "H"] { expect not write_bytes("peer", byte, 8s).is_closed() }
    expect write_bytes("peer", "A", 8s).is_closed()
  })
}
