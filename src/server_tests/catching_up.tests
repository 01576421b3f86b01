// A mail program asks one office what has changed.
import tasks
import server/scenarios {
  close, kill, main_host, send_sigterm, set_disk_fault, start, wait, write_bytes, write_bytes_until,
}
import ./clients {
  call_as_peer, changes, deliver, delivery, expect_closed_after, message, say, send,
}
import ../mail { id_of }
import ./servers { mail_token, with_server }

with scenarios

test "a mailbox comes in pages of 1,000, which keep up with what changes between them" {
  with_server(() => {
    requests = List.filled_by(2_600, i => delivery("inbox", (i + 1).zero_pad(4)))
      + List.filled_by(100, i => Text("DELETE inbox {2_501 + i}\n"))
    _ = say("ann", "LOGIN {mail_token}\n")
    for some_requests in requests.chunks(300) {
      _ = write_bytes_until(
        "ann",
        some_requests.join(""),
        1m,
        reply => reply.bytes().count(byte => byte == '\n') == some_requests.size,
      )
    }

    all = List.filled_by(2_501, n => message(n.zero_pad(4), "inbox {n}"))
    (first, first_lines) = changes("0")
    expect first_lines == all[1..1_001]
    expect send("bo", "DELETE inbox 1\nFLAG inbox 1500 seen\n") == "OK\nOK\n"
    (second, second_lines) = changes(first)
    expect second_lines == all[1_001..1_500] + all[1_501..2_002]
    expect changes(second).1 == all[2_002..] + ["DELETED {id_of("0001")}", "{all[1_500]} seen"]
  })
}

test "a word that isn't a mark is stale, and the connection stays open" {
  with_server(() => {
    mark = changes("0").0
    _ = say("ann", "LOGIN {mail_token}\n")
    words: List<Text> = ["nonsense", "00", "1", ".....", mark[1..], "{mark}0", "x".repeat(201)]
    for word in words { expect say("ann", "CHANGES {word}\n") == "ERR stale\n" }
    expect write_bytes("ann", concat(["CHANGES ", [0xff], "\n"]), 1s).bytes() == "ERR stale\n"
    expect write_bytes("ann", concat(["LIST ", [0xff], "\n"]), 1s).bytes() == "ERR bad\n"
    expect send("bo", "CHANGES\n") == "ERR bad\n"
  })
}

test "a mark works with any mail token, and after a token has been taken away" {
  with_server(() => {
    night_token = "a-token-for-the-night"
    start(["MAIL_TOKENS=desk:{mail_token},night:{night_token}"])
    _ = deliver("desk", "inbox", "owls")
    (mark, seen) = (changes("0").0, message("owls", "inbox 1 seen"))
    expect say("night", "LOGIN {night_token}\nFLAG inbox 1 seen\n") == "OK\nOK\n"
    expect say("night", "CHANGES {mark}\n") == "OK 1 {changes(mark).0}\n{seen}\n"
    close("night")

    start(["MAIL_TOKENS=desk:{mail_token}"])
    expect say("night", "LOGIN {night_token}\n") == "ERR denied\n"
    expect changes(mark).1 == [seen]
  })
}

test "whatever fails, a mark that was given out still works, and misses nothing" {
  with_server(() => {
    reply = simulate(() => send("ann", "DELIVER inbox 4\nowlsCHANGES 0\n")).lines()
    _ = deliver("bo", "inbox", "eels")
    if reply.size == 3 {
      expect changes(reply[1].words().list()[2]).1 == [message("eels", "inbox 2")]
    }
  })
}

test "a lost change's mark is stale, even if the restored office's first write failed" {
  with_server(() => {
    _ = deliver("ann", "inbox", "owls")
    backup = main_host().edit_disk(disk => copy disk.files)
    _ = deliver("ann", "inbox", "moths")
    mark = changes("0").0

    kill()
    main_host().edit_disk(disk => {
      for path, bytes in backup { disk.write_file(path, bytes) }
    })

    start([])
    set_disk_fault(each(:full, :error))
    expect deliver("ann", "inbox", "eels") == "ERR down\n"
    set_disk_fault(:ok)
    wait(1m)
    for body in ["newts", "voles"] { expect deliver("ann", "later", body).starts_with("OK ") }
    expect send("ann", "CHANGES {mark}\n") == "ERR stale\n"
  })
}

// ## Waiting

// Leaves a mail program waiting. It has had the reply to its earlier request.
fn begin_waiting(connection: Str, mark: Str, seconds: Int) {
  expect say(connection, "LOGIN {mail_token}\nCHANGES {mark} {seconds}\n", 1s) == "OK\n"
}

test "a wait that runs out gives no lines, and then the connection carries on" {
  with_server(() => {
    seconds = each(2, 240)
    begin_waiting("ann", each("0", changes("0").0), seconds)
    expect say("ann", "FOLDERS\n", Duration.from_seconds(seconds) - 500ms) == ""
    expect say("ann", "", 1s) == "OK 0 {changes("0").0}\nOK 0\n"
    expect_closed_after("ann", 5m)
  })
}

test "a change ends every wait at once, and what isn't one ends none" {
  with_server(() => {
    _ = deliver("bo", "inbox", "owls")
    mark = changes("0").0
    for i in 0..3 { begin_waiting("c{i}", mark, 60) }
    _ = deliver("bo", "inbox", "owls")
    expect send("bo", "UNFLAG inbox 1 seen\n") == "OK\n"
    expect call_as_peer("peer", "BATCH south 0 2\nDELETED {id_of("eels")}\nEND\n").contains("BATCH")
    expect say("c0", "", 5s) == ""

    expect send("bo", "FLAG inbox 1 seen\n") == "OK\n"
    for i in 0..3 {
      expect say("c{i}", "", 100ms) == "OK 1 {changes(mark).0}\n{message("owls", "inbox 1 seen")}\n"
    }
  })
}

test "a change is never missed by a wait that begins at the same time" {
  with_server(() => {
    mark = changes("0").0
    (reply, _) = simulate(
      only: [],
      () => tasks.all(
        () => write_bytes_until(
          "ann",
          "LOGIN {mail_token}\nCHANGES {mark} 240\n",
          30s,
          reply => reply.bytes().contains("MESSAGE"),
        ),
        () => deliver("bo", "inbox", "owls"),
      ),
    )
    expect reply.bytes().ends_with("{message("owls", "inbox 1")}\n")
  })
}

test "there's no wait for a reply that has lines, for a stale mark or for bad seconds" {
  with_server(() => {
    _ = deliver("bo", "inbox", "owls")
    expect changes("0 240").1 == [message("owls", "inbox 1")]
    expect send("ann", "CHANGES nonsense 60\n") == "ERR stale\n"
    for seconds in ["0", "241", "-1", "+1", "1.5", "1s", "1 1", "99999999999999999999"] {
      expect send("ann", "CHANGES 0 {seconds}\nFOLDERS\n") == "ERR bad\n"
    }
  })
}

test "a shutdown ends a wait, and doesn't wait for it" {
  with_server(() => {
    empty: Text = "OK 0 {changes("0").0}\n"
    begin_waiting("ann", "0", 240)
    (next, replies) = each(("", empty), ("CHANGES 0 240\n", empty.repeat(2)))
    expect say("ann", next, 1s) == ""

    tasks.all(
      () => {
        (before, began) = (scenarios.checkpoint(), Clock.monotonic())
        send_sigterm()
        expect Clock.monotonic() - began < 500ms and before.exit_codes() == [0]
      },
      () => {
        reply = write_bytes("ann", "", 1s)
        expect reply.bytes() == replies and reply.is_closed()
      },
    )
  })
}
