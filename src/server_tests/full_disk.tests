// What an office still does once its disk is full.
import server/scenarios { kill, main_host, set_disk_fault, start }
import ./clients { call_as_peer, changes, deliver, message, say, send }
import ../mail { id_of }
import ./servers { with_server }

with scenarios

test "on a full disk, mail isn't accepted, but can still be read" {
  with_server(() => {
    _ = deliver("ann", "inbox", "owls")
    set_disk_fault(:full)
    expect deliver("ann", "inbox", "eels") == "ERR down\n"
    expect send("ann", "FETCH inbox 1\nFETCH inbox 2\n") == "OK 4\nowlsERR missing\n"

    set_disk_fault(:ok)
    expect deliver("ann", "inbox", "bees").starts_with("OK inbox 2 ")
  })
}

// Leaves no free space on a disk that has these messages. The store still has its reserve.
fn fill_disk(bodies: [Text]) {
  for body in bodies { _ = deliver("ann", "inbox", body) }
  main_host().edit_disk(disk => { disk.free_bytes = 0 })
  expect deliver("ann", "inbox", "eels".repeat(100_000)) == "ERR down\n"
}

test "on a full disk, mail can be deleted, even if that frees nothing" {
  with_server(() => {
    body = "owls".repeat(each(0, 1_000))
    fill_disk([body])
    target: Text = each("inbox 1", id_of(body))
    expect send("ann", "DELETE {target}\nFOLDERS\n") == "OK\nOK 1\ninbox 0 2\n"
  })
}

test "on a full disk, an office still starts with --numbers-from" {
  with_server(() => {
    fill_disk(["owls"])
    start(["--listen", "127.0.0.1:8090", "--numbers-from", "1000"])
    expect send("ann", "FOLDERS\n") == "OK 1\ninbox 1 1000\n"
  })
}

test "an office restarts and can be read, even if no write works" {
  with_server(() => {
    _ = deliver("ann", "inbox", "owls")
    kill()
    set_disk_fault(:full)
    start([])
    expect send("ann", "FOLDERS\n") == "OK 1\ninbox 1 2\n"
  })
}

test "a full disk takes the peer's deletions, even if the rest of the batch doesn't fit" {
  with_server(() => {
    (owls, eels) = ("owls".repeat(each(0, 1_000)), "eels".repeat(100_000))
    fill_disk([owls])
    _ = call_as_peer(
      "peer",
      """
        BATCH south 0 4
        FOLDER inbox 3
        DELETED {id_of(owls)}
        MESSAGE {id_of(eels)} inbox 2 0 0 0 0 0
        END

        """,
    )
    expect say("peer", "BODY {eels.size}\n{eels}") == "ERR down\n"
    expect send("ann", "FOLDERS\n") == "OK 1\ninbox 0 2\n"
  })
}

test "CHANGES works on a full disk, and lists what's deleted there" {
  with_server(() => {
    fill_disk(["owls"])
    if each(true, false) { start([]) }
    (mark, lines) = changes("0")
    expect lines == [message("owls", "inbox 1")]
    expect send("ann", "DELETE {id_of("owls")}\n") == "OK\n"
    expect changes(mark).1 == ["DELETED {id_of("owls")}"]
  })
}
