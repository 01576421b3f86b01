// This test runs real servers, and carries their exchanges by hand so that it can hold one up.
import net
import server/scenarios { HostProcess, connect_to, listen_at, main_host, start_command, wait }
import ./clients { say }
import ../mail { id_of }
import ./servers { mail_token, with_server }

with scenarios

const north_port: net.Port = 8090
const south_port: net.Port = 7003
const from_north_port: net.Port = 7002
const from_south_port: net.Port = 7004

// Starts south, and logs in to it as "bo".
fn start_south(data: Str) -> HostProcess {
  south = start_command(
    "DATA={data} --listen 127.0.0.1:{south_port} --peer 127.0.0.1:{from_south_port} --pause 24h"
  )
  wait(5s)
  connect_to("bo", south_port)
  expect say("bo", "LOGIN {mail_token}\n") == "OK\n"
  south
}

// Has the office call, and makes ready to carry that call and one more, in case it starts over.
fn begin_sync(client: Str) {
  (from, to) = if client == "ann" {
    (from_north_port, south_port)
  } else {
    (from_south_port, north_port)
  }

  for call in ["{client} 1", "{client} 2"] {
    listen_at("{call} caller", from)
    connect_to("{call} answerer", to)
  }

  expect say(client, "SYNC\n") == ""
}

// Passes `turn` to the answerer, and carries on until the call ends. If a turn has `until` in it,
// this stops and returns that turn instead.
fn carry(call: Str, take turn: Text, until: Str? = none) -> Text {
  var next = turn
  loop {
    for end in ["answerer", "caller"] {
      next = say("{call} {end}", next)
      if next.is_empty() or (until is some(words) and next.contains(words)) { return next }
    }
  }
}

fn carry_new(call: Str, until: Str? = none) -> Text { carry(call, say("{call} caller", ""), until) }

fn sync_north() {
  begin_sync("ann")
  for call in ["ann 1", "ann 2"] { _ = carry_new(call) }
  expect say("ann", "") == "OK 0\n"
}

test "a batch from the peer's old server is passed on to the restored one" {
  with_server(["--peer", "127.0.0.1:{from_north_port}", "--pause", "24h"], () => {
    _ = say("ann", "LOGIN {mail_token}\nDELIVER inbox 3\nold")
    old_server = start_south("south")
    sync_north()
    main_host().edit_disk(disk => {
      for path, bytes in copy disk.files {
        if path.strip_prefix("south/") is some(name) { disk.write_file("backup/{name}", bytes) }
      }
    })

    expect say("bo", "DELIVER inbox 4\neels").starts_with("OK inbox 2 ")
    begin_sync("bo")
    body = carry_new("bo 1", until: "BODY")
    old_server.signal(:kill)
    _ = start_south("backup")

    begin_sync("ann")
    _ = carry_new("ann 1")
    answer = carry_new("ann 2", until: "END\nBATCH")
    expect say("bo 1 answerer", body).contains("BATCH")
    _ = carry("ann 2", say("ann 2 caller", answer))
    expect say("ann", "") == "OK 0\n"

    sync_north()
    for client in ["ann", "bo"] {
      expect say(client, "LIST inbox\n") == "OK 2\n1 {id_of("old")}\n2 {id_of("eels")}\n"
    }
  })
}
