// These tests run two real servers on simulated machines, each with the other as its peer.
import tasks
import server/scenarios { TestHost, heal_network, partition, run_command, start, wait }
import ./clients { ask, changes, deliver_at, message }
import ../mail { id_of }
import ./servers { start_north, with_offices, with_one_caller }

with scenarios

// Returns the inbox as lines such as "3 owls seen".
fn inbox(office: TestHost) -> List<Text> {
  ask(office, "LIST inbox").lines()[1..].map(line => {
    words = line.words().list()
    body = ask(office, "FETCH inbox {words[0]}").lines()[1]
    expect id_of(body) == words[1]
    line.replace(words[1], body)
  })
}

test "offices that were apart agree after one call, and a second changes nothing" {
  with_offices(scene: (north, south) => {
    partition([south])
    expect deliver_at(north, "inbox", "owls").starts_with("OK inbox 1 ")
    expect deliver_at(south, "inbox", "eels").starts_with("OK inbox 1 ")
    expect ask(south, "FLAG inbox 1 seen") == "OK\n"
    expect ask(north, "SYNC") == "ERR peer\n"

    heal_network()
    expect ask(north, "SYNC")
      == "OK 2\nRENUMBER answerer {id_of("eels")} inbox 1 2\nRENUMBER caller {id_of("owls")} inbox 1 3\n"
    for caller in [north, south] {
      expect ask(caller, "SYNC") == "OK 0\n"
      for office in [north, south] {
        expect inbox(office) == ["2 eels seen", "3 owls"]
        expect ask(office, "FOLDERS\nFETCH inbox 1") == "OK 1\ninbox 2 4\nERR missing\n"
      }
    }
  })
}

test "SYNC reports a step for a number that only the other office changed" {
  with_offices(scene: (north, south) => {
    _ = deliver_at(north, "inbox", "owls")
    expect ask(north, "SYNC") == "OK 0\n"
    expect ask(south, "MOVE inbox 1 yes\nMOVE yes 1 inbox") == "OK yes 1\nOK inbox 2\n"
    expect ask(north, "SYNC") == "OK 1\nRENUMBER caller {id_of("owls")} inbox 1 2\n"
    expect inbox(north) == ["2 owls"]
  })
}

test "names sort by their bytes, both in a tie between moves and in FOLDERS" {
  with_offices(scene: (north, south) => {
    _ = deliver_at(north, "inbox", "owls")
    expect ask(north, "SYNC") == "OK 0\n"
    expect ask(north, "MOVE inbox 1 Yes\nFLAG Yes 1 seen") == "OK Yes 1\nOK\n"
    expect ask(south, "MOVE inbox 1 no") == "OK no 1\n"

    expect ask(each(north, south), "SYNC") == "OK 0\n"
    for office in [north, south] {
      expect ask(office, "LIST no") == "OK 1\n1 {id_of("owls")} seen\n"
      expect ask(office, "FOLDERS") == "OK 3\nYes 0 2\ninbox 0 2\nno 1 2\n"
    }
  })
}

test "an exchange works after either office has lost power, and renumbers nothing" {
  with_offices(scene: (north, south) => {
    _ = deliver_at(north, "inbox", "owls")
    expect ask(north, "SYNC") == "OK 0\n"
    _ = deliver_at(south, "inbox", "eels")

    restarted = if each(true, false) { north } else { south }
    restarted.power_loss()
    restarted.start()
    wait(2s)
    expect ask(north, "SYNC") == "OK 0\n"
    for office in [north, south] { expect inbox(office) == ["1 owls", "2 eels"] }
  })
}

test "offices call each other by themselves, and carry on after an outage" {
  with_offices(pause: 30s, scene: (north, south) => {
    partition([south])
    _ = deliver_at(north, "inbox", "owls")
    wait(2m)
    expect inbox(south) == []
    heal_network()
    wait(1m)
    expect inbox(south) == ["1 owls"]
  })
}

test "offices with different tokens exchange nothing" {
  with_offices(south_token: "a-token-for-another-paper", scene: (north, south) => {
    _ = deliver_at(north, "inbox", "owls")
    for office in [north, south] { expect ask(office, "SYNC") == "ERR peer\n" }
    expect inbox(south) == []
  })
}

// Checks that one more call leaves both offices with these bodies, and that the numbers which
// `replies` gave out for them haven't come to mean anything else.
fn expect_agreement(north: TestHost, south: TestHost, bodies: [Str], replies: [Text]) {
  expect ask(north, "SYNC").starts_with("OK ")
  lines = inbox(north)
  expect inbox(south) == lines
  expect lines.map(line => Text(line.words().list()[1])).sorted() == bodies.map(body => Text(body))
  for i, reply in replies {
    number = reply.words().list()[2]
    expect lines.all(line => not line.starts_with("{number} ") or line == "{number} {bodies[i]}")
  }
}

test "both offices call at once, while mail arrives at both" {
  with_offices(scene: (north, south) => {
    early: List<Text> = [deliver_at(north, "inbox", "ants"), deliver_at(south, "inbox", "bees")]
    (_, late) = simulate(
      only: [],
      () => tasks.all(
        () => tasks.map([north, south], office => ask(office, "SYNC")),
        () => tasks.map(
          [(north, "cats"), (south, "dogs")],
          ((office, body)) => deliver_at(office, "inbox", body),
        ),
      ),
    )
    expect_agreement(north, south, ["ants", "bees", "cats", "dogs"], early + late)
  })
}

test "whatever fails during an exchange, the next one brings agreement and no mail is lost" {
  set_time_limit(120s)
  with_offices(scene: (north, south) => {
    replies = [deliver_at(north, "inbox", "ants"), deliver_at(south, "inbox", "bees")]
    reply = simulate(() => ask(north, "SYNC"))

    // If south lost power as it merged, the call waits out its five minutes, and holds up the next.
    wait(if reply.is_empty() { 5m } else { 10s })
    expect_agreement(north, south, ["ants", "bees"], replies)
  })
}

test "one office's calls take turns, so only the first has anything to renumber" {
  with_offices(scene: (north, south) => {
    _ = [deliver_at(north, "inbox", "ants"), deliver_at(south, "inbox", "bees")]
    replies = simulate(only: [], () => tasks.map_index(3, _ => ask(north, "SYNC")))
    expect replies.map(reply => Text(reply.lines()[0])).sorted() == ["OK 0", "OK 0", "OK 2"]
  })
}

// ## Restores

type Files = Map<Text, List<u8>>

fn files_at(office: TestHost) -> Files { office.edit_disk(disk => copy disk.files) }

fn restore(office: TestHost, backup: Files) {
  office.kill()
  office.edit_disk(disk => {
    disk.files.retain((path, _) => backup.has(path))
    for path, bytes in backup { disk.write_file(path, bytes) }
  })
}

test "an office that's restored with --numbers-from gives no number to different mail" {
  set_time_limit(120s)
  with_one_caller((north, south) => {
    _ = deliver_at(north, "inbox", "old")
    expect ask(north, "SYNC") == "OK 0\n"
    backup = files_at(north)

    partition([south])
    expect deliver_at(north, "inbox", "owls").starts_with("OK inbox 2 ")
    expect deliver_at(north, "yes", "moths").starts_with("OK yes 1 ")
    expect deliver_at(south, "inbox", "bats").starts_with("OK inbox 2 ")
    restore(north, backup)
    start_north(["--numbers-from", "1000"])
    expect ask(north, "FOLDERS\nFETCH inbox 1") == "OK 1\ninbox 1 1000\nOK 3\nold"
    expect deliver_at(north, "inbox", "eels").starts_with("OK inbox 1000 ")
    expect deliver_at(north, "yes", "newts").starts_with("OK yes 1000 ")

    heal_network()
    expect ask(north, "SYNC") == "OK 1\nRENUMBER answerer {id_of("bats")} inbox 2 1001\n"
    for office in [north, south] {
      expect inbox(office) == ["1 old", "1000 eels", "1001 bats"]
      expect ask(office, "LIST yes\nFETCH inbox 2") == "OK 1\n1000 {id_of("newts")}\nERR missing\n"
    }

    settled = [north, south].map(office => files_at(office))
    expect ask(north, "SYNC") == "OK 0\n"
    expect [north, south].map(office => files_at(office)) == settled

    // It holds without the option, and a lower one changes nothing.
    start_north([])
    expect ask(north, "MOVE inbox 1 maybe") == "OK maybe 1000\n"
    start_north(["--numbers-from", "5"])
    expect deliver_at(north, "later", "voles").starts_with("OK later 1000 ")

    north.kill()
    before = files_at(north)
    for number in ["0", "x", "1000000000001", "-1", "2000.5"] {
      expect run_command("--listen 0.0.0.0:8090 --numbers-from {number}").exit_code == 2
      expect files_at(north) == before
    }

    start_north([])
    expect deliver_at(north, "inbox", "wrens").starts_with("OK inbox 1002 ")
  })
}

test "--numbers-from is saved before anyone is served, even with nothing else to save" {
  with_one_caller((north, south) => {
    partition([south])
    start(["--listen", "0.0.0.0:8090", "--numbers-from", "1000000000000"])
    north.power_loss()
    start_north([])
    expect deliver_at(north, "inbox", "owls").starts_with("OK inbox 1000000000000 ")
  })
}

// ## Keeping up

// Returns south's mark, once each office has taken an inbox 1 and they've exchanged.
fn follow_a_collision(north: TestHost, south: TestHost) -> Text {
  (a, nothing) = changes("0", south)
  expect nothing == [] and ask(north, "CHANGES {a}") == "ERR stale\n"
  expect deliver_at(south, "inbox", "eels").starts_with("OK inbox 1 ")
  expect ask(south, "FLAG inbox 1 seen") == "OK\n"
  (b, first) = changes(a, south)
  expect first == [message("eels", "inbox 1 seen")]
  expect changes(b, south).1 == [] and changes(a, south).1 == first

  expect deliver_at(north, "inbox", "owls").starts_with("OK inbox 1 ")
  start_north([])  // This makes a timed call.
  (c, renumbered) = changes(b, south)
  expect renumbered.sorted() == [message("eels", "inbox 2 seen"), message("owls", "inbox 3")]

  expect ask(north, "SYNC") == "OK 0\n"
  south.kill()
  south.start()
  wait(2s)
  start_north([])
  expect ask(north, "SYNC") == "OK 0\n" and changes(c, south).1 == []
  c
}

fn follow_requests_by_id(south: TestHost, c: Str) -> Text {
  (eels, owls) = (id_of("eels"), id_of("owls"))
  expect ask(south, "FLAG inbox 1 answered\nFLAG {eels} answered") == "ERR missing\nOK\n"
  expect ask(south, "MOVE {owls} yes\nMOVE {owls} yes\nFETCH {owls}")
    == "OK yes 1\nOK yes 1\nOK 4\nowls"
  expect ask(south, "DELETE {eels}\nDELETE {eels}\nFETCH {eels}") == "OK\nOK\nERR deleted\n"
  expect ask(south, "DELETE {id_of("bats")}") == "ERR missing\n"
  expect deliver_at(south, "inbox", "bats").starts_with("OK inbox 4 ")
  (d, lines) = changes(c, south)
  expect lines == [message("owls", "yes 1"), "DELETED {eels}", message("bats", "inbox 4")]
  expect changes("0", south).1 == [lines[0], lines[2]]
  d
}

fn follow_by_waiting(north: TestHost, south: TestHost, d: Str) -> Text {
  began = Clock.monotonic()
  expect changes("{d} 2", south).1 == [] and 2s <= Clock.monotonic() - began < 3s
  (((e, lines), woken), synced) = tasks.all(
    () => (changes("{d} 60", south), Clock.monotonic()),
    () => {
      _ = tasks.sleep(10s)
      expect ask(north, "FLAG {id_of("owls")} flagged\nSYNC").starts_with("OK\nOK ")
      Clock.monotonic()
    },
  )
  expect lines == [message("owls", "yes 1 flagged")] and woken - synced < 1s
  e
}

fn follow_a_restore(north: TestHost, south: TestHost, e: Str) {
  backup = files_at(south)
  expect deliver_at(south, "inbox", "moths").starts_with("OK inbox 5 ")
  (f, lost) = changes(e, south)
  expect lost == [message("moths", "inbox 5")]

  restore(south, backup)
  south.start()
  wait(2s)
  for body in ["newts", "voles"] { _ = deliver_at(south, "later", body) }
  expect ask(south, "CHANGES {f}\nCHANGES nonsense\nCHANGES {e}")
    .starts_with("ERR stale\nERR stale\nOK 2 ")
  expect changes(e, south).1 == [message("newts", "later 1"), message("voles", "later 2")]
  expect ask(north, "CHANGES {e}") == "ERR stale\n"
}

test "a mail program keeps up through exchanges, restarts and a restore" {
  set_time_limit(120s)
  with_one_caller((north, south) => {
    c = follow_a_collision(north, south)
    d = follow_requests_by_id(south, c)
    e = follow_by_waiting(north, south, d)
    follow_a_restore(north, south, e)
  })
}

// ## Removing folders

fn expect_folders(offices: [TestHost], reply: Str) {
  for office in offices { expect ask(office, "FOLDERS") == reply }
}

test "a folder that's removed before the first exchange is never shown at the other office" {
  with_one_caller((north, south) => {
    _ = deliver_at(south, "inbox", "owls")
    expect ask(south, "MOVE inbox 1 acepted\nMOVE acepted 1 accepted\nREMOVE acepted")
      == "OK acepted 1\nOK accepted 1\nOK\n"
    expect ask(north, "SYNC") == "OK 0\n"
    expect_folders([north, south], "OK 2\naccepted 1 2\ninbox 0 2\n")
  })
}

test "either office or both may remove a folder while they're apart" {
  with_offices(scene: (north, south) => {
    for (body, folder) in [("eels", "spring"), ("bats", "summer"), ("moths", "autumn")] {
      expect deliver_at(north, folder, body).starts_with("OK {folder} 1 ")
      expect ask(north, "DELETE {folder} 1") == "OK\n"
    }

    expect deliver_at(north, "inbox", "newts").starts_with("OK inbox 1 ")
    expect ask(north, "SYNC") == "OK 0\n"
    expect_folders([north, south], "OK 4\nautumn 0 2\ninbox 1 2\nspring 0 2\nsummer 0 2\n")

    partition([south])
    marks = [north, south].map(office => changes("0", office).0)
    expect ask(north, "REMOVE spring\nREMOVE autumn") == "OK\nOK\n"
    expect ask(south, "REMOVE summer\nREMOVE autumn") == "OK\nOK\n"
    heal_network()
    caller = if each(true, false) { north } else { south }
    for _ in 0..2 {
      expect ask(caller, "SYNC") == "OK 0\n"
      expect_folders([north, south], "OK 1\ninbox 1 2\n")
      for i, office in [north, south] {
        expect changes(marks[i], office).1 == []
        office.kill()
        office.start()
      }

      wait(2s)
    }
  })
}
