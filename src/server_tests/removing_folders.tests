// A mail program removes folders at one office.
import tasks
import server/scenarios { kill, power_loss, start }
import ./clients { changes, deliver, say, send }
import ./servers { with_server }

with scenarios

// Leaves "owls" in `accepted`, and nothing in `acepted` or `inbox`.
fn make_a_slip() {
  expect deliver("ann", "inbox", "owls").starts_with("OK inbox 1 ")
  expect send("ann", "MOVE inbox 1 acepted\nMOVE acepted 1 accepted\nFOLDERS\n")
    == "OK acepted 1\nOK accepted 1\nOK 3\naccepted 1 2\nacepted 0 2\ninbox 0 2\n"
}

const without_slip = "OK 2\naccepted 1 2\ninbox 0 2\n"

test "a removed folder isn't listed and is no change, and a restart doesn't bring it back" {
  with_server(() => {
    make_a_slip()
    mark = changes("0").0
    expect send("ann", "REMOVE acepted\n") == "OK\n"
    for _ in 0..2 {
      expect send("ann", "FOLDERS\nLIST acepted\n") == without_slip + "OK 0\n"
      expect changes(mark).1 == []
      if each(true, false) { kill() } else { power_loss() }
      start([])
    }
  })
}

test "only a folder that's shown and empty is removed, and only after a LOGIN" {
  with_server(() => {
    make_a_slip()
    expect send("ann", "REMOVE acepted\n") == "OK\n"
    expect send("ann", "REMOVE accepted\nREMOVE acepted\nREMOVE Inbox\nFETCH accepted 1\n")
      == "ERR occupied\nERR missing\nERR missing\nOK 4\nowls"
    for words in ["", " inbox accepted", " in\u{7f}box", " {"x".repeat(256)}"] {
      expect send("ann", "REMOVE{words}\nFOLDERS\n") == "ERR bad\n"
    }

    expect say("stranger", "REMOVE inbox\n") == "ERR denied\n"
    expect send("ann", "FOLDERS\n") == without_slip
  })
}

test "new mail makes a removed folder again, with the next number, and then it stays" {
  with_server(() => {
    make_a_slip()
    expect send("ann", "REMOVE acepted\n") == "OK\n"
    expect deliver("ann", "acepted", "owls").starts_with("OK accepted 1 ")
    expect send("ann", "FOLDERS\n") == without_slip

    expect deliver("ann", "acepted", "eels").starts_with("OK acepted 2 ")
    expect send("ann", "DELETE acepted 2\nREMOVE acepted\nMOVE accepted 1 acepted\n")
      == "OK\nOK\nOK acepted 3\n"
    expect send("ann", "DELETE acepted 3\nFOLDERS\n")
      == "OK\nOK 3\naccepted 0 2\nacepted 0 4\ninbox 0 2\n"
  })
}

test "when a folder is removed twice and delivered to at once, the mail is shown" {
  with_server(() => {
    make_a_slip()
    requests = ["REMOVE inbox\n", "REMOVE inbox\n", "DELIVER inbox 4\neels"]
    replies = simulate(only: [], () => tasks.map_index(3, i => send("c{i}", requests[i])))
    expect replies[2].starts_with("OK inbox 2 ")
    expect replies[..2].sorted().join("") is "ERR missing\nOK\n" | "ERR occupied\nOK\n"
      | "ERR occupied\nERR occupied\n"
    expect send("ann", "FOLDERS\n") == "OK 3\naccepted 1 2\nacepted 0 2\ninbox 1 3\n"
  })
}

test "whatever fails, a removal that was confirmed stands" {
  with_server(() => {
    make_a_slip()
    reply = simulate(() => send("ann", "REMOVE acepted\n"))
    again = send("bo", "REMOVE acepted\n")
    expect again == "ERR missing\n" or (again == "OK\n" and reply != "OK\n")
    expect send("bo", "FOLDERS\n") == without_slip
  })
}
