// What a mail program is told has changed, with no network.
import ./entries { Flag }
import ./mail { id_of }
import ./marks { Mark }
import ./offices { TestOffice, at, exchange, exchange_either_way }
import ./rejection { Rejection }

// Returns a line such as "inbox 1 owls seen" for each change, and moves the mark past them.
fn TestOffice.changes(self, edit mark: Mark, limit: Size = 1_000) -> List<Text> {
  page = @state.changes(mark, limit)
  mark = page.mark
  page.changes.map(((id, entry)) => {
    :kept(message) = entry else return deleted(id)
    body = @state.fetch(:id(id)).utf8_lossy()
    flags = Flag.all.filter(flag => message.has(flag)).map(flag => Text(" {flag.name}"))
    "{message.slot.folder} {message.slot.number} {body}{flags.join("")}"
  })
}

fn deleted(id: Str) -> Text { "deleted {id}" }

// Returns two offices that both have these in their inboxes, and a mark that's caught up at south.
fn caught_up(bodies: [Str]) -> (TestOffice, TestOffice, Mark) {
  var north = TestOffice { run: "north" }, south = TestOffice { run: "south" }
  north.start("north")
  south.start("south")
  for body in bodies { north.deliver("inbox", body) }
  _ = exchange(edit north, edit south)
  var mark = south.state.first_mark()
  expect south.changes(edit mark).size == bodies.size
  (north, south, mark)
}

test "each message is listed once, as it is now, in the order of its last change" {
  var (_, south, mark) = caught_up(["owls", "eels", "ants"])
  south.state.set_flag(at("inbox", 2), :seen, true)
  south.state.delete(at("inbox", 1))
  south.deliver("inbox", "bats")
  _ = south.state.move(at("inbox", 2), "yes")
  expect south.changes(edit mark) == [deleted(id_of("owls")), "inbox 4 bats", "yes 1 eels seen"]
  expect south.changes(edit mark) == []
}

test "a request that changes nothing isn't listed" {
  var (_, south, mark) = caught_up(["owls", "eels"])
  south.state.delete(at("inbox", 2))
  expect south.changes(edit mark).size == 1

  south.deliver("yes", "owls")
  south.state.set_flag(at("inbox", 1), :seen, false)
  _ = south.state.move(at("inbox", 1), "inbox")
  south.state.delete(:id(id_of("eels")))
  south.state.raise_floor(1_000)
  expect south.changes(edit mark) == []
}

test "nor is what an exchange brings that a mail program can't see" {
  var (north, south, mark) = caught_up(["owls", "eels", "ants"])
  south.state.set_flag(at("inbox", 2), :seen, true)
  south.state.delete(at("inbox", 3))
  expect south.changes(edit mark).size == 2

  for is_on in [true, false] { north.state.set_flag(at("inbox", 1), :seen, is_on) }
  north.state.set_flag(at("inbox", 2), :seen, true)
  north.state.delete(at("inbox", 3))
  north.deliver("inbox", "bats")
  north.state.delete(at("inbox", 4))
  exchange_either_way(edit north, edit south)
  expect south.changes(edit mark) == []
}

test "an exchange that's cut off lists its deletions, and the next one the rest" {
  var (north, south, mark) = caught_up(["owls"])
  north.state.delete(at("inbox", 1))
  north.deliver("inbox", "eels")
  _ = south.with_bodies(north, north.offer())
  expect south.changes(edit mark) == [deleted(id_of("owls"))]
  _ = exchange(edit north, edit south)
  expect south.changes(edit mark) == ["inbox 2 eels"]
}

test "a first mark leaves out mail that was already deleted, on its later pages too" {
  var (_, south, _) = caught_up(["owls", "eels", "ants", "bats", "cats", "dogs"])
  south.state.delete(at("inbox", 6))
  var mark = south.state.first_mark()
  expect south.changes(edit mark, 2) == ["inbox 1 owls", "inbox 2 eels"]

  south.state.delete(at("inbox", 1))
  south.state.set_flag(at("inbox", 3), :seen, true)
  expect south.changes(edit mark, 2) == ["inbox 4 bats", "inbox 5 cats"]
  expect south.changes(edit mark, 2) == [deleted(id_of("owls")), "inbox 3 ants seen"]
  expect south.changes(edit mark, 2) == []
}

// ## Restarts and restores

test "a mark works after any number of restarts, and not at the other office" {
  var (north, south, mark) = caught_up(if each(true, false) { ["owls"] } else { [] })
  expect north.changes(edit mark) fails Rejection.stale
  for run in ["ants", "bats"] {
    south.start("idle-{run}")
    south.start(run)
    south.deliver(run, run)
  }

  expect south.changes(edit mark) == ["ants 1 ants", "bats 1 bats"]
}

test "after a restore, a mark is stale just if it covers a lost change" {
  var (_, south, kept) = caught_up(["owls"])
  backup = copy south.state
  if each(true, false) { south.start("later") }
  expect south.changes(edit kept) == []
  var lost = copy kept
  south.deliver("inbox", "moths")
  expect south.changes(edit lost) == ["inbox 2 moths"]

  south.state = backup
  south.start("restored")
  count = each(0..4)
  for i in 0..count { south.deliver("later", "{i}") }
  expect south.changes(edit lost) fails Rejection.stale
  expect south.changes(edit kept).size == count
}

test "a page that passed over a message for its later change is stale once that's lost" {
  var (_, south, _) = caught_up(["owls", "eels", "ants"])
  backup = copy south.state
  var mark = south.state.first_mark()
  if each(true, false) {
    south.state.set_flag(at("inbox", 1), :seen, true)
  } else {
    south.state.delete(at("inbox", 1))
  }

  expect south.changes(edit mark, 1) == ["inbox 2 eels"]
  south.state = backup
  south.start("restored")
  expect south.changes(edit mark) fails Rejection.stale
}
