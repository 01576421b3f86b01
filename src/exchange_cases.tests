// Exchanges between two offices, one situation at a time.
import ./batches { Step }
import ./mail { Body, Folder, id_of }
import ./offices { TestOffice, at, exchange, exchange_either_way }
import ./rejection { Rejection }

// Returns two offices that have exchanged, and both have "old" as inbox 1.
fn agreed() -> (TestOffice, TestOffice) {
  var north = TestOffice { run: "north" }, south = TestOffice { run: "south" }
  north.deliver("inbox", "old")
  _ = exchange(edit north, edit south)
  (north, south)
}

fn expect_both(north: TestOffice, south: TestOffice, view: List<Text>) {
  expect north.view() == view
  expect south.view() == view
}

test "when numbers collide, both messages get fresh ones, and the steps say so" {
  var (north, south) = agreed()
  north.deliver("inbox", "owls")
  for body in ["eels", "bees"] { south.deliver("inbox", body) }

  expect north.offer().entries.keys() == [id_of("owls")]
  steps = exchange(edit north, edit south).steps
  expect_both(north, south, ["inbox 1 old", "inbox 3 bees", "inbox 4 eels", "inbox 5 owls"])
  expect steps == [
    Step { side: :answerer, id: id_of("eels"), folder: "inbox", from: 2, to: 4 },
    Step { side: :caller, id: id_of("owls"), folder: "inbox", from: 2, to: 5 },
  ]
}

test "the same mail at both offices is one message, whatever its numbers" {
  var (north, south) = agreed()
  for body in ["owls", "eels"] { north.deliver("inbox", body) }
  for body in ["owls", "bees", "eels"] { south.deliver("inbox", body) }
  _ = exchange(edit north, edit south)
  expect_both(north, south, ["inbox 1 old", "inbox 2 owls", "inbox 4 eels", "inbox 5 bees"])
}

test "if the offices have mail in opposite orders, it's renumbered by its higher numbers" {
  var (north, south) = agreed()
  for body in ["owls", "eels", "ants", "bees"] { north.deliver("inbox", body) }
  for body in ["eels", "cats", "owls"] { south.deliver("inbox", body) }
  _ = exchange(edit north, edit south)
  shown = north.view().map(line => Text(line.last_bytes(4)))
  expect shown.filter(body => body is "eels" | "owls") == ["eels", "owls"]
}

test "a number isn't reused though its mail was deleted before the peer saw it" {
  var (north, south) = agreed()
  north.deliver("inbox", "owls")
  north.state.delete(at("inbox", 2))
  is_apart = each(true, false)
  if not is_apart { _ = exchange(edit north, edit south) }
  south.deliver("inbox", "eels")
  _ = exchange(edit north, edit south)
  expect_both(north, south, ["inbox 1 old", "inbox 3 eels"])
}

test "a flag follows a message that the other office moved, and a deletion beats both" {
  var (north, south) = agreed()
  _ = north.state.move(at("inbox", 1), "yes")
  south.state.set_flag(at("inbox", 1), :seen, true)
  _ = exchange(edit north, edit south)
  expect_both(north, south, ["yes 1 old seen"])

  _ = north.state.move(at("yes", 1), "printed")
  south.state.delete(at("yes", 1))
  _ = exchange(edit north, edit south)
  expect_both(north, south, [])
}

test "after a lost answer, the caller gets the same numbers again" {
  var (north, south) = agreed()
  north.deliver("inbox", "owls")
  south.deliver("inbox", "eels")
  lost = south.answer(north, north.offer())
  again = exchange(edit north, edit south).answer
  expect again.batch == lost.batch
  expect again.steps == lost.steps.filter(step => step.side is :caller)
  expect_both(north, south, ["inbox 1 old", "inbox 3 eels", "inbox 4 owls"])
}

test "mail that arrives during an exchange doesn't lose its number to the answer's" {
  var (north, south) = agreed()
  south.deliver("inbox", "eels")
  answer = south.answer(north, north.offer())
  north.deliver("inbox", "owls")
  _ = north.accept(south, answer)
  _ = exchange(edit north, edit south)
  expect_both(north, south, ["inbox 1 old", "inbox 3 eels", "inbox 4 owls"])
}

test "the steps give the number that the caller took, if new mail had the answer's" {
  var (north, south) = agreed()
  north.deliver("inbox", "owls")
  south.deliver("inbox", "eels")
  answer = south.answer(north, north.offer())
  for body in ["ants", "bees"] { north.deliver("inbox", body) }

  owls = Step { side: :caller, id: id_of("owls"), folder: "inbox", from: 2, to: 4 }
  expect answer.steps.has(owls)
  steps = north.accept(south, answer)
  expect steps.filter(step => step.id == owls.id) == [Step { ..owls, to: 8 }]
  expect north.view().has("inbox 8 owls")
}

test "the caller has a step for mail that was renumbered after it last changed anything" {
  var (north, south) = agreed()
  south.deliver("inbox", "eels")
  answer = south.answer(north, north.offer())
  north.deliver("inbox", "owls")
  _ = north.accept(south, answer)
  expect exchange(edit south, edit north).steps
    == [Step { side: :caller, id: id_of("eels"), folder: "inbox", from: 2, to: 3 }]
}

test "mail that left its folder and came back has a step at the other office, whoever calls" {
  var (north, south) = agreed()
  _ = south.state.move(:slot(south.state.move(at("inbox", 1), "yes")), "inbox")
  step = Step { side: :caller, id: id_of("old"), folder: "inbox", from: 1, to: 2 }
  if each(true, false) {
    expect exchange(edit north, edit south).steps == [step]
  } else {
    expect exchange(edit south, edit north).steps == [Step { ..step, side: :answerer }]
  }
}

test "offices that call each other at once choose the same numbers" {
  var (north, south) = agreed()
  north.deliver("inbox", "owls")
  south.deliver("inbox", "eels")
  (from_north, from_south) = (north.offer(), south.offer())
  to_north = south.answer(north, from_north)
  to_south = north.answer(south, from_south)
  _ = north.accept(south, to_north)
  _ = south.accept(north, to_south)
  expect_both(north, south, ["inbox 1 old", "inbox 3 eels", "inbox 4 owls"])
}

test "an office that's restored from a backup, or replaced, gets back what it lost" {
  var (north, south) = agreed()
  backup = if each(true, false) { copy south.state } else { TestOffice { run: "new" }.state }
  south.deliver("inbox", "eels")
  _ = exchange(edit north, edit south)

  south = TestOffice { run: "restored", state: backup }
  south.deliver("yes", "bees")
  exchange_either_way(edit north, edit south)
  expect_both(north, south, ["inbox 1 old", "inbox 2 eels", "yes 1 bees"])
}

test "one exchange lifts the other office's mail over a floor, even in folders that it alone has" {
  var (north, south) = agreed()
  north.deliver("yes", "owls")
  north.state.raise_floor(1_000)
  for folder in ["maybe", "spiked"] { south.deliver(folder, "for {folder}") }
  south.state.delete(at("spiked", 1))
  exchange_either_way(edit north, edit south)
  expect_both(north, south, ["inbox 1 old", "maybe 1000 for maybe", "yes 1 owls"])
  expect north.state.list_folders() == south.state.list_folders()

  // The other office now skips those numbers too, so its new mail needn't be renumbered.
  south.deliver("later", "eels")
  expect exchange(edit north, edit south).steps == []
  expect north.view().has("later 1000 eels")
}

test "a batch that no office could have sent is refused" {
  var (north, south) = agreed()
  for body in ["owls", "eels"] { north.deliver("inbox", body) }
  var offer = north.offer()
  match each(0..5) {
    0 => offer.heading.run = south.run
    1 => offer.folders["inbox"] = 3
    2 => offer.entries[id_of("eels")] = offer.entries.get(id_of("owls")) else panic("not offered")
    3 => offer.heading.until = 1
    else => offer.heading.merged = 0
  }

  expect south.answer(north, offer) fails Rejection.bad
}

test "an offer that's meant for the peer's earlier run is stale, even if they've spoken since" {
  var (north, south) = agreed()
  south.run = "restarted"
  _ = south.answer(north, north.state.offer_all(north.run))  // The answer is lost.
  expect south.answer(north, north.offer()) fails Rejection.stale
}

test "an offer that's overtaken by a later one renumbers nothing" {
  var (north, south) = agreed()
  late = north.offer()
  north.deliver("inbox", "owls")
  _ = south.answer(north, north.offer())
  answer = south.answer(north, late)
  _ = north.accept(south, answer)
  expect_both(north, south, ["inbox 1 old", "inbox 2 owls"])
}

test "a late offer from the caller's earlier run renumbers nothing" {
  var (north, south) = agreed()
  before_restart = north.state.offer_all(north.run)
  north.run = "restarted"
  late = north.offer()
  north.deliver("inbox", "owls")
  _ = south.answer(north, north.offer())
  _ = south.answer(north, before_restart)
  answer = south.answer(north, late)
  _ = north.accept(south, answer)
  expect_both(north, south, ["inbox 1 old", "inbox 2 owls"])
}

test "a restored office gets back its own mail, even if the first answer to it is lost" {
  var (north, south) = agreed()
  backup = copy south.state
  south.deliver("inbox", "eels")
  _ = exchange(edit north, edit south)

  south = TestOffice { run: "restored", state: backup }
  _ = north.answer(south, south.offer())
  _ = exchange(edit north, edit south)
  expect_both(north, south, ["inbox 1 old", "inbox 2 eels"])
}

test "the same mail that arrives during an exchange keeps the number that both gave it" {
  var (north, south) = agreed()
  south.deliver("inbox", "owls")
  answer = south.answer(north, north.offer())
  north.deliver("inbox", "owls")
  north.state.set_flag(at("inbox", 2), :seen, true)
  expect north.accept(south, answer) == []
  expect exchange(edit south, edit north).steps == []
  expect_both(north, south, ["inbox 1 old", "inbox 2 owls seen"])
}

test "an offer that has merged more changes than we've made is stale" {
  var (north, south) = agreed()
  var offer = north.offer()
  offer.heading.merged += 1
  expect south.answer(north, offer) fails Rejection.stale
}

test "a repeated answer doesn't make the caller send its changes again" {
  var (north, south) = agreed()
  repeated = exchange(edit north, edit south).answer
  north.deliver("inbox", "owls")
  _ = exchange(edit north, edit south)
  expect north.accept(south, repeated) == []
  expect north.offer().entries.is_empty()
}

test "a body that came before an exchange was cut off isn't asked for again" {
  var (north, south) = agreed()
  for body in ["owls", "eels"] { north.deliver("inbox", body) }
  south.state.stage(Body(copy "owls".bytes))
  expect south.state.wanted(north.offer()) == [id_of("eels")]
  _ = exchange(edit north, edit south)
  expect_both(north, south, ["inbox 1 old", "inbox 2 owls", "inbox 3 eels"])
}

test "the peer's deletions are done ahead of the merge wherever there's a body to free" {
  var (north, south) = agreed()
  for body in ["owls", "eels", "bees"] { north.deliver("inbox", body) }
  south.state.stage(Body(copy "owls".bytes))
  for number in [at("inbox", 1), at("inbox", 2), at("inbox", 3)] { north.state.delete(number) }

  var offer = north.offer()
  expect south.state.unwanted(offer) == [id_of("old"), id_of("owls")]
  offer.folders["inbox"] = 1  // No office could have sent this.
  expect south.state.unwanted(offer) == []
}

test "the next exchange brings agreement after a late batch from before the peer was restored" {
  var (north, south) = agreed()
  var restored = TestOffice { run: "restored", state: copy south.state }
  south.deliver("inbox", "eels")
  answer = restored.answer(north, north.state.offer_all(north.run))
  _ = north.answer(south, south.offer())
  _ = north.accept(restored, answer)

  exchange_either_way(edit north, edit restored)
  expect_both(north, restored, ["inbox 1 old", "inbox 2 eels"])
}

test "so does it after a late deletion, whose batch is never merged" {
  var (north, south) = agreed()
  var restored = TestOffice { run: "restored", state: copy south.state }
  south.state.delete(at("inbox", 1))
  _ = exchange(edit north, edit restored)
  _ = north.with_bodies(south, south.offer())

  _ = exchange(edit north, edit restored)
  expect_both(north, restored, [])
}

// ## Removed folders

fn remove(edit office: TestOffice, folder: Folder) {
  office.state.remove_folder(office.run, folder)
}

// Returns two offices that have exchanged, and both show an empty inbox whose next number is 2.
fn agreed_on_empty() -> (TestOffice, TestOffice) {
  var (north, south) = agreed()
  north.state.delete(at("inbox", 1))
  _ = exchange(edit north, edit south)
  (north, south)
}

fn folders_at(office: TestOffice) -> List<Text> {
  office.state.list_folders().map(((name, next, count)) => "{name} {count} {next}")
}

// Checks the folders after an exchange that either office begins, and after a second.
fn expect_folders(edit north: TestOffice, edit south: TestOffice, lines: List<Text>) {
  for _ in 0..2 {
    exchange_either_way(edit north, edit south)
    expect folders_at(north) == lines and folders_at(south) == lines
  }
}

test "one exchange both empties a folder and removes it" {
  var (north, south) = agreed()
  south.state.set_flag(at("inbox", 1), :seen, true)
  _ = north.state.move(at("inbox", 1), "yes")
  remove(edit north, "inbox")
  expect_folders(edit north, edit south, ["yes 1 2"])
}

test "mail that the remover hadn't seen keeps the folder, which stays once that has left" {
  var (north, south) = agreed_on_empty()
  north.deliver("inbox", "owls")
  north.state.delete(at("inbox", 2))
  remove(edit north, "inbox")
  south.deliver("inbox", "eels")
  expect_folders(edit north, edit south, ["inbox 1 4"])
  south.state.delete(at("inbox", 3))
  expect_folders(edit north, edit south, ["inbox 0 4"])
}

test "mail that came and went while the offices were apart doesn't keep the folder" {
  var (north, south) = agreed_on_empty()
  remove(edit north, "inbox")
  south.deliver("inbox", "eels")
  south.state.delete(at("inbox", 2))
  expect_folders(edit north, edit south, [])
  north.deliver("inbox", "owls")
  expect_folders(edit north, edit south, ["inbox 1 4"])
}

test "a folder that's made again and emptied is shown at both offices" {
  var (north, south) = agreed_on_empty()
  remove(edit north, "inbox")
  if each(true, false) { expect_folders(edit north, edit south, []) }
  north.deliver("inbox", "owls")
  north.state.delete(at("inbox", 2))
  expect_folders(edit north, edit south, ["inbox 0 3"])
}

test "mail that undid one office's removal doesn't undo the other's, which came after it left" {
  var (north, south) = agreed_on_empty()
  remove(edit north, "inbox")
  south.deliver("inbox", "eels")
  _ = north.answer(south, south.offer())  // The answer is lost.
  south.state.delete(at("inbox", 2))
  remove(edit south, "inbox")
  expect_folders(edit north, edit south, [])
}

test "neither a backup that has the folder nor a floor brings it back" {
  var (north, south) = agreed()
  backup = copy south.state
  south.state.delete(at("inbox", 1))
  remove(edit south, "inbox")
  _ = exchange(edit north, edit south)

  south = TestOffice { run: "restored", state: backup }
  south.state.raise_floor(1_000)
  expect_folders(edit north, edit south, [])
}
