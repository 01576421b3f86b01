import sim
import tasks
import ./mail

fn inbox(number: Number) -> Slot { Slot { folder: "inbox", number } }

fn deliver(edit state: State, folder: Folder, body: Str) -> Slot {
  state.deliver(folder, Body(copy body.bytes))
}

// Returns whether the rules allow this edit, in an inbox where 1 is deleted and 2 is "eels".
fn is_allowed(make_edit: fn(edit State) fails Rejection) -> Bool {
  var before = State.new()
  for body in ["owls", "eels"] { _ = deliver(edit before, "inbox", body) }
  before.delete(:slot(inbox(1)))

  var after = copy before, tx = saved_state.fake_tx("", Moment.epoch())
  make_edit(edit after)
  saved_state.run_rules(before, after, edit tx)
  tx.broken_rule is none
}

fn put_at(edit state: State, body: Str, slot: Slot) {
  state.record(mail.id_of(body), :kept(Mail { slot }))
}

test "the rules refuse a number that has been used, or that could be given again" {
  expect is_allowed(state => put_at(edit state, "eels", state.take_slot("inbox")))
  expect not is_allowed(state => put_at(edit state, "eels", inbox(1)))
  expect not is_allowed(state => put_at(edit state, "eels", inbox(3)))
  expect not is_allowed(state => state.folders.remove("inbox"))
}

test "the rules refuse to lower the floor, or to give a number below it" {
  var before = State.new()
  before.raise_floor(1_000)
  var after = copy before, tx = saved_state.fake_tx("", Moment.epoch())
  if each(true, false) { after.floor = 999 } else { put_at(edit after, "owls", inbox(999)) }
  saved_state.run_rules(before, after, edit tx)
  expect tx.broken_rule is not none
}

test "the rules refuse to forget a message, or to bring back a deleted one" {
  expect not is_allowed(state => state.messages.remove(mail.id_of("eels")))
  expect not is_allowed(state => put_at(edit state, "owls", state.take_slot("inbox")))
}

test "a folder whose numbers have run out takes no more mail" {
  var state = State.new()
  state.folders.put("inbox", FolderRow { next: mail.max_number - 1 })
  expect deliver(edit state, "inbox", "owls") == inbox(mail.max_number - 1)
  expect deliver(edit state, "inbox", "eels") fails Rejection.full
}

test "at the quota of folders, only those that exist take mail" {
  var state = State.new()
  for name in 0..max_folders { _ = state.take_slot("{name}") }
  expect deliver(edit state, "inbox", "owls") fails Rejection.full
  expect deliver(edit state, "7", "owls").number == 2
}

test "a removed folder doesn't count toward the quota, and is only made again if there's room" {
  var state = State.new()
  for name in 0..max_folders { _ = state.take_slot("{name}") }
  state.remove_folder("north", "7")
  slot = deliver(edit state, "inbox", "owls")
  expect deliver(edit state, "7", "eels") fails Rejection.full
  expect state.move(:slot(slot), "7") fails Rejection.full

  state.remove_folder("north", "8")
  expect state.move(:slot(slot), "7").number == 2
}

test "a body of any size reads back whole, and deleting it frees all of it" {
  size = each(0, 1, body_part_size, body_part_size + 1, 2 * body_part_size + 7)
  body = List.filled_by(size, i => u8(i % 251))
  var state = State.new()
  slot = state.deliver("inbox", Body(body))
  expect state.fetch(:slot(slot)) == body and state.body_size(mail.id_of(body)) == size
  state.delete(:slot(inbox(1)))
  expect state.bodies.size() == 0
}

test "a message whose body has gone missing isn't fetched as empty" {
  var state = State.new()
  slot = deliver(edit state, "inbox", "owls")
  state.bodies.remove((mail.id_of("owls"), 0))
  sim.allow_panics(1)
  expect tasks.isolated(() => state.fetch(:slot(slot))) fails tasks.StopReport { .. }
}

test "mail that's delivered while the peer's copy is staged has one body, which a deletion frees" {
  var state = State.new()
  state.stage(Body(copy "owls".bytes))
  slot = deliver(edit state, "inbox", "owls")
  expect state.fetch(:slot(slot)) == "owls"
  expect state.bodies.size() == 1 and state.staged.size() == 0

  state.delete(:slot(slot))
  state.stage(Body(copy "owls".bytes))
  expect state.bodies.size() == 0 and state.staged.size() == 0
}

test "mail from before there were stamps is paged through once, whatever changes meanwhile" {
  var state = State.new()
  state.start("north")
  for i in 0..6 { _ = deliver(edit state, "inbox", "{i}") }
  state.delete(:slot(inbox(6)))
  for id in state.messages.all().keys() {
    _ = state.messages.update(id, row => { row.stamp = 0 })
  }

  state.stamp = 1
  ids = state.list("inbox", 1, 9).map(((id, _)) => id).sorted()

  first = state.changes(state.first_mark(), 2)
  state.delete(:id(ids[0]))
  state.set_flag(:id(ids[2]), :seen, true)
  limit = each(1..6)
  var listed = first.changes, mark = first.mark
  for _ in 0..5 {
    page = state.changes(mark, limit)
    listed += page.changes
    mark = page.mark
  }

  expect listed.map(((id, _)) => id) == [0, 1, 3, 4, 0, 2].map(i => ids[i])
}
