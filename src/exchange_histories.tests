// Random histories of two offices, in which batches are lost, late and repeated. The checks are
// NOTES.md's rules, and go only by what a mail program could see.
import random
import ./batches { Answer, Batch, Side, Step }
import ./entries { Flag }
import ./folder_stories { Heard, Story, sight }
import ./followers { Diary, Follower }
import ./mail { Folder, Id, Number, Slot, Target, id_of }
import ./offices { Exchanged, TestOffice, exchange, slot }
import ./state { State }

const folders: List<Text> = ["inbox", "yes"]
const pitch_count = 30

fn pitch(number: Int) -> Text { "pitch-{number}" }

// A mail program that looks at one office after every event, and forgets nothing.
type Witness {
  meanings: Map<Slot, Id> = Map(),
  shown: Map<Slot, Id> = Map(),
  numbers_from: Number = 1,  // what the operator said at the last restore
}

fn shown_at(office: TestOffice) -> Map<Slot, Id> {
  var shown = Map<Slot, Id>()
  for folder in folders {
    for (id, message) in office.state.list(folder, 1, 1_000) {
      expect not shown.has(message.slot)
      shown[message.slot] = id
    }
  }

  shown
}

fn shown_in(batch: Batch) -> Map<Slot, Id> {
  var shown = Map<Slot, Id>()
  for id, entry in batch.entries {
    if entry is :kept(message) { shown[message.slot] = id }
  }

  shown
}

fn Witness.look(edit self, office: TestOffice) {
  now = shown_at(office)
  for place, id in now {
    expect id_of(office.state.fetch(:slot(place))) == id
      and id_of(office.state.fetch(:id(id))) == id
    expect (@meanings.get(place) else id) == id
    if @shown.get(place) == id { continue }
    expect place.number >= @numbers_from
    expect @meanings.all((seen, _) => seen.folder != place.folder or seen.number < place.number)
  }

  for place, id in now { @meanings[place] = id }
  @shown = now
}

// Takes one side's steps in turn, from what it showed. That has to give the number that it shows
// now for each message that's still in its folder, and there mustn't be a step for any other.
fn expect_steps_lead(steps: [Step], side: Side, before: Map<Slot, Id>, after: Map<Slot, Id>) {
  var shown = copy before
  for step in steps.filter(step => step.side == side) {
    (from, to) = (slot(step.folder, step.from), slot(step.folder, step.to))
    expect before.get(from) == step.id and after.get(to) == step.id and step.from < step.to
    expect shown.swap_remove(from) == step.id and not shown.has(to)
    shown[to] = step.id
  }

  places = Map.of(after.entry_list(), entry => (entry.value, entry.key))
  for stepped, id in shown {
    if places.get(id) is some(now) and now.folder == stepped.folder { expect now == stepped }
  }
}

// The messages that one side renumbered are in the order that they had there, apart from any that
// the other office had in that folder too, and so in an order of its own.
fn expect_order_kept(steps: [Step], side: Side, at_other_office: Map<Slot, Id>) {
  own = steps.filter(step => {
    step.side == side
      and not at_other_office.any((place, id) => id == step.id and place.folder == step.folder)
  })

  expect own.sorted_by(step => (step.folder[..], step.from))
    == own.sorted_by(step => (step.folder[..], step.to))
}

type Content = offer(Batch) | answer(Answer)

// If its sender has since been restored, `old_server` is that office as it was just before.
data Packet { to: Size, content: Content, heard: Heard, old_server: TestOffice? = none }

fn Packet.batch(self) -> Batch {
  match @content {
    :offer(offer) => offer
    :answer(answer) => answer.batch
  }
}

type World {
  rng: random.Rng,
  offices: List<TestOffice> = [TestOffice { run: "north" }, TestOffice { run: "south" }],
  witnesses: List<Witness> = [Witness {}, Witness {}],
  in_flight: List<Packet> = [],
  delivered: Set<Id> = Set(),
  deleted: Set<Id> = Set(),
  restarts: Int = 0,
  heard: List<Heard> = [Set(), Set()],  // what each office knows of a Story
}

fn World.look(edit self) {
  for i, office in @offices { @witnesses[i].look(office) }
}

fn World.any_folder(edit self) -> Folder { folders[@rng.below(folders.size)] }

// A mail program does something at this office.
fn World.use_mail(edit self, at: Size) {
  slots = shown_at(@offices[at]).entry_list()
  folder = @any_folder()
  flag = Flag.all[@rng.below(Flag.all.size)]
  is_on = @rng.below(3) > 0
  if slots.is_empty() or @rng.below(2) == 0 {
    body = pitch(@rng.below(pitch_count))
    @offices[at].deliver(folder, body) catch :deleted {
      expect @deleted.has(id_of(body))
      return
    }

    @delivered.add(id_of(body))
    return
  }

  chosen = slots[@rng.below(slots.size)]
  target: Target = if chosen.key.number % 2 == 0 { :slot(chosen.key) } else { :id(chosen.value) }
  match @rng.below(5) {
    0 | 1 => _ = @offices[at].state.move(target, folder)
    2 | 3 => @offices[at].state.set_flag(target, flag, is_on)
    else => {
      @offices[at].state.delete(target)
      @deleted.add(chosen.value)
    }
  }
}

fn World.call_from(edit self, caller: Size) {
  office = @offices[caller]

  // A caller offers everything after it's been told that an offer was stale.
  offer = if @rng.below(4) == 0 { office.state.offer_all(office.run) } else { office.offer() }
  @in_flight.push(Packet { to: 1 - caller, content: :offer(offer), heard: @heard[caller] })
}

// One of the batches in flight arrives, and may arrive again later. Or it's lost, or it's cut off
// just before it's merged.
fn World.carry_packet(edit self) {
  if @in_flight.is_empty() { return }
  index = @rng.below(@in_flight.size)
  packet = if @rng.below(5) == 0 { copy @in_flight[index] } else { @in_flight.remove(index) }
  if @rng.below(5) == 0 { return }

  @receive(packet)

  // What a restore lost counts again, once the other office has had it from the old server.
  if packet.old_server is some(old_server) {
    receiver = @offices[packet.to]
    @delivered.extend(shown_at(receiver).values().filter(id => packet.batch().entries.has(id)))
    @deleted.add_all(Set.of(deleted_at(receiver)).intersection(Set.of(deleted_at(old_server))))
  }
}

fn World.receive(edit self, packet: Packet) {
  sender = copy (packet.old_server else @offices[1 - packet.to])
  if @rng.below(8) == 0 {
    _ = @offices[packet.to].with_bodies(sender, packet.batch())
    return
  }

  before = shown_at(@offices[packet.to])
  match packet.content {
    :offer(offer) => {
      answer = @offices[packet.to].answer(sender, offer) catch :stale { return }
      expect_steps_lead(answer.steps, :answerer, before, shown_at(@offices[packet.to]))
      expect_steps_lead(answer.steps, :caller, shown_in(offer), shown_at(@offices[packet.to]))
      heard = @heard[packet.to].union(packet.heard)
      @in_flight.push(Packet { to: 1 - packet.to, content: :answer(answer), heard })
    }
    :answer(answer) => {
      steps = @offices[packet.to].accept(sender, answer) catch :stale { return }
      expect_steps_lead(steps, :caller, before, shown_at(@offices[packet.to]))
    }
  }

  @heard[packet.to].add_all(packet.heard)
}

fn World.exchange_from(edit self, caller: Size) {
  @offices.edit_two(caller, 1 - caller, (from, to) => {
    (at_caller, at_answerer) = (shown_at(from), shown_at(to))
    Exchanged { offer, answer, steps } = exchange(edit from, edit to)
    expect_steps_lead(answer.steps, :caller, shown_in(offer), shown_at(from))
    expect_steps_lead(steps, :caller, at_caller, shown_at(from))
    expect_steps_lead(steps, :answerer, at_answerer, shown_at(to))
    expect_order_kept(steps, :caller, at_answerer)
    expect_order_kept(steps, :answerer, at_caller)
  })

  @heard = List.filled(2, @heard[0].union(@heard[1]))
}

// An exchange that nothing interrupts.
fn World.check_exchange(edit self, caller: Size) {
  before = @offices.map(office => shown_at(office))
  @exchange_from(caller)
  expect @offices[0].view() == @offices[1].view()
  expect @offices[0].state.list_folders() == @offices[1].state.list_folders()

  // No number that was seen at either office means other mail now, or will be given out again.
  after = shown_at(@offices[0])
  for witness in @witnesses {
    for place, id in witness.meanings {
      expect (after.get(place) else id) == id
      expect place.number < @offices[0].state.next_number(place.folder)
    }
  }

  expect Set.of(after.values()) == @delivered.difference(@deleted)
  for place, id in before[0] {
    if before[1].get(place) is some(other) and other != id { expect not after.has(place) }
  }

  // A second exchange, in either direction, has nothing to carry and alters nothing.
  settled = @offices.map(office => (office.offer(), office.state.offer_all(office.run)))
  expect @offices.all(office => office.offer().entries.is_empty())
  second_caller = @rng.below(2)
  @exchange_from(second_caller)
  expect @offices.map(office => (office.offer(), office.state.offer_all(office.run))) == settled
}

// Something happens between the offices.
fn World.use_network(edit self, at: Size) {
  match @rng.below(10) {
    0..=2 => @call_from(at)
    3..=7 => @carry_packet()
    8 => {
      @restarts += 1
      @offices[at].start("restart-{@restarts}")
    }
    else => @check_exchange(at)
  }
}

test "numbers keep their meaning, no mail is lost, and one exchange brings agreement" {
  seed = each(0..400)
  var world = World { rng: random.new(u64(seed)) }
  for _ in 0..80 {
    at = world.rng.below(2)
    if world.rng.below(2) == 0 { world.use_mail(at) } else { world.use_network(at) }
    world.look()
  }

  world.check_exchange(seed % 2)
}

test "while only one office is used, no exchange changes what it shows" {
  seed = each(0..200)
  var world = World { rng: random.new(u64(seed)) }
  for _ in 0..40 {
    world.use_mail(0)
    before = world.offices[0].view()
    at = world.rng.below(2)
    world.use_network(at)
    expect world.offices[0].view() == before
  }
}

// The office forgets everything since the backup. Whatever either office still knows of has to be
// accounted for from now on. Its mail programs start afresh, unless the operator gives it a number
// that's above all that they've seen.
fn World.restore(edit self, at: Size, take backup: State) {
  for edit packet in @in_flight {
    if packet.to != at and packet.old_server is none { packet.old_server = copy @offices[at] }
  }

  @restarts += 1
  @offices[at].state = backup
  @offices[at].start("restore-{@restarts}")
  if @rng.below(3) == 0 {
    @witnesses[at] = Witness {}
  } else {
    edit witness = @witnesses[at]
    highest = witness.meanings.keys().map(place => place.number).max() else 0
    witness.numbers_from = highest + 1 + @rng.below(3)
    witness.shown = shown_at(@offices[at])
    @offices[at].state.raise_floor(witness.numbers_from)
  }

  @delivered = Set()
  @deleted = Set()
  for office in @offices {
    @delivered.extend(shown_at(office).values())
    @deleted.extend(deleted_at(office))
  }
}

// A mail program finds out that mail is deleted by delivering it again.
fn deleted_at(office: TestOffice) -> List<Id> {
  var probed = copy office, ids = List<Id>()
  for i in 0..pitch_count {
    probed.deliver("inbox", pitch(i)) catch :deleted { ids.push(id_of(pitch(i))) }
  }

  ids
}

test "after a restore, the offices agree, keep what either still had, and reuse no number" {
  seed = each(0..200)
  var world = World { rng: random.new(u64(seed)) }
  var backups = world.offices.map(office => copy office.state)
  for _ in 0..80 {
    at = world.rng.below(2)
    match world.rng.below(12) {
      0 => backups[at] = copy world.offices[at].state
      1 => world.restore(at, copy backups[at])
      2 => world.check_exchange(at)
      3..=4 => world.call_from(at)
      5..=7 => world.carry_packet()
      else => world.use_mail(at)
    }

    world.look()
  }

  world.check_exchange(seed % 2)
}

test "whatever arrives late from an office's old server, the next exchange brings agreement" {
  seed = each(0..600)
  var world = World { rng: random.new(u64(seed)) }
  for at in [0, 1, 1] { world.use_mail(at) }
  world.check_exchange(seed % 2)

  // The old server's last batches are under way, and have changes that the backup lacks.
  backup = copy world.offices[1].state
  for _ in 0..6 {
    at = world.rng.below(2)
    if world.rng.below(2) == 0 { world.use_mail(1) } else { world.use_network(at) }
    world.look()
  }

  for _ in 0..2 { world.call_from(1) }
  world.restore(1, backup)

  for _ in 0..world.rng.below(16) {
    at = world.rng.below(2)
    match world.rng.below(8) {
      0 => world.use_mail(at)
      1 => world.check_exchange(at)
      2..=3 => world.call_from(at)
      else => world.carry_packet()
    }

    world.look()
  }

  world.check_exchange(seed / 2 % 2)
}

test "mail programs are told just what has changed, and are stale just when a restore lost some" {
  seed = each(0..300)
  var world = World { rng: random.new(u64(seed)) }
  for edit office in world.offices { office.start(copy office.run) }
  var diaries = [Diary(), Diary()], followers = List.filled(6, Follower())
  var backups = world.offices.map(office => (copy office.state, Diary()))
  for event in 0..100 {
    at = world.rng.below(2)
    match world.rng.below(24) {
      0 | 1 => backups[at] = (copy world.offices[at].state, copy diaries[at])
      2 => {
        world.restore(at, copy backups[at].0)
        diaries[at] = copy backups[at].1
      }
      3..=12 => world.use_network(at)
      else => world.use_mail(at)
    }

    world.look()
    for i, office in world.offices { diaries[i].look(office, event) }

    // Some ask often and some seldom, and one may go back to an earlier mark.
    for i in 0..followers.size {
      if world.rng.below(2 + 3 * i) > 0 { continue }
      if i < 4 and world.rng.below(8) == 0 { followers[i] = copy followers[i + 2] }
      _ = followers[i].ask(world.offices[i % 2], diaries[i % 2], 1 + world.rng.below(4))
    }
  }

  for i, edit follower in followers {
    while not follower.ask(world.offices[i % 2], diaries[i % 2], 3) {}
  }
}

// A mail program moves or deletes all of a folder's mail.
fn World.empty_folder(edit self, at: Size, folder: Folder) {
  for (id, _) in @offices[at].state.list(folder, 1, 1_000) {
    if @rng.below(2) == 0 {
      _ = @offices[at].state.move(:id(id), if folder == "yes" { "inbox" } else { "yes" })
    } else {
      @offices[at].state.delete(:id(id))
      @deleted.add(id)
    }
  }
}

// Returns whether the folder was removed.
fn World.try_removal(edit self, at: Size, folder: Folder) -> Bool {
  edit office = @offices[at]
  (listed, view) = (office.state.list_folders(), office.view())
  count = listed.first_where(((name, _, _)) => name == folder).map(((_, _, count)) => count)
  office.state.remove_folder(copy office.run, folder) catch reason {
    expect count != 0 and reason == if count is none { :missing } else { :occupied }
    expect office.state.list_folders() == listed
    return false
  }

  expect count == 0 and office.view() == view
  expect office.state.list_folders() == listed.filter(((name, _, _)) => name != folder)
  true
}

fn World.use_folders(edit self, at: Size, edit story: Story) {
  (before, folder) = (shown_at(@offices[at]), @any_folder())
  match @rng.below(4) {
    0 => @use_mail(at)
    1 => @empty_folder(at, folder)
    else => if @try_removal(at, folder) { story.add(edit @heard[at], :removal, folder) }
  }

  for place, _ in shown_at(@offices[at]) {
    if not before.has(place) { story.add(edit @heard[at], :mail_put, place.folder) }
  }
}

test "only mail brings a removed folder back, and only a removal takes a folder away" {
  seed = each(0..600)
  var world = World { rng: random.new(u64(seed)) }, story = Story()
  var backups = world.offices.map(office => (copy office.state, Heard()))
  for _ in 0..150 {
    at = world.rng.below(2)
    var before = [0, 1].map(i => sight(world.offices[i], world.heard[i]))
    match world.rng.below(30) {
      0 => backups[at] = (copy world.offices[at].state, copy world.heard[at])
      1 if seed % 2 == 0 => {
        world.restore(at, copy backups[at].0)
        world.heard[at] = copy backups[at].1
        before[at] = sight(world.offices[at], world.heard[at])
      }
      2..=10 => world.use_network(at)
      else => world.use_folders(at, edit story)
    }

    world.look()
    for i, office in world.offices {
      for folder in folders {
        has_mail = not office.state.list(folder, 1, 1).is_empty()
        story.check(folder, has_mail, before[i], sight(office, world.heard[i]))
      }
    }
  }

  world.check_exchange(seed / 2 % 2)
}
