// The three moves of an exchange: the caller makes an `offer`, the other office gives its `answer`,
// and the caller `accept`s that. Mail programs carry on in between, and any batch may be lost, late
// or repeated. That's safe because both offices merge in the same way, and neither takes a number
// on trust.
part of state

// Where our last exchange left off. The peer should have merged our changes before `sent`. If it
// hasn't, because our answer was lost, it says that the next offer is stale.
//
// A row's version of 0 only says that some run of the peer had the same, and a restored one may
// not. If that's in doubt when a link begins, the link carries only whole batches until the peer
// has merged one that reaches `doubt_until`.
data Link { run: Run, peer_run: Run, sent: Version, doubt_until: Version = 0 }

// We've merged the changes that one of the peer's runs had before this version. Each run has its
// own row, so that a late batch from an earlier one can't make us forget.
data Received { until: Version }

// A message that's being merged. `ours` and `theirs` are none if that office has never had it.
data Merging { id: Id, ours: Entry?, theirs: Entry?, merged: Entry }

// Returns the changes since the last exchange, or everything if there's none to build on.
pub fn State.offer(self, run: Run) -> Batch {
  if @link is some(link) and link.run == run and link.sent >= link.doubt_until {
    return @batch(run, link.sent, link.peer_run)
  }

  @offer_all(run)
}

pub fn State.offer_all(self, run: Run) -> Batch { @batch(run, 0, none) }

pub fn State.answer(edit self, run: Run, offer: Batch) -> Answer {
  claim if succeeds { @is_merge_of(old self, offer) }
  claim if succeeds { @has_merged_folders(old self, offer) and @hides_no_mail() }

  heading = offer.heading
  if (heading.since == 0) != (heading.merged == 0) { fail Rejection.bad }
  @check(run, offer)

  // If our data was restored, it may lack changes of our own, which only a whole offer has.
  if heading.since > 0 {
    link = @link_between(run, heading.run) else fail Rejection.stale
    if heading.merged < link.doubt_until { fail Rejection.stale }
  }

  steps = @merge(offer, :answerer)
  link = @link_to_sender(run, offer)
  @link = Link { ..link, sent: @version }
  Answer { batch: @batch(run, heading.merged, heading.run), steps }
}

// If mail has taken one of the answer's numbers meanwhile, this renumbers both messages again, and
// the peer learns that in the next exchange.
//
// Returns the steps that each side has taken. Ours come from this merge and not from the answer,
// since the answerer only knows those of our numbers that were in the offer.
pub fn State.accept(edit self, run: Run, answer: Answer) -> List<Step> {
  claim if succeeds { @is_merge_of(old self, answer.batch) }
  claim if succeeds {
    @has_merged_folders(old self, answer.batch) and @hides_no_mail()
  }

  batch = answer.batch
  @check(run, batch)
  ours = @merge(batch, :caller).filter(step => step.side is :caller)
  link = @link_to_sender(run, batch)
  @link = Link { ..link, sent: max(link.sent, batch.heading.merged) }
  answer.steps.filter(step => step.side is :answerer) + ours
}

// ## Ahead of the merge

// Returns the messages whose bodies have to be staged before this batch is merged.
pub fn State.wanted(self, batch: Batch) -> List<Id> {
  var ids = List<Id>()
  for id, entry in batch.entries {
    if entry is :kept(_) and @lacks(id) { ids.push(id) }
  }

  ids
}

// Saves a body ahead of its entry, so an exchange that's cut off needn't send it again.
pub fn State.stage(edit self, body: Body) {
  claim identical(@messages, old @messages) and identical(@folders, old @folders)

  if not @lacks(body.id) { return }
  @staged.insert(body.id, Staged {})
  save_body(edit @bodies, body)
}

// Returns the messages to discard before this batch is merged, which are those that it deletes and
// whose bodies are here. A batch that no office could have sent deletes nothing.
pub fn State.unwanted(self, batch: Batch) -> List<Id> {
  var ids = List<Id>()
  for id, entry in batch.entries {
    if entry is :deleted and @has_body(id) { ids.push(id) }
  }

  if ids.is_empty() or batch.is_possible() { ids } else { [] }
}

// Does some of the batch's deletions ahead of the merge, and returns how many of `ids` it got
// through before it had freed `enough_bytes`. A deletion always wins, so this is right even if the
// rest of the batch is never merged.
pub fn State.discard(edit self, batch: Batch, ids: [Id], enough_bytes: Int) -> Size {
  require ids.all(id => batch.entries.get(id) is some(:deleted))
  claim @only_deletes(old self, batch)
  claim result <= ids.size and (result > 0 or ids.is_empty())
  claim every id in ids[..result] { @entry(id) is some(:deleted) }

  // The run that we're linked to may not have these deletions.
  if @link?.peer_run != batch.heading.run { @link = none }

  var freed = 0
  for done, id in ids {
    invariant @only_deletes(old self, batch)
    invariant every each in ids[..done] { @entry(each) is some(:deleted) }

    freed += @body_size(id)
    @save(id, @messages.get(id), MessageRow { entry: :deleted, changed: 0, numbered: 0 })
    if freed >= enough_bytes { return done + 1 }
  }

  ids.size
}

fn State.lacks(self, id: Id) -> Bool { not @messages.has(id) and not @staged.has(id) }

fn State.has_body(self, id: Id) -> Bool {
  @messages.get(id)?.entry is some(:kept(_)) or @staged.has(id)
}

// ## Batches

fn State.received_from(self, peer_run: Run) -> Version { @received.get(peer_run)?.until else 0 }

// Returns none unless our last exchange was between these two runs.
fn State.link_between(self, run: Run, peer_run: Run) -> Link? {
  link = try @link
  if link.run == run and link.peer_run == peer_run { link } else { none }
}

// Returns our link to the run whose batch we've just merged, which may be a new one.
fn State.link_to_sender(edit self, run: Run, batch: Batch) -> Link {
  heading = batch.heading
  if @link_between(run, heading.run) is some(link) { return link }
  if @is_borne_out_by(batch) { return Link { run, peer_run: heading.run, sent: 0 } }

  // Skipping a version tells the batches that we make from now on from any that are under way.
  _ = @take_version()
  Link { run, peer_run: heading.run, sent: 0, doubt_until: @version }
}

// Returns whether this batch has all that our rows say the peer has.
fn State.is_borne_out_by(self, batch: Batch) -> Bool {
  for row in @messages.all() {
    (ours, theirs) = (row.value(), batch.entries.get(row.key()))
    if ours.changed == 0 and theirs != ours.entry { return false }
    if ours.numbered == 0 and slot_of(theirs) != ours.entry.slot() { return false }
  }

  true
}

fn State.batch(self, run: Run, since: Version, receiver: Run?) -> Batch {
  var folders = Map<Folder, Number>(), removals = Map<Folder, Removals>()
  for row in @folders.all() {
    folder = row.key()
    folders[folder] = @next_number(folder)
    if not row.value().removals.counts.is_empty() { removals[folder] = row.value().removals }
  }

  var changed = Map<Id, Entry>()
  for row in @messages.all_by(it => it.changed).from(since) {
    changed[row.key()] = row.value().entry
  }

  merged = if receiver is some(peer_run) { @received_from(peer_run) } else { 0 }
  heading = Heading { run, since, until: @version, receiver, merged }
  Batch { heading, floor: @floor, folders, removals, entries: changed }
}

// ## Merging

// Returns all of our steps, and the other side's for the messages in its batch.
fn State.merge(edit self, batch: Batch, our_side: Side) -> List<Step> {
  proved require batch.is_well_numbered()
  claim if succeeds { @is_merge_of(old self, batch) }
  claim if succeeds { @has_merged_folders(old self, batch) and @hides_no_mail() }

  // Every folder of the peer's is settled, so that we skip the numbers that it has used.
  var by_folder = Map<Folder, List<Merging>>(), steps = List<Step>()
  for folder, _ in batch.folders { by_folder[folder] = [] }
  found = @unsettled(batch)
  for done, merging in found {
    invariant @is_merging(old self, batch)
    invariant identical(@folders, old @folders)
    invariant every folder, _ in batch.folders { by_folder.has(folder) }
    invariant every folder, mergings in by_folder {
      every each in mergings { each.is_from(old self, batch) and each.is_in(folder) }
    }

    invariant every each in found[..done] {
      match each.merged {
        :kept(message) =>
          by_folder.get(message.slot.folder) is some(mergings) and mergings.has(each)
        :deleted => @has_merged(each.id, old self, batch)
      }
    }

    match merging.merged {
      :kept(message) => by_folder.get_or_insert(message.slot.folder, []).push(merging)
      :deleted => @settle(merging, :deleted)
    }
  }

  for folder, mergings in by_folder {
    // Each folder leaves a sound state, in which only the batch has changed anything.
    invariant @is_merging(old self, batch)
    invariant @keeps_folders(old self)
    invariant every each, _ in batch.folders { _rest.has(each) or @folders.row(each) is not none }
    invariant every each: Folder {
      _rest.has(each) or max(@next_number(each), batch.floor) >= batch.next_number(each)
    }

    invariant every each in found {
      @has_merged(each.id, old self, batch)
        or (each.merged is :kept(message) and _rest.has(message.slot.folder))
    }

    @settle_folder(folder, batch, mergings, our_side, edit steps, proof_only(old self))
  }

  @settle_removals(batch)

  // This comes after the folders, or it would renumber the mail that the peer had below its floor.
  @raise_floor(batch.floor)
  heading = batch.heading
  if heading.until > @received_from(heading.run) {
    @received.put(heading.run, Received { until: heading.until })
  }

  steps
}

fn State.check(self, run: Run, batch: Batch) {
  claim if succeeds { batch.is_well_numbered() }

  heading = batch.heading
  if heading.run == run or not batch.is_possible() { fail Rejection.bad }

  // There mustn't be a gap between the changes that we have and these.
  if heading.since > @received_from(heading.run) { fail Rejection.stale }
  if heading.merged > 0 and (heading.receiver != run or heading.merged > @version) {
    fail Rejection.stale
  }
}

// Returns the messages in the batch, and those of ours whose numbers the peer hasn't seen.
fn State.unsettled(self, batch: Batch) -> List<Merging> {
  claim every merging in result { merging.is_from(self, batch) }
  claim every id: Id {
    if @is_concerned(id, batch) { includes(result, id) }
  }

  var found = List<Merging>()
  for id, theirs in batch.entries {
    invariant every each, _ in batch.entries { _rest.has(each) or includes(found, each) }

    ours = @messages.get(id)?.entry
    found.push(Merging { id, ours, theirs, merged: entries.merge(ours else theirs, theirs) })
  }

  for row in @messages.all_by(it => it.changed).from(batch.heading.merged) {
    invariant every each, _ in batch.entries { includes(found, each) }
    invariant every each: Id {
      if @has_news(each, batch) { includes(found, each) or _rest.rows_left().has(each) }
    }

    (id, ours) = (row.key(), row.value())
    if ours.numbered >= batch.heading.merged and not batch.entries.has(id) {
      found.push(Merging { id, ours: ours.entry, theirs: none, merged: ours.entry })
    }
  }

  found
}

fn State.settle_folder(
  edit self,
  folder: Folder,
  batch: Batch,
  unsorted: [Merging],
  our_side: Side,
  edit steps: List<Step>,
  before: ProofOnly<State>,
) {
  proved require batch.is_well_numbered() and @is_merging(before, batch)
  proved require every each in unsorted { each.is_from(before, batch) and each.is_in(folder) }
  claim if succeeds { @is_merging(before, batch) and @has_passed(old self) }
  claim if succeeds { @next_number(folder) >= batch.next_number(folder) }
  claim if succeeds {
    @keeps_folders(old self) and @folders.row(folder) is not none
  }

  claim if succeeds {
    every each in unsorted { @has_merged(each.id, before, batch) }
  }

  claim if succeeds {
    every id: Id {
      if (old self).has_merged(id, before, batch) { @has_merged(id, before, batch) }
    }
  }

  // Renumbered mail stays in order. The order is the same at either office, so if they call each
  // other at once, they choose the same numbers.
  mergings = unsorted.sorted_by(merging => (merging.merged.mail().slot.number, merging.id[..]))
  next = numbering.Next { here: @next_number(folder), there: batch.next_number(folder) }
  assigned = numbering.assign(mergings.map(merging => merging.proposal()), next)
  if assigned.next != next.here or not @folders.has(folder) {
    @folders.put(folder, FolderRow { next: assigned.next, removals: @removals_of(folder) })
  }

  for i, merging in mergings {
    invariant @keeps_folders(old self) and @folders.row(folder) is not none
    invariant @has_passed(old self) and @next_number(folder) == assigned.next
    invariant every id: Id {
      @entry(id) == (old self).entry(id) or @has_merged(id, before, batch)
    }

    invariant if before.is_well_numbered() { @is_well_numbered() }
    invariant if before.has_right_bodies() { @has_right_bodies() }
    invariant every id: Id {
      if @entry(id) is some(:kept(now))
          and now.slot.folder == folder
          and now.slot.number >= next.here {
        not before.is_well_numbered() or any j in 0..i {
          mergings[j].id == id and assigned.numbers[j] == now.slot.number
        }
      }
    }

    invariant every j in 0..i { @has_merged(mergings[j].id, before, batch) }

    slot = Slot { folder, number: assigned.numbers[i] }
    prove if before.is_well_numbered() { @can_only_mean(slot, merging.id) }
    @settle(merging, :kept(Mail { ..merging.merged.mail(), slot }))
    for (side, entry) in [(our_side.other(), merging.theirs), (our_side, merging.ours)] {
      if slot_of(entry) is some(was) and was.folder == folder and was.number != slot.number {
        steps.push(Step { side, id: merging.id, folder, from: was.number, to: slot.number })
      }
    }
  }
}

// Takes up the peer's removals, and undoes either office's wherever there's mail. Every message has
// to be settled first, since the batch may empty a folder as well as remove it.
fn State.settle_removals(edit self, batch: Batch) {
  claim identical(self, State { ..old self, folders: @folders })
  claim every folder: Folder {
    @folders.row(folder)?.next == (old @folders).row(folder)?.next
  }

  claim every folder: Folder {
    @folders.row(folder) is none or @has_merged_removals(folder, old self, batch)
  }

  rows = @folders.all().to_list()
  for done, (folder, row) in rows {
    invariant identical(self, State { ..old self, folders: @folders })
    invariant every each: Folder { @folders.row(each)?.next == (old @folders).row(each)?.next }
    invariant every i in 0..done { @has_merged_removals(rows[i].0, old self, batch) }
    invariant every i in done..rows.size { identical(@folders.row(rows[i].0), some(rows[i].1)) }

    var merged = row.removals.merge(batch.removals_of(folder))
    if merged.any_stands() and @has_mail_in(folder) { merged.undo() }
    if merged != row.removals { @folders.put(folder, FolderRow { ..row, removals: merged }) }
  }
}

fn Merging.proposal(self) -> numbering.Proposal {
  slot = @merged.mail().slot
  numbering.Proposal {
    number: slot.number,
    is_shown_here: slot_of(@ours) == slot,
    is_shown_there: slot_of(@theirs) == slot,
  }
}

// Saves a message's final entry, and notes how much of it is news to the peer.
fn State.settle(edit self, merging: Merging, entry: Entry) {
  claim if succeeds { @entry(merging.id) == entry }
  claim every id: Id { id == merging.id or @entry(id) == (old self).entry(id) }
  claim identical(@folders, old @folders) and @has_stamped(old self)
  claim if succeeds
      and (old self).has_right_bodies()
      and (entry is :deleted or (old self).entry(merging.id) is not some(:deleted)) {
    @has_right_bodies()
  }

  id = merging.id
  known = @messages.get(id)
  if known is none and entry is :kept(_) and not @staged.has(id) {
    panic("a new message's body is staged before it's merged")
  }

  var row = if merging.theirs == entry {
    MessageRow { entry, changed: 0, numbered: 0 }
  } else {
    @revised(known, entry)
  }

  if slot_of(merging.theirs) == entry.slot() { row.numbered = 0 }
  @save(id, known, row)
}

fn slot_of(entry: Entry?) -> Slot? { (try entry).slot() }
