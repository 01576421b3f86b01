// What an office knows about one message: where it is and how it's flagged, or that it's deleted.
import ./mail { Count, Slot }
import ./rejection { Rejection }

// `Mail.toggles` is saved and sent in this order, so don't reorder the cases.
pub type Flag = seen | answered | flagged | draft

// The counts only rise, so that a higher one is always the later news.
pub data Mail {
  slot: Slot,
  moves: Count = 0,              // how many times it has changed folders
  toggles: [Count; 4] = [0; 4],  // how many times each flag has changed, so odd means set
}

// A deleted message keeps an entry, so that it can't come back.
pub type Entry = kept(Mail) | deleted

pub fn Entry.slot(self) -> Slot? {
  match self {
    :kept(message) => message.slot
    :deleted => none
  }
}

// This is for an entry that was found by its slot, and so isn't deleted.
pub fn Entry.mail(self) -> Mail {
  :kept(message) = self else panic("a deleted message has no slot")
  message
}

pub fn Mail.has(self, flag: Flag) -> Bool { @toggles[Int(flag)] % 2 == 1 }

pub fn Mail.set(edit self, flag: Flag, is_on: Bool) {
  claim if succeeds { @has(flag) == is_on }
  claim every other: Flag {
    if other != flag { @has(other) == old @has(other) }
  }

  if @has(flag) != is_on { @toggles[Int(flag)] = one_more(@toggles[Int(flag)]) }
}

pub fn Mail.move_to(edit self, slot: Slot) {
  @moves = one_more(@moves)
  @slot = slot
}

fn one_more(count: Count) -> Count { Count.of(count + 1) else fail Rejection.full }

// Returns whether a mail program would see no difference between the two. It can't see the counts.
pub fn look_alike(a: Entry, b: Entry) -> Bool {
  match (a, b) {
    (:kept(x), :kept(y)) => x.slot == y.slot and Flag.all.all(flag => x.has(flag) == y.has(flag))
    else => a == b
  }
}

// ## Merging

// Combines what two offices know about one message. The number in the result is only a proposal,
// since the other office may have used it (numbering.stet).
pub fn merge(ours: Entry, theirs: Entry) -> Entry {
  // A message is lost only if an office deleted it, and then it always is.
  claim (result is :deleted) == (ours is :deleted or theirs is :deleted)

  // It ends up where one of the offices put it, which is the one that moved it more.
  claim if ours is :kept(a) and theirs is :kept(b) and result is :kept(merged) {
    (merged.slot == a.slot and a.moves >= b.moves) or (merged.slot == b.slot and b.moves >= a.moves)
  }

  // Each flag is as the office that changed it more left it, whatever happened to the others.
  claim if ours is :kept(a) and theirs is :kept(b) and result is :kept(merged) {
    every flag: Flag {
      merged.has(flag)
        == if a.toggles[Int(flag)] >= b.toggles[Int(flag)] { a.has(flag) } else { b.has(flag) }
    }
  }

  :kept(a) = ours else return :deleted
  :kept(b) = theirs else return :deleted
  latest = if was_placed_later(a, b) { a } else { b }
  (x, y) = (a.toggles, b.toggles)
  toggles: [Count; 4] = [max(x[0], y[0]), max(x[1], y[1]), max(x[2], y[2]), max(x[3], y[3])]
  :kept(Mail { ..latest, toggles })
}

// Within one folder the higher number is the later, since renumbering only raises it.
fn was_placed_later(a: Mail, b: Mail) -> Bool {
  if a.moves != b.moves { return a.moves > b.moves }
  if a.slot.folder != b.slot.folder { return a.slot.folder > b.slot.folder }
  a.slot.number > b.slot.number
}

pub proof fn either_office_may_merge(a: Entry, b: Entry) { claim merge(a, b) == merge(b, a) }

pub proof fn old_news_changes_nothing(a: Entry, b: Entry) {
  claim merge(a, a) == a
  claim merge(merge(a, b), b) == merge(a, b)
}

pub proof fn news_may_come_in_any_order(a: Entry, b: Entry, c: Entry) {
  claim merge(merge(a, b), c) == merge(merge(a, c), b)
}
