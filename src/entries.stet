// What an office knows about one message: where it is and how it's flagged, or that it's deleted.
import ./mail { Count, Slot }
import ./rejection { Rejection }

// `Mail.toggles` is saved and sent in this order, so don't reorder the cases.
pub type Flag = seen | answered | flagged | draft

// The counts only rise, so that a higher one is always the later news.
pub data Mail {
  slot: Slot,
  moves: Count = 0,              // how many times it has changed folders
  toggles: [Count; 4] = [0; 4],  // how many times each flag has changed, so odd means set
}

// A deleted message keeps an entry, so that it can't come back.
pub type Entry = kept(Mail) | deleted

pub fn Entry.slot(self) -> Slot? {
  match self {
    :kept(message) => message.slot
    :deleted => none
  }
}

pub fn Mail.has(self, flag: Flag) -> Bool { @toggles[Int(flag)] % 2 == 1 }

pub fn Mail.set(edit self, flag: Flag, is_on: Bool) {
  claim if succeeds { @has(flag) == is_on }
  claim every other: Flag {
    if other != flag { @has(other) == old @has(other) }
  }

  if @has(flag) != is_on { @toggles[Int(flag)] = one_more(@toggles[Int(flag)]) }
}

pub fn Mail.move_to(edit self, slot: Slot) {
  @moves = one_more(@moves)
  @slot = slot
}

fn one_more(count: Count) -> Count { Count.of(count + 1) else fail Rejection.full }
