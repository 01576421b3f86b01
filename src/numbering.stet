// Decides which numbers in one folder can stand when two offices merge, and gives out fresh ones.
import ./mail { Number }
import ./rejection { Rejection }

// A message, with the number that one office or both now show it under.
pub data Proposal { number: Number, is_shown_here: Bool, is_shown_there: Bool }

// The folder's next number at each office. An office may have used any number below its own.
pub data Next { here: Number, there: Number }

pub data Numbering { numbers: List<Number>, next: Number }

pub fn Proposal.is_possible(self, next: Next) -> Bool {
  (@is_shown_here or @is_shown_there)
    and (not @is_shown_here or @number < next.here)
    and (not @is_shown_there or @number < next.there)
}

// Returns a number for each proposal, and the folder's next number for both offices.
pub fn assign(proposals: [Proposal], next: Next) -> Numbering {
  require proposals.all(proposal => proposal.is_possible(next))

  // It's refused only when the folder is about to run out of numbers.
  claim if max(next.here, next.there) + proposals.size <= mail.max_number { succeeds }

  // Every message gets a number, and no number that's been given can be given again.
  claim if succeeds {
    result.numbers.size == proposals.size
      and result.next >= max(next.here, next.there)
      and every number in result.numbers { number < result.next }
  }

  // At each office, a message keeps the number that it has there or takes one that's new there.
  claim if succeeds {
    every i, proposal in proposals {
      number = result.numbers[i]
      (number >= next.here or (proposal.is_shown_here and number == proposal.number))
        and (number >= next.there or (proposal.is_shown_there and number == proposal.number))
    }
  }

  // Two messages that have one number at different offices both get numbers that are new to both.
  claim if succeeds {
    every i, a in proposals {
      every j, b in proposals {
        if a.number == b.number and not a.is_shown_there and not b.is_shown_here {
          min(result.numbers[i], result.numbers[j]) >= max(next.here, next.there)
        }
      }
    }
  }

  // Two messages share a number only if one office already showed them both under it.
  claim if succeeds {
    every i, a in proposals {
      every j, b in proposals {
        if i < j and result.numbers[i] == result.numbers[j] {
          a.number == b.number
            and ((a.is_shown_here and b.is_shown_here) or (a.is_shown_there and b.is_shown_there))
        }
      }
    }
  }

  // A message keeps a number that both offices agree on, or that the other office hasn't reached.
  claim if succeeds {
    every i, proposal in proposals {
      is_agreed = proposal.is_shown_here and proposal.is_shown_there
      if is_agreed or proposal.number >= min(next.here, next.there) {
        result.numbers[i] == proposal.number
      }
    }
  }

  // Renumbered messages keep their order.
  claim if succeeds {
    every i, a in proposals {
      every j, b in proposals {
        if i < j and result.numbers[i] != a.number and result.numbers[j] != b.number {
          result.numbers[i] < result.numbers[j]
        }
      }
    }
  }

  var numbers = List<Number>(), fresh: Number = max(next.here, next.there)
  for proposal in proposals {
    if can_stand(proposal, next) {
      numbers.push(proposal.number)
    } else {
      numbers.push(fresh)
      fresh = Number.of(fresh + 1) else fail Rejection.full
    }
  }

  Numbering { numbers, next: fresh }
}

// A number that an office has passed won't do even if nothing has it now. A mail program there may
// remember it for mail that has left, and it only looks for new mail above the numbers it has seen.
fn can_stand(proposal: Proposal, next: Next) -> Bool {
  (proposal.is_shown_here or proposal.number >= next.here)
    and (proposal.is_shown_there or proposal.number >= next.there)
}
