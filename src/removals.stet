// Whether a folder has been removed, in a form that two offices can merge.
import ./batches { Run }
import ./mail { Count }
import ./rejection { Rejection }

// For each run that has removed the folder, this counts how often its removal has been made or
// undone, so odd means that it stands. Only that run makes it, but mail at either office undoes it.
//
// One count for the whole folder wouldn't do. If both offices removed it, mail that undid the first
// removal would seem to undo the second too, even if that came after the mail had left.
pub data Removals { counts: Map<Run, Count> = Map() }

pub fn Removals.count(self, run: Run) -> Count { @counts.get(run) else 0 }

pub fn Removals.any_stands(self) -> Bool {
  claim result == any run: Run { @count(run) % 2 == 1 }

  @counts.any((_, count) => count % 2 == 1)
}

pub fn Removals.add(edit self, run: Run) {
  proved require not @any_stands()
  claim succeeds == ((old self).count(run) < mail.max_number)
  claim if succeeds { @any_stands() }
  claim @has_passed(old self)

  @counts[run] = Count.of(@count(run) + 1) else fail Rejection.full
}

pub fn Removals.undo(edit self) {
  claim not @any_stands() and @has_passed(old self)

  counts = copy @counts
  for run, count in counts {
    invariant every each: Run {
      if _rest.has(each) { @count(each) == (old self).count(each) } else { @count(each) % 2 == 0 }
    }

    if count % 2 == 1 { @counts[run] = count + 1 }
  }
}

// Combines what two offices know of a folder's removals.
pub fn Removals.merge(self, theirs: Removals) -> Removals {
  claim every run: Run { result.count(run) == max(@count(run), theirs.count(run)) }

  var merged = copy self
  for run, count in theirs.counts {
    if count > merged.count(run) { merged.counts[run] = count }
  }

  merged
}

// Whether these have every removal and every undoing that the earlier ones have.
pub spec fn Removals.has_passed(self, earlier: Removals) -> Bool {
  every run: Run { @count(run) >= earlier.count(run) }
}
