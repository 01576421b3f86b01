// Whether a folder has been removed, in a form that two offices can merge.
import ./batches { Run }
import ./mail { Count }
import ./rejection { Rejection }

// For each run that has removed the folder, this counts how often its removal has been made or
// undone, so odd means that it stands. Only that run makes it, but mail at either office undoes it.
//
// One count for the whole folder wouldn't do. If both offices removed it, mail that undid the first
// removal would seem to undo the second too, even if that came after the mail had left.
pub data Removals { counts: Map<Run, Count> = Map() }

pub fn Removals.count(self, run: Run) -> Count { @counts.get(run) else 0 }

pub fn Removals.any_stands(self) -> Bool { @counts.any((_, count) => count % 2 == 1) }

pub fn Removals.add(edit self, run: Run) {
  require not @any_stands()

  @counts[run] = Count.of(@count(run) + 1) else fail Rejection.full
}

pub fn Removals.undo(edit self) {
  for run, count in copy @counts {
    if count % 2 == 1 { @counts[run] = count + 1 }
  }
}

// Combines what two offices know of a folder's removals.
pub fn Removals.merge(self, theirs: Removals) -> Removals {
  var merged = copy self
  for run, count in theirs.counts {
    if count > merged.count(run) { merged.counts[run] = count }
  }

  merged
}
