// What has changed at this office since a mail program last asked.
part of state

// The mark goes on from the last of the changes.
pub data Page { changes: List<(Id, Entry)>, mark: Mark }

// A restored office gives out stamps again, so a mark also names the run that gave its last. This
// copy of the data has the changes that an earlier run made before `until`, and no more of them.
data PastStamper { until: Stamp }

// This only saves anything the first time, so a restart needs no room on the disk.
pub fn State.start(edit self, run: Run) {
  @running.put(0, run)
  if @stamper is none { @stamper = run }
}

// ## Reading

pub fn State.next_stamp(self) -> Stamp { @stamp }

// Returns the mark of a mail program that has nothing yet.
pub fn State.first_mark(self) -> Mark { @mark_at(Place { stamp: 0 }, began: @stamp) }

fn State.mark_at(self, place: Place, began: Stamp) -> Mark {
  run = @stamper else panic("an office starts before it serves anyone")
  Mark { run, until: @stamp, place, began }
}

// Returns whether this copy of the data has all the changes that the mark rests on.
fn State.knows(self, mark: Mark) -> Bool {
  if mark.until > @stamp { return false }
  mark.run == @stamper or (@past_stampers.get(mark.run) is some(past) and mark.until <= past.until)
}

// Returns the first `limit` messages that have changed since the mark, in the order of their last
// changes.
pub fn State.changes(self, mark: Mark, limit: Size) -> Page {
  require limit > 0
  claim succeeds == @knows(mark)
  claim if succeeds { result.changes.size <= limit and @knows(result.mark) }
  claim if succeeds {
    every (id, entry) in result.changes { @entry(id) == entry }
  }

  if not @knows(mark) { fail Rejection.stale }

  // Deleted mail is walked by itself, so that any amount of it can be skipped at once.
  deleted_from = if mark.began > mark.place.stamp {
    Place { stamp: mark.began }
  } else {
    mark.place
  }

  var rows = @rows_after(mark.place, false, limit) + @rows_after(deleted_from, true, limit)
  rows.sort_by(((_, row)) => row.stamp)
  rows.truncate(limit)

  place = match rows.get(limit - 1) {
    some((id, last)) => Place { stamp: last.stamp, id }
    none => Place { stamp: @stamp }
  }

  Page { changes: rows.map(((id, row)) => (id, row.entry)), mark: @mark_at(place, mark.began) }
}

fn State.rows_after(self, place: Place, is_deleted: Bool, limit: Size) -> List<(Id, MessageRow)> {
  claim every (id, row) in result { @messages.row(id) == row }

  key = (is_deleted, place.stamp)
  tied = @messages.all_with_key(it => it.stamp, key).after(place.id).limit(limit).to_list()
  later = @messages.all_by(it => it.stamp).under(is_deleted).after(key)
  tied + later.limit(limit - tied.size).to_list()
}

// ## Stamping

// Returns the stamp for a message that's about to have this entry.
fn State.stamp_for(edit self, known: MessageRow?, entry: Entry) -> Stamp {
  if entries.look_alike(known?.entry else :deleted, entry) { return known?.stamp else 0 }

  if @running.get(0) is some(run) and @stamper is some(last) and run != last {
    @past_stampers.put(last, PastStamper { until: @stamp })
    @stamper = run
  }

  taken = @stamp
  @stamp += 1
  taken
}
