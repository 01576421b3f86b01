// How far a mail program has got through an office's changes.
import ./batches { Run }
import ./mail { Id, id_of }

// Each office counts, from 1, the changes that its mail programs can see. A message's stamp is its
// last change's place in that count. The peer never hears of these.
pub type Stamp = Int where it >= 0

// Changes are listed by stamp, and then by id, since all the mail from before there were stamps has
// 0. A place is just after that message, or with no id, before all that have the stamp.
pub data Place { stamp: Stamp, id: Id? = none }

// A mark rests on every change before `until`, even those that it hasn't reached. A message that
// its page passed over, because it had changed again, would be missed if a restore undid that.
pub data Mark {
  run: Run,  // the run that made the last of those changes
  until: Stamp,
  place: Place,
  began: Stamp,  // Mail that was deleted before this stamp is left out.
}

// It ends with a checksum, since a mark that's been damaged might otherwise skip some changes.
pub fn Mark.encode(self) -> Text {
  fields = "{@run}.{@until}.{@began}.{@place.stamp}.{@place.id else ""}"
  "{fields}.{id_of(fields)[..8]}"
}

pub fn parse(word: Str) -> Mark? {
  [run, until, began, stamp, id, _] = word.split('.').list() else return none
  mark = Mark {
    run: try Run.of(run),
    until: try parse_stamp(until),
    place: Place { stamp: try parse_stamp(stamp), id: Id.of(id) },
    began: try parse_stamp(began),
  }

  if mark.encode() == word { mark } else { none }
}

fn parse_stamp(word: Str) -> Stamp? { Stamp.of(try word.parse_digits(10)) }
