// A slow model of removed folders, for the random histories. It remembers every event, and which
// others its office had heard of by then.
import ./mail { Folder }
import ./offices { TestOffice }

// Events, by their places in a Story.
pub type Heard = Set<Size>

pub type Kind = mail_put | removal

data Event { kind: Kind, folder: Folder, after: Heard }

pub type Story { events: List<Event> = [] }

pub fn Story.new() -> Story { Story {} }

pub fn Story.add(edit self, edit heard: Heard, kind: Kind, folder: Folder) {
  @events.push(Event { kind, folder, after: heard })
  heard.add(@events.size - 1)
}

fn Story.find(self, heard: Heard, kind: Kind, folder: Folder) -> List<Size> {
  heard.keys().filter(i => @events[i].kind == kind and @events[i].folder == folder)
}

// What one office shows, and the events that it has heard of.
pub data Sight { folders: List<Folder>, heard: Heard }

pub fn sight(office: TestOffice, heard: Heard) -> Sight {
  Sight { folders: office.state.list_folders().map(((name, _, _)) => name), heard }
}

pub fn Story.check(self, folder: Folder, has_mail: Bool, before: Sight, now: Sight) {
  (puts, removals) = (@find(now.heard, :mail_put, folder), @find(now.heard, :removal, folder))
  if now.folders.has(folder) {
    // Each removal has been undone by mail that it knew nothing of.
    expect not puts.is_empty()
    expect removals.all(removal => puts.any(put => not @events[removal].after.has(put)))
    return
  }

  expect not has_mail
  expect not puts.any(put => removals.all(removal => @events[put].after.has(removal)))
  if before.folders.has(folder) {
    expect removals.any(removal => not before.heard.has(removal))
  }
}
