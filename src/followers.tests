// A slow model of CHANGES, for the random histories. It goes only by what LIST shows.
import ./entries { Flag, Mail }
import ./mail { Id, Slot }
import ./marks { Mark }
import ./offices { TestOffice }
import ./rejection { Rejection }

data Shown { slot: Slot, flags: List<Flag> }

fn shown(message: Mail) -> Shown {
  Shown { slot: message.slot, flags: Flag.all.filter(flag => message.has(flag)) }
}

// What one office has shown. It's backed up and restored with that office's data.
pub type Diary {
  mailbox: Map<Id, Shown> = Map(),
  last_change: Map<Id, Int> = Map(),
  events: List<Int> = [],  // those that changed anything
}

pub fn Diary.new() -> Diary { Diary {} }

// `event` has to be higher than any before it, even one that a restore lost.
pub fn Diary.look(edit self, office: TestOffice, event: Int) {
  var mailbox = Map<Id, Shown>()
  for (folder, _, count) in office.state.list_folders() {
    for (id, message) in office.state.list(folder, 1, count) { mailbox[id] = shown(message) }
  }

  for id in mailbox.keys() + @mailbox.keys() {
    if mailbox.get(id) != @mailbox.get(id) { @last_change[id] = event }
  }

  if mailbox != @mailbox { @events.push(event) }
  @mailbox = mailbox
}

// A mail program that keeps a copy of one office's mail.
pub type Follower {
  mark: Mark? = none,
  mailbox: Map<Id, Shown> = Map(),
  heard: Map<Id, Int> = Map(),  // each message's last change that it needn't be told of
  events: List<Int> = [],       // those that the office had been through at the last reply
}

pub fn Follower.new() -> Follower { Follower {} }

// Asks for one page and checks it, and returns whether that has caught it up.
pub fn Follower.ask(edit self, office: TestOffice, diary: Diary, limit: Size) -> Bool {
  if @mark is none {
    for id, event in diary.last_change {
      if not diary.mailbox.has(id) { @heard[id] = event }
    }
  }

  mark = @mark else office.state.first_mark()
  if diary.events.first_items(@events.size) != @events {
    expect office.state.changes(mark, limit) fails Rejection.stale
    self = Follower {}
    return false
  }

  // The page has the oldest changes that it hasn't heard of, and each message as it is now.
  page = office.state.changes(mark, limit)
  unheard = diary.last_change.entry_list().filter(each => @heard.get(each.key) != each.value)
  expect page.changes.map(((id, _)) => diary.last_change[id])
    == unheard.map(each => each.value).sorted().first_items(limit)
  for (id, entry) in page.changes {
    expect @heard.get(id) != diary.last_change[id]
    @heard[id] = diary.last_change[id]
    match entry {
      :kept(message) => @mailbox[id] = shown(message)
      :deleted => _ = @mailbox.swap_remove(id)
    }

    expect @mailbox.get(id) == diary.mailbox.get(id)
  }

  @mark = marks.parse(page.mark.encode()) else panic("a mark reads back")
  @events = diary.events
  if page.changes.size == limit { return false }

  expect @mailbox == diary.mailbox
  true
}
