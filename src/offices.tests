// Two offices' states, with no network between them, for the tests of exchanges.
import ./batches { Answer, Batch, Run, Step }
import ./entries { Flag }
import ./mail { Body, Folder, Number, Slot, Target }
import ./state { State }

pub data TestOffice { run: Run, state: State = State.new() }

// Starts a new run of the office's server.
pub fn TestOffice.start(edit self, run: Run) {
  @run = run
  @state.start(run)
}

pub fn slot(folder: Folder, number: Number) -> Slot { Slot { folder, number } }

pub fn at(folder: Folder, number: Number) -> Target { :slot(slot(folder, number)) }

pub fn TestOffice.deliver(edit self, folder: Folder, body: Str) {
  _ = @state.deliver(folder, Body(copy body.bytes))
}

pub fn TestOffice.offer(self) -> Batch { @state.offer(@run) }

pub fn TestOffice.answer(edit self, from: TestOffice, offer: Batch) -> Answer {
  batch = @with_bodies(from, offer)
  @state.answer(@run, batch)
}

pub fn TestOffice.accept(edit self, from: TestOffice, answer: Answer) -> List<Step> {
  batch = @with_bodies(from, answer.batch)
  @state.accept(@run, Answer { batch, steps: answer.steps })
}

// Does what comes before the merge, which is all that happens if the exchange is then cut off.
pub fn TestOffice.with_bodies(edit self, from: TestOffice, take batch: Batch) -> Batch {
  _ = @state.discard(batch, @state.unwanted(batch), Int.max_value())
  for id in @state.wanted(batch) {
    match from.state.body(id) {
      some(bytes) => @state.stage(Body(bytes))
      none => batch.entries[id] = :deleted
    }
  }

  batch
}

// What passed between the offices, and the steps that SYNC would report.
pub data Exchanged { offer: Batch, answer: Answer, steps: List<Step> }

pub fn exchange(edit caller: TestOffice, edit answerer: TestOffice) -> Exchanged {
  var offer = caller.offer()
  answer = answerer.answer(caller, offer) catch :stale {
    offer = caller.state.offer_all(caller.run)
    answerer.answer(caller, offer)
  }

  steps = caller.accept(answerer, answer)
  Exchanged { offer, answer, steps }
}

// The test runs once with each office as the caller.
pub fn exchange_either_way(edit one: TestOffice, edit other: TestOffice) {
  _ = if each(true, false) {
    exchange(edit one, edit other)
  } else {
    exchange(edit other, edit one)
  }
}

// Returns a line such as "inbox 1 owls seen" for each message, as a mail program would find it.
pub fn TestOffice.view(self) -> List<Text> {
  var lines = List<Text>()
  for (folder, _, count) in @state.list_folders() {
    for (_, message) in @state.list(folder, 1, count) {
      body = @state.fetch(:slot(message.slot)).utf8_lossy()
      var line: Text = "{folder} {message.slot.number} {body}"
      for flag in Flag.all {
        if message.has(flag) { line.add(" {flag.name}") }
      }

      lines.push(line)
    }
  }

  lines
}
