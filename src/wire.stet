// The lines of an exchange, which are the same in both directions. README.md shows them.
import codec
import ./batches { Heading, Run, Side, Step }
import ./entries { Entry, Mail }
import ./mail { Count, Floor, Folder, Id, MessageSize, Number }
import ./peer_token { Hello, Nonce }
import ./protocol { parse_number, parse_size, parse_slot }
import ./rejection

pub type Line =
  | exchange(Hello)
  | challenge(Hello)
  | mac(List<u8>)  // The proof that an office holds the token.
  | error(Text)    // We send a Rejection's name, but the other end may send any word.
  | heading(Heading)
  | floor(Floor)
  | folder(name: Folder, next: Number)
  | removal(folder: Folder, run: Run, count: Count)
  | entry(Id, Entry)
  | want(Id)
  | body(MessageSize)  // Its bytes follow.
  | gone               // The message was deleted after the batch was made.
  | renumber(Step)
  | more  // The sender of this is still receiving. It may come before any other line.
  | end

pub fn Line.encode(self) -> Text {
  match self {
    :exchange(hello) => "EXCHANGE {hello.run} {hello.nonce}\n"
    :challenge(hello) => "CHALLENGE {hello.run} {hello.nonce}\n"
    :mac(bytes) => "PROOF {codec.hex(bytes)}\n"
    :error(reason) => rejection.error_line(reason)
    :heading(Heading { run, since, until, receiver, merged }) => match receiver {
      some(other_run) => "BATCH {run} {since} {until} {other_run} {merged}\n"
      none => "BATCH {run} {since} {until}\n"
    }
    :floor(floor) => "FLOOR {floor}\n"
    :folder(name, next) => "FOLDER {name} {next}\n"
    :removal(folder, run, count) => "REMOVAL {folder} {run} {count}\n"
    :entry(id, :kept(Mail { slot, moves, toggles })) => {
      flags: Text = "{toggles[0]} {toggles[1]} {toggles[2]} {toggles[3]}"
      "MESSAGE {id} {slot.folder} {slot.number} {moves} {flags}\n"
    }
    :entry(id, :deleted) => "DELETED {id}\n"
    :want(id) => "WANT {id}\n"
    :body(size) => "BODY {size}\n"
    :gone => "GONE\n"
    :renumber(step) => "RENUMBER {step.side.name} {step.id} {step.folder} {step.from} {step.to}\n"
    :more => "MORE\n"
    :end => "END\n"
  }
}

pub fn parse(line: [u8]) -> Line? {
  match (try line.utf8()).words().list() {
    ["EXCHANGE", run, nonce] => :exchange(try parse_hello(run, nonce))
    ["CHALLENGE", run, nonce] => :challenge(try parse_hello(run, nonce))
    ["PROOF", hex] => :mac(try codec.from_hex(hex))
    ["ERR", reason] => :error(reason)
    ["BATCH", run, since, until] => :heading(try parse_heading(run, since, until))
    ["BATCH", run, since, until, receiver, merged] => :heading(Heading {
      ..try parse_heading(run, since, until),
      receiver: try Run.of(receiver),
      merged: try parse_count(merged),
    })
    ["FLOOR", floor] => :floor(try Floor.of(try floor.parse_digits(10)))
    ["FOLDER", name, next] => :folder(try Folder.of(name), try parse_number(next))
    ["REMOVAL", folder, run, count] =>
      :removal(try Folder.of(folder), try Run.of(run), try parse_count(count))
    ["MESSAGE", id, folder, number, moves, seen, answered, flagged, draft] => {
      message = Mail {
        slot: try parse_slot(folder, number),
        moves: try parse_count(moves),
        toggles: [
          try parse_count(seen),
          try parse_count(answered),
          try parse_count(flagged),
          try parse_count(draft),
        ],
      }

      :entry(try Id.of(id), :kept(message))
    }
    ["DELETED", id] => :entry(try Id.of(id), :deleted)
    ["WANT", id] => :want(try Id.of(id))
    ["BODY", size] => :body(try parse_size(size))
    ["GONE"] => :gone
    ["RENUMBER", side, id, folder, from, to] => :renumber(Step {
      side: try Side.from_name(side),
      id: try Id.of(id),
      folder: try Folder.of(folder),
      from: try parse_number(from),
      to: try parse_number(to),
    })
    ["MORE"] => :more
    ["END"] => :end
    else => none
  }
}

fn parse_hello(run: Str, nonce: Str) -> Hello? {
  Hello { run: try Run.of(run), nonce: try Nonce.of(nonce) }
}

fn parse_count(word: Str) -> Count? { Count.of(try word.parse_digits(10)) }

fn parse_heading(run: Str, since: Str, until: Str) -> Heading? {
  Heading { run: try Run.of(run), since: try parse_count(since), until: try parse_count(until) }
}
