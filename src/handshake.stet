// The start of an exchange, where each office shows the other that it holds the token. The caller
// goes first, so that merely connecting to an office gets nothing to test guesses against.
import codec
import server/listener { Connection }
import ./batches { Run }
import ./office { Office }
import ./peer_token { Hello, Meeting, PeerToken }
import ./protocol
import ./rejection { Rejection }
import ./wire { Line }

fn new_hello(run: Run) -> Hello { Hello { run, nonce: codec.hex(Random.bytes(16)) } }

// ## Calling

pub type Unproved = refused(Text) | out_of_turn | wrong_proof | cut_off(listener.EndReason)

pub Unproved is Shown {
  fn text(self) -> LogLine {
    why: LogLine = match self {
      :refused(reason) => "it refused us with ERR {reason}"
      :out_of_turn => "it said something else"
      :wrong_proof => "its proof is wrong"
      :cut_off(reason) => "the connection ended ({reason})"
    }

    "the answerer didn't show that it holds the token: {why}"
  }
}

pub fn greet_answerer(edit connection: Connection, office: Office) {
  // It only succeeds if the answerer's proof is for a nonce that was made for this connection.
  claim if succeeds {
    any new_hello(run) returned ours {
      run == office.run
        and any PeerToken.accepts(_, side, meeting, _) returned true {
          side is :answerer and meeting.caller == ours
        }
    }
  }

  caller = new_hello(office.run)
  :challenge(answerer) = ask(edit connection, :exchange(caller)) else fail Unproved.out_of_turn
  meeting = Meeting { caller, answerer }
  our_proof = office.peer_token.proof_for(:caller, meeting)
  :mac(given) = ask(edit connection, :mac(our_proof)) else fail Unproved.out_of_turn
  if not office.peer_token.accepts(:answerer, meeting, given) { fail Unproved.wrong_proof }
}

fn ask(edit connection: Connection, line: Line) -> Line {
  reply = {
    connection.send(line.encode())
    connection.read_line(protocol.max_line_size)
  } catch reason {
    fail Unproved.cut_off(reason)
  }

  parsed = wire.parse(reply) else fail Unproved.out_of_turn
  if parsed is :error(reason) { fail Unproved.refused(reason) }
  parsed
}

// ## Answering

pub fn admit_caller(edit connection: Connection, office: Office, caller: Hello) {
  // It only succeeds if the caller's proof is for a nonce that was made for this connection.
  claim if succeeds {
    any new_hello(run) returned ours {
      run == office.run
        and any PeerToken.accepts(_, side, meeting, _) returned true {
          side is :caller and meeting.answerer == ours
        }
    }
  }

  meeting = Meeting { caller, answerer: new_hello(office.run) }
  connection.send(Line.challenge(meeting.answerer).encode())

  // Until it's proved, the caller has no more right to its place than one that hasn't spoken.
  usual = replace(edit connection.evict_when_full, :any_idle)
  line = connection.read_line(protocol.max_line_size) catch :too_long { fail Rejection.denied }
  connection.evict_when_full = usual

  some(:mac(given)) = wire.parse(line) else fail Rejection.denied
  token = office.peer_token
  is_valid = token.accepts(:caller, meeting, given)
  if not token.allows_try(connection.socket, is_valid) { fail Rejection.busy }
  if not is_valid { fail Rejection.denied }
  connection.send(Line.mac(token.proof_for(:answerer, meeting)).encode())
}
