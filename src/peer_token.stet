// How an office shows that it holds the peer's token, without sending it.
import net
import settings
import sha256
import server/auth_throttle
import ./batches { Run, Side }

// An office makes up a new nonce for each connection, so that no recorded proof fits it.
pub type Nonce = Text where 1 <= it.size <= 64
pub data Hello { run: Run, nonce: Nonce }

// What the two ends of one connection have said of themselves.
pub data Meeting { caller: Hello, answerer: Hello }

pub type PeerToken { secret: settings.Secret }

pub fn PeerToken.new(take secret: settings.Secret) -> PeerToken { PeerToken { secret } }

pub fn PeerToken.proof_for(self, side: Side, meeting: Meeting) -> List<u8> {
  copy @mac(side, meeting).to_send()[..]
}

// Returns whether the other office made this proof, as that side of this meeting.
pub fn PeerToken.accepts(self, side: Side, meeting: Meeting, given: [u8]) -> Bool {
  // Otherwise a stranger could have an office vouch for it, by passing that office its own call.
  claim if result { meeting.caller.run != meeting.answerer.run }

  meeting.caller.run != meeting.answerer.run and @mac(side, meeting).matches(given)
}

// Counts a wrong proof against the caller's address, and returns false once that's out of tries.
// As at a login, there's no limit for a token that's too long to guess.
pub fn PeerToken.allows_try(self, socket: net.Conn, is_valid: Bool) -> Bool {
  source = auth_throttle.from_conn(socket).unless_long_token_text(@secret.expose())
  auth_throttle.attempt(source, () => if is_valid { some(true) } else { none }) is not :try_later
}

// Runs and nonces are single words, so no two meetings have the same text.
fn PeerToken.mac(self, side: Side, meeting: Meeting) -> sha256.Mac {
  Meeting { caller, answerer } = meeting
  text = "mailbox {side.name} {caller.run} {caller.nonce} {answerer.run} {answerer.nonce}"
  sha256.hmac(@secret.expose(), text)
}
