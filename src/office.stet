// This office's settings, and who may connect to it.
import codec
import net
import settings
import server/auth_throttle
import server/config
import ./batches { Run }
import ./peer_token { PeerToken }
import ./rejection { Rejection }

pub type Office {
  pub readonly run: Run,
  pub readonly peer: settings.Peer?,  // An office with none only answers calls.
  pub readonly peer_token: PeerToken,
  mail_tokens: config.Tokens,
}

pub fn Office.from_env(peer: settings.Peer?) -> Office {
  mail_tokens = config.tokens_from_env("MAIL_TOKENS")

  // This refuses a bad one, and warns of a short one.
  _ = config.token_from_env("PEER_TOKEN", "peer")
  Office {
    run: codec.hex(Random.bytes(16)),
    peer,
    peer_token: PeerToken(settings.secret("PEER_TOKEN") else panic("it has just been read")),
    mail_tokens,
  }
}

// Fails unless the token is a mail program's.
pub fn Office.log_in(self, socket: net.Conn, token: Str) {
  claim if succeeds {
    any auth_throttle.verify_token_text(_, checked, tokens) returned :valid(_) {
      checked == token and identical(tokens, @mail_tokens)
    }
  }

  match auth_throttle.verify_token_text(socket, token, @mail_tokens) {
    :valid(_) => {}
    :invalid => fail Rejection.denied
    :try_later => fail Rejection.busy
  }
}
