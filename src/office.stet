// This office's settings, and who may connect to it.
import codec
import net
import settings
import server/auth_throttle
import server/config
import ./batches { Run }
import ./protocol { Login }
import ./rejection { Rejection }

pub type Office {
  pub readonly run: Run,
  pub readonly peer: settings.Peer?,  // An office with none only answers calls.
  mail_tokens: config.Tokens,
  peer_tokens: config.Tokens,
  peer_secret: settings.Secret,  // The same token, for the calls that this office makes.
}

pub fn Office.from_env(peer: settings.Peer?) -> Office {
  Office {
    run: codec.hex(Random.bytes(16)),
    peer,
    mail_tokens: config.tokens_from_env("MAIL_TOKENS"),
    peer_tokens: config.token_from_env("PEER_TOKEN", "peer"),
    peer_secret: settings.secret("PEER_TOKEN") else panic("it has just been read"),
  }
}

// Fails unless the token is one for this role.
pub fn Office.log_in(self, socket: net.Conn, login: Login) {
  claim if succeeds {
    any auth_throttle.verify_token_text(_, token, tokens) returned :valid(_) {
      token == login.token
        and identical(tokens, if login.role is :peer { @peer_tokens } else { @mail_tokens })
    }
  }

  tokens = match login.role {
    :mail_program => @mail_tokens
    :peer => @peer_tokens
  }

  match auth_throttle.verify_token_text(socket, login.token, tokens) {
    :valid(_) => {}
    :invalid => fail Rejection.denied
    :try_later => fail Rejection.busy
  }
}

// The first line of a call to the other office.
pub fn Office.greeting(self) -> Text { "EXCHANGE {@peer_secret.expose()}\n" }
