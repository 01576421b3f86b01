// This office's settings, and who may connect to it.
import codec
import net
import server/auth_throttle
import server/config
import ./batches { Run }
import ./protocol { Login }
import ./rejection { Rejection }

pub type Office { pub readonly run: Run, mail_tokens: config.Tokens, peer_tokens: config.Tokens }

pub fn Office.from_env() -> Office {
  Office {
    run: codec.hex(Random.bytes(16)),
    mail_tokens: config.tokens_from_env("MAIL_TOKENS"),
    peer_tokens: config.token_from_env("PEER_TOKEN", "peer"),
  }
}

// Fails unless the token is one for this role.
pub fn Office.log_in(self, socket: net.Conn, login: Login) {
  tokens = match login.role {
    :mail_program => @mail_tokens
    :peer => @peer_tokens
  }

  match auth_throttle.verify_token_text(socket, login.token, tokens) {
    :valid(_) => {}
    :invalid => fail Rejection.denied
    :try_later => fail Rejection.busy
  }
}
