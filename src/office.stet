// This office's settings, and who may connect to it.
import net
import server/auth_throttle
import server/config
import ./rejection { Rejection }

pub type Office { mail_tokens: config.Tokens }

pub fn Office.from_env() -> Office {
  Office { mail_tokens: config.tokens_from_env("MAIL_TOKENS") }
}

// Fails unless the token is a mail program's.
pub fn Office.log_in(self, socket: net.Conn, token: Str) {
  match auth_throttle.verify_token_text(socket, token, @mail_tokens) {
    :valid(_) => {}
    :invalid => fail Rejection.denied
    :try_later => fail Rejection.busy
  }
}
