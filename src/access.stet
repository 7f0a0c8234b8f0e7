// Who a client is, and what it may ask for.
import net
import server/auth_throttle
import server/config
import ./protocol { Request }
import ./rejection { Rejection }

// The owner's token is the one named "owner". Every other token is for workers.
pub type Role = owner | worker

// A connection's first line has to be "AUTH token".
pub fn sign_in(socket: net.Conn, line: [u8], tokens: config.Tokens) -> Role {
  text = line.utf8() else fail Rejection.auth
  ["AUTH", token] = text.words().list()[..] else fail Rejection.auth
  match auth_throttle.verify_token_text(socket, token, tokens) {
    :valid(name) => if name == "owner" { :owner } else { :worker }
    :invalid => fail Rejection.auth
    :try_later => fail Rejection.busy
  }
}

pub fn Role.allows(self, request: Request) -> Bool { self is :owner or is_for_workers(request) }

fn is_for_workers(request: Request) -> Bool {
  match request {
    :query(_) | :command(:submit(_, _, _) | :cancel(_) | :set_budget(_) | :quote(_)) => false
    :command(:pause(_) | :resume(_) | :set_cap(_, _)) => false
    :command(:work(_, _) | :report(_, _) | :report_failure(_, _) | :extend(_, _)) => true
  }
}
