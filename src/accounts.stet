// Lab managers' accounts: signing up, logging in and leaving.
import error
import settings
import sha256
import server/account
import server/config
import server/http { Anyone, NoLimit, Request, Response, SignedIn }
import server/members
import server/rate
import server/verbs { Verbs }
import ./state { database }

// This long after logging in, a manager has to send their password to make a key or to leave.
pub const password_grace = 10m

pub fn add_routes(edit router: http.Router<Text>) {
  router.write("POST /logout", log_out)

  // These hash a password, so they get a longer time limit.
  router.with(members.slow, group => {
    group.write("POST /join", join)
    group.write("POST /login", log_in)
    group.write("DELETE /me", leave)
  })
}

// Whoever joins can have mail sent to any address, so joining takes a code from the operator.
pub type JoinCode { hash: [u8; 32] }

pub fn JoinCode.from_settings() -> JoinCode { JoinCode { hash: config.secret_hash("JOIN_CODE") } }

type Joins {}
Joins is http.Limit { rate = rate.Rate { name: "joins", n: 100, per: 1h } }

fn join(_: Anyone<Joins>, request: Request) -> Response {
  sent = sha256.sha256(account.text_in(request, "code"))
  if not sha256.constant_time_eq(sent, settings.Given<JoinCode>.get().hash) {
    fail error.forbidden("that isn't the code for joining", code: "bad_code")
  }

  members.sign_up_by_name(request, database)
}

// server/members limits this itself.
fn log_in(_: Anyone<NoLimit>, request: Request) -> Response {
  members.log_in_by_name(request, database)
}

fn log_out(caller: SignedIn<Text>, request: Request) -> Response {
  members.log_out(request, caller, database)
}

fn leave(caller: SignedIn<Text>, request: Request) -> Response {
  password = account.password_if_sent(request)
  members.delete_account(request, caller, password, database, password_grace)
}
