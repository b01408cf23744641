// Signing up, and getting or giving up a token. Accounts can't be deleted, since matches name them.
import error
import settings
import sha256
import server/account
import server/http { Anyone, NoLimit, Request, Response, SignedIn }
import server/members
import server/verbs { Verbs }
import ./state { database }

pub fn add_routes(edit router: http.Router<Text>) {
  router.write("POST /logout", log_out)

  // These hash a password, so they get a longer time limit.
  router.with(members.slow, group => {
    group.write("POST /join", join)
    group.write("POST /login", log_in)
  })
}

// What someone has to know to join. If it's none, anyone may.
pub data JoinCode { secret: settings.Secret? }

fn JoinCode.check(self, request: Request) {
  claim if succeeds and @secret is not none { is_right_code returned true }

  secret = @secret else return

  // A code that can't be read is as wrong as one that's missing.
  sent = account.text_if_sent(request, "code") catch _ { none }
  if not is_right_code(sent, secret.expose()) {
    fail error.forbidden("joining needs the club's code", "bad_code")
  }
}

fn is_right_code(sent: Text?, required: Str) -> Bool {
  claim result == (sent is some(text) and text == required)

  sent is some(code) and sha256.constant_time_eq(code, required)
}

// server/members limits these two itself. It never sees a wrong code, so those aren't limited.
fn join(_: Anyone<NoLimit>, request: Request) -> Response {
  // The code comes first, so a stranger gets no account, and can't learn which names are taken.
  claim before members.sign_up_and_log_in(_, _, _, _) { JoinCode.check returned _ }

  settings.Given<JoinCode>.get().check(request)
  login = members.Login(account.text_in(request, "name"), account.password_in(request))
  members.sign_up_and_log_in(request, login, database, (_, member) => {
    // Anyone can type anyone's address, so it can't be appointed until it's confirmed. This server
    // sends no mail, so it never would be.
    if member.unconfirmed {
      fail error.bad_request("a name can't look like an email address", "bad_name")
    }

    member.to_member().to_response()
  })
}

fn log_in(_: Anyone<NoLimit>, request: Request) -> Response {
  members.log_in_by_name(request, database)
}

fn log_out(caller: SignedIn<Text>, request: Request) -> Response {
  members.log_out(request, caller, database)
}
