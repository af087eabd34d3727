// Signing up, and logging in and out. Planners and drivers have the same kind of account.
import error
import settings
import sha256
import server/account
import server/http { Anyone, NoLimit, Request, Response, SignedIn }
import server/members
import server/verbs { Verbs }
import ./state { database }

// What it takes to join. Only the code's hash is kept, so no reply or log can have the code.
pub type Door { code_hash: [u8; 32]? }

pub fn Door.from_settings() -> Door {
  if settings.secret("JOIN_CODE") is some(code) {
    return Door { code_hash: sha256.sha256(code.expose()) }
  }

  // `settings` takes an empty variable for one that isn't set, which would let everyone in.
  if Env.names().has("JOIN_CODE") { fail settings.invalid("JOIN_CODE", "can't be empty") }
  Door { code_hash: none }
}

fn Door.lets_in(self, request: Request) -> Bool {
  claim if result and @code_hash is some(hash) {
    any account.text_in(_, _) returned sent { sha256.sha256(sent) == hash }
  }

  hash = @code_hash else return true

  // A body that can't be read has no code.
  sent = account.text_in(request, "code") catch _ { return false }
  sha256.constant_time_eq(sha256.sha256(sent), hash)
}

pub fn add_routes(edit router: http.Router<Text>) {
  router.write("POST /logout", log_out)

  // These hash a password, so they get a longer time limit.
  router.with(members.slow, group => {
    group.write("POST /join", join)
    group.write("POST /login", log_in)
  })
}

// server/members limits these two itself, though it never sees a request with the wrong code.
fn join(_: Anyone<NoLimit>, request: Request) -> Response {
  claim before members.sign_up_by_name(_, _) { Door.lets_in returned true }

  // This comes first, or the sign-up's refusal would tell a stranger that a name is taken.
  if not settings.Given<Door>.get().lets_in(request) {
    fail error.forbidden("the join code is missing or wrong", code: "bad_code")
  }

  // The library takes such a name for an address, and won't find it for a planner until it's
  // confirmed, which nothing here can do.
  if members.login_in(request, "name").name.find('@') is some(at) and at > 0 {
    fail error.bad_request(
      "an @ makes that an email address, and we can't check whose, so it couldn't name a driver",
      code: "bad_name",
    )
  }

  members.sign_up_by_name(request, database)
}

fn log_in(_: Anyone<NoLimit>, request: Request) -> Response {
  members.log_in_by_name(request, database)
}

fn log_out(caller: SignedIn<Text>, request: Request) -> Response {
  members.log_out(request, caller, database)
}
