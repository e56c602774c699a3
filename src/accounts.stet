// Signing up, logging in and out, and changing a password.
import error
import settings
import server/account
import server/http { Anyone, NoLimit, Request, Response, SignedIn }
import server/members
import server/verbs { Verbs }
import ./access { JoinCode }
import ./state { database }

pub fn add_routes(edit router: http.Router<Text>) {
  router.write("POST /logout", log_out)

  // These hash a password, so they get a longer time limit.
  router.with(members.slow, group => {
    group.write("POST /join", join)
    group.write("POST /login", log_in)
    group.write("POST /password", change_password)
  })
}

// server/members limits the rate of these two itself.
fn join(_: Anyone<NoLimit>, request: Request) -> Response {
  // The code comes first, or a stranger could find which names are taken.
  claim before members.sign_up_and_log_in(_, _, _, _) { JoinCode.check returned _ }

  login = members.login_in(request, "name")
  settings.Given<JoinCode>.get().check(request)
  members.sign_up_and_log_in(request, login, database, (_, member) => {
    // A manager can't find a member by an unconfirmed address, and this server sends no mail.
    if member.unconfirmed {
      fail error.bad_request("a name can't be an email address", code: "bad_name")
    }

    member.to_member().to_response()
  })
}

fn log_in(_: Anyone<NoLimit>, request: Request) -> Response {
  members.log_in_by_name(request, database)
}

fn log_out(caller: SignedIn<Text>, request: Request) -> Response {
  members.log_out(request, caller, database)
}

// server/members limits the guesses, ends all of the caller's sessions, and adds a new token.
fn change_password(caller: SignedIn<Text>, request: Request) -> Response {
  current = account.password_in(request)
  new = account.password_in(request, "new_password")
  members.new_password(request, caller, current, new, database, (_, member) => member.to_response())
}
