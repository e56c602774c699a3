// Who may do what. A handler gets at a project only through one of these checks. To anyone else,
// the project doesn't exist.
import error
import settings
import sha256
import server/account
import server/http { Request }
import server/rate
import ./state { Labeler, Project, State }

// What it takes to sign up. If there's no secret, anyone may.
pub type JoinCode { secret: settings.Secret? }

pub fn JoinCode.from_settings() -> JoinCode {
  is_set = Env.names().has("JOIN_CODE")  // To `settings.has`, an empty one isn't set.
  secret = settings.secret("JOIN_CODE")
  if is_set and secret is none { fail settings.invalid("JOIN_CODE", "is set, but empty") }
  JoinCode { secret }
}

// For each client address, so that a guesser doesn't shut out everyone else.
const wrong_codes = rate.Rate { name: "wrong_join_codes", n: 60, per: 1h, burst: 60 }

pub fn JoinCode.check(self, request: Request) {
  secret = @secret else return
  source = "{request.source()}"
  receipt =
    rate.try_charge(wrong_codes, source, 1) else fail rate.over_limit_error(wrong_codes, source)
  if has_code(request, secret) { return rate.refund(wrong_codes, take receipt) }

  rate.commit(take receipt)
  fail error.forbidden("the join code is wrong or missing", code: "bad_code")
}

// A code that isn't text is just wrong. Comparing hashes keeps even the right one's length hidden.
fn has_code(request: Request, secret: settings.Secret) -> Bool {
  sent = account.text_in(request, "code") catch _ { return false }
  sha256.constant_time_eq(sha256.sha256(sent), sha256.sha256(secret.expose()))
}

pub check Managing { pub id: Text, pub project: Project }

pub fn as_manager(state: State, user_id: Str, id: Str) -> Managing {
  claim succeeds == (state.projects.row(id) is some(project) and project.manager == user_id)
  claim if succeeds {
    result.id == id and state.projects.row(id) == some(result.project)
  }

  project = error.found(state.projects.get(id))
  if project.manager != user_id { fail error.not_found() }
  Managing { id, project }
}

pub check Labeling { pub id: Text, pub project: Project, pub member: Text, pub labeler: Labeler }

pub fn as_labeler(state: State, user_id: Str, id: Str) -> Labeling {
  claim succeeds
    == (state.projects.row(id) is some(project)
      and state.labelers.row((id, user_id)) is some(labeler)
      and labeler.is_active
      and not labeler.is_disqualified
      and not labeler.card.is_below_floor(project.terms))
  claim if succeeds {
    result.id == id
      and result.member == user_id
      and state.projects.row(id) == some(result.project)
      and state.labelers.row((id, user_id)) == some(result.labeler)
  }

  project = error.found(state.projects.get(id))
  labeler = error.found(state.labelers.get((id, user_id)))
  if not labeler.is_active { fail error.not_found() }
  if labeler.is_dropped(project.terms) {
    fail error.forbidden("your accuracy is below this project's floor", code: "below_floor")
  }

  Labeling { id, project, member: user_id, labeler }
}

pub fn Labeling.key(self) -> (Text, Text) { (@id, @member) }
