// Who may call. Trains, engineers and the depot each have a list of bearer tokens.
import error
import settings
import server/auth
import server/config
import server/http
import server/verbs
import ./units { Name }

pub const train_role = 0
pub const engineer_role = 1
pub const depot_role = 2

// An engineer or the depot.
pub type Reader = verbs.HasRole<Text, engineer_role>
pub type Depot = verbs.HasRole<Text, depot_role>

// A train is known by its token's name. A higher role doesn't let anyone speak for one.
pub check Train { pub caller: http.SignedIn<Text>, pub name: Name }

pub Train is verbs.Caller<Text> {
  checks = ["train"]
  fn admit(take by: http.SignedIn<Text>, _given: (), edit _tx: verbs.NoDatabase) -> Train {
    if by.role != train_role { fail error.forbidden() }
    name = Name.of(by.id) else panic("the trains' names were checked at the start")
    Train { caller: by, name }
  }
}

pub type Callers { trains: config.Tokens, engineers: config.Tokens, depot: config.Tokens }

pub fn Callers.from_settings() -> Callers {
  trains = config.tokens_from_env("TRAIN_TOKENS")
  engineers = config.tokens_from_env("ENGINEER_TOKENS")
  depot = config.tokens_from_env("DEPOT_TOKENS")
  if not trains.names().all(name => units.is_name(name)) {
    fail settings.invalid("TRAIN_TOKENS", "has a name that isn't 1 to 64 letters, digits, _ or -")
  }

  if have_common_caller(engineers, trains) {
    fail settings.invalid("ENGINEER_TOKENS", "shares a name or a token with TRAIN_TOKENS")
  }

  if have_common_caller(depot, trains) or have_common_caller(depot, engineers) {
    fail settings.invalid("DEPOT_TOKENS", "shares a name or a token with another list")
  }

  Callers { trains, engineers, depot }
}

fn have_common_caller(a: config.Tokens, b: config.Tokens) -> Bool {
  a.overlaps(b) or a.names().any(name => b.has(name))
}

pub fn Callers.sign_in(self, request: http.SignInRequest) -> auth.SignIn<Text> {
  if auth.verify_token(request.bearer(), @trains) is some(proof) {
    return auth.by_proof(proof, train_role)
  }

  if auth.verify_token(request.bearer(), @engineers) is some(proof) {
    return auth.by_proof(proof, engineer_role)
  }

  auth.by_proof(auth.verify_token(request.bearer(), @depot), depot_role)
}
