// Who is calling, and which team they belong to. Any team may read everything. A handler that
// writes names its team by the type of its first parameter.
import error
import settings
import server/auth
import server/config
import server/http { SignedIn }
import server/verbs

// A role is only a label here. A higher one doesn't include the lower ones.
pub table Team | role: Int {
  engineers    | 1
  analysts     | 2
  support      | 3
}

pub type TeamTokens { engineers: config.Tokens, analysts: config.Tokens, support: config.Tokens }

pub fn tokens_from_settings() -> TeamTokens {
  engineers = config.tokens_from_env("ENGINEER_TOKENS")
  analysts = config.tokens_from_env("ANALYST_TOKENS")
  support = config.tokens_from_env("SUPPORT_TOKENS")
  if analysts.overlaps(engineers) {
    fail settings.invalid("ANALYST_TOKENS", "has a token of another team")
  }

  if support.overlaps(engineers) or support.overlaps(analysts) {
    fail settings.invalid("SUPPORT_TOKENS", "has a token of another team")
  }

  TeamTokens { engineers, analysts, support }
}

pub fn sign_in(request: http.SignInRequest, tokens: TeamTokens) -> auth.SignIn<Text> {
  if auth.verify_token(request.bearer(), tokens.engineers) is some(proof) {
    return auth.by_proof(proof, Team.engineers.role)
  }

  if auth.verify_token(request.bearer(), tokens.analysts) is some(proof) {
    return auth.by_proof(proof, Team.analysts.role)
  }

  auth.by_proof(auth.verify_token(request.bearer(), tokens.support), Team.support.role)
}

fn check_team(caller: SignedIn<Text>, team: Team) {
  if caller.role != team.role {
    fail error.forbidden("only {team} may do this", code: "wrong_team")
  }
}

pub check Engineer { pub readonly caller: SignedIn<Text> }

pub Engineer is verbs.Caller<Text> {
  checks = ["engineers"]
  fn admit(take by: SignedIn<Text>, _given: (), edit _tx: verbs.NoDatabase) -> Engineer {
    check_team(by, :engineers)
    Engineer { caller: by }
  }
}

pub check Analyst { pub readonly caller: SignedIn<Text> }

pub Analyst is verbs.Caller<Text> {
  checks = ["analysts"]
  fn admit(take by: SignedIn<Text>, _given: (), edit _tx: verbs.NoDatabase) -> Analyst {
    check_team(by, :analysts)
    Analyst { caller: by }
  }
}

pub check Support { pub readonly caller: SignedIn<Text> }

pub Support is verbs.Caller<Text> {
  checks = ["support"]
  fn admit(take by: SignedIn<Text>, _given: (), edit _tx: verbs.NoDatabase) -> Support {
    check_team(by, :support)
    Support { caller: by }
  }
}
