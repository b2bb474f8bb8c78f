// What the scenes share: a client for each team, and the requests that they often send.
import json { Json }
import server/scenarios { Reply, TestClient, as_user }

pub const token_settings: List<Text> = [
  "ENGINEER_TOKENS=eve:token-of-eve-for-tests",
  "ANALYST_TOKENS=ana:token-of-ana-for-tests",
  "SUPPORT_TOKENS=sam:token-of-sam-for-tests",
]

pub fn client(name: Str) -> TestClient {
  as_user(name).with_header("authorization", "Bearer token-of-{name}-for-tests")
}

pub fn engineer() -> TestClient { client("eve") }
pub fn analyst() -> TestClient { client("ana") }
pub fn support() -> TestClient { client("sam") }

// Turns "mpeg2/hls h264/dash" into the body that lists those combinations.
pub fn plays_body(plays: Str, confirmed: Bool? = none) -> Text {
  confirmation = confirmed.map(value => ",\"confirmed\":{value}") else ""
  "\{\"plays\":{plays_json(plays)}{confirmation}}"
}

fn plays_json(plays: Str) -> Text {
  combinations = plays.words().map(word => {
    (format, delivery) = word.cut('/')
    json.object().put("format", format).put("delivery", delivery else "").finish()
  })

  "[{combinations.join(",")}]"
}

pub fn put_model(model: Str, plays: Str, confirmed: Bool? = none) -> Reply {
  engineer().put("/models/{model}", plays_body(plays, confirmed))
}

// `target` is as in "format/mpeg2".
pub fn plan_retirement(target: Str, wanted_on: Str) -> Reply {
  engineer().put("/retirements/{target}", json.object().put("wanted_on", wanted_on).finish())
}

pub fn withdraw_retirement(target: Str, confirmed: Bool? = none) -> Reply {
  query = confirmed.map(value => "?confirmed={value}") else ""
  engineer().delete("/retirements/{target}{query}")
}

pub fn post_counts(week: Str, counts: [(Str, Int)]) -> Reply {
  items = counts.map(
    ((model, viewers)) => json.object().put("model", model).put("viewers", viewers).finish()
  )
  analyst().post("/counts", "\{\"week\":\"{week}\",\"counts\":[{items.join(",")}]}")
}

// The body leaves out what isn't given.
pub fn warn(
  sent_on: Str,
  models: List<Text>,
  confirmed: Bool? = none,
  not_before: Text? = none,
) -> Reply {
  body = Mailing { sent_on, models, confirmed, not_before }
  support().post("/warnings", json.encode(body))
}

data Mailing is Json { sent_on: Text, models: List<Text>, confirmed: Bool?, not_before: Text? }

pub fn move_mailing(from: Str, to: Str, models: List<Text>, confirmed: Bool? = none) -> Reply {
  support().post("/warnings/move", json.encode(Move { from, to, models, confirmed }))
}

data Move is Json { from: Text, to: Text, models: List<Text>, confirmed: Bool? }

pub fn complete(target: Str) -> Reply { engineer().post("/retirements/{target}/complete", "") }

// Returns the body of a set of changes, leaving out what isn't given. Its entries are written as in
// "oak mpeg2/hls h264/dash", "format/mpeg2" and "format/mpeg2 2027-06-01".
pub fn set_body(
  models: List<Text> = [],
  withdraw: List<Text> = [],
  retire: List<Text> = [],
  confirmed: Bool = false,
) -> Text {
  listings = models.map(entry => {
    (model, plays) = entry.cut(' ')
    "\{\"model\":{json.quote(model)},\"plays\":{plays_json(plays else "")}}"
  })

  var members = List<Text>()
  for (name, entries) in [
    ("models", listings),
    ("withdraw", withdraw.map(entry => retirement_json(entry))),
    ("retire", retire.map(entry => retirement_json(entry))),
  ] {
    if not entries.is_empty() { members.push("{json.quote(name)}:[{entries.join(",")}]") }
  }

  if confirmed { members.push(`"confirmed":true`) }
  "\{{members.join(",")}}"
}

data RetirementEntry is Json { kind: Text, name: Text, wanted_on: Text? }

fn retirement_json(entry: Str) -> Text {
  (target, wanted_on) = entry.cut(' ')
  (kind, name) = target.cut('/')
  json.encode(RetirementEntry { kind, name: name else "", wanted_on })
}

pub fn try_set(body: Str) -> Reply { support().post("/changes/try", body) }
pub fn save_set(body: Str) -> Reply { engineer().post("/changes", body) }
