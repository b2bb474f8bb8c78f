// How the scenes read what the server replies.
import json
import server/scenarios { Reply }
import ./clients { complete, save_set, support, try_set }

// Returns a refusal's status, error and field, or just the status of a reply that isn't one.
pub fn refusal(reply: Reply) -> Text {
  if reply.status() < 400 { return "{reply.status()}" }
  "{reply.status()} {reply.text_at("error")} {reply.text_at("field")}"
}

// Returns this field of each item in one of the reply's lists.
pub fn texts_at(reply: Reply, list: Str, field: Str) -> List<Text> {
  List.filled_by(reply.int_at("{list}.size"), i => reply.text_at("{list}.{i}.{field}"))
}

pub fn retirement_names() -> Text {
  texts_at(support().get("/retirements"), "retirements", "name").join(" ")
}

// Returns the JSON of each of the model's warnings, to compare with `standing` and `lapsed`.
pub fn warnings_of(model: Str) -> List<Text> {
  reply = support().get("/models/{model}/warnings")
  List.filled_by(reply.int_at("warnings.size"), i => reply.json_at("warnings.{i}"))
}

pub fn standing(sent_on: Str, not_before: Str? = none) -> Text {
  warning_json(sent_on, has_lapsed: false, not_before: not_before)
}

pub fn lapsed(sent_on: Str, not_before: Str? = none) -> Text {
  warning_json(sent_on, has_lapsed: true, not_before: not_before)
}

fn warning_json(sent_on: Str, has_lapsed: Bool, not_before: Str?) -> Text {
  promised = not_before.map(promise => json.quote(promise)) else "null"
  "\{\"sent_on\":\"{sent_on}\",\"has_lapsed\":{has_lapsed},\"not_before\":{promised}}"
}

// Returns the days of elm's warnings, and then of oak's.
pub fn days_warned() -> List<Text> {
  ["elm", "oak"].map(
    model => texts_at(support().get("/models/{model}/warnings"), "warnings", "sent_on").join(" ")
  )
}

// Returns a line for each planned retirement, with its earliest date and what it's waiting for.
pub fn plan_lines() -> List<Text> {
  plan = support().get("/plan")
  List.filled_by(plan.int_at("retirements.size"), i => {
    at = "retirements.{i}"
    waits = plan.json_at("{at}.waiting_for").replace(`"`, "")
    expect plan.json_at("{at}.is_cleared") == "{waits == "[]"}"
    "{plan.text_at("{at}.name")} {plan.text_at("{at}.earliest_on")} {waits}"
  })
}

// Returns the earliest date of the plan's first retirement.
pub fn earliest_on() -> Text { support().get("/plan").text_at("retirements.0.earliest_on") }

pub fn warnings_due() -> Text { support().get("/plan").json_at("warnings_due") }

pub fn models_due() -> List<Text> { texts_at(support().get("/plan"), "warnings_due", "model") }

// Returns the day on which notice ends for each model that mpeg2 strands, in order of name.
pub fn notice_ends() -> List<Text> {
  texts_at(support().get("/plan/format/mpeg2"), "stranded", "notice_ends_on")
}

pub fn oak_notice_ends_on() -> Text {
  report = support().get("/plan/format/mpeg2")
  at = texts_at(report, "stranded", "model").find("oak") else panic("mpeg2 strands oak")
  report.text_at("stranded.{at}.notice_ends_on")
}

// Returns the models, viewers and uncounted models of the retirement whose path begins with `at`.
pub fn stakes(reply: Reply, at: Str) -> List<Int> {
  ["models_stranded", "viewers_stranded", "models_uncounted"].map(
    field => reply.int_at("{at}{field}")
  )
}

// Returns a retirement's `stakes`, and expects the plan and its own report to agree on them.
pub fn stakes_of(target: Str) -> List<Int> {
  plan = support().get("/plan")
  at = texts_at(plan, "retirements", "name").find(target.cut('/').1 else "")
    else panic("it's planned")
  in_report = stakes(support().get("/plan/{target}"), "")
  expect stakes(plan, "retirements.{at}.") == in_report
  in_report
}

// Returns a line for each affected model, with its fates, its viewers and whether its warnings
// lapse.
pub fn affected_lines(reply: Reply) -> List<Text> {
  List.filled_by(reply.int_at("affected.size"), i => {
    fields = ["model", "before", "after", "viewers", "warnings_lapse"]
    fields.map(field => reply.json_at("affected.{i}.{field}").replace(`"`, "")).join(" ")
  })
}

// Returns all that an engineer's request could change, in a scene that warns oak.
pub fn records() -> List<Text> {
  ["/plan", "/retirements", "/models", "/models/oak/warnings"].map(path => support().get(path).body)
}

// Expects an engineer's request to be refused as unconfirmed, for the sake of this many models.
pub fn expect_refused_for(reply: Reply, models: Int) {
  expect reply.status() == 409 and reply.text_at("error") == "unconfirmed"
  expect reply.text_at("message").starts_with("{models} model")
  expect not reply.body.contains(`"field"`)
}

// Expects mpeg2, the only planned retirement, to be held by nothing but a promise of 2035-01-01.
pub fn expect_held_until_2035() {
  expect plan_lines() == ["mpeg2 2035-01-01 [notice]"] and warnings_due() == "[]"
  expect complete("format/mpeg2").status() == 409
}

// Tries a set and then saves it, and expects the same answer from both. A refusal changes nothing.
pub fn try_and_save(body: Str) -> Reply {
  before = records()
  tried = try_set(body)
  saved = save_set(body)
  expect saved.status() == tried.status() and saved.body == tried.body
  if saved.status() == 200 {
    expect support().get("/plan").body == saved.json_at("plan")
  } else {
    expect records() == before
  }

  saved
}
