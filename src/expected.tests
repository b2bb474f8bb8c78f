// The replies that the reference expects, as whole bodies, so that no field goes unchecked.
import json
import ./notation { date }
import ./reference { Reference, Retirable, Tv }

// Returns the date of one of the reference's days.
pub fn on(day_index: Int) -> Text {
  "{date("2027-03-01").plus_days(day_index) else panic("it's near")}"
}

// Each of the values is already JSON.
fn object(members: [(Text, Text)]) -> Text {
  "\{{members.map(((name, value)) => "{json.quote(name)}:{value}").join(",")}}"
}

fn array(items: [Text]) -> Text { "[{items.join(",")}]" }

fn day_json(day_index: Int) -> Text { json.quote(on(day_index)) }

fn target_members(one: Retirable) -> List<(Text, Text)> {
  [("kind", json.quote(one.kind)), ("name", json.quote(one.name))]
}

fn verdict_members(reference: Reference, one: Retirable) -> List<(Text, Text)> {
  counts = reference.stranded_by(one).map(tv => reference.viewers_last_week(tv))
  members: List<(Text, Text)> = [
    ("wanted_on", day_json(reference.wanted[one])),
    ("earliest_on", day_json(reference.earliest(one))),
    ("is_cleared", "{reference.earliest(one) == reference.today}"),
    ("waiting_for", json.encode(reference.waiting_for(one))),
    ("models_stranded", "{reference.stranded_by(one).size}"),
    ("viewers_stranded", "{counts.sum(count => count else 0)}"),
    ("models_uncounted", "{counts.count(count => count is none)}"),
  ]

  target_members(one) + members
}

pub fn expected_plan(reference: Reference) -> Text {
  due = reference.due().map(((tv, one)) => object([
    ("model", json.quote(tv.name)),
    ("retirement", object(target_members(one))),
    ("send_by", day_json(reference.send_by(one))),
  ]))

  object([
    ("today", day_json(reference.today)),
    ("terms", `{"notice_days":5,"low_weeks":2,"low_viewers":1}`),
    ("retirements", array(reference.order().map(one => object(verdict_members(reference, one))))),
    ("warnings_due", array(due)),
  ])
}

pub fn expected_report(reference: Reference, one: Retirable) -> Text {
  var members = verdict_members(reference, one)
  stranded = reference.stranded_by(one).map(tv => stranded_json(reference, one, tv))
  members.push(("stranded", array(stranded)))
  object(members)
}

fn stranded_json(reference: Reference, one: Retirable, tv: Tv) -> Text {
  others = reference.together_with(one, tv).map(other => object(target_members(other)))
  broken_by = reference.run_broken_by(tv).map(week => object([
    ("week", day_json(week * 7)),
    ("viewers", reference.viewers.get((tv, week)).map(viewers => "{viewers}") else "null"),
  ]))

  object([
    ("model", json.quote(tv.name)),
    ("together_with", array(others)),
    ("warned_on", reference.warned_on(tv).map(sent => day_json(sent)) else "null"),
    ("notice_ends_on", day_json(reference.notice_ends(tv))),
    ("low_weeks", "{reference.low_weeks(tv)}"),
    ("run_broken_by", broken_by else "null"),
    ("ready_on", day_json(reference.ready_on(tv))),
  ])
}

pub fn expected_warnings(reference: Reference, tv: Tv) -> Text {
  array(reference.warning_days(tv).map(sent => object([
    ("sent_on", day_json(sent)),
    ("has_lapsed", "{reference.lapsed.has((tv, sent))}"),
    (
      "not_before",
      reference.promises.get((tv, sent)).map(promised => day_json(promised)) else "null",
    ),
  ])))
}

pub fn expected_outcome(before: Reference, after: Reference) -> Text {
  affected = Tv.all.filter(tv => before.fate(tv) != after.fate(tv)).map(tv => object([
    ("model", json.quote(tv.name)),
    ("before", before.fate(tv).map(fate => json.quote(fate)) else "null"),
    ("after", json.quote(after.fate(tv) else panic("a set removes no model"))),
    ("viewers", before.viewers_last_week(tv).map(viewers => "{viewers}") else "null"),
    ("warnings_lapse", "{before.loses_notice(tv, after)}"),
  ]))

  object([("plan", expected_plan(after)), ("affected", array(affected))])
}
