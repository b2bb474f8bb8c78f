// Each test breaks a rule in `State.rules` on purpose. The routes never do, so nothing else would
// notice if a rule were weakened or removed.
import ./notation { combinations, date }

const today = date("2027-03-01")

// Returns whether the rules let this team make this edit.
fn is_allowed(team: Team, before: State, make_edit: fn(edit State)) -> Bool {
  var after = copy before, tx = saved_state.fake_tx("someone", today.start_of_day(), team.role)
  make_edit(edit after)
  saved_state.run_rules(before, after, edit tx)
  tx.broken_rule is none
}

fn add_models(edit state: State, count: Int) {
  for i in 0..count {
    state.models.put("tv{i}", Model { plays: [Combination { format: "mpeg2", delivery: "hls" }] })
  }
}

fn add_retirements(edit state: State, count: Int) {
  for i in 0..count {
    state.retirements.put(("format", "f{i}"), Retirement { wanted_on: date("2027-06-01") })
  }
}

test "only engineers change models and retirements" {
  team = each(Team.all)
  expect is_allowed(team, State {}, state => add_models(edit state, 1)) == (team is :engineers)
  expect is_allowed(team, State {}, state => add_retirements(edit state, 1)) == (team is :engineers)
}

test "there are at most 5,000 models" {
  expect is_allowed(:engineers, State {}, state => add_models(edit state, 5_000))
  expect not is_allowed(:engineers, State {}, state => add_models(edit state, 5_001))
}

test "there are at most 200 retirements" {
  expect is_allowed(:engineers, State {}, state => add_retirements(edit state, 200))
  expect not is_allowed(:engineers, State {}, state => add_retirements(edit state, 201))
}

// Returns a State that has the model tv0, and a retirement that strands it.
fn with_model() -> State {
  var state = State {}
  add_models(edit state, 1)
  state.retirements.put(("format", "mpeg2"), Retirement { wanted_on: date("2027-06-01") })
  state
}

fn add_count(edit state: State, model: Name, monday: Str) {
  state.counts.put((model, week_of(date(monday))), 5)
}

test "only analysts change counts" {
  team = each(Team.all)
  expect is_allowed(team, with_model(), state => add_count(edit state, "tv0", "2027-02-22"))
    == (team is :analysts)
}

test "no team removes another's records" {
  team = each(Team.all)
  var counted = with_model()
  add_count(edit counted, "tv0", "2027-02-22")
  expect is_allowed(team, counted, state => state.counts.remove(("tv0", week_of(today) - 1)))
    == (team is :analysts)
  expect is_allowed(team, with_model(), state => state.models.remove("tv0")) == (team is :engineers)
  expect is_allowed(team, with_model(), state => state.retirements.remove(("format", "mpeg2")))
    == (team is :engineers)
}

test "a count is for a listed model and a week that is over" {
  expect not is_allowed(
    :analysts,
    with_model(),
    state => add_count(edit state, "tv1", "2027-02-22"),
  )
  expect not is_allowed(
    :analysts,
    with_model(),
    state => add_count(edit state, "tv0", "2027-03-01"),
  )
}

test "a model with records isn't removed" {
  var counted = with_model()
  expect is_allowed(:engineers, counted, state => state.models.remove("tv0"))
  add_count(edit counted, "tv0", "2027-02-22")
  expect not is_allowed(:engineers, counted, state => state.models.remove("tv0"))

  var warned = with_model()
  set_warnings(edit warned, 1)
  expect not is_allowed(:engineers, warned, state => state.models.remove("tv0"))
}

fn set_warnings(edit state: State, count: Int, has_lapsed: Bool = false) {
  lapsed_on = if has_lapsed { some(today) } else { none }
  state.warnings.put("tv0", List.filled(count, Warning { sent_on: today, has_lapsed, lapsed_on }))
}

test "only support records warnings" {
  team = each(Team.all)
  expect is_allowed(team, with_model(), state => set_warnings(edit state, 1)) == (team is :support)

  var lapsed = with_model()
  set_warnings(edit lapsed, 1, has_lapsed: true)
  expect is_allowed(team, lapsed, state => set_warnings(edit state, 1)) == (team is :support)
  expect is_allowed(team, lapsed, state => state.warnings.remove("tv0")) == (team is :support)
}

// Spares tv0, by either of the ways that there are.
fn spare(edit state: State, by_withdrawal: Bool) {
  if by_withdrawal {
    state.retirements.remove(("format", "mpeg2"))
  } else {
    state.models.put("tv0", Model { plays: [Combination { format: "h264", delivery: "hls" }] })
  }
}

test "a standing warning is for a model that the plan strands" {
  by_withdrawal = each(true, false)
  var spared = with_model()
  spare(edit spared, by_withdrawal)
  expect not is_allowed(:support, spared, state => set_warnings(edit state, 1))
  expect not is_allowed(:support, State {}, state => set_warnings(edit state, 1))

  var warned = with_model()
  set_warnings(edit warned, 1)
  expect not is_allowed(:engineers, warned, state => spare(edit state, by_withdrawal))
  expect is_allowed(:engineers, warned, state => {
    spare(edit state, by_withdrawal)
    set_warnings(edit state, 1, has_lapsed: true)
  })
}

test "an engineer's change dates a lapse today, and leaves an earlier one's day alone" {
  lapsed = Warning { sent_on: date("2027-02-01"), has_lapsed: true }
  var warned = with_model()
  warned.warnings.put("tv0", [lapsed, Warning { sent_on: today }])

  days = [none, some(date("2027-02-28")), some(today)]
  (earlier, latest) = (each(days), each(days))
  is_lapse_allowed = is_allowed(:engineers, warned, state => {
    spare(edit state, by_withdrawal: true)
    state.warnings.put("tv0", [
      Warning { ..lapsed, lapsed_on: earlier },
      Warning { sent_on: today, has_lapsed: true, lapsed_on: latest },
    ])
  })

  expect is_lapse_allowed == (earlier is none and latest == today)
}

test "a warning doesn't lapse while its model is waiting to be stranded" {
  var warned = with_model()
  set_warnings(edit warned, 1)
  expect not is_allowed(
    each(Team.all),
    warned,
    state => set_warnings(edit state, 1, has_lapsed: true),
  )
}

test "a stranded model's warning may lapse only if it regains playback" {
  var stranded = with_model()
  set_warnings(edit stranded, 1)
  stranded.retirements.put(("format", "mpeg2"), completed("2027-02-01", on: "2027-02-01"))
  add_retirements(edit stranded, 1)

  (format, regains) = each(("f0", true), ("mpeg2", false))
  is_lapse_allowed = is_allowed(:engineers, stranded, state => {
    state.models.put("tv0", Model { plays: combinations("{format}/dash") })
    set_warnings(edit state, 1, has_lapsed: true)
  })

  expect is_lapse_allowed == regains
}

test "a warning isn't dated in the future" {
  early = Warning { sent_on: date("2027-03-02") }
  expect not is_allowed(:support, with_model(), state => state.warnings.put("tv0", [early]))

  // If the clock is set back, a model that was warned "tomorrow" can still be reminded or spared.
  var warned = with_model()
  warned.warnings.put("tv0", [early])
  expect is_allowed(:support, warned, state => state.warnings.put("tv0", [
    early,
    Warning { sent_on: today },
  ]))
  expect is_allowed(:engineers, warned, state => {
    spare(edit state, by_withdrawal: true)
    state.warnings.put("tv0", [Warning { ..early, has_lapsed: true, lapsed_on: today }])
  })
}

test "a model has at most 100 warnings" {
  expect is_allowed(:support, with_model(), state => set_warnings(edit state, 100))
  expect not is_allowed(:support, with_model(), state => set_warnings(edit state, 101))
}

test "a completed retirement is final" {
  var before = State {}
  before.retirements.put(("format", "f0"), Retirement { wanted_on: today, completed_on: today })
  expect not is_allowed(:engineers, before, state => add_retirements(edit state, 1))
  expect not is_allowed(:engineers, before, state => state.retirements.remove(("format", "f0")))
}

// Returns whether a retirement that was wanted on this day, or wasn't planned, may be saved as
// `row`.
fn may_become(wanted_on: Str?, row: Retirement) -> Bool {
  var before = State {}
  if wanted_on is some(day) {
    before.retirements.put(("format", "f0"), Retirement { wanted_on: date(day) })
  }

  is_allowed(:engineers, before, state => state.retirements.put(("format", "f0"), row))
}

fn completed(wanted_on: Str, on: Str) -> Retirement {
  Retirement { wanted_on: date(wanted_on), completed_on: date(on) }
}

test "a retirement is completed as planned, once its date has come" {
  expect may_become("2027-03-01", completed("2027-03-01", on: "2027-03-01"))
  expect may_become("2027-02-01", completed("2027-02-01", on: "2027-03-01"))

  expect not may_become(none, completed("2027-03-01", on: "2027-03-01"))
  expect not may_become("2027-03-02", completed("2027-03-02", on: "2027-03-01"))
  expect not may_become("2027-03-02", completed("2027-03-01", on: "2027-03-01"))
  expect not may_become("2027-02-01", completed("2027-02-01", on: each("2027-02-28", "2027-03-02")))
}
