// The routes that say when each retirement may happen, what it's waiting for, and who is due a
// warning.
import error
import format
import json { Json }
import time
import server/http { Request, Response, SignedIn }
import server/verbs { Verbs }
import ./calendar { date_of, monday_of, week_of }
import ./due { due_warnings }
import ./meaning { is_cleared, is_due_for, is_expected_cleared, is_stranded_by, may_strand }
import ./order { planned_before, wanted_on }
import ./plan
import ./playback { Kind, Name, Target }
import ./readiness { is_warned, Readiness }
import ./schedule { Verdict }
import ./state { database, key_of, State, Viewers }
import ./terms { Terms }

// For a read that looks at every model, which takes a few seconds at the limits. The `time_limit`
// makes `cpu` a limit on each turn on the core, and not a total. But a busy server can be late in
// ending a turn, so `cpu` is also out of reach. It doesn't make the turns any longer.
pub const long_read = http.Options { time_limit: 30s, cpu: 60s }

pub fn add_routes(edit router: http.Router<Text>) {
  router.with(long_read, group => {
    group.read("GET /plan", show_plan)
    group.read("GET /plan/:kind/:name", show_verdict)
  })
}

type Wait = wanted_date | warnings | notice | low_usage

data VerdictView is Json {
  kind: Kind,
  name: Name,
  wanted_on: time.Date,
  earliest_on: time.Date,
  is_cleared: Bool,
  waiting_for: List<Wait>,
  models_stranded: Int,
  viewers_stranded: Viewers,
  models_uncounted: Int,
}

spec fn VerdictView.target(self) -> Target { Target { kind: @kind, name: @name } }

spec fn VerdictView.is_true_of(self, state: State, today: time.Date) -> Bool {
  wanted_on(state, @target()) == @wanted_on
    and @is_cleared == is_cleared(state, @target(), today)
    and every day: time.Date {
      (@earliest_on.day_number() <= day.day_number())
        == is_expected_cleared(state, @target(), today, day)
    }
}

fn view(verdict: Verdict, today: time.Date) -> VerdictView {
  claim result.target() == verdict.planned.target and result.wanted_on == verdict.planned.wanted_on
  claim result.is_cleared == verdict.is_cleared(today)
  claim result.earliest_on.day_number() == verdict.earliest_day

  VerdictView {
    kind: verdict.planned.target.kind,
    name: verdict.planned.target.name,
    wanted_on: verdict.planned.wanted_on,
    earliest_on: date_of(verdict.earliest_day),
    is_cleared: verdict.is_cleared(today),
    waiting_for: Wait.all.filter(wait => is_waiting_for(verdict, wait, today)),
    models_stranded: verdict.stranded.size,
    viewers_stranded: total_viewers(verdict.stranded),
    models_uncounted: verdict.stranded.count(model => model.viewers is none),
  }
}

// A total beyond the largest count that's accepted is shown as that count.
fn total_viewers(models: [Readiness]) -> Viewers {
  var total: Viewers = 0
  for model in models {
    if model.viewers is some(viewers) { total = total.saturating_add(viewers) }
  }

  total
}

fn is_waiting_for(verdict: Verdict, wait: Wait, today: time.Date) -> Bool {
  match wait {
    :wanted_date => verdict.planned.wanted_on > today
    :warnings => verdict.stranded.any(model => model.warned_on is none)
    :notice => verdict.stranded.any(model => model.notice_ends > today.day_number())
    :low_usage => verdict.stranded.any(model => model.run_ends > today.day_number())
  }
}

data DueView is Json { model: Name, retirement: Target, send_by: time.Date }

pub data PlanView is Json {
  today: time.Date,
  terms: Terms,
  retirements: List<VerdictView>,
  warnings_due: List<DueView>,
}

fn show_plan(_: SignedIn<Text>, request: Request) -> PlanView {
  today = time.date(Clock.now())
  database.read(request, state => plan_view(state, today))
}

pub fn plan_view(state: State, today: time.Date) -> PlanView {
  claim every shown in result.retirements { shown.is_true_of(state, today) }
  claim every target: Target {
    if wanted_on(state, target) is not none {
      any shown in result.retirements { shown.target() == target }
    }
  }

  // The warnings due are just those whose time has come.
  claim every (model, _) in state.models.entries() {
    every target: Target {
      if is_due_for(state, model, target, today) {
        any due in result.warnings_due { due.model == model }
      }
    }
  }

  claim every due in result.warnings_due {
    is_due_for(state, due.model, due.retirement, today)
      and wanted_on(state, due.retirement) is some(wanted)
      and time.days_between(due.send_by, wanted) == state.terms.notice_days
  }

  // Nobody who is about to lose playback is overlooked, whichever retirements do it between them.
  claim every (model, row) in state.models.entries() {
    if is_stranded_by(state, row.plays, today.day_number() + state.terms.notice_days + 14) {
      is_warned(state, model) or any due in result.warnings_due { due.model == model }
    }
  }

  verdicts = plan.verdicts(state, today)
  due = due_warnings(verdicts, state.terms, today)
  spec planned = verdicts.map(verdict => verdict.planned)
  prove every target: Target {
    if wanted_on(state, target) is not none {
      any verdict in verdicts { verdict.planned.target == target }
    }
  }

  prove every (model, _) in state.models.entries() {
    every target: Target {
      if is_due_for(state, model, target, today) {
        any one in due { one.model == model }
      }
    }
  }

  prove every (model, row) in state.models.entries() {
    if is_stranded_by(state, row.plays, today.day_number() + state.terms.notice_days + 14)
        and not is_warned(state, model) {
      any verdict in verdicts { is_due_for(state, model, verdict.planned.target, today) }
    }
  } by {
    plan.one_is_held(state, planned, row.plays, today.day_number() + state.terms.notice_days + 14)
  }

  PlanView {
    today,
    terms: state.terms,
    retirements: verdicts.map(verdict => view(verdict, today)),
    warnings_due: due.map(one => DueView {
      model: one.model,
      retirement: one.retirement,
      send_by: date_of(one.last_day),
    }),
  }
}

// `viewers` is null if the week has no count.
data WeekView { week: time.Date, viewers: Viewers? }
WeekView is Json { writes_null = true }

data StrandedView {
  model: Name,
  together_with: List<Target>,
  warned_on: time.Date?,
  notice_ends_on: time.Date,
  low_weeks: Int,
  run_broken_by: WeekView?,
  ready_on: time.Date,
}

StrandedView is Json { writes_null = true }

data VerdictDetail is Json { verdict: format.Flat<VerdictView>, stranded: List<StrandedView> }

// The reply can be 60 MB, so it's encoded inside the read, which shares the core.
fn show_verdict(_: SignedIn<Text>, request: Request, kind: Kind, name: Name) -> Response {
  (target, today) = (Target { kind, name }, time.date(Clock.now()))
  database.read(request, state => http.json_of(200, verdict_detail(state, target, today)))
}

fn verdict_detail(state: State, target: Target, today: time.Date) -> VerdictDetail {
  claim succeeds == (wanted_on(state, target) is not none)
  claim if succeeds {
    result.verdict.value.target() == target and result.verdict.value.is_true_of(state, today)
  }

  claim if succeeds {
    every (model, row) in state.models.entries() {
      may_strand(state, target, row.plays) == any shown in result.stranded { shown.model == model }
    }
  }

  verdict = error.found(plan.verdict_for(state, target, today))
  earlier = planned_before(state, target)
  stranded = verdict.stranded.map(readiness => StrandedView {
    model: readiness.model,
    together_with: together_with(state, readiness.model, target, earlier),
    warned_on: readiness.warned_on,
    notice_ends_on: date_of(readiness.notice_ends),
    low_weeks: readiness.low_weeks,
    run_broken_by: run_broken_by(state, readiness, today),
    ready_on: date_of(max(readiness.ready_day(), today.day_number())),
  })

  VerdictDetail { verdict: format.Flat { value: view(verdict, today) }, stranded }
}

// Returns those of the `earlier` retirements that take a combination which `target` leaves to the
// model. There are none if `target` strands it alone.
fn together_with(state: State, model: Name, target: Target, earlier: [Target]) -> List<Target> {
  row = state.models.get(model) else panic("a stranded model is listed")
  left = state.still_playable(row.plays).filter(combination => not target.takes(combination))
  earlier.filter(other => left.any(combination => other.takes(combination)))
}

// Returns the latest week that was busy or is missing, or none if the run is complete.
fn run_broken_by(state: State, readiness: Readiness, today: time.Date) -> WeekView? {
  if readiness.low_weeks == state.terms.low_weeks { return none }
  week = week_of(today) - readiness.low_weeks - 1
  WeekView { week: date_of(monday_of(week)), viewers: state.counts.get((readiness.model, week)) }
}
