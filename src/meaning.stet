// What verdicts and warnings have to mean, going by the stored rows and nothing that the code
// found. Only claims use this.
import time
import ./calendar { week_of }
import ./fates { Affected, Fate }
import ./order { goes_before, wanted_on }
import ./playback { Combination, Kind, Name, Target }
import ./readiness { has_had_notice, is_expected_ready, is_ready, is_warned }
import ./schedule { Verdict }
import ./state { State }
import ./stranding { Gone, strands }
import ./terms { Terms }

pub spec fn is_retired(state: State, combination: Combination) -> Bool {
  (state.retirements.row(("format", combination.format)) is some(format)
      and format.completed_on is not none)
    or (state.retirements.row(("delivery", combination.delivery)) is some(delivery)
      and delivery.completed_on is not none)
}

pub spec fn can_play(state: State, plays: [Combination]) -> Bool {
  any combination in plays { not is_retired(state, combination) }
}

pub spec fn not_retired(state: State, plays: [Combination]) -> [Combination] {
  plays.filter(combination => not is_retired(state, combination))
}

// The retirement takes the last of `plays`, after some choice of those that go before it.
pub spec fn may_strand(state: State, target: Target, plays: [Combination]) -> Bool {
  any gone: Gone {
    all_go_before(state, gone, target) and strands(target, gone, not_retired(state, plays))
  }
}

pub spec fn all_go_before(state: State, gone: Gone, target: Target) -> Bool {
  every name: Text {
    (if gone.formats.has(name) { one_goes_before(state, :format, name, target) })
      and (if gone.deliveries.has(name) { one_goes_before(state, :delivery, name, target) })
  }
}

pub spec fn one_goes_before(state: State, kind: Kind, name: Str, target: Target) -> Bool {
  any other: Target {
    other.kind == kind and other.name == name and goes_before(state, other, target)
  }
}

// The retirement is planned, its wanted date has come, and each model that it strands is ready.
pub spec fn is_cleared(state: State, target: Target, today: time.Date) -> Bool {
  wanted_on(state, target) is some(wanted)
    and wanted.day_number() <= today.day_number()
    and every (model, row) in state.models.entries() {
      if may_strand(state, target, row.plays) { is_ready(state, model, today) }
    }
}

// The same as a forecast for `day`.
pub spec fn is_expected_cleared(
  state: State,
  target: Target,
  today: time.Date,
  day: time.Date,
) -> Bool {
  wanted_on(state, target) is some(wanted)
    and max(wanted.day_number(), today.day_number()) <= day.day_number()
    and every (model, row) in state.models.entries() {
      if may_strand(state, target, row.plays) { is_expected_ready(state, model, today, day) }
    }
}

pub spec fn is_true_verdict(verdict: Verdict, state: State, today: time.Date) -> Bool {
  target = verdict.planned.target
  wanted_on(state, target) == verdict.planned.wanted_on
    and lists_the_stranded(verdict, state)
    and (every readiness in verdict.stranded { readiness.is_true_of(state, today) })
    and verdict.is_cleared(today) == is_cleared(state, target, today)
    and every day: time.Date {
      (verdict.earliest_day <= day.day_number()) == is_expected_cleared(state, target, today, day)
    }
}

pub spec fn lists_the_stranded(verdict: Verdict, state: State) -> Bool {
  (every (model, row) in state.models.entries() {
    if may_strand(state, verdict.planned.target, row.plays) {
      any readiness in verdict.stranded { readiness.model == model }
    }
  })
    and every readiness in verdict.stranded {
      state.models.row(readiness.model) is some(row)
        and may_strand(state, verdict.planned.target, row.plays)
    }
}

// A warning is due from 14 days before it would delay a retirement that strands its model.
pub spec fn is_due_for(state: State, model: Name, target: Target, today: time.Date) -> Bool {
  not is_warned(state, model)
    and state.models.row(model) is some(row)
    and may_strand(state, target, row.plays)
    and wanted_on(state, target) is some(wanted)
    and time.days_between(today, wanted) <= state.terms.notice_days + 14
}

// The model can play something now, and couldn't if all that's wanted by this day went ahead. This
// doesn't depend on the order of the retirements, or on which of them is said to strand it.
pub spec fn is_stranded_by(state: State, plays: [Combination], day: Int) -> Bool {
  can_play(state, plays) and every combination in not_retired(state, plays) {
    is_wanted_by(state, Target { kind: :format, name: combination.format }, day)
      or is_wanted_by(state, Target { kind: :delivery, name: combination.delivery }, day)
  }
}

pub spec fn is_wanted_by(state: State, target: Target, day: Int) -> Bool {
  wanted_on(state, target) is some(wanted) and wanted.day_number() <= day
}

// The planned and completed retirements leave nothing of `plays`.
pub spec fn is_doomed(state: State, plays: [Combination]) -> Bool {
  every combination in plays {
    state.retirements.row(("format", combination.format)) is not none
      or state.retirements.row(("delivery", combination.delivery)) is not none
  }
}

// The model has no standing warning, unless the plan strands it.
pub spec fn is_rightly_warned(state: State, model: Name) -> Bool {
  if is_warned(state, model) and state.models.row(model) is some(row) {
    is_doomed(state, row.plays)
  }
}

pub spec fn all_are_rightly_warned(state: State) -> Bool {
  every model: Name { is_rightly_warned(state, model) }
}

// The model was listed and could play nothing, and now it can play something.
pub spec fn regains_playback(before: State, after: State, model: Name) -> Bool {
  before.models.row(model) is some(was)
    and not can_play(before, was.plays)
    and after.models.row(model) is some(row)
    and can_play(after, row.plays)
}

// This is none unless the model is listed.
pub spec fn fate_in(state: State, model: Name) -> Fate? {
  row = state.models.row(model) else return none
  if not can_play(state, row.plays) { return :lost }
  if is_doomed(state, row.plays) { :stranded } else { :safe }
}

// The model had a standing warning, and is spared or regains playback.
pub spec fn must_lapse(before: State, after: State, model: Name) -> Bool {
  is_warned(before, model)
    and after.models.row(model) is some(row)
    and (not is_doomed(after, row.plays) or regains_playback(before, after, model))
}

// Each of the model's lapsed warnings is as it was, or else has today as the day of its lapse.
pub spec fn dates_its_lapses(before: State, after: State, model: Name, today: time.Date) -> Bool {
  if after.warnings.row(model) is some(sent) {
    every warning in sent {
      if warning.has_lapsed {
        warning.lapsed_on == today or (before.warnings.row(model) is some(was) and was.has(warning))
      }
    }
  }
}

// The model's warnings are as they were. If one stands and the model was stranded, it still is, so
// its notice goes on holding a retirement.
pub spec fn keeps_notice(before: State, after: State, model: Name) -> Bool {
  after.warnings.row(model) == before.warnings.row(model)
    and if is_warned(before, model) and fate_in(before, model) is some(:stranded) {
      fate_in(after, model) is some(:stranded)
    }
}

// The model was already warned, and on some terms its notice would now be full sooner than it was.
pub spec fn is_notice_shortened(before: State, after: State, model: Name) -> Bool {
  is_warned(before, model) and any terms: Terms {
    any day: time.Date {
      has_had_notice(after, model, terms, day) and not has_had_notice(before, model, terms, day)
    }
  }
}

pub spec fn is_affected(before: State, after: State, model: Name) -> Bool {
  after.models.row(model) is not none
    and (fate_in(before, model) != fate_in(after, model) or must_lapse(before, after, model))
}

pub spec fn is_true_entry(one: Affected, before: State, after: State, today: time.Date) -> Bool {
  is_affected(before, after, one.model)
    and fate_in(before, one.model) == one.before
    and fate_in(after, one.model) == one.after
    and before.counts.row((one.model, week_of(today) - 1)) == one.viewers
    and one.warnings_lapse == must_lapse(before, after, one.model)
}

// The same retirements are completed in both, and their rows are the same.
pub spec fn has_same_completions(before: State, after: State) -> Bool {
  every key: (Text, Name) {
    after.retirements.row(key) == before.retirements.row(key)
      or (before.retirements.row(key)?.completed_on is none
        and after.retirements.row(key)?.completed_on is none)
  }
}

// A standing warning told the model's owners that playback wouldn't stop as soon as `day`.
pub spec fn was_promised_more(state: State, model: Name, day: time.Date) -> Bool {
  state.warnings.row(model) is some(sent) and any warning in sent {
    not warning.has_lapsed and warning.not_before is some(promised) and promised > day
  }
}

pub proof fn new_state_is_rightly_warned() { claim all_are_rightly_warned(State {}) }
