// When a model may lose playback: once its owners have had full notice, and the latest weeks have
// all been low-usage weeks.
import time
import ./calendar { monday_of, week_of }
import ./playback { Name }
import ./state { State, Viewers }
import ./terms { Terms }

// The days are day numbers. One that's still ahead supposes that a missing warning goes out today,
// and that every week from this one on is a low one.
pub data Readiness {
  model: Name,
  warned_on: time.Date?,
  notice_ends: Int,
  low_weeks: Int,  // how many in a row there have just been, up to the number that's needed
  run_ends: Int,
  viewers: Viewers?,  // last week's count
}

pub fn Readiness.ready_day(self) -> Int { max(@notice_ends, @run_ends) }

pub fn readiness_of(state: State, model: Name, today: time.Date) -> Readiness {
  claim result.model == model
  claim result.is_true_of(state, today)
  claim if is_warned(state, model) {
    every day: time.Date {
      (result.notice_ends <= day.day_number()) == has_had_notice(state, model, state.terms, day)
    }
  } else {
    result.notice_ends == today.day_number() + state.terms.notice_days
  }

  // Notice runs from the first warning, so a reminder doesn't start it again. But any of them may
  // have promised a later day.
  standing = state.warnings_of(model).filter(warning => not warning.has_lapsed)
  warned_on = standing.min_by(warning => warning.sent_on.day_number())?.sent_on
  period_ends = (warned_on else today).day_number() + state.terms.notice_days
  promised = standing.filter_map(warning => warning.not_before?.day_number()).max()

  low_weeks = count_low_weeks(state, model, today)
  Readiness {
    model,
    warned_on,
    notice_ends: if promised is some(day) { max(period_ends, day) } else { period_ends },
    low_weeks,
    run_ends: monday_of(week_of(today) + state.terms.low_weeks - low_weeks),
    viewers: state.viewers_last_week(model, today),
  }
}

// Counts back from last week, and stops at one that's busy or missing.
fn count_low_weeks(state: State, model: Name, today: time.Date) -> Int {
  claim 0 <= result <= state.terms.low_weeks
  claim every week in week_of(today) - result..week_of(today) { is_low(state, model, week) }
  claim result == state.terms.low_weeks or not is_low(state, model, week_of(today) - result - 1)

  this_week = week_of(today)
  for count in 0..state.terms.low_weeks {
    viewers = state.counts.get((model, this_week - count - 1)) else return count
    if viewers > state.terms.low_viewers { return count }
  }

  state.terms.low_weeks
}

// The claims' own words for the rules, which read the stored rows and nothing that the code found.

pub spec fn is_warned(state: State, model: Name) -> Bool {
  state.warnings.row(model) is some(sent) and any warning in sent { not warning.has_lapsed }
}

// The notice period has passed since one standing warning, and none of them promised a later day.
// This takes the terms apart from the state, so that `is_notice_shortened` can try all of them.
pub spec fn has_had_notice(state: State, model: Name, terms: Terms, today: time.Date) -> Bool {
  state.warnings.row(model) is some(sent)
    and (any warning in sent {
      not warning.has_lapsed and time.days_between(warning.sent_on, today) >= terms.notice_days
    })
    and every warning in sent {
      if not warning.has_lapsed and warning.not_before is some(promised) {
        promised.day_number() <= today.day_number()
      }
    }
}

// A week with no count is never a low one.
spec fn is_low(state: State, model: Name, week: Int) -> Bool {
  state.counts.row((model, week)) is some(viewers) and viewers <= state.terms.low_viewers
}

pub spec fn has_low_run(state: State, model: Name, today: time.Date) -> Bool {
  every week in week_of(today) - state.terms.low_weeks..week_of(today) {
    is_low(state, model, week)
  }
}

pub spec fn is_ready(state: State, model: Name, today: time.Date) -> Bool {
  has_had_notice(state, model, state.terms, today) and has_low_run(state, model, today)
}

// The forecast for `day`, which is today or later. It supposes that a missing warning goes out
// today, and that every week from this one on is low.
pub spec fn is_expected_ready(state: State, model: Name, today: time.Date, day: time.Date) -> Bool {
  expects_notice(state, model, today, day)
    and every week in week_of(day) - state.terms.low_weeks..week_of(day) {
      week >= week_of(today) or is_low(state, model, week)
    }
}

pub spec fn expects_notice(state: State, model: Name, today: time.Date, day: time.Date) -> Bool {
  if is_warned(state, model) {
    has_had_notice(state, model, state.terms, day)
  } else {
    time.days_between(today, day) >= state.terms.notice_days
  }
}

pub spec fn Readiness.is_true_of(self, state: State, today: time.Date) -> Bool {
  (@warned_on is not none) == is_warned(state, @model)
    and (@notice_ends <= today.day_number()) == has_had_notice(state, @model, state.terms, today)
    and (@run_ends <= today.day_number()) == has_low_run(state, @model, today)
    and every day: time.Date {
      if day.day_number() >= today.day_number() {
        (@ready_day() <= day.day_number()) == is_expected_ready(state, @model, today, day)
      }
    }
}
