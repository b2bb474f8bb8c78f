// Recording a batch of warnings, for all of its models or none.
import json { Json }
import time
import /src/calendar { GivenDate }
import /src/limits { Limit }
import /src/meaning { is_doomed, is_notice_shortened }
import /src/playback { Name }
import /src/readiness { is_warned }
import /src/refusals { bad_request_at, conflict_at }
import /src/state { State, Warning }
import ./checks { are_distinct, check_has_gone_out, check_listed_once, model_field }
import ./doubts { adds_nothing_doubtful, check_batch_not_doubtful, undercuts }

pub data Mailing is Json {
  sent_on: GivenDate,
  models: List<Name>,
  not_before: GivenDate? = none,
  confirmed: Bool = false,
}

pub fn record(edit state: State, mailing: Mailing, today: time.Date) {
  claim if succeeds { mailing.sent_on <= today }
  claim every model: Name { adds_only(old state, state, model, mailing.sent_on) }
  claim if not mailing.confirmed {
    every model: Name { adds_nothing_doubtful(old state, state, model, today) }
  }

  claim if not mailing.confirmed {
    every model: Name { not is_notice_shortened(old state, state, model) }
  }

  check_has_gone_out(mailing.sent_on, "sent_on", today)
  if mailing.not_before is some(promised) and promised < mailing.sent_on {
    fail bad_request_at("not_before", "can't be before sent_on")
  }

  check_models(state, mailing.models)
  check_room(state, mailing)
  if not mailing.confirmed { check_batch_not_doubtful(state, mailing, today) }

  for done, model in mailing.models {
    invariant every later in done..mailing.models.size {
      state.warnings.row(mailing.models[later]) == (old state).warnings.row(mailing.models[later])
    }

    invariant if not mailing.confirmed {
      every other: Name {
        if is_warned(old state, other) and (old state).warnings.row(other) is some(was) {
          state.warnings.row(other) is some(sent) and holds_as_long(was, sent)
        }
      }
    }

    state.warnings.put(model, with_mailing(state.warnings_of(model), mailing))
  }
}

fn check_models(state: State, models: [Name]) {
  claim if succeeds { are_distinct(models) }
  claim if succeeds {
    every model in models {
      state.models.row(model) is some(row) and is_doomed(state, row.plays)
    }
  }

  targets = state.all_targets()
  var named = Set<Text>()
  for index, model in models {
    field = model_field(index)
    check_listed_once(state, edit named, model, field)

    // Otherwise the clock would start before there's anything to warn of.
    if not state.is_all_taken(model, targets) {
      fail conflict_at(field, "isn't stranded by the plan", code: "not_stranded")
    }
  }
}

// `State.rules` has this limit too, but can't say which model is at fault.
fn check_room(state: State, mailing: Mailing) {
  for index, model in mailing.models {
    others = state.warnings_of(model).count(warning => warning.sent_on != mailing.sent_on)
    if others >= Limit.warnings.most {
      fail conflict_at(model_field(index), "can have at most {Limit.warnings.most} warnings")
    }
  }
}

// A warning from the same day is replaced, but its promise is kept unless the mailing gives one.
fn with_mailing(sent: [Warning], mailing: Mailing) -> List<Warning> {
  claim if (any warning in sent { not warning.has_lapsed }) and not undercuts(mailing, sent) {
    holds_as_long(sent, result)
  }

  same_day = sent.filter(warning => warning.sent_on == mailing.sent_on)
  promised = same_day.filter_map(warning => warning.not_before).max()
  others = sent.filter(warning => warning.sent_on != mailing.sent_on)
  others + [Warning { sent_on: mailing.sent_on, not_before: mailing.not_before else promised }]
}

// The claims' own words for the rules.

// The model has no new warning, except for this day.
spec fn adds_only(before: State, after: State, model: Name, sent_on: time.Date) -> Bool {
  if after.warnings.row(model) is some(sent) {
    every warning in sent {
      warning.sent_on == sent_on or (before.warnings.row(model) is some(was) and was.has(warning))
    }
  }
}

// No standing warning in `sent` is earlier than all of those in `was`, and each promise still
// stands.
spec fn holds_as_long(was: [Warning], sent: [Warning]) -> Bool {
  (every warning in sent {
    warning.has_lapsed
      or any first in was { not first.has_lapsed and first.sent_on <= warning.sent_on }
  })
    and every first in was {
      if not first.has_lapsed and first.not_before is some(promised) {
        any warning in sent {
          not warning.has_lapsed and warning.not_before is some(kept) and kept >= promised
        }
      }
    }
}
