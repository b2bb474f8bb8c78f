// When a batch or a move looks like a slip, so that support has to confirm it.
import error
import time
import /src/playback { Name }
import /src/refusals { conflict_at }
import /src/state { State, Warning }
import ./batch { Mailing }
import ./checks { model_field }
import ./move { Move }

const max_unconfirmed_days = 30

// A mistyped date, or an old batch that's sent again, could give a model full notice at once.
pub fn check_batch_not_doubtful(state: State, mailing: Mailing, today: time.Date) {
  claim succeeds
    == (time.days_between(mailing.sent_on, today) <= 30 and every model in mailing.models {
      is_after_lapses(state, model, mailing.sent_on)
        and not (state.warnings.row(model) is some(sent) and undercuts(mailing, sent))
    })

  check_recent(mailing.sent_on, "sent_on", today)
  for index, model in mailing.models {
    (sent, field) = (state.warnings_of(model), model_field(index))
    check_after_lapses(sent, mailing.sent_on, field)

    standing = sent.filter(warning => not warning.has_lapsed)
    if not standing.is_empty() and standing.all(warning => warning.sent_on > mailing.sent_on) {
      fail unconfirmed(field, "was first warned on a later day, so its notice would be shortened")
    }

    if standing.any(warning => cuts_promise(mailing, warning)) {
      fail unconfirmed(field, "has a warning of that day with a later not_before")
    }
  }
}

// A wrong `to` gives false notice, just as a wrong `sent_on` does. But a move is meant to change
// the day from which notice runs, so it isn't doubted for that.
pub fn check_move_not_doubtful(state: State, move: Move, today: time.Date) {
  claim succeeds
    == (time.days_between(move.to, today) <= 30
      and every model in move.models { is_after_lapses(state, model, move.to) })

  check_recent(move.to, "to", today)
  for index, model in move.models {
    check_after_lapses(state.warnings_of(model), move.to, model_field(index))
  }
}

fn check_recent(sent_on: time.Date, field: Str, today: time.Date) {
  if time.days_between(sent_on, today) > max_unconfirmed_days {
    fail unconfirmed(field, "is more than {max_unconfirmed_days} days ago")
  }
}

fn check_after_lapses(sent: [Warning], sent_on: time.Date, field: Str) {
  if sent.any(warning => warning.has_lapsed and warning.sent_on >= sent_on) {
    fail unconfirmed(field, "has a lapsed warning from that day or later")
  }

  if sent.any(warning => warning.has_lapsed and warning.lapsed_on is some(day) and day >= sent_on) {
    fail unconfirmed(field, "has a warning that lapsed on that day or later")
  }
}

fn cuts_promise(mailing: Mailing, warning: Warning) -> Bool {
  warning.sent_on == mailing.sent_on
    and warning.not_before is some(promised)
    and mailing.not_before is some(given)
    and promised > given
}

fn unconfirmed(field: Str, doubt: error.Sentence) -> error.Error {
  conflict_at(
    field,
    "{doubt}. If the mailing is right, send it again with \"confirmed\": true",
    code: "unconfirmed",
  )
}

// The claims' own words for the rules.

// Any warning that the model has gained is from the last 30 days, and is later than all of those
// that had lapsed, and than their lapses. So it isn't notice of a loss that was called off.
pub spec fn adds_nothing_doubtful(
  before: State,
  after: State,
  model: Name,
  today: time.Date,
) -> Bool {
  if after.warnings.row(model) is some(sent) {
    every warning in sent {
      (before.warnings.row(model) is some(was) and was.has(warning))
        or (time.days_between(warning.sent_on, today) <= 30
          and is_after_lapses(before, model, warning.sent_on))
    }
  }
}

spec fn is_after_lapses(state: State, model: Name, sent_on: time.Date) -> Bool {
  if state.warnings.row(model) is some(sent) {
    every warning in sent {
      if warning.has_lapsed {
        warning.sent_on < sent_on and if warning.lapsed_on is some(day) { day < sent_on }
      }
    }
  }
}

// The mailing is earlier than all of the standing warnings, or brings one's promise forward.
pub spec fn undercuts(mailing: Mailing, sent: [Warning]) -> Bool {
  (any warning in sent { not warning.has_lapsed })
    and ((every warning in sent { warning.has_lapsed or warning.sent_on > mailing.sent_on })
      or any warning in sent { not warning.has_lapsed and cuts_promise(mailing, warning) })
}
