// The routes by which support staff record that a model's owners were told they'll lose playback.
import error
import json { Json }
import time
import server/http { Request, Response, SignedIn }
import server/verbs { Verbs }
import ./access { Support }
import ./calendar { GivenDate }
import ./meaning { is_doomed, is_notice_shortened, was_promised_more }
import ./playback { Name }
import ./readiness { is_warned }
import ./refusals { bad_request_at, check_named_once, conflict_at, unlisted_model }
import ./state { database, max_warnings, State, Warning }

pub fn add_routes(edit router: http.Router<Text>) {
  router.read("GET /models/:model/warnings", list)
  router.write("DELETE /models/:model/warnings/:sent_on", remove)

  // This leaves room for every model.
  router.with(http.Options { max_body: 1 << 20 }, group => {
    group.write("POST /warnings", add)
    group.write("POST /warnings/move", move)
  })
}

data Mailing is Json {
  sent_on: GivenDate,
  models: List<Name>,
  not_before: GivenDate? = none,
  confirmed: Bool = false,
}

data Saved is Json { saved: Int }

// Records the warning for all of the models or none.
fn add(support: Support, request: Request, mailing: Mailing) -> Response {
  database.write(request, support.caller, (state, tx) => {
    record(edit state, mailing, time.date(tx.now))
    http.json_of(200, Saved { saved: mailing.models.size })
  })
}

fn record(edit state: State, mailing: Mailing, today: time.Date) {
  claim if succeeds { mailing.sent_on <= today }
  claim every model: Name { adds_only(old state, state, model, mailing.sent_on) }
  claim if not mailing.confirmed {
    every model: Name { adds_nothing_doubtful(old state, state, model, today) }
  }

  claim if not mailing.confirmed {
    every model: Name { not is_notice_shortened(old state, state, model) }
  }

  if mailing.sent_on > today { fail bad_request_at("sent_on", "can't be in the future") }
  if mailing.not_before is some(promised) and promised < mailing.sent_on {
    fail bad_request_at("not_before", "can't be before sent_on")
  }

  check_models(state, mailing.models)
  check_room(state, mailing)
  if not mailing.confirmed { check_batch_not_doubtful(state, mailing, today) }

  for done, model in mailing.models {
    invariant every later in done..mailing.models.size {
      state.warnings.row(mailing.models[later]) == (old state).warnings.row(mailing.models[later])
    }

    invariant if not mailing.confirmed {
      every other: Name {
        if is_warned(old state, other) and (old state).warnings.row(other) is some(was) {
          state.warnings.row(other) is some(sent) and holds_as_long(was, sent)
        }
      }
    }

    state.warnings.put(model, with_mailing(state.warnings_of(model), mailing))
  }
}

// No standing warning in `sent` is earlier than all of those in `was`, and each promise still
// stands.
spec fn holds_as_long(was: [Warning], sent: [Warning]) -> Bool {
  (every warning in sent {
    warning.has_lapsed
      or any first in was { not first.has_lapsed and first.sent_on <= warning.sent_on }
  })
    and every first in was {
      if not first.has_lapsed and first.not_before is some(promised) {
        any warning in sent {
          not warning.has_lapsed and warning.not_before is some(kept) and kept >= promised
        }
      }
    }
}

// A warning from the same day is replaced, but its promise is kept unless the mailing gives one.
fn with_mailing(sent: [Warning], mailing: Mailing) -> List<Warning> {
  claim if (any warning in sent { not warning.has_lapsed }) and not mailing.undercuts(sent) {
    holds_as_long(sent, result)
  }

  same_day = sent.filter(warning => warning.sent_on == mailing.sent_on)
  promised = same_day.filter_map(warning => warning.not_before).max()
  others = sent.filter(warning => warning.sent_on != mailing.sent_on)
  others + [Warning { sent_on: mailing.sent_on, not_before: mailing.not_before else promised }]
}

fn check_models(state: State, models: [Name]) {
  claim if succeeds {
    every later in 0..models.size {
      every earlier in 0..later { models[earlier] != models[later] }
    }
  }

  claim if succeeds {
    every model in models {
      state.models.row(model) is some(row) and is_doomed(state, row.plays)
    }
  }

  targets = state.all_targets()
  var named = Set<Text>()
  for index, model in models {
    field = "models[{index}]"
    check_named_once(edit named, model, field)
    row = state.models.get(model) else fail unlisted_model(field)

    // Otherwise the clock would start before there's anything to warn of.
    if not targets.takes_all(row.plays) {
      fail conflict_at(field, "isn't stranded by the plan", code: "not_stranded")
    }
  }
}

// `State.rules` has this limit too, but can't say which model is at fault.
fn check_room(state: State, mailing: Mailing) {
  for index, model in mailing.models {
    others = state.warnings_of(model).count(warning => warning.sent_on != mailing.sent_on)
    if others >= max_warnings {
      fail conflict_at("models[{index}]", "can have at most {max_warnings} warnings")
    }
  }
}

// A mistyped date, or an old batch that's sent again, could give a model full notice at once.
fn check_batch_not_doubtful(state: State, mailing: Mailing, today: time.Date) {
  claim succeeds
    == (time.days_between(mailing.sent_on, today) <= 30 and every model in mailing.models {
      is_after_lapses(state, model, mailing.sent_on)
        and not (state.warnings.row(model) is some(sent) and mailing.undercuts(sent))
    })

  check_recent(mailing.sent_on, "sent_on", today)
  for index, model in mailing.models {
    (sent, field) = (state.warnings_of(model), "models[{index}]")
    check_after_lapses(sent, mailing.sent_on, field)

    standing = sent.filter(warning => not warning.has_lapsed)
    if not standing.is_empty() and standing.all(warning => warning.sent_on > mailing.sent_on) {
      fail unconfirmed(field, "was first warned on a later day, so its notice would be shortened")
    }

    if standing.any(warning => mailing.cuts_promise_of(warning)) {
      fail unconfirmed(field, "has a warning of that day with a later not_before")
    }
  }
}

fn Mailing.cuts_promise_of(self, warning: Warning) -> Bool {
  warning.sent_on == @sent_on
    and warning.not_before is some(promised)
    and @not_before is some(given)
    and promised > given
}

spec fn Mailing.undercuts(self, sent: [Warning]) -> Bool {
  (any warning in sent { not warning.has_lapsed })
    and ((every warning in sent { warning.has_lapsed or warning.sent_on > @sent_on })
      or any warning in sent { not warning.has_lapsed and @cuts_promise_of(warning) })
}

const max_unconfirmed_days = 30

fn check_recent(sent_on: time.Date, field: Str, today: time.Date) {
  if time.days_between(sent_on, today) > max_unconfirmed_days {
    fail unconfirmed(field, "is more than {max_unconfirmed_days} days ago")
  }
}

fn check_after_lapses(sent: [Warning], sent_on: time.Date, field: Str) {
  if sent.any(warning => warning.has_lapsed and warning.sent_on >= sent_on) {
    fail unconfirmed(field, "has a lapsed warning from that day or later")
  }

  if sent.any(warning => warning.has_lapsed and warning.lapsed_on is some(day) and day >= sent_on) {
    fail unconfirmed(field, "has a warning that lapsed on that day or later")
  }
}

fn unconfirmed(field: Str, doubt: error.Sentence) -> error.Error {
  conflict_at(
    field,
    "{doubt}. If the mailing is right, send it again with \"confirmed\": true",
    code: "unconfirmed",
  )
}

// The model has no new warning, except for this day.
spec fn adds_only(before: State, after: State, model: Name, sent_on: time.Date) -> Bool {
  if after.warnings.row(model) is some(sent) {
    every warning in sent {
      warning.sent_on == sent_on or (before.warnings.row(model) is some(was) and was.has(warning))
    }
  }
}

// Any warning that the model has gained is from the last 30 days, and is later than all of those
// that had lapsed, and than their lapses. So it isn't notice of a loss that was called off.
spec fn adds_nothing_doubtful(before: State, after: State, model: Name, today: time.Date) -> Bool {
  if after.warnings.row(model) is some(sent) {
    every warning in sent {
      (before.warnings.row(model) is some(was) and was.has(warning))
        or (time.days_between(warning.sent_on, today) <= 30
          and is_after_lapses(before, model, warning.sent_on))
    }
  }
}

spec fn is_after_lapses(state: State, model: Name, sent_on: time.Date) -> Bool {
  if state.warnings.row(model) is some(sent) {
    every warning in sent {
      if warning.has_lapsed {
        warning.sent_on < sent_on and if warning.lapsed_on is some(day) { day < sent_on }
      }
    }
  }
}

data Move is Json { from: GivenDate, to: GivenDate, models: List<Name>, confirmed: Bool = false }
data Moved is Json { moved: Int }

// Corrects the day of a mailing, for all of the models or none.
fn move(support: Support, request: Request, body: Move) -> Response {
  database.write(request, support.caller, (state, tx) => {
    move_warnings(edit state, body, time.date(tx.now))
    http.json_of(200, Moved { moved: body.models.size })
  })
}

fn move_warnings(edit state: State, move: Move, today: time.Date) {
  claim identical(state, State { ..old state, warnings: state.warnings })
  claim if succeeds { move.to <= today }

  // It's for all of the named models or none, and for no other.
  claim if fails { identical(state, old state) }
  claim if succeeds {
    every model in move.models { is_moved(old state, state, model, move) }
  }

  claim every model: Name {
    move.models.has(model) or state.warnings.row(model) == (old state).warnings.row(model)
  }

  // No model loses a warning, or is promised anything else.
  claim every model: Name {
    state.warnings.row(model)?.size == (old state).warnings.row(model)?.size
  }

  claim every model: Name {
    every day: time.Date {
      was_promised_more(state, model, day) == was_promised_more(old state, model, day)
    }
  }

  claim if not move.confirmed {
    every model: Name { adds_nothing_doubtful(old state, state, model, today) }
  }

  if move.to > today { fail bad_request_at("to", "can't be in the future") }
  if move.to == move.from { fail bad_request_at("to", "can't be the same as from") }

  check_movable(state, move)
  if not move.confirmed and not move.models.is_empty() {
    check_move_not_doubtful(state, move, today)
  }

  for model in move.models {
    state.warnings.put(model, state.warnings_of(model).map(warning => {
      if move.applies_to(warning) { Warning { ..warning, sent_on: move.to } } else { warning }
    }))
  }
}

fn Move.applies_to(self, warning: Warning) -> Bool {
  warning.sent_on == @from and not warning.has_lapsed
}

fn check_movable(state: State, move: Move) {
  claim if succeeds {
    every later in 0..move.models.size {
      every earlier in 0..later { move.models[earlier] != move.models[later] }
    }
  }

  claim if succeeds {
    every model in move.models {
      state.warnings.row(model) is some(sent)
        and any warning in sent { warning.sent_on == move.from and not warning.has_lapsed }
    }
  }

  var named = Set<Text>()
  for index, model in move.models {
    field = "models[{index}]"
    check_named_once(edit named, model, field)
    if not state.models.has(model) { fail unlisted_model(field) }

    sent = state.warnings_of(model)
    moving = sent.first_where(warning => move.applies_to(warning)) else fail conflict_at(
      field,
      "has no standing warning of the day to move from",
      code: "not_warned",
    )
    if sent.any(warning => warning.sent_on == move.to) {
      fail conflict_at(field, "already has a warning of the day to move to", code: "already_warned")
    }

    if moving.not_before is some(promised) and move.to > promised {
      fail conflict_at(field, "would be warned later than its not_before", code: "after_promise")
    }
  }
}

// A wrong `to` gives false notice, just as a wrong `sent_on` does. But a move is meant to change
// the day from which notice runs, so it isn't doubted for that.
fn check_move_not_doubtful(state: State, move: Move, today: time.Date) {
  claim succeeds
    == (time.days_between(move.to, today) <= 30
      and every model in move.models { is_after_lapses(state, model, move.to) })

  check_recent(move.to, "to", today)
  for index, model in move.models {
    check_after_lapses(state.warnings_of(model), move.to, "models[{index}]")
  }
}

// The model had a standing warning of the day `from`. That now has the day `to`, and nothing else
// about its warnings differs.
spec fn is_moved(before: State, after: State, model: Name, move: Move) -> Bool {
  before.warnings.row(model) is some(was)
    and after.warnings.row(model) is some(sent)
    and (any warning in was { warning.sent_on == move.from and not warning.has_lapsed })
    and sent.size == was.size
    and every at in 0..was.size {
      sent[at].not_before == was[at].not_before
        and sent[at].has_lapsed == was[at].has_lapsed
        and sent[at].lapsed_on == was[at].lapsed_on
        and sent[at].sent_on
          == if was[at].sent_on == move.from and not was[at].has_lapsed {
            move.to
          } else {
            was[at].sent_on
          }
    }
}

data WarningView { sent_on: time.Date, has_lapsed: Bool, not_before: time.Date? }
WarningView is Json { writes_null = true }

data WarningList is Json { warnings: List<WarningView> }

fn list(_: SignedIn<Text>, request: Request, model: Name) -> WarningList {
  database.read(request, state => {
    if not state.models.has(model) { fail error.not_found() }
    by_date = state.warnings_of(model).sorted_by(warning => warning.sent_on)
    WarningList {
      warnings: by_date.map(warning => WarningView {
        sent_on: warning.sent_on,
        has_lapsed: warning.has_lapsed,
        not_before: warning.not_before,
      }),
    }
  })
}

// Takes back a warning that was recorded by mistake.
fn remove(support: Support, request: Request, model: Name, sent_on: GivenDate) -> Response {
  database.write(request, support.caller, (state, _) => {
    if not state.warnings_of(model).any(warning => warning.sent_on == sent_on) {
      fail error.not_found()
    }

    remove_warning(edit state, model, sent_on)
    http.empty(204)
  })
}

fn remove_warning(edit state: State, model: Name, sent_on: time.Date) {
  others = state.warnings_of(model).filter(warning => warning.sent_on != sent_on)
  if others.is_empty() { state.warnings.remove(model) } else { state.warnings.put(model, others) }
}
