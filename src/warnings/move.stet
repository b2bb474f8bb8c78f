// Correcting the day of a mailing, for all of its models or none.
import json { Json }
import time
import /src/calendar { GivenDate }
import /src/meaning { was_promised_more }
import /src/playback { Name }
import /src/refusals { bad_request_at, conflict_at }
import /src/state { State, Warning }
import ./checks { are_distinct, check_has_gone_out, check_listed_once, model_field }
import ./doubts { adds_nothing_doubtful, check_move_not_doubtful }

pub data Move is Json {
  from: GivenDate,
  to: GivenDate,
  models: List<Name>,
  confirmed: Bool = false,
}

pub fn move_warnings(edit state: State, move: Move, today: time.Date) {
  claim identical(state, State { ..old state, warnings: state.warnings })
  claim if succeeds { move.to <= today }

  // It's for all of the named models or none, and for no other.
  claim if fails { identical(state, old state) }
  claim if succeeds {
    every model in move.models { is_moved(old state, state, model, move) }
  }

  claim every model: Name {
    move.models.has(model) or state.warnings.row(model) == (old state).warnings.row(model)
  }

  // No model loses a warning, or is promised anything else.
  claim every model: Name {
    state.warnings.row(model)?.size == (old state).warnings.row(model)?.size
  }

  claim every model: Name {
    every day: time.Date {
      was_promised_more(state, model, day) == was_promised_more(old state, model, day)
    }
  }

  claim if not move.confirmed {
    every model: Name { adds_nothing_doubtful(old state, state, model, today) }
  }

  check_has_gone_out(move.to, "to", today)
  if move.to == move.from { fail bad_request_at("to", "can't be the same as from") }

  check_movable(state, move)
  if not move.confirmed and not move.models.is_empty() {
    check_move_not_doubtful(state, move, today)
  }

  for model in move.models {
    state.warnings.put(model, state.warnings_of(model).map(warning => {
      if move.applies_to(warning) { Warning { ..warning, sent_on: move.to } } else { warning }
    }))
  }
}

fn Move.applies_to(self, warning: Warning) -> Bool {
  warning.sent_on == @from and not warning.has_lapsed
}

fn check_movable(state: State, move: Move) {
  claim if succeeds { are_distinct(move.models) }
  claim if succeeds {
    every model in move.models {
      state.warnings.row(model) is some(sent)
        and any warning in sent { warning.sent_on == move.from and not warning.has_lapsed }
    }
  }

  var named = Set<Text>()
  for index, model in move.models {
    field = model_field(index)
    check_listed_once(state, edit named, model, field)

    sent = state.warnings_of(model)
    moving = sent.first_where(warning => move.applies_to(warning)) else fail conflict_at(
      field,
      "has no standing warning of the day to move from",
      code: "not_warned",
    )

    if sent.any(warning => warning.sent_on == move.to) {
      fail conflict_at(field, "already has a warning of the day to move to", code: "already_warned")
    }

    if moving.not_before is some(promised) and move.to > promised {
      fail conflict_at(field, "would be warned later than its not_before", code: "after_promise")
    }
  }
}

// The claims' own words for the rules.

// The model had a standing warning of the day `from`. That now has the day `to`, and nothing else
// about its warnings differs.
spec fn is_moved(before: State, after: State, model: Name, move: Move) -> Bool {
  before.warnings.row(model) is some(was)
    and after.warnings.row(model) is some(sent)
    and (any warning in was { warning.sent_on == move.from and not warning.has_lapsed })
    and sent.size == was.size
    and every at in 0..was.size {
      sent[at].not_before == was[at].not_before
        and sent[at].has_lapsed == was[at].has_lapsed
        and sent[at].lapsed_on == was[at].lapsed_on
        and sent[at].sent_on
          == if was[at].sent_on == move.from and not was[at].has_lapsed {
            move.to
          } else {
            was[at].sent_on
          }
    }
}
