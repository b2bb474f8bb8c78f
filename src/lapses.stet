// What an engineer's change does to the warnings that stand. Nothing else lapses one.
import error
import time
import ./fates { Affected, affected_models }
import ./meaning { dates_its_lapses, is_affected, is_true_entry, keeps_notice, must_lapse }
import ./playback { Name }
import ./readiness { is_warned }
import ./state { State }

// Whether the engineer has confirmed the request, and what they're told to do if they need to.
pub data Confirmation { is_given: Bool, advice: Literal }

// Finishes a change from `before` that has left the warnings alone so far. It lapses those that the
// change ends, and returns the affected ones of `models`. Any change that may alter a warned
// model's fate has to call this, and name that model. The rules refuse one that leaves out a lapse.
pub fn settle_warnings(
  before: State,
  edit state: State,
  models: [Name],
  confirmation: Confirmation,
  today: time.Date,
) -> List<Affected> {
  proved require identical(state.warnings, before.warnings)
  claim identical(state, State { ..old state, warnings: state.warnings })
  claim if succeeds {
    every one in result { is_true_entry(one, before, state, today) }
  }

  claim if succeeds {
    every model in models {
      if is_affected(before, state, model) {
        any one in result { one.model == model }
      }
    }
  }

  claim if succeeds {
    every model: Name {
      if models.has(model) and must_lapse(before, state, model) {
        not is_warned(state, model)
      } else {
        state.warnings.row(model) == before.warnings.row(model)
      }
    }
  }

  claim every model: Name { dates_its_lapses(before, state, model, today) }
  claim if succeeds and not confirmation.is_given {
    every model in models { keeps_notice(before, state, model) }
  }

  affected = affected_models(before, state, models, today)
  overridden = affected.filter(one => overrides_notice(one, before))
  if not overridden.is_empty() and not confirmation.is_given {
    fail unconfirmed(overridden.size, confirmation.advice)
  }

  lapse_all(edit state, affected.filter(one => one.warnings_lapse).map(one => one.model), today)
  affected
}

// A model that's lost holds up no retirement, even though its warnings still stand.
fn overrides_notice(one: Affected, before: State) -> Bool {
  one.warnings_lapse
    or (one.before is some(:stranded)
      and one.after is :lost
      and before.has_standing_warning(one.model))
}

fn unconfirmed(count: Int, advice: Literal) -> error.Error {
  loss: error.Sentence = if count == 1 {
    "1 model would lose its notice"
  } else {
    "{count} models would lose their notice"
  }

  error.conflict("{loss}. {advice}", code: "unconfirmed")
}

fn lapse_all(edit state: State, models: [Name], today: time.Date) {
  claim identical(state, State { ..old state, warnings: state.warnings })
  claim every model in models { not is_warned(state, model) }
  claim every model: Name {
    models.has(model) or state.warnings.row(model) == (old state).warnings.row(model)
  }

  claim every model: Name { dates_its_lapses(old state, state, model, today) }

  for model in models {
    _ = state.warnings.update(model, sent => sent = sent.map(warning => warning.lapsed(today)))
  }
}
