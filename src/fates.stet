// What the retirements mean for each model, and how an engineer's change alters that, whether it's
// a new list, a withdrawal or a set.
import json { Json }
import time
import ./meaning { fate_in, is_affected, is_true_entry }
import ./playback { Name, Targets }
import ./state { State, Viewers }

pub type Fate = safe | stranded | lost

// `before` is none for a new model, and `viewers` if last week has no count.
pub data Affected {
  model: Name,
  before: Fate?,
  after: Fate,
  viewers: Viewers?,
  warnings_lapse: Bool,
}

pub Affected is Json { writes_null = true }

// Lists those of `models` whose fate differs, in the same order. The two states have the same
// warnings, and it's for the caller to lapse those that it's told to.
pub fn affected_models(
  before: State,
  after: State,
  models: [Name],
  today: time.Date,
) -> List<Affected> {
  claim every model in models { after.models.row(model) is not none }
  claim every one in result {
    models.has(one.model) and is_true_entry(one, before, after, today)
  }

  claim every model in models {
    if is_affected(before, after, model) {
      any one in result { one.model == model }
    }
  }

  (old_targets, new_targets) = (before.all_targets(), after.all_targets())
  var affected = List<Affected>()
  for model in models {
    was = fate_of(before, model, old_targets)
    fate = fate_of(after, model, new_targets) else panic("the model is listed")

    // Owners who regain playback were warned of the loss that they've had, and not of another.
    is_reprieved = fate is :safe or (was is some(:lost) and fate is :stranded)
    warnings_lapse = is_reprieved and before.has_standing_warning(model)
    if was != fate or warnings_lapse {
      viewers = before.viewers_last_week(model, today)
      affected.push(Affected { model, before: was, after: fate, viewers, warnings_lapse })
    }
  }

  affected
}

// `targets` is what the planned and completed retirements take. Returns none for an unlisted model.
fn fate_of(state: State, model: Name, targets: Targets) -> Fate? {
  claim if every name: Name {
    targets.formats.has(name) == (state.retirements.row(("format", name)) is not none)
      and targets.deliveries.has(name) == (state.retirements.row(("delivery", name)) is not none)
  } {
    result == fate_in(state, model)
  }

  if not (try state.models.read(model, row => targets.takes_all(row.plays))) { return :safe }
  if state.has_lost_playback(model) { :lost } else { :stranded }
}
