// What the retirements mean for each model, and how a set of changes alters that.
import json { Json }
import time
import ./playback { Name, Targets }
import ./state { State, Viewers }

pub type Fate = safe | stranded | lost

// `before` is none for a new model, and `viewers` if last week has no count.
pub data Affected {
  model: Name,
  before: Fate?,
  after: Fate,
  viewers: Viewers?,
  warnings_lapse: Bool,
}

pub Affected is Json { writes_null = true }

// Lists the models whose fate differs, in order of name. The two states have the same warnings, and
// it's for the caller to lapse those that it's told to.
pub fn affected_models(before: State, after: State, today: time.Date) -> List<Affected> {
  (old_targets, new_targets) = (before.all_targets(), after.all_targets())
  var affected = List<Affected>()
  for model in after.models.all().keys() {
    was = fate_of(before, model, old_targets)
    fate = fate_of(after, model, new_targets) else panic("the model is listed")

    // Owners who regain playback were warned of the loss that they've had, and not of another.
    is_reprieved = fate is :safe or (was is some(:lost) and fate is :stranded)
    warnings_lapse =
      is_reprieved and before.warnings_of(model).any(warning => not warning.has_lapsed)
    if was != fate or warnings_lapse {
      viewers = before.viewers_last_week(model, today)
      affected.push(Affected { model, before: was, after: fate, viewers, warnings_lapse })
    }
  }

  affected
}

// `targets` is what the planned and completed retirements take. Returns none for an unlisted model.
fn fate_of(state: State, model: Name, targets: Targets) -> Fate? {
  if not (try state.models.read(model, row => targets.takes_all(row.plays))) { return :safe }
  if state.has_lost_playback(model) { :lost } else { :stranded }
}
