// A set of changes to the models and the plan, which is made as one step.
import error
import json { Json }
import time
import ./calendar { GivenDate }
import ./fates { Affected, affected_models }
import ./playback { Kind, Name, Target, Targets }
import ./state { key_of, max_models, max_retirements, Model, Plays, Retirement, State }

pub data Listing is Json { model: Name, plays: Plays }
pub data Planning is Json { kind: Kind, name: Name, wanted_on: GivenDate }

pub data ChangeSet is Json {
  models: List<Listing> = [],
  withdraw: List<Target> = [],
  retire: List<Planning> = [],
  confirmed: Bool = false,
}

fn Planning.target(self) -> Target { Target { kind: @kind, name: @name } }

// Makes the changes, and returns the models whose fate they change. A refusal may leave some of
// them made, so `state` has to be thrown away then.
pub fn apply(edit state: State, set: ChangeSet, today: time.Date) -> List<Affected> {
  before = copy state
  list_models(edit state, set.models)
  change_plan(edit state, set.withdraw, set.retire)
  check_limits(state)

  // Only the result is judged, so no warning lapses on the way to it.
  affected = affected_models(before, state, today)
  lapsing = affected.filter(one => one.warnings_lapse).map(one => one.model)
  if not lapsing.is_empty() and not set.confirmed { fail unconfirmed(lapsing.size) }
  for model in lapsing { state.lapse_warnings(model) }
  affected
}

fn unconfirmed(count: Int) -> error.Error {
  loss: error.Sentence = if count == 1 {
    "1 model would lose its notice"
  } else {
    "{count} models would lose their notice"
  }

  error.conflict(
    "{loss}. If the set is right, send it again with \"confirmed\": true",
    code: "unconfirmed",
  )
}

fn list_models(edit state: State, listings: [Listing]) {
  var seen = Set<Text>()
  for index, listing in listings {
    if seen.has(listing.model) {
      fail error.with_field(error.bad_request("is listed twice"), "models[{index}]")
    }

    seen.add(listing.model)
    state.models.put(listing.model, Model { plays: listing.plays })
  }
}

fn change_plan(edit state: State, withdraw: [Target], retire: [Planning]) {
  var named = Targets {}
  for index, target in withdraw {
    field = "withdraw[{index}]"
    check_may_change(state, target, named, field)
    if not state.retirements.has(key_of(target)) {
      fail error.with_field(error.bad_request("isn't planned"), field)
    }

    named.add(target)
    state.retirements.remove(key_of(target))
  }

  played = all_played(state)
  for index, planning in retire {
    (target, field) = (planning.target(), "retire[{index}]")
    check_may_change(state, target, named, field)

    // A misspelled name would strand nobody, and so be cleared at once.
    if not state.retirements.has(key_of(target)) and not played.has(target) {
      fail error.with_field(error.conflict("isn't played by any model", code: "not_played"), field)
    }

    named.add(target)
    state.retirements.put(key_of(target), Retirement { wanted_on: planning.wanted_on })
  }
}

// `named` has the retirements that the set's earlier entries named.
fn check_may_change(state: State, target: Target, named: Targets, field: Str) {
  if named.has(target) {
    fail error.with_field(error.bad_request("is listed twice"), field)
  }

  if state.is_completed(target) {
    fail error.with_field(error.conflict("is already completed", code: "completed"), field)
  }
}

// Returns every format and delivery method that's in a model's list.
fn all_played(state: State) -> Targets {
  var played = Targets {}
  for row in state.models.all() {
    for combination in row.value().plays {
      played.formats.add(combination.format)
      played.deliveries.add(combination.delivery)
    }
  }

  played
}

// `State.rules` has these limits too, but a trial never gets as far as the rules.
fn check_limits(state: State) {
  if state.models.size() > max_models { fail error.conflict("There can be at most 5,000 models.") }
  if state.retirements.size() > max_retirements {
    fail error.conflict("There can be at most 200 retirements.")
  }
}
