// A set of changes to the models and the plan, which is made as one step.
import error
import json { Json }
import time
import ./calendar { GivenDate }
import ./fates { Affected }
import ./lapses { Confirmation, settle_warnings }
import ./limits { Limit }
import ./meaning { has_same_completions, is_affected, is_true_entry, keeps_notice, must_lapse }
import ./playback { Kind, Name, Target, Targets }
import ./readiness { is_warned }
import ./refusals { bad_request_at, check_named_once, conflict_at, listed_twice }
import ./state { key_of, Model, Plays, Retirement, State }

pub data Listing is Json { model: Name, plays: Plays }
pub data Planning is Json { kind: Kind, name: Name, wanted_on: GivenDate }

pub data ChangeSet is Json {
  models: List<Listing> = [],
  withdraw: List<Target> = [],
  retire: List<Planning> = [],
  confirmed: Bool = false,
}

fn Planning.target(self) -> Target { Target { kind: @kind, name: @name } }

// Makes the changes, and returns the models whose fate they change. A refusal may leave some of
// them made, so `state` has to be thrown away then.
pub fn apply(edit state: State, set: ChangeSet, today: time.Date) -> List<Affected> {
  claim identical(state.counts, (old state).counts) and state.terms == (old state).terms
  claim has_same_completions(old state, state)

  // The models that it lists are just those that are affected.
  claim if succeeds {
    every one in result { is_true_entry(one, old state, state, today) }
  }

  claim if succeeds {
    every model: Name {
      if is_affected(old state, state, model) {
        any one in result { one.model == model }
      }
    }
  }

  // Warnings lapse if the result spares their model or gives it back playback, and are otherwise
  // untouched.
  claim if succeeds {
    every model: Name {
      if must_lapse(old state, state, model) {
        not is_warned(state, model)
      } else {
        state.warnings.row(model) == (old state).warnings.row(model)
      }
    }
  }

  // Nobody's notice is altered by surprise.
  claim if succeeds {
    every model: Name {
      if state.warnings.row(model) != (old state).warnings.row(model) {
        set.confirmed and any one in result { one.model == model and one.warnings_lapse }
      }
    }
  }

  claim if succeeds and not set.confirmed {
    every model: Name { keeps_notice(old state, state, model) }
  }

  before = copy state
  list_models(edit state, set.models)
  change_plan(edit state, set.withdraw, set.retire)
  check_limits(state)

  // Only the result is judged, so no warning lapses on the way to it.
  confirmation = Confirmation {
    is_given: set.confirmed,
    advice: "If the set is right, send it again with \"confirmed\": true",
  }

  settle_warnings(before, edit state, state.models.all().keys(), confirmation, today)
}

fn list_models(edit state: State, listings: [Listing]) {
  claim identical(state, State { ..old state, models: state.models })
  claim every model: Name {
    (old state).models.row(model) is none or state.models.row(model) is not none
  }

  var named = Set<Text>()
  for index, listing in listings {
    check_named_once(edit named, listing.model, "models[{index}]")
    state.models.put(listing.model, Model { plays: listing.plays })
  }
}

fn change_plan(edit state: State, withdraw: [Target], retire: [Planning]) {
  claim identical(state, State { ..old state, retirements: state.retirements })
  claim has_same_completions(old state, state)

  var named = Targets {}
  for index, target in withdraw {
    field = "withdraw[{index}]"
    check_may_change(state, target, named, field)
    if not state.retirements.has(key_of(target)) { fail bad_request_at(field, "isn't planned") }

    named.add(target)
    state.retirements.remove(key_of(target))
  }

  unplayed = state.unplayed(retire.map(planning => planning.target()))
  for index, planning in retire {
    (target, field) = (planning.target(), "retire[{index}]")
    check_may_change(state, target, named, field)
    if not state.retirements.has(key_of(target)) and unplayed.has(target) {
      fail conflict_at(field, "isn't played by any model", code: "not_played")
    }

    named.add(target)
    state.retirements.put(key_of(target), Retirement { wanted_on: planning.wanted_on })
  }
}

// `named` has the retirements that the set's earlier entries named.
fn check_may_change(state: State, target: Target, named: Targets, field: Str) {
  claim if succeeds { state.retirements.row(key_of(target))?.completed_on is none }

  if named.has(target) { fail listed_twice(field) }
  if state.is_completed(target) {
    fail conflict_at(field, "is already completed", code: "completed")
  }
}

// `State.rules` has these limits too, but a trial never gets as far as the rules.
fn check_limits(state: State) {
  for (limit, size) in [
    (Limit.models, state.models.size()),
    (Limit.retirements, state.retirements.size()),
  ] {
    if size > limit.most { fail error.conflict("{limit.message}") }
  }
}
