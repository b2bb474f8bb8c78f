// The checks that a batch and a move have in common, which confirming doesn't lift.
import time
import /src/playback { Name }
import /src/refusals { bad_request_at, check_named_once, unlisted_model }
import /src/state { State }

pub fn model_field(index: Int) -> Text { "models[{index}]" }

pub fn check_has_gone_out(sent_on: time.Date, field: Str, today: time.Date) {
  if sent_on > today { fail bad_request_at(field, "can't be in the future") }
}

// Adds the model to those that the request has `named`, and refuses it if it's already there or
// isn't listed.
pub fn check_listed_once(state: State, edit named: Set<Text>, model: Name, field: Str) {
  claim succeeds == (not (old named).has(model) and state.models.row(model) is not none)
  claim every name: Text { named.has(name) == (name == model or (old named).has(name)) }

  check_named_once(edit named, model, field)
  if not state.models.has(model) { fail unlisted_model(field) }
}

// The claims' own words for the rules.

pub spec fn are_distinct(models: [Name]) -> Bool {
  every later in 0..models.size {
    every earlier in 0..later { models[earlier] != models[later] }
  }
}
