// The refusals that name the field at fault, such as `models[2]`.
import error
import ./playback { Name }

pub fn bad_request_at(field: Str, reason: error.Sentence) -> error.Error {
  error.with_field(error.bad_request(reason), field)
}

pub fn conflict_at(field: Str, reason: error.Sentence, code: error.Sentence = "") -> error.Error {
  error.with_field(error.conflict(reason, code: code), field)
}

pub fn listed_twice(field: Str) -> error.Error { bad_request_at(field, "is listed twice") }

pub fn unlisted_model(field: Str) -> error.Error { bad_request_at(field, "isn't a listed model") }

// Adds the model to those that the request has `named`, and refuses it if it's already there. This
// takes one model at a time, since a fault in an earlier entry may have to be refused first.
pub fn check_named_once(edit named: Set<Text>, model: Name, field: Str) {
  claim succeeds == not (old named).has(model)
  claim every name: Text { named.has(name) == (name == model or (old named).has(name)) }

  if not named.add(model) { fail listed_twice(field) }
}
