// What a television can play.
import error
import json { Json }

// The name of a model, a format or a delivery method. Capitals are refused, so that a retirement of
// "h264" can't overlook a model that lists "H264".
pub type Name = Text
  where is_name(it),
    "must be 1 to 64 lower-case letters, digits, dots, dashes or underscores, starting with a letter or digit"

// Reads a name from the path of a route that would save it. A bad one gets the 400 that it would in
// a body, where a route that just takes a Name answers 404.
pub fn check_name(field: Str, text: Str) -> Name {
  error.check_field(
    field,
    Name.of(text),
    "must be 1 to 64 lower-case letters, digits, dots, dashes or underscores, starting with a letter or digit",
  )
}

fn is_name(text: Str) -> Bool {
  1 <= text.size <= 64
    and text[0] is 'a'..='z' | '0'..='9'
    and text.bytes.all(byte => byte is 'a'..='z' | '0'..='9' | '.' | '-' | '_')
}

expect ["h264", "acme-tv_2.0", "4", "a".repeat(64)].all(text => is_name(text))
expect not ["", "H264", "a b", "a/b", "..", "é", "a".repeat(65)].any(text => is_name(text))

// One way to play a video: a format, sent by a delivery method.
pub data Combination is Json { format: Name, delivery: Name }

pub type Kind = format | delivery
pub Kind is Json

// What one retirement switches off: a format, or a delivery method.
pub data Target is Json { kind: Kind, name: Name }

pub fn Target.takes(self, combination: Combination) -> Bool {
  match @kind {
    :format => combination.format == @name
    :delivery => combination.delivery == @name
  }
}

// What several retirements switch off between them.
pub data Targets { formats: Set<Text> = Set(), deliveries: Set<Text> = Set() }

pub fn Targets.add(edit self, target: Target) {
  match target.kind {
    :format => @formats.add(target.name)
    :delivery => @deliveries.add(target.name)
  }
}

pub fn Targets.has(self, target: Target) -> Bool {
  match target.kind {
    :format => @formats.has(target.name)
    :delivery => @deliveries.has(target.name)
  }
}

pub fn Targets.takes(self, combination: Combination) -> Bool {
  @formats.has(combination.format) or @deliveries.has(combination.delivery)
}

pub fn Targets.takes_all(self, combinations: [Combination]) -> Bool {
  combinations.all(combination => @takes(combination))
}
