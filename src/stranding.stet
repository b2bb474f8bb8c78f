// Which retirement strands which model.
import ./playback { Combination, Target, Targets }

// Returns whether retiring `target` can take a model's last playable combination, when any of the
// `earlier` retirements may have gone before it.
//
// It isn't enough to look at what's left once all of those have gone, since one of them may be held
// up. If a model plays mpeg2/hls and vc1/dash, and the order is mpeg2, vc1, dash, then dash strands
// it whenever vc1 slips.
pub fn can_strand(target: Target, earlier: Targets, playable: [Combination]) -> Bool {
  claim result == any gone: Gone { gone.is_among(earlier) and strands(target, gone, playable) }

  prove every last in playable {
    sparing(earlier, last).is_among(earlier) and not sparing(earlier, last).takes(last)
  }

  playable.any(last => {
    target.takes(last)
      and playable.all(other => target.takes(other) or can_go_before(other, last, earlier))
  })
}

// Returns whether one of the `earlier` retirements takes `other` and leaves `last`.
fn can_go_before(other: Combination, last: Combination, earlier: Targets) -> Bool {
  (other.format != last.format and earlier.formats.has(other.format))
    or (other.delivery != last.delivery and earlier.deliveries.has(other.delivery))
}

// The claims' own words for the rule. `Gone` is any choice of retirements that have happened.
pub spec data Gone { formats: SpecSet<Text>, deliveries: SpecSet<Text> }

pub spec fn Gone.takes(self, combination: Combination) -> Bool {
  @formats.has(combination.format) or @deliveries.has(combination.delivery)
}

pub spec fn Gone.and_also(self, target: Target) -> Gone {
  match target.kind {
    :format => Gone { ..self, formats: @formats.with_key(target.name) }
    :delivery => Gone { ..self, deliveries: @deliveries.with_key(target.name) }
  }
}

pub spec fn Gone.is_among(self, targets: Targets) -> Bool {
  every name: Text {
    (if @formats.has(name) { targets.formats.has(name) })
      and (if @deliveries.has(name) { targets.deliveries.has(name) })
  }
}

// The model can still play something after `gone`, and nothing once `target` has gone too.
pub spec fn strands(target: Target, gone: Gone, playable: [Combination]) -> Bool {
  (any combination in playable { not gone.takes(combination) })
    and every combination in playable { gone.takes(combination) or target.takes(combination) }
}

// Those of `targets` that leave this combination.
spec fn sparing(targets: Targets, combination: Combination) -> Gone {
  Gone {
    formats: SpecSet.of(targets.formats.keys()).without(combination.format),
    deliveries: SpecSet.of(targets.deliveries.keys()).without(combination.delivery),
  }
}
