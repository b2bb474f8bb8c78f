// Each planned retirement's earliest date, given the models that it strands.
import time
import ./playback { Combination, Kind, Target, Targets }
import ./readiness { Readiness }
import ./stranding { can_strand, Gone, strands }

pub data Planned { target: Target, wanted_on: time.Date }

// A model as it stands today.
pub data Outlook { playable: List<Combination>, readiness: Readiness }

// `earliest_day` is a day number, and is never before today.
pub data Verdict { planned: Planned, stranded: List<Readiness>, earliest_day: Int }

pub fn Verdict.is_cleared(self, today: time.Date) -> Bool { @earliest_day == today.day_number() }

// Judges the retirement that's at this position in `plan`, which is in the order in which they're
// meant to happen.
pub fn judge(plan: [Planned], at: Size, outlooks: [Outlook], today: time.Date) -> Verdict {
  require at < plan.size

  claim result.is_judgment(plan, at, outlooks, today)

  (planned, earlier) = (plan[at], targets_of(plan[..at]))
  var stranded = List<Readiness>()
  var earliest_day: Int = max(today.day_number(), planned.wanted_on.day_number())
  for outlook in outlooks {
    if can_strand(planned.target, earlier, outlook.playable) {
      stranded.push(outlook.readiness)
      earliest_day = max(earliest_day, outlook.readiness.ready_day())
    }
  }

  Verdict { planned, stranded, earliest_day }
}

fn targets_of(plan: [Planned]) -> Targets {
  claim every name: Text { result.formats.has(name) == lists(plan, :format, name) }
  claim every name: Text { result.deliveries.has(name) == lists(plan, :delivery, name) }

  var targets = Targets {}
  for planned in plan { targets.add(planned.target) }
  targets
}

// Judges every retirement. `plan` is in the order in which they're meant to happen.
pub fn judge_all(plan: [Planned], outlooks: [Outlook], today: time.Date) -> List<Verdict> {
  claim result.map(verdict => verdict.planned) == plan
  claim every at, verdict in result { verdict.is_judgment(plan, at, outlooks, today) }

  // Engineers may carry out all that's cleared, in any order, and no model that isn't ready loses
  // playback.
  claim every outlook in outlooks {
    if outlook.readiness.ready_day() > today.day_number() and not outlook.playable.is_empty() {
      any combination in outlook.playable { outlasts_cleared(combination, result, today) }
    }
  }

  var verdicts = List<Verdict>()
  spec var cleared = Gone { formats: SpecSet<Text>(), deliveries: SpecSet<Text>() }
  for at, planned in plan {
    invariant is_part_of(cleared, plan[..at])
    invariant every combination: Combination {
      cleared.takes(combination) or outlasts_cleared(combination, verdicts, today)
    }

    invariant every outlook in outlooks {
      if outlook.readiness.ready_day() > today.day_number() and not outlook.playable.is_empty() {
        any combination in outlook.playable { not cleared.takes(combination) }
      }
    }

    verdict = judge(plan, at, outlooks, today)
    spec cleared = if verdict.is_cleared(today) {
      cleared.and_also(planned.target)
    } else {
      cleared
    }

    verdicts.push(verdict)
  }

  verdicts
}

// The claims' own words for the rules.

// Only one verdict fits this.
pub spec fn Verdict.is_judgment(
  self,
  plan: [Planned],
  at: Int,
  outlooks: [Outlook],
  today: time.Date,
) -> Bool {
  if not (0 <= at < plan.size) { return false }
  soonest = max(today.day_number(), plan[at].wanted_on.day_number())
  @planned == plan[at]
    and @stranded == outlooks
      .filter(outlook => strands_in_turn(plan, at, outlook.playable))
      .map(outlook => outlook.readiness)
    // The date is late enough for everything, and no later.
    and @earliest_day >= soonest
    and (every readiness in @stranded { readiness.ready_day() <= @earliest_day })
    and (@earliest_day == soonest
      or any readiness in @stranded { readiness.ready_day() == @earliest_day })
}

// The retirement at this position takes the last combination, after some of those before it.
pub spec fn strands_in_turn(plan: [Planned], at: Int, playable: [Combination]) -> Bool {
  0 <= at < plan.size and any gone: Gone {
    is_part_of(gone, plan[..at]) and strands(plan[at].target, gone, playable)
  }
}

pub spec fn is_part_of(gone: Gone, plan: [Planned]) -> Bool {
  every name: Text {
    (if gone.formats.has(name) { lists(plan, :format, name) })
      and (if gone.deliveries.has(name) { lists(plan, :delivery, name) })
  }
}

pub spec fn lists(plan: [Planned], kind: Kind, name: Str) -> Bool {
  any planned in plan { planned.target.kind == kind and planned.target.name == name }
}

pub spec fn outlasts_cleared(
  combination: Combination,
  verdicts: [Verdict],
  today: time.Date,
) -> Bool {
  every verdict in verdicts {
    not (verdict.is_cleared(today) and verdict.planned.target.takes(combination))
  }
}
