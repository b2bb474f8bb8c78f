// Each planned retirement's earliest date, given the models that it strands.
import time
import ./playback { Combination, Target, Targets }
import ./readiness { Readiness }
import ./stranding { can_strand, Gone, strands }

pub data Planned { target: Target, wanted_on: time.Date }

// A model as it stands today.
pub data Outlook { playable: List<Combination>, readiness: Readiness }

// `earliest_day` is a day number, and is never before today.
pub data Verdict { planned: Planned, stranded: List<Readiness>, earliest_day: Int }

pub fn Verdict.is_cleared(self, today: time.Date) -> Bool { @earliest_day == today.day_number() }

// Judges one retirement, given those that are planned to go before it.
pub fn judge(planned: Planned, earlier: Targets, outlooks: [Outlook], today: time.Date) -> Verdict {
  claim result.planned == planned
  claim result.stranded
    == outlooks
      .filter(outlook => can_strand(planned.target, earlier, outlook.playable))
      .map(outlook => outlook.readiness)

  // The date is late enough for everything, and no later.
  claim result.earliest_day >= max(today.day_number(), planned.wanted_on.day_number())
  claim every outlook in outlooks {
    if can_strand(planned.target, earlier, outlook.playable) {
      outlook.readiness.ready_day() <= result.earliest_day
    }
  }

  claim result.earliest_day == max(today.day_number(), planned.wanted_on.day_number())
    or any readiness in result.stranded { readiness.ready_day() == result.earliest_day }

  var stranded = List<Readiness>()
  var earliest_day: Int = max(today.day_number(), planned.wanted_on.day_number())
  for outlook in outlooks {
    if can_strand(planned.target, earlier, outlook.playable) {
      stranded.push(outlook.readiness)
      earliest_day = max(earliest_day, outlook.readiness.ready_day())
    }
  }

  Verdict { planned, stranded, earliest_day }
}

// Judges every retirement. `plan` is in the order in which they're meant to happen.
pub fn judge_all(plan: [Planned], outlooks: [Outlook], today: time.Date) -> List<Verdict> {
  claim result.map(verdict => verdict.planned) == plan

  // Engineers may carry out all that's cleared, in any order, and no model that isn't ready loses
  // playback.
  claim every outlook in outlooks {
    if outlook.readiness.ready_day() > today.day_number() and not outlook.playable.is_empty() {
      any combination in outlook.playable { outlasts_cleared(combination, result, today) }
    }
  }

  var verdicts = List<Verdict>(), earlier = Targets {}
  spec var cleared = Gone { formats: SpecSet<Text>(), deliveries: SpecSet<Text>() }
  for planned in plan {
    invariant cleared.is_among(earlier)
    invariant every combination: Combination {
      cleared.takes(combination) or outlasts_cleared(combination, verdicts, today)
    }

    invariant every outlook in outlooks {
      if outlook.readiness.ready_day() > today.day_number() and not outlook.playable.is_empty() {
        any combination in outlook.playable { not cleared.takes(combination) }
      }
    }

    verdict = judge(planned, earlier, outlooks, today)
    prove every outlook in outlooks {
      if strands(planned.target, cleared, outlook.playable) {
        can_strand(planned.target, earlier, outlook.playable)
      }
    }

    spec cleared = if verdict.is_cleared(today) {
      cleared.and_also(planned.target)
    } else {
      cleared
    }

    verdicts.push(verdict)
    earlier.add(planned.target)
  }

  verdicts
}

pub spec fn outlasts_cleared(
  combination: Combination,
  verdicts: [Verdict],
  today: time.Date,
) -> Bool {
  every verdict in verdicts {
    not (verdict.is_cleared(today) and verdict.planned.target.takes(combination))
  }
}
