// The steps from a verdict's place in the plan to what it says of the stored rows.
part of plan

proof fn turn_follows_rows(state: State, plan: [Planned], at: Int, plays: [Combination]) {
  require is_the_plan(plan, state), 0 <= at < plan.size

  claim strands_in_turn(plan, at, not_retired(state, plays))
    == may_strand(state, plan[at].target, plays)

  spec target = plan[at].target
  prove every name: Text {
    lists(plan[..at], :format, name) == one_goes_before(state, :format, name, target)
  }

  prove every name: Text {
    lists(plan[..at], :delivery, name) == one_goes_before(state, :delivery, name, target)
  }
}

proof fn judgment_is_true(
  verdict: Verdict,
  plan: [Planned],
  at: Int,
  outlooks: [Outlook],
  state: State,
  today: time.Date,
) {
  require is_the_plan(plan, state), describe_all(outlooks, state, today)
  require verdict.is_judgment(plan, at, outlooks, today)

  claim is_true_verdict(verdict, state, today)

  spec target = plan[at].target
  spec rows = state.models.entries()
  prove every i in 0..rows.size {
    strands_in_turn(plan, at, outlooks[i].playable) == may_strand(state, target, rows[i].1.plays)
  } by {
    turn_follows_rows(state, plan, at, rows[i].1.plays)
  }

  prove every i in 0..rows.size {
    if may_strand(state, target, rows[i].1.plays) { verdict.stranded.has(outlooks[i].readiness) }
  }

  prove every readiness in verdict.stranded {
    any i in 0..rows.size {
      readiness == outlooks[i].readiness and may_strand(state, target, rows[i].1.plays)
    }
  }

  prove lists_the_stranded(verdict, state)
  prove every readiness in verdict.stranded { readiness.is_true_of(state, today) }
  prove verdict.is_cleared(today) == is_cleared(state, target, today)
  prove every day: time.Date {
    (verdict.earliest_day <= day.day_number()) == is_expected_cleared(state, target, today, day)
  }
}

// If the retirements that are wanted by `day` strand a model between them, one of them is held for
// it.
pub proof fn one_is_held(state: State, plan: [Planned], plays: [Combination], day: Int) {
  require is_the_plan(plan, state)

  claim if is_stranded_by(state, plays, day) {
    any planned in plan {
      planned.wanted_on.day_number() <= day and may_strand(state, planned.target, plays)
    }
  }

  if not is_stranded_by(state, plays, day) { return }
  spec playable = not_retired(state, plays)
  spec at = first_to_strand(plan, plan.size, playable, day)
  turn_follows_rows(state, plan, at, plays)
}

// Returns the position of the retirement that takes the last of `playable`.
spec fn first_to_strand(plan: [Planned], count: Int, playable: [Combination], day: Int) -> Int {
  require 0 <= count <= plan.size, playable.size > 0
  require every combination in playable { wanted_by(plan[..count], day).takes(combination) }
  decreases count

  claim 0 <= result < count and plan[result].wanted_on.day_number() <= day
  claim strands_in_turn(plan, result, playable)

  prove wanted_by(plan[..count], day).takes(playable[0])
  prove count > 0
  prove plan[..count][..count - 1] == plan[..count - 1]

  gone = wanted_by(plan[..count - 1], day)
  if every combination in playable { gone.takes(combination) } {
    first_to_strand(plan, count - 1, playable, day)
  } else {
    prove strands(plan[count - 1].target, gone, playable)
    count - 1
  }
}

spec fn wanted_by(plan: [Planned], day: Int) -> Gone {
  claim is_part_of(result, plan)
  claim every planned in plan {
    every combination: Combination {
      if planned.wanted_on.day_number() <= day and planned.target.takes(combination) {
        result.takes(combination)
      }
    }
  }

  last = plan.last() else return Gone { formats: SpecSet<Text>(), deliveries: SpecSet<Text>() }
  earlier = wanted_by(plan[..plan.size - 1], day)
  if last.wanted_on.day_number() <= day { earlier.and_also(last.target) } else { earlier }
}
