// The steps from a verdict's place in the plan to what it says of the stored rows.
part of plan

proof fn turn_follows_rows(state: State, plan: [Planned], at: Int, plays: [Combination]) {
  require is_the_plan(plan, state), 0 <= at < plan.size

  claim strands_in_turn(plan, at, not_retired(state, plays))
    == may_strand(state, plan[at].target, plays)

  spec target = plan[at].target
  prove every i in 0..plan.size { goes_before(state, plan[i].target, target) == (i < at) }
  prove every other: Target {
    if goes_before(state, other, target) {
      any i in 0..at { plan[i].target == other }
    }
  }

  prove every name: Text {
    lists(plan[..at], :format, name) == one_goes_before(state, :format, name, target)
  }

  prove every name: Text {
    lists(plan[..at], :delivery, name) == one_goes_before(state, :delivery, name, target)
  }

  prove every gone: Gone {
    is_part_of(gone, plan[..at]) == all_go_before(state, gone, target)
  }
}

proof fn judgment_is_true(
  verdict: Verdict,
  plan: [Planned],
  at: Int,
  outlooks: [Outlook],
  state: State,
  terms: Terms,
  today: time.Date,
) {
  require is_the_plan(plan, state), describe_all(outlooks, state, terms, today)
  require verdict.is_judgment(plan, at, outlooks, today)

  claim is_true_verdict(verdict, state, terms, today)

  spec target = plan[at].target
  spec rows = state.models.entries()
  prove every i in 0..rows.size {
    strands_in_turn(plan, at, outlooks[i].playable) == may_strand(state, target, rows[i].1.plays)
  } by {
    turn_follows_rows(state, plan, at, rows[i].1.plays)
  }

  prove every i in 0..rows.size {
    if may_strand(state, target, rows[i].1.plays) { verdict.stranded.has(outlooks[i].readiness) }
  }

  prove every readiness in verdict.stranded {
    any i in 0..rows.size {
      readiness == outlooks[i].readiness and may_strand(state, target, rows[i].1.plays)
    }
  }

  prove lists_the_stranded(verdict, state)
  prove every readiness in verdict.stranded { readiness.is_true_of(state, terms, today) }
  prove verdict.is_cleared(today) == is_cleared(state, target, terms, today)
  prove every day: time.Date {
    (verdict.earliest_day <= day.day_number())
      == is_expected_cleared(state, target, terms, today, day)
  }
}
