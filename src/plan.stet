// Puts the stored records together, to judge the planned retirements.
part proofs/plan

import error
import time
import ./meaning {
  can_play, is_cleared, is_expected_cleared, is_retired, is_stranded_by, is_true_verdict,
  lists_the_stranded, may_strand, not_retired, one_goes_before,
}
import ./order { is_the_plan, planned_in_order, wanted_on }
import ./playback { Combination, Name, Target }
import ./readiness { is_ready, readiness_of }
import ./schedule {
  is_part_of, judge, judge_all, lists, outlasts_cleared, Outlook, Planned, strands_in_turn, Verdict,
}
import ./state { key_of, Retirement, State }
import ./stranding { Gone, strands }

// Judges every planned retirement, in the order in which they're meant to happen.
pub fn verdicts(state: State, today: time.Date) -> List<Verdict> {
  claim is_the_plan(result.map(verdict => verdict.planned), state)
  claim every verdict in result { is_true_verdict(verdict, state, today) }

  // If all that's cleared is carried out, a model that isn't ready can still play something.
  claim every (model, row) in state.models.entries() {
    if can_play(state, row.plays) and not is_ready(state, model, today) {
      any combination in row.plays {
        not is_retired(state, combination) and outlasts_cleared(combination, result, today)
      }
    }
  }

  (plan, outlooks) = (planned_in_order(state), outlooks_of(state, today))
  judged = judge_all(plan, outlooks, today)
  prove every at, verdict in judged { is_true_verdict(verdict, state, today) } by {
    judgment_is_true(verdict, plan, at, outlooks, state, today)
  }

  judged
}

// Judges one retirement as `verdicts` does. Returns none if it isn't planned, or is completed.
pub fn verdict_for(state: State, target: Target, today: time.Date) -> Verdict? {
  claim (result is not none) == (wanted_on(state, target) is not none)
  claim if result is some(verdict) {
    verdict.planned.target == target and is_true_verdict(verdict, state, today)
  }

  claim if result is some(verdict) and verdict.is_cleared(today) {
    every (model, row) in state.models.entries() {
      if can_play(state, row.plays) and not is_ready(state, model, today) {
        any combination in row.plays {
          not is_retired(state, combination) and not target.takes(combination)
        }
      }
    }
  }

  plan = planned_in_order(state)
  at = try plan.find_where(planned => planned.target == target)
  outlooks = outlooks_of(state, today)
  spec nothing = Gone { formats: SpecSet<Text>(), deliveries: SpecSet<Text>() }
  prove every outlook in outlooks {
    if strands(target, nothing, outlook.playable) { strands_in_turn(plan, at, outlook.playable) }
  }

  verdict = judge(plan, at, outlooks, today)
  proof judgment_is_true(verdict, plan, at, outlooks, state, today)
  prove every outlook in outlooks {
    if strands(target, nothing, outlook.playable) {
      outlook.readiness.ready_day() <= verdict.earliest_day
    }
  }

  verdict
}

// The plan, a retirement's own report and its completion all go by one verdict.
pub proof fn verdicts_agree(state: State, target: Target, today: time.Date) {
  claim if verdicts(state, today) returns all and verdict_for(state, target, today) returns one {
    (every verdict in all {
      if verdict.planned.target == target { one == verdict }
    }) and if one is some(verdict) { verdict.planned.target == target and all.has(verdict) }
  }
}

// Records that a retirement has been carried out. Fails unless it's cleared.
pub fn complete(edit state: State, target: Target, today: time.Date) {
  claim succeeds == is_cleared(old state, target, today)
  claim if succeeds { state.is_completed(target) }

  // All that changes is the day on which this retirement was completed.
  claim identical(state, State { ..old state, retirements: state.retirements })
  claim state.retirements.differs_only_at((old state).retirements, key_of(target))
  claim if (old state).row_of(target) is some(row) {
    state.row_of(target) == if succeeds { Retirement { ..row, completed_on: today } } else { row }
  }

  claim every (model, row) in (old state).models.entries() {
    if can_play(old state, row.plays) and not can_play(state, row.plays) {
      is_ready(old state, model, today)
    }
  }

  check_not_completed(state, target)
  verdict = error.found(verdict_for(state, target, today))
  if not verdict.is_cleared(today) {
    fail error.conflict("that retirement isn't cleared yet", code: "not_cleared")
  }

  row = state.retirements.get(key_of(target)) else panic("a retirement with a verdict is stored")
  state.retirements.put(key_of(target), Retirement { ..row, completed_on: today })
}

pub fn check_not_completed(state: State, target: Target) {
  if state.is_completed(target) {
    fail error.conflict("that retirement is already completed", code: "completed")
  }
}

fn outlooks_of(state: State, today: time.Date) -> List<Outlook> {
  claim describe_all(result, state, today)

  var outlooks = List<Outlook>()
  rows = state.models.all().to_list()
  for done, (model, row) in rows {
    invariant outlooks.size == done
    invariant every at in 0..done {
      describes(outlooks[at], state, rows[at].0, rows[at].1.plays, today)
    }

    playable = state.still_playable(row.plays)
    outlooks.push(Outlook { playable, readiness: readiness_of(state, model, today) })
  }

  outlooks
}

spec fn describe_all(outlooks: [Outlook], state: State, today: time.Date) -> Bool {
  outlooks.size == state.models.entries().size
    and every at, (model, row) in state.models.entries() {
      describes(outlooks[at], state, model, row.plays, today)
    }
}

spec fn describes(
  outlook: Outlook,
  state: State,
  model: Name,
  plays: [Combination],
  today: time.Date,
) -> Bool {
  outlook.readiness.model == model
    and outlook.readiness.is_true_of(state, today)
    and outlook.playable == not_retired(state, plays)
}
