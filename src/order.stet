// The order in which the planned retirements are meant to happen.
import time
import ./playback { Target }
import ./schedule { Planned }
import ./state { comes_first, State }

pub fn planned_in_order(state: State) -> List<Planned> {
  claim is_the_plan(result, state)

  pending = state.retirements_in_order().filter(((_, row)) => row.completed_on is none)
  pending.map(((target, row)) => Planned { target, wanted_on: row.wanted_on })
}

// Returns the retirements that are planned to go before this one.
pub fn planned_before(state: State, target: Target) -> List<Target> {
  order = planned_in_order(state).map(planned => planned.target)
  copy order[..order.find(target) else panic("the retirement is planned")]
}

// The claims' own words for the rules, which read the stored rows and nothing that the code found.

// `plan` has every retirement that's planned and no other, in order.
pub spec fn is_the_plan(plan: [Planned], state: State) -> Bool {
  (every planned in plan { wanted_on(state, planned.target) == planned.wanted_on })
    and (every target: Target {
      if wanted_on(state, target) is not none {
        any planned in plan { planned.target == target }
      }
    })
    and every later in 0..plan.size {
      every earlier in 0..later { goes_before(state, plan[earlier].target, plan[later].target) }
    }
}

// This is none unless the retirement is planned, and not yet completed.
pub spec fn wanted_on(state: State, target: Target) -> time.Date? {
  if state.row_of(target) is some(row) and row.completed_on is none { row.wanted_on } else { none }
}

pub spec fn goes_before(state: State, first: Target, second: Target) -> Bool {
  wanted_on(state, first) is some(first_on)
    and wanted_on(state, second) is some(second_on)
    and comes_first(first, first_on, second, second_on)
}
