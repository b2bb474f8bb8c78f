// Puts the stored records together, to judge the planned retirements.
import time
import ./readiness { has_had_notice, has_low_run, readiness_of }
import ./schedule { judge_all, outlasts_cleared, Outlook, Planned, Verdict }
import ./state { State }
import ./terms { Terms }

// Judges every planned retirement, in the order in which they're meant to happen.
pub fn verdicts(state: State, terms: Terms, today: time.Date) -> List<Verdict> {
  // If all that's cleared is carried out, a model that hasn't had full notice and a full run of
  // low weeks can still play something.
  claim every (model, row) in state.models.entries() {
    if not (has_had_notice(state, model, terms, today)
        and has_low_run(state, model, terms, today)) {
      any combination in row.plays { outlasts_cleared(combination, result, today) }
    }
  }

  judge_all(planned_in_order(state), outlooks_of(state, terms, today), today)
}

fn planned_in_order(state: State) -> List<Planned> {
  state.retirements_in_order().map(((target, row)) => Planned { target, wanted_on: row.wanted_on })
}

fn outlooks_of(state: State, terms: Terms, today: time.Date) -> List<Outlook> {
  state.models.all().to_list().map(((model, row)) => {
    Outlook { playable: row.plays, readiness: readiness_of(state, model, terms, today) }
  })
}
