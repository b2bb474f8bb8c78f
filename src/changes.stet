// The routes by which a set of changes is tried, and then saved.
import json { Json }
import time
import server/http { Request, SignedIn }
import server/verbs { Verbs }
import ./change_set { apply, ChangeSet }
import ./fates { Affected }
import ./reports { plan_view, PlanView }
import ./state { database, State }

const max_body = 4 << 20

pub fn add_routes(edit router: http.Router<Text>) {
  // It works out the whole plan, as `GET /plan` does.
  router.with(
    http.Options { max_body, slow: :cut },
    group => group.read("POST /changes/try", try_out),
  )
}

data Outcome is Json { plan: PlanView, affected: List<Affected> }

fn carry_out(edit state: State, set: ChangeSet, today: time.Date) -> Outcome {
  affected = apply(edit state, set, today)
  Outcome { plan: plan_view(state, state.terms, today), affected }
}

fn try_out(_: SignedIn<Text>, request: Request, set: ChangeSet) -> Outcome {
  today = time.date(Clock.now())
  database.read(request, state => {
    var scratch = copy state

    // allow(lost-edit): a trial saves nothing
    carry_out(edit scratch, set, today)
  })
}
