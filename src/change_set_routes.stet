// The routes by which a set of changes is tried, and then saved. What a set does to the records is
// in src/change_set.stet.
import json { Json }
import time
import server/http { Request, Response, SignedIn }
import server/verbs { Verbs }
import ./access { Engineer }
import ./change_set { apply, ChangeSet }
import ./fates { Affected }
import ./reports { long_read, plan_view, PlanView }
import ./state { database, State }

const max_body = 4 << 20

// Both work out the whole plan, which takes a few seconds at the limits.
pub fn add_routes(edit router: http.Router<Text>) {
  trying = http.Options { ..long_read, max_body }
  router.with(trying, group => group.read("POST /changes/try", try_out))

  // A change gets only 1 s unless `cpu` is more. Reads go on while it runs, but other writes wait.
  saving = http.Options { max_body, cpu: 30s }
  router.with(saving, group => group.write("POST /changes", save))
}

data Outcome is Json { plan: PlanView, affected: List<Affected> }

fn carry_out(edit state: State, set: ChangeSet, today: time.Date) -> Outcome {
  affected = apply(edit state, set, today)
  Outcome { plan: plan_view(state, today), affected }
}

fn try_out(_: SignedIn<Text>, request: Request, set: ChangeSet) -> Outcome {
  (confirmed, today) = (ChangeSet { ..set, confirmed: true }, time.date(Clock.now()))
  database.read(request, state => {
    var scratch = copy state

    // allow(lost-edit): a trial saves nothing
    carry_out(edit scratch, confirmed, today)
  })
}

// The reply is worked out in the same change, so that it shows this set and no later one.
fn save(engineer: Engineer, request: Request, set: ChangeSet) -> Response {
  database.write(request, engineer.caller, (state, tx) => {
    http.json_of(200, carry_out(edit state, set, time.date(tx.now)))
  })
}
