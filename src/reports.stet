// The routes that say when each retirement may happen, what it's waiting for, and who is due a
// warning.
import json { Json }
import settings
import time
import server/http { Request, SignedIn }
import server/verbs { Verbs }
import ./calendar { date_of }
import ./due { due_warnings }
import ./plan
import ./playback { Kind, Name, Target }
import ./schedule { Verdict }
import ./state { database }
import ./terms { Terms }

pub fn add_routes(edit router: http.Router<Text>) { router.read("GET /plan", show_plan) }

type Wait = wanted_date | warnings | notice | low_usage

data VerdictView is Json {
  kind: Kind,
  name: Name,
  wanted_on: time.Date,
  earliest_on: time.Date,
  is_cleared: Bool,
  waiting_for: List<Wait>,
  models_stranded: Int,
}

fn view(verdict: Verdict, today: time.Date) -> VerdictView {
  claim result.is_cleared == verdict.is_cleared(today)
  claim result.earliest_on.day_number() == verdict.earliest_day

  VerdictView {
    kind: verdict.planned.target.kind,
    name: verdict.planned.target.name,
    wanted_on: verdict.planned.wanted_on,
    earliest_on: date_of(verdict.earliest_day),
    is_cleared: verdict.is_cleared(today),
    waiting_for: Wait.all.filter(wait => is_waiting_for(verdict, wait, today)),
    models_stranded: verdict.stranded.size,
  }
}

fn is_waiting_for(verdict: Verdict, wait: Wait, today: time.Date) -> Bool {
  match wait {
    :wanted_date => verdict.planned.wanted_on > today
    :warnings => verdict.stranded.any(model => model.warned_on is none)
    :notice => verdict.stranded.any(model => model.notice_ends > today.day_number())
    :low_usage => verdict.stranded.any(model => model.run_ends > today.day_number())
  }
}

data DueView is Json { model: Name, retirement: Target, send_by: time.Date }

data PlanView is Json {
  today: time.Date,
  terms: Terms,
  retirements: List<VerdictView>,
  warnings_due: List<DueView>,
}

fn show_plan(_: SignedIn<Text>, request: Request) -> PlanView {
  (terms, today) = (settings.Given<Terms>.get(), time.date(Clock.now()))
  database.read(request, state => {
    verdicts = plan.verdicts(state, terms, today)
    warnings_due = due_warnings(verdicts, terms, today).map(due => {
      DueView { model: due.model, retirement: due.retirement, send_by: date_of(due.last_day) }
    })

    PlanView {
      today,
      terms,
      retirements: verdicts.map(verdict => view(verdict, today)),
      warnings_due,
    }
  })
}
