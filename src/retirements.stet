// The routes by which engineers plan retirements. A retirement is named by what it retires, as in
// /retirements/format/mpeg2 or /retirements/delivery/smooth.
import error
import json { Json }
import time
import server/http { Request, Response, SignedIn }
import server/verbs { Verbs }
import ./access { Engineer }
import ./calendar { GivenDate }
import ./lapses { Confirmation, settle_warnings }
import ./meaning { keeps_notice }
import ./plan
import ./playback { check_name, Kind, Name, Target }
import ./state { database, key_of, Retirement, State }

pub fn add_routes(edit router: http.Router<Text>) {
  router.read("GET /retirements", list)
  router.write("PUT /retirements/:kind/:name*", put)
  router.write("DELETE /retirements/:kind/:name", withdraw)
  router.write("POST /retirements/:kind/:name/complete", complete)
}

data RetirementView { kind: Kind, name: Name, wanted_on: time.Date, completed_on: time.Date? }
RetirementView is Json { writes_null = true }

data RetirementList is Json { retirements: List<RetirementView> }

fn view(target: Target, retirement: Retirement) -> RetirementView {
  RetirementView {
    kind: target.kind,
    name: target.name,
    wanted_on: retirement.wanted_on,
    completed_on: retirement.completed_on,
  }
}

fn list(_: SignedIn<Text>, request: Request) -> RetirementList {
  database.read(request, state => {
    RetirementList {
      retirements: state.retirements_in_order().map(((target, row)) => view(target, row)),
    }
  })
}

data RetirementBody is Json { wanted_on: GivenDate }

fn put(
  engineer: Engineer,
  request: Request,
  kind: Kind,
  name: http.WithSlashes,
  body: http.Later<RetirementBody>,
) -> Response {
  target = Target { kind, name: check_name("name", name.text) }
  wanted_on = body.read().wanted_on
  database.write(request, engineer.caller, (state, _) => {
    plan.check_not_completed(state, target)
    is_new = not state.retirements.has(key_of(target))
    if is_new and state.unplayed([target]).has(target) {
      fail error.conflict("no model plays that {kind}", code: "not_played")
    }

    retirement = Retirement { wanted_on }
    state.retirements.put(key_of(target), retirement)
    http.json_of(if is_new { 201 } else { 200 }, view(target, retirement))
  })
}

data Withdrawal is http.Query { confirmed: Bool = false }

fn withdraw(
  engineer: Engineer,
  request: Request,
  kind: Kind,
  name: Name,
  query: Withdrawal,
) -> Response {
  target = Target { kind, name }
  database.write(request, engineer.caller, (state, tx) => {
    remove_planned(edit state, target, query.confirmed, time.date(tx.now))
    http.empty(204)
  })
}

fn remove_planned(edit state: State, target: Target, confirmed: Bool, today: time.Date) {
  claim if succeeds and not confirmed {
    every model: Name { keeps_notice(old state, state, model) }
  }

  plan.check_not_completed(state, target)
  if not state.retirements.has(key_of(target)) { fail error.not_found() }
  before = copy state
  state.retirements.remove(key_of(target))
  confirmation = Confirmation {
    is_given: confirmed,
    advice: "If the withdrawal is right, send it again with ?confirmed=true",
  }

  _ = settle_warnings(before, edit state, state.warnings.all().keys(), confirmation, today)
}

// The check and the record are one change, so nothing can take the clearance away between them.
fn complete(engineer: Engineer, request: Request, kind: Kind, name: Name) -> Response {
  target = Target { kind, name }
  database.write(request, engineer.caller, (state, tx) => {
    plan.complete(edit state, target, time.date(tx.now))
    http.json_of(200, view(target, error.found(state.retirements.get(key_of(target)))))
  })
}
