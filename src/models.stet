// The routes by which engineers list what each device model can play.
import error
import json { Json }
import time
import server/http { Request, Response, SignedIn }
import server/verbs { Verbs }
import ./access { Engineer }
import ./lapses { Confirmation, settle_warnings }
import ./meaning { keeps_notice }
import ./paging { PageQuery }
import ./playback { check_name, Combination, Name }
import ./state { database, Model, Plays, State }

pub fn add_routes(edit router: http.Router<Text>) {
  router.read("GET /models", list)
  router.read("GET /models/:model", show)
  router.write("PUT /models/:model*", put)
  router.write("DELETE /models/:model", remove)
}

data ModelBody is Json { plays: Plays, confirmed: Bool = false }
data ModelView is Json { model: Name, plays: Plays, still_playable: List<Combination> }

fn view(state: State, model: Name, plays: Plays) -> ModelView {
  ModelView { model, plays, still_playable: state.still_playable(plays) }
}

data ModelsPage { models: List<ModelView>, next: Text? }
ModelsPage is Json { writes_null = true }

fn list(_: SignedIn<Text>, request: Request, query: PageQuery) -> ModelsPage {
  database.read(request, state => {
    page = state.models.all()
      .page(query.from, query.limit, (model, row) => some(view(state, model, row.plays)))

    ModelsPage { models: page.items, next: page.next }
  })
}

fn show(_: SignedIn<Text>, request: Request, model: Name) -> ModelView {
  database.read(request, state => view(state, model, error.found(state.models.get(model)).plays))
}

fn put(
  engineer: Engineer,
  request: Request,
  model: http.WithSlashes,
  body: http.Later<ModelBody>,
) -> Response {
  name = check_name("model", model.text)
  listing = body.read()
  database.write(request, engineer.caller, (state, tx) => {
    status: u16 = if state.models.has(name) { 200 } else { 201 }
    list_model(edit state, name, listing, time.date(tx.now))
    http.json_of(status, view(state, name, listing.plays))
  })
}

fn list_model(edit state: State, name: Name, listing: ModelBody, today: time.Date) {
  claim if succeeds and not listing.confirmed {
    every model: Name { keeps_notice(old state, state, model) }
  }

  before = copy state
  state.models.put(name, Model { plays: listing.plays })
  confirmation = Confirmation {
    is_given: listing.confirmed,
    advice: "If the list is right, send it again with \"confirmed\": true",
  }

  _ = settle_warnings(before, edit state, [name], confirmation, today)
}

fn remove(engineer: Engineer, request: Request, model: Name) -> Response {
  database.write(request, engineer.caller, (state, _) => {
    if not state.models.has(model) { fail error.not_found() }
    state.models.remove(model)
    http.empty(204)
  })
}
