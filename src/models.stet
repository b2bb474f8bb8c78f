// The routes by which engineers list what each device model can play.
import json { Json }
import server/http { Request, Response }
import server/verbs { Verbs }
import ./access { Engineer }
import ./playback { Name }
import ./state { database, Model, Plays }

pub fn add_routes(edit router: http.Router<Text>) { router.write("PUT /models/:model", put) }

data ModelBody is Json { plays: Plays }
data ModelView is Json { model: Name, plays: Plays }

fn put(engineer: Engineer, request: Request, model: Name, body: ModelBody) -> Response {
  database.write(request, engineer.caller, (state, _) => {
    status: u16 = if state.models.has(model) { 200 } else { 201 }
    state.models.put(model, Model { plays: body.plays })
    http.json_of(status, ModelView { model, plays: body.plays })
  })
}
