// The routes by which support staff record that a model's owners were told they'll lose playback.
// The rules for a batch and a move are in src/warnings/.
import error
import json { Json }
import time
import server/http { Request, Response, SignedIn }
import server/verbs { Verbs }
import ./access { Support }
import ./calendar { GivenDate }
import ./playback { Name }
import ./state { database, State }
import ./warnings/batch { Mailing, record }
import ./warnings/move { Move, move_warnings }

pub fn add_routes(edit router: http.Router<Text>) {
  router.read("GET /models/:model/warnings", list)
  router.write("DELETE /models/:model/warnings/:sent_on", remove)

  // This leaves room for every model.
  router.with(http.Options { max_body: 1 << 20 }, group => {
    group.write("POST /warnings", add)
    group.write("POST /warnings/move", move)
  })
}

data Saved is Json { saved: Int }

fn add(support: Support, request: Request, mailing: Mailing) -> Response {
  database.write(request, support.caller, (state, tx) => {
    record(edit state, mailing, time.date(tx.now))
    http.json_of(200, Saved { saved: mailing.models.size })
  })
}

data Moved is Json { moved: Int }

fn move(support: Support, request: Request, body: Move) -> Response {
  database.write(request, support.caller, (state, tx) => {
    move_warnings(edit state, body, time.date(tx.now))
    http.json_of(200, Moved { moved: body.models.size })
  })
}

data WarningView { sent_on: time.Date, has_lapsed: Bool, not_before: time.Date? }
WarningView is Json { writes_null = true }

data WarningList is Json { warnings: List<WarningView> }

fn list(_: SignedIn<Text>, request: Request, model: Name) -> WarningList {
  database.read(request, state => {
    if not state.models.has(model) { fail error.not_found() }
    by_date = state.warnings_of(model).sorted_by(warning => warning.sent_on)
    WarningList {
      warnings: by_date.map(warning => WarningView {
        sent_on: warning.sent_on,
        has_lapsed: warning.has_lapsed,
        not_before: warning.not_before,
      }),
    }
  })
}

// Takes back a warning that was recorded by mistake.
fn remove(support: Support, request: Request, model: Name, sent_on: GivenDate) -> Response {
  database.write(request, support.caller, (state, _) => {
    if not state.warnings_of(model).any(warning => warning.sent_on == sent_on) {
      fail error.not_found()
    }

    remove_warning(edit state, model, sent_on)
    http.empty(204)
  })
}

fn remove_warning(edit state: State, model: Name, sent_on: time.Date) {
  others = state.warnings_of(model).filter(warning => warning.sent_on != sent_on)
  if others.is_empty() { state.warnings.remove(model) } else { state.warnings.put(model, others) }
}
