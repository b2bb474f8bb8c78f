// The routes by which analysts supply each model's weekly viewer counts.
import error
import json { Json }
import time
import server/http { Request, Response, SignedIn }
import server/verbs { Verbs }
import ./access { Analyst }
import ./calendar { date_of, GivenDate, monday_of, Week, week_of }
import ./paging { PageQuery }
import ./playback { Name }
import ./refusals { check_named_once, unlisted_model }
import ./state { database, State, Viewers }

pub fn add_routes(edit router: http.Router<Text>) {
  router.read("GET /models/:model/counts", list)
  router.write("DELETE /models/:model/counts/:week", remove)

  // This leaves room for a count for every model.
  router.with(http.Options { max_body: 1 << 20 }, group => group.write("POST /counts", add))
}

type Monday = GivenDate where it.weekday() == 1, "must be a Monday"

data ModelCount is Json { model: Name, viewers: Viewers }
data WeekOfCounts is Json { week: Monday, counts: List<ModelCount> }
data Saved is Json { saved: Int }

// Saves all of the counts or none. A count replaces any earlier one for its model and week.
fn add(analyst: Analyst, request: Request, body: WeekOfCounts) -> Response {
  var named = Set<Text>()
  for index, count in body.counts {
    check_named_once(edit named, count.model, model_field(index))
  }

  database.write(request, analyst.caller, (state, tx) => {
    record(edit state, week_of(body.week), body.counts, time.date(tx.now))
    http.json_of(200, Saved { saved: body.counts.size })
  })
}

fn record(edit state: State, week: Week, counts: [ModelCount], today: time.Date) {
  claim if succeeds { week < week_of(today) }
  claim every key: (Name, Week) {
    state.counts.row(key) == (old state).counts.row(key)
      or (key.1 == week and state.models.row(key.0) is not none)
  }

  // Part of a week would have fewer viewers than the whole, and so could pass for a low one.
  if week >= week_of(today) {
    fail error.conflict("that week isn't over yet", code: "week_not_over")
  }

  for index, count in counts {
    if not state.models.has(count.model) { fail unlisted_model(model_field(index)) }
    state.counts.put((count.model, week), count.viewers)
  }
}

fn model_field(index: Int) -> Text { "counts[{index}].model" }

data WeekCount is Json { week: time.Date, viewers: Viewers }

data CountsPage { counts: List<WeekCount>, next: Text? }
CountsPage is Json { writes_null = true }

// Lists the latest week first.
fn list(_: SignedIn<Text>, request: Request, model: Name, query: PageQuery) -> CountsPage {
  database.read(request, state => {
    if not state.models.has(model) { fail error.not_found() }
    rows = state.counts.all().under(model).reversed()
    page = rows.page(query.from, query.limit, ((_, week), viewers) => {
      some(WeekCount { week: date_of(monday_of(week)), viewers })
    })

    CountsPage { counts: page.items, next: page.next }
  })
}

// Takes back a count that can't be trusted, so that its week is missing again.
fn remove(analyst: Analyst, request: Request, model: Name, week: Monday) -> Response {
  key = (model, week_of(week))
  database.write(request, analyst.caller, (state, _) => {
    if not state.counts.has(key) { fail error.not_found() }
    state.counts.remove(key)
    http.empty(204)
  })
}
