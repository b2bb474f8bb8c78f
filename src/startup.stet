// How a start takes up the terms that it was given. It can fail at any point until every core is
// listening, so they're saved only then, and requests wait until they have been.
import error
import settings
import tasks
import server/http
import server/rules
import ./state { database }
import ./terms { TermSettings }

const terms_saved = tasks.Notify.new()

// Call this once the server is listening. It ends the program if the terms can't be saved.
pub fn finish(port: Int) {
  // SIGTERM lets the save finish, as it does a request's.
  as_cleanup(() => save_given_terms()) catch e {
    Log.line("error: the terms can't be saved: {e}")
    tasks.quit(e.exit_code())
  }

  terms_saved.wake_all()
  Console.print("ready {port}")
}

fn save_given_terms() {
  // On a full disk, the store may refuse even a change that changes nothing.
  if given_terms_are_saved() { return }
  database.change(rules.no_caller(), (state, tx) => {
    tx.allow_when_full()
    state.terms = state.terms.updated_by(settings.Given<TermSettings>.get())
  })
}

fn given_terms_are_saved() -> Bool {
  saved = database.state().terms
  saved == saved.updated_by(settings.Given<TermSettings>.get())
}

// Returns false if the wait is canceled, as when the start fails.
pub fn wait_for_terms() -> Bool { terms_saved.wait_until(() => given_terms_are_saved()) }

// Makes every request wait, apart from a health check, which doesn't come this way.
pub data TermsFirst {}

pub TermsFirst is http.Order<Text> {
  fn answer(self, edit arrived: http.Arrived<Text>, steps: http.OrderSteps<Text>) -> http.Response {
    if not wait_for_terms() { fail error.unavailable() }
    http.UsualOrder {}.answer(edit arrived, steps)
  }
}
