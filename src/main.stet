// Works out when streaming formats and delivery methods may be retired. NOTES.md lists the rules
// that must always hold, and README.md says what checks each of them.

import cores
import settings
import system
import server/config
import server/http
import server/saved_state
import ./access
import ./change_set_routes
import ./counts
import ./models
import ./reports
import ./retirements
import ./startup
import ./state { database }
import ./terms { terms_from_settings }
import ./warnings

fn add_routes(edit router: http.Router<Text>) {
  // A route that's given a time limit can use all of it. Reaching that limit gets 504, where
  // reaching the CPU limit would get 500.
  claim before http.Router.with(_, options, _) {
    if options.time_limit is some(time_limit) { options.cpu is some(cpu) and cpu > time_limit }
  }

  models.add_routes(edit router)
  retirements.add_routes(edit router)
  change_set_routes.add_routes(edit router)
  counts.add_routes(edit router)
  warnings.add_routes(edit router)
  reports.add_routes(edit router)
  router.health("/healthz", () => startup.wait_for_terms())
  router.on_ready(port => startup.finish(port))
}

fn main() {
  system.private_file_modes()  // so that this machine's other users can't read what it saves
  host = settings.host("HOST") else "127.0.0.1"
  port = settings.port("PORT") else 8080
  tokens = access.tokens_from_settings()
  given_terms = terms_from_settings()
  core_count = config.core_count(port)
  http_config = http.Config {
    max_body: 65_536,
    // so the log says who changed what
    logged_params: ["model", "kind", "name", "week", "sent_on"],
  }

  // Check the settings first, since opening the data may upgrade it, and that can't be undone.
  http_config.validate(host)
  with saved_state.Store = database.open(), settings.Given = settings.give(given_terms) {
    config.reserve_port(host, port)
    cores.each(core_count, _ => {
      http.serve(
        host,
        port,
        http_config,
        request => access.sign_in(request, tokens),
        http.coded_errors,
        add_routes,
        store: database.upkeep(),
        order: startup.TermsFirst {},
      )
    })
  }
}
