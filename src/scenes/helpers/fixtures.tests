// How a scene starts the server, and the records that scenes often begin with.
import server/scenarios
import /src/main
import ./clients { token_settings }

// Runs the scene on a new server, on Monday 2027-03-01 just after 09:00.
pub fn with_server(scene: fn()) { with_settings([], scene) }

pub fn with_settings(settings: List<Text>, scene: fn()) {
  scenarios.run(main.main, settings: token_settings + settings, scene)
}
