// How a scene starts the server, and the records that scenes often begin with.
import time
import server/scenarios { day, move_clock }
import /src/main
import /src/notation { date }
import ./clients {
  plan_retirement, post_counts, put_model, set_body, support, token_settings, warn,
}

// Runs the scene on a new server, on Monday 2027-03-01 just after 09:00.
pub fn with_server(scene: fn()) { with_settings([], scene) }

pub fn with_settings(settings: List<Text>, scene: fn()) {
  scenarios.run(main.main, settings: token_settings + settings, scene)
}

// Sets the server's date, forward or back, without letting any time pass.
pub fn set_today(today: Str) {
  was = support().get("/plan").text_at("today")
  move_clock(time.days_between(date(was), date(today)) * day)
}

fn days_before(today: Str, days: Int) -> Text {
  "{date(today).plus_days(-days) else panic("it's near")}"
}

// Saves these counts for each of the last four weeks that are over by `today`.
pub fn count_four_weeks(counts: [(Str, Int)], today: Str) {
  days_since_monday = date(today).weekday() - 1
  for weeks_ago in 1..=4 {
    monday = days_before(today, days_since_monday + 7 * weeks_ago)
    expect post_counts(monday, counts).status() == 200
  }
}

// Gives a model that the plan strands full notice and a full run, as of 2027-03-01.
pub fn make_ready(model: Str) {
  expect warn("2026-12-01", [model], confirmed: true).status() == 200
  count_four_weeks([(model, 0)], today: "2027-03-01")
}

// Gives these models a warning for each of the 100 days before `today`.
pub fn fill_with_warnings(models: List<Text>, today: Str) {
  for days_ago in 1..=100 {
    expect warn(days_before(today, days_ago), models, confirmed: true).status() == 200
  }
}

// Sets the date, and leaves mpeg2 waiting only for its models' notice. It's wanted today. Each
// model plays only mpeg2 over hls, and had 5 viewers in each of the last four weeks.
pub fn set_up_mpeg2(models: [Str], today: Str) {
  set_today(today)
  for model in models { expect put_model(model, "mpeg2/hls").status() == 201 }
  expect plan_retirement("format/mpeg2", today).status() == 201
  count_four_weeks(models.map(model => (model, 5)), today)
}

// Sets the date to Wednesday 2027-01-06, and leaves mpeg2 cleared. It's the only retirement, and
// strands only oak. fir has no counts.
pub fn set_up_four_models() {
  today = "2027-01-06"
  set_today(today)
  expect put_model("ash", "h264/dash").status() == 201
  expect put_model("elm", "mpeg2/hls h264/smooth").status() == 201
  expect put_model("fir", "h264/smooth").status() == 201
  expect put_model("oak", "mpeg2/hls").status() == 201
  expect plan_retirement("format/mpeg2", today).status() == 201
  count_four_weeks([("ash", 9_000), ("elm", 40), ("oak", 5)], today)
  expect warn("2026-09-28", ["oak"], confirmed: true).status() == 200
}

// Returns a set that changes the models, retirements and warnings of `set_up_four_models`.
pub fn wide_set() -> Text {
  set_body(["yew vp9/dash"], ["format/mpeg2"], ["format/vp9 2027-02-01"], confirmed: true)
}
