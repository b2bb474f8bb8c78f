// The tests that try every route of the server. Those of one subject are in src/scenes.
import server/access_test { Customer }
import server/request_search
import server/scenarios
import ./scenes/helpers/clients {
  analyst, complete, engineer, move_mailing, plan_retirement, put_model, save_set, set_body,
  support, try_set, warn, withdraw_retirement,
}
import ./scenes/helpers/fixtures { make_ready, with_server }

with scenarios

// Sends each kind of write once, for the access test and the search over requests to copy. All of
// the teams share the data.
fn set_up_teams(name: Str) -> Customer {
  for model in [name, "{name}-spare"] {
    _ = put_model(model, "{name}/hls {name}/{name} {name}-old/{name}")
  }

  _ = put_model("{name}-new", "h264/dash", confirmed: false)
  for target in ["format/{name}", "format/{name}-old", "delivery/{name}"] {
    _ = plan_retirement(target, "2027-03-01")
  }

  _ = warn("2027-03-01", [name], confirmed: false, not_before: "2027-03-01")
  _ = move_mailing("2027-03-01", "2027-02-28", [name], confirmed: false)
  make_ready(name)
  _ = complete("delivery/{name}")
  for target in ["format/h264", "delivery/dash"] {
    _ = plan_retirement(target, "2027-06-01")
    _ = withdraw_retirement(target, confirmed: target == "delivery/dash")
  }

  _ = try_set(set_body(["{name}-new av1/dash"], ["format/{name}-old"], ["format/av1 2027-06-01"]))
  for target in ["format/av1", "delivery/cmaf"] {
    _ = save_set(set_body(["{name}-new av1/cmaf"], retire: ["{target} 2027-06-01"]))
    _ = save_set(set_body(["{name}-new h264/dash"], ["{target}"], confirmed: true))
  }

  Customer {
    people: [engineer(), analyst(), support()],
    refused: [
      (engineer(), "POST DELETE /* except /models/:model /retirements/* /changes /changes/try"),
      (analyst(), "POST PUT DELETE /* except /counts /models/:model/counts/* /changes/try"),
      (
        support(),
        "POST PUT DELETE /* except /warnings /warnings/move /models/:model/warnings/* /changes/try",
      ),
    ],
  }
}

test "each team can use only its own writes, and a stranger can use nothing" {
  set_time_limit(5m)
  access_test.run(with_server, set_up_teams, [:shared("/*")])
}

test "no sequence of requests breaks a rule" (seed: request_search.Seed) {
  set_time_limit(5m)
  request_search.run(with_server, seed, set_up_teams)
}
