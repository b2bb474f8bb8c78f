// These tests run the real server on a simulated network, disk and clock. Each starts on Monday
// 2027-03-01, just after 09:00.
import tasks
import server/access_test { Customer }
import server/request_search
import server/scenarios
import ./scenes/helpers/clients {
  analyst, complete, engineer, move_mailing, plan_retirement, post_counts, put_model, save_set,
  set_body, support, try_set, warn, withdraw_retirement,
}
import ./scenes/helpers/fixtures {
  make_ready, set_up_four_models, set_up_mpeg2, wide_set, with_server,
}
import ./scenes/helpers/replies {
  days_warned, lapsed, notice_ends, records, refusal, retirement_names, standing, warnings_of,
}

with scenarios

test "two retirements that are completed at once can't strand an unwarned model" {
  with_server(() => {
    _ = put_model("oak", "mpeg2/hls vc1/smooth")
    _ = plan_retirement("format/mpeg2", "2027-02-01")
    _ = plan_retirement("format/vc1", "2027-03-01")

    // Moving vc1 ahead of mpeg2 clears it, unless mpeg2 has already gone.
    (mpeg2, vc1) = simulate(
      only: [],
      () => tasks.all(
        () => complete("format/mpeg2").status(),
        () => {
          _ = plan_retirement("format/vc1", "2027-01-01")
          complete("format/vc1").status()
        },
      ),
    )

    expect (mpeg2, vc1) is (200, 409) | (409, 200)
    expect support().get("/models/oak").int_at("still_playable.size") == 1
  })
}

test "a warning that races with a withdrawal is refused or lapses" {
  with_server(() => {
    _ = put_model("oak", "mpeg2/hls")
    _ = plan_retirement("format/mpeg2", "2027-06-01")
    (warned, _) = simulate(
      only: [],
      () => tasks.all(
        () => warn("2027-03-01", ["oak"]).status(),
        () => withdraw_retirement("format/mpeg2", confirmed: true),
      ),
    )

    expect (warned == 409 and warnings_of("oak").is_empty())
      or (warned == 200 and warnings_of("oak") == [lapsed("2027-03-01")])
  })
}

test "a warning that races with an unconfirmed set, list or withdrawal never lapses" {
  (way, accepted) = each(("set", 200), ("list", 200), ("withdrawal", 204))
  with_server(() => {
    _ = put_model("oak", "mpeg2/hls")
    _ = plan_retirement("format/mpeg2", "2027-06-01")
    statuses = simulate(
      only: [],
      () => tasks.all(
        () => warn("2027-03-01", ["oak"]).status(),
        () => match way {
          "set" => save_set(set_body(withdraw: ["format/mpeg2"])).status()
          "list" => put_model("oak", "h264/hls").status()
          else => withdraw_retirement("format/mpeg2").status()
        },
      ),
    )

    expect (statuses == (409, accepted) and warnings_of("oak").is_empty())
      or (statuses == (200, 409) and warnings_of("oak") == [standing("2027-03-01")])
  })
}

test "of two moves of one mailing just one is made, and nobody sees part of it" {
  with_server(() => {
    set_up_mpeg2(["elm", "oak"], today: "2027-01-06")
    expect warn("2026-12-14", ["elm", "oak"], confirmed: true).status() == 200
    (first, second, seen) = simulate(
      only: [],
      () => tasks.all(
        () => move_mailing("2026-12-14", "2027-01-04", ["elm", "oak"]).status(),
        () => move_mailing("2026-12-14", "2027-01-05", ["oak", "elm"]).status(),
        () => List.filled_by(3, _ => notice_ends()),
      ),
    )

    expect (first, second) is (200, 409) | (409, 200)
    moved_to = if first == 200 { "2027-01-04" } else { "2027-01-05" }
    expect days_warned() == [moved_to, moved_to] and seen.all(ends => ends[0] == ends[1])
  })
}

test "a move that races with a withdrawal leaves no warning standing" {
  with_server(() => {
    set_up_mpeg2(["elm", "oak"], today: "2027-01-06")
    expect warn("2026-12-14", ["elm", "oak"], confirmed: true).status() == 200
    (moved, _) = simulate(
      only: [],
      () => tasks.all(
        () => refusal(move_mailing("2026-12-14", "2027-01-04", ["oak"])),
        () => withdraw_retirement("format/mpeg2", confirmed: true),
      ),
    )

    expect moved is "200" | "409 not_warned models[0]"
    sent_on = if moved == "200" { "2027-01-04" } else { "2026-12-14" }
    expect warnings_of("oak") == [lapsed(sent_on)]
  })
}

test "nobody sees part of a set or any of a trial, and a save's reply shows no later change" {
  with_server(() => {
    set_up_four_models()
    (before, expected) = (support().get("/plan").body, try_set(wide_set()))
    (saved, seen, _) = simulate(
      only: [],
      () => tasks.all(
        () => save_set(wide_set()),
        () => List.filled_by(3, _ => support().get("/plan").body),
        () => try_set(set_body(retire: ["format/h264 2027-02-01"])),
      ),
    )

    expect saved.body == expected.body
    expect seen.all(plan => plan == before or plan == expected.json_at("plan"))

    // Of two sets at once, just one sees the other.
    (first, second) = simulate(
      only: [],
      () => tasks.all(
        () => save_set(set_body(retire: ["format/h264 2027-02-01"]))
          .int_at("plan.retirements.size"),
        () => save_set(set_body(retire: ["delivery/hls 2027-02-01"]))
          .int_at("plan.retirements.size"),
      ),
    )

    expect (first, second) is (2, 3) | (3, 2)
  })
}

// This runs many times, with a crash, a power loss, a full disk or a failed sync at each write.
test "whatever fails, a batch is saved whole or not at all, and what's acknowledged is kept" {
  with_server(() => {
    for model in ["ash", "oak"] { _ = put_model(model, "mpeg2/hls") }
    _ = plan_retirement("format/mpeg2", "2027-06-01")
    (counted, warned) = simulate(
      () => tasks.all(
        () => post_counts("2027-02-22", [("ash", 1), ("oak", 2)]),
        () => warn("2027-03-01", ["ash", "oak"]),
      )
    )

    for (records, reply) in [("counts", counted), ("warnings", warned)] {
      saved = ["ash", "oak"].sum(
        model => support().get("/models/{model}/{records}").int_at("{records}.size")
      )
      expect saved == 2 or (saved == 0 and reply.end is not :status(200))
    }
  })
}

test "whatever fails, a completion is kept, and a withdrawal is saved along with its lapses" {
  with_server(() => {
    _ = put_model("ash", "vc1/smooth")
    _ = put_model("oak", "mpeg2/hls")
    for target in ["format/mpeg2", "format/vc1"] { _ = plan_retirement(target, "2027-03-01") }
    for model in ["ash", "oak"] { make_ready(model) }
    (completed, withdrawn) = simulate(
      () => tasks.all(
        () => complete("format/mpeg2"),
        () => withdraw_retirement("format/vc1", confirmed: true),
      )
    )

    is_completed = support().get("/models/oak").int_at("still_playable.size") == 0
    expect is_completed or completed.end is not :status(200)

    is_withdrawn = retirement_names() == "mpeg2"
    expect is_withdrawn or withdrawn.end is not :status(204)
    warning = if is_withdrawn { lapsed("2026-12-01") } else { standing("2026-12-01") }
    expect warnings_of("ash") == [warning]
  })
}

test "whatever fails, a set is saved whole or not at all" {
  with_server(() => {
    set_up_four_models()
    (before, tried) = (records(), try_set(wide_set()))
    saved = simulate(() => save_set(wide_set()))
    if records() == before {
      expect saved.end is not :status(200)
    } else {
      expect support().get("/plan").body == tried.json_at("plan")
      expect support().get("/models/yew").status() == 200
      expect warnings_of("oak") == [lapsed("2026-09-28")]
    }
  })
}

test "whatever fails, a mailing is moved whole or not at all" {
  with_server(() => {
    set_up_mpeg2(["elm", "oak"], today: "2027-01-06")
    expect warn("2026-12-14", ["elm", "oak"], confirmed: true).status() == 200
    moved = simulate(() => move_mailing("2026-12-14", "2027-01-04", ["elm", "oak"]))
    expect days_warned() == ["2027-01-04", "2027-01-04"]
      or (days_warned() == ["2026-12-14", "2026-12-14"] and moved.end is not :status(200))
  })
}

// Sends each kind of write once, for the next two tests to copy. All of the teams share the data.
fn set_up_teams(name: Str) -> Customer {
  for model in [name, "{name}-spare"] {
    _ = put_model(model, "{name}/hls {name}/{name} {name}-old/{name}")
  }

  _ = put_model("{name}-new", "h264/dash", confirmed: false)
  for target in ["format/{name}", "format/{name}-old", "delivery/{name}"] {
    _ = plan_retirement(target, "2027-03-01")
  }

  _ = warn("2027-03-01", [name], confirmed: false, not_before: "2027-03-01")
  _ = move_mailing("2027-03-01", "2027-02-28", [name], confirmed: false)
  make_ready(name)
  _ = complete("delivery/{name}")
  for target in ["format/h264", "delivery/dash"] {
    _ = plan_retirement(target, "2027-06-01")
    _ = withdraw_retirement(target, confirmed: target == "delivery/dash")
  }

  _ = try_set(set_body(["{name}-new av1/dash"], ["format/{name}-old"], ["format/av1 2027-06-01"]))
  for target in ["format/av1", "delivery/cmaf"] {
    _ = save_set(set_body(["{name}-new av1/cmaf"], retire: ["{target} 2027-06-01"]))
    _ = save_set(set_body(["{name}-new h264/dash"], ["{target}"], confirmed: true))
  }

  Customer {
    people: [engineer(), analyst(), support()],
    refused: [
      (engineer(), "POST DELETE /* except /models/:model /retirements/* /changes /changes/try"),
      (analyst(), "POST PUT DELETE /* except /counts /models/:model/counts/* /changes/try"),
      (
        support(),
        "POST PUT DELETE /* except /warnings /warnings/move /models/:model/warnings/* /changes/try",
      ),
    ],
  }
}

test "each team can use only its own writes, and a stranger can use nothing" {
  set_time_limit(5m)
  access_test.run(with_server, set_up_teams, [:shared("/*")])
}

test "no sequence of requests breaks a rule" (seed: request_search.Seed) {
  set_time_limit(5m)
  request_search.run(with_server, seed, set_up_teams)
}
