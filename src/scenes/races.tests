// Requests that arrive at the same time. `simulate(only: [], …)` tries them in many orders.
import tasks
import server/scenarios
import ./helpers/clients {
  complete, move_mailing, plan_retirement, put_model, save_set, set_body, support, try_set, warn,
  withdraw_retirement,
}
import ./helpers/fixtures { set_up_four_models, set_up_mpeg2, wide_set, with_server }
import ./helpers/replies { days_warned, lapsed, notice_ends, refusal, standing, warnings_of }

with scenarios

test "two retirements that are completed at once can't strand an unwarned model" {
  with_server(() => {
    _ = put_model("oak", "mpeg2/hls vc1/smooth")
    _ = plan_retirement("format/mpeg2", "2027-02-01")
    _ = plan_retirement("format/vc1", "2027-03-01")

    // Moving vc1 ahead of mpeg2 clears it, unless mpeg2 has already gone.
    (mpeg2, vc1) = simulate(
      only: [],
      () => tasks.all(
        () => complete("format/mpeg2").status(),
        () => {
          _ = plan_retirement("format/vc1", "2027-01-01")
          complete("format/vc1").status()
        },
      ),
    )

    expect (mpeg2, vc1) is (200, 409) | (409, 200)
    expect support().get("/models/oak").int_at("still_playable.size") == 1
  })
}

test "a warning that races with a withdrawal is refused or lapses" {
  with_server(() => {
    _ = put_model("oak", "mpeg2/hls")
    _ = plan_retirement("format/mpeg2", "2027-06-01")
    (warned, _) = simulate(
      only: [],
      () => tasks.all(
        () => warn("2027-03-01", ["oak"]).status(),
        () => withdraw_retirement("format/mpeg2", confirmed: true),
      ),
    )

    expect (warned == 409 and warnings_of("oak").is_empty())
      or (warned == 200 and warnings_of("oak") == [lapsed("2027-03-01")])
  })
}

test "a warning that races with an unconfirmed set, list or withdrawal never lapses" {
  (way, accepted) = each(("set", 200), ("list", 200), ("withdrawal", 204))
  with_server(() => {
    _ = put_model("oak", "mpeg2/hls")
    _ = plan_retirement("format/mpeg2", "2027-06-01")
    statuses = simulate(
      only: [],
      () => tasks.all(
        () => warn("2027-03-01", ["oak"]).status(),
        () => match way {
          "set" => save_set(set_body(withdraw: ["format/mpeg2"])).status()
          "list" => put_model("oak", "h264/hls").status()
          else => withdraw_retirement("format/mpeg2").status()
        },
      ),
    )

    expect (statuses == (409, accepted) and warnings_of("oak").is_empty())
      or (statuses == (200, 409) and warnings_of("oak") == [standing("2027-03-01")])
  })
}

test "of two moves of one mailing just one is made, and nobody sees part of it" {
  with_server(() => {
    set_up_mpeg2(["elm", "oak"], today: "2027-01-06")
    expect warn("2026-12-14", ["elm", "oak"], confirmed: true).status() == 200
    (first, second, seen) = simulate(
      only: [],
      () => tasks.all(
        () => move_mailing("2026-12-14", "2027-01-04", ["elm", "oak"]).status(),
        () => move_mailing("2026-12-14", "2027-01-05", ["oak", "elm"]).status(),
        () => List.filled_by(3, _ => notice_ends()),
      ),
    )

    expect (first, second) is (200, 409) | (409, 200)
    moved_to = if first == 200 { "2027-01-04" } else { "2027-01-05" }
    expect days_warned() == [moved_to, moved_to] and seen.all(ends => ends[0] == ends[1])
  })
}

test "a move that races with a withdrawal leaves no warning standing" {
  with_server(() => {
    set_up_mpeg2(["elm", "oak"], today: "2027-01-06")
    expect warn("2026-12-14", ["elm", "oak"], confirmed: true).status() == 200
    (moved, _) = simulate(
      only: [],
      () => tasks.all(
        () => refusal(move_mailing("2026-12-14", "2027-01-04", ["oak"])),
        () => withdraw_retirement("format/mpeg2", confirmed: true),
      ),
    )

    expect moved is "200" | "409 not_warned models[0]"
    sent_on = if moved == "200" { "2027-01-04" } else { "2026-12-14" }
    expect warnings_of("oak") == [lapsed(sent_on)]
  })
}

test "nobody sees part of a set or any of a trial, and a save's reply shows no later change" {
  with_server(() => {
    set_up_four_models()
    (before, expected) = (support().get("/plan").body, try_set(wide_set()))
    (saved, seen, _) = simulate(
      only: [],
      () => tasks.all(
        () => save_set(wide_set()),
        () => List.filled_by(3, _ => support().get("/plan").body),
        () => try_set(set_body(retire: ["format/h264 2027-02-01"])),
      ),
    )

    expect saved.body == expected.body
    expect seen.all(plan => plan == before or plan == expected.json_at("plan"))

    // Of two sets at once, just one sees the other.
    (first, second) = simulate(
      only: [],
      () => tasks.all(
        () => save_set(set_body(retire: ["format/h264 2027-02-01"]))
          .int_at("plan.retirements.size"),
        () => save_set(set_body(retire: ["delivery/hls 2027-02-01"]))
          .int_at("plan.retirements.size"),
      ),
    )

    expect (first, second) is (2, 3) | (3, 2)
  })
}
