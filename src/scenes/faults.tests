// A change is saved whole or not at all, and is kept once it's acknowledged. Each test runs many
// times, with a crash, a power loss, a full disk or a failed sync at each write.
import tasks
import server/scenarios
import ./helpers/clients {
  complete, move_mailing, plan_retirement, post_counts, put_model, save_set, support, try_set, warn,
  withdraw_retirement,
}
import ./helpers/fixtures { make_ready, set_up_four_models, set_up_mpeg2, wide_set, with_server }
import ./helpers/replies { days_warned, lapsed, records, retirement_names, standing, warnings_of }

with scenarios

test "whatever fails, a batch is saved whole or not at all, and what's acknowledged is kept" {
  with_server(() => {
    for model in ["ash", "oak"] { _ = put_model(model, "mpeg2/hls") }
    _ = plan_retirement("format/mpeg2", "2027-06-01")
    (counted, warned) = simulate(
      () => tasks.all(
        () => post_counts("2027-02-22", [("ash", 1), ("oak", 2)]),
        () => warn("2027-03-01", ["ash", "oak"]),
      )
    )

    for (records, reply) in [("counts", counted), ("warnings", warned)] {
      saved = ["ash", "oak"].sum(
        model => support().get("/models/{model}/{records}").int_at("{records}.size")
      )
      expect saved == 2 or (saved == 0 and reply.end is not :status(200))
    }
  })
}

test "whatever fails, a completion is kept, and a withdrawal is saved along with its lapses" {
  with_server(() => {
    _ = put_model("ash", "vc1/smooth")
    _ = put_model("oak", "mpeg2/hls")
    for target in ["format/mpeg2", "format/vc1"] { _ = plan_retirement(target, "2027-03-01") }
    for model in ["ash", "oak"] { make_ready(model) }
    (completed, withdrawn) = simulate(
      () => tasks.all(
        () => complete("format/mpeg2"),
        () => withdraw_retirement("format/vc1", confirmed: true),
      )
    )

    is_completed = support().get("/models/oak").int_at("still_playable.size") == 0
    expect is_completed or completed.end is not :status(200)

    is_withdrawn = retirement_names() == "mpeg2"
    expect is_withdrawn or withdrawn.end is not :status(204)
    warning = if is_withdrawn { lapsed("2026-12-01") } else { standing("2026-12-01") }
    expect warnings_of("ash") == [warning]
  })
}

test "whatever fails, a set is saved whole or not at all" {
  with_server(() => {
    set_up_four_models()
    (before, tried) = (records(), try_set(wide_set()))
    saved = simulate(() => save_set(wide_set()))
    if records() == before {
      expect saved.end is not :status(200)
    } else {
      expect support().get("/plan").body == tried.json_at("plan")
      expect support().get("/models/yew").status() == 200
      expect warnings_of("oak") == [lapsed("2026-09-28")]
    }
  })
}

test "whatever fails, a mailing is moved whole or not at all" {
  with_server(() => {
    set_up_mpeg2(["elm", "oak"], today: "2027-01-06")
    expect warn("2026-12-14", ["elm", "oak"], confirmed: true).status() == 200
    moved = simulate(() => move_mailing("2026-12-14", "2027-01-04", ["elm", "oak"]))
    expect days_warned() == ["2027-01-04", "2027-01-04"]
      or (days_warned() == ["2026-12-14", "2026-12-14"] and moved.end is not :status(200))
  })
}
