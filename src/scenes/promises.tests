// A warning's `not_before`, which is the date that it promised the model's owners.
import server/scenarios { start }
import ./helpers/clients {
  complete, engineer, plan_retirement, put_model, support, warn, withdraw_retirement,
}
import ./helpers/fixtures { set_up_mpeg2, with_server }
import ./helpers/replies {
  expect_held_until_2035, oak_notice_ends_on, plan_lines, refusal, standing, warnings_of,
}

with scenarios

test "a warning keeps the date that it promised, until it's given another or is taken back" {
  with_server(() => {
    set_up_mpeg2(["oak"], today: "2027-01-06")
    expect refusal(warn("2026-09-28", ["oak"], not_before: "2026-09-27"))
      == "400 bad_request not_before"
    expect refusal(warn("2027-01-06", ["oak"], not_before: "3000-01-01"))
      == "400 bad_request not_before"
    for not_before in ["2027-09-01", "2027-01-06"] {
      _ = warn("2027-01-06", ["oak"], confirmed: true, not_before: not_before)
      _ = warn("2027-01-06", ["oak"])
      expect support().get("/models/oak/warnings").text_at("warnings.0.not_before") == not_before
    }

    // It's still there when a lapsed warning is made to count again.
    for plays in ["h264/hls", "mpeg2/hls"] { _ = put_model("oak", plays, confirmed: true) }
    _ = warn("2027-01-06", ["oak"], confirmed: true)
    expect warnings_of("oak") == [standing("2027-01-06", not_before: "2027-01-06")]

    _ = support().delete("/models/oak/warnings/2027-01-06")
    _ = warn("2027-01-06", ["oak"])
    expect warnings_of("oak") == [standing("2027-01-06")]
  })
}

test "a retirement that's brought forward still waits for the date that owners were told" {
  with_server(() => {
    set_up_mpeg2(["oak"], today: "2027-01-06")
    _ = plan_retirement("format/mpeg2", "2035-01-01")
    expect warn("2026-09-28", ["oak"], confirmed: true, not_before: "2035-01-01").status() == 200
    _ = plan_retirement("format/mpeg2", "2027-01-06")
    expect_held_until_2035()
    start([])
    expect_held_until_2035()
    expect warn("2026-09-28", ["oak"], confirmed: true).status() == 200
    expect_held_until_2035()
    expect warn("2027-01-06", ["oak"], not_before: "2027-06-01").status() == 200
    expect_held_until_2035()

    // The promise is to the model's owners, so it holds up any other retirement too.
    _ = plan_retirement("delivery/hls", "2027-01-06")
    expect plan_lines()[0] == "hls 2035-01-01 [notice]" and complete("delivery/hls").status() == 409
    _ = engineer().delete("/retirements/delivery/hls")

    // It lapses with its warning.
    _ = withdraw_retirement("format/mpeg2", confirmed: true)
    _ = plan_retirement("format/mpeg2", "2027-01-06")
    expect support().get("/plan").text_at("warnings_due.0.model") == "oak"
    expect plan_lines() == ["mpeg2 2027-04-06 [warnings,notice]"]
  })
}

test "a notice ends on the later of its own last day and the day that was promised" {
  with_server(() => {
    set_up_mpeg2(["oak"], today: "2027-01-06")
    expect warn("2027-01-06", ["oak"], not_before: "2027-02-01").status() == 200
    expect oak_notice_ends_on() == "2027-04-06"
    expect support().delete("/models/oak/warnings/2027-01-06").status() == 204

    expect refusal(warn("2026-09-28", ["oak"], confirmed: true, not_before: "2026-09-27"))
      == "400 bad_request not_before"
    expect warn("2026-09-28", ["oak"], confirmed: true, not_before: "2027-01-07").status() == 200
    expect plan_lines() == ["mpeg2 2027-01-07 [notice]"]
    expect warn("2026-09-28", ["oak"], confirmed: true, not_before: "2027-01-06").status() == 200
    expect warnings_of("oak") == [standing("2026-09-28", not_before: "2027-01-06")]
    expect plan_lines() == ["mpeg2 2027-01-06 []"]
  })
}
