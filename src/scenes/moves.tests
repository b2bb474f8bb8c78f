// Moving a mailing to another day. The moves that need confirming are in doubts.tests.
import server/scenarios { start }
import ./helpers/clients {
  analyst, complete, engineer, move_mailing, put_model, support, warn, withdraw_retirement,
}
import ./helpers/fixtures { fill_with_warnings, set_up_mpeg2, with_server }
import ./helpers/replies { days_warned, notice_ends, plan_lines, refusal, standing, warnings_of }

with scenarios

test "a mailing is moved to another day, and stays there" {
  with_server(() => {
    set_up_mpeg2(["elm", "oak"], today: "2027-01-06")
    expect warn("2026-12-14", ["elm", "oak"], confirmed: true).status() == 200
    expect plan_lines() == ["mpeg2 2027-03-14 [notice]"]
    moved = move_mailing("2026-12-14", "2027-01-04", ["elm", "oak"])
    expect moved.status() == 200 and moved.body == `{"moved":2}`
    if each(true, false) { start([]) }

    expect days_warned() == ["2027-01-04", "2027-01-04"]
    expect plan_lines() == ["mpeg2 2027-04-04 [notice]"]
    expect refusal(move_mailing("2026-12-14", "2027-01-04", ["elm", "oak"]))
      == "409 not_warned models[0]"
  })
}

test "moving one model's warning can take a retirement's clearance away" {
  with_server(() => {
    set_up_mpeg2(["elm", "oak"], today: "2027-01-06")
    expect warn("2026-01-05", ["elm", "oak"], confirmed: true).status() == 200
    expect plan_lines() == ["mpeg2 2027-01-06 []"]
    expect move_mailing("2026-01-05", "2027-01-05", ["oak"]).body == `{"moved":1}`
    expect plan_lines() == ["mpeg2 2027-04-05 [notice]"]
      and complete("format/mpeg2").status() == 409
    expect days_warned() == ["2026-01-05", "2027-01-05"]
  })
}

test "a warning that's moved keeps the date that it promised" {
  with_server(() => {
    set_up_mpeg2(["elm", "oak"], today: "2027-01-06")
    expect warn("2027-01-04", ["elm", "oak"], confirmed: true).status() == 200
    _ = warn("2027-01-04", ["oak"], not_before: "2027-06-01")
    expect move_mailing("2027-01-04", "2026-12-28", ["elm", "oak"]).status() == 200
    expect notice_ends() == ["2027-03-28", "2027-06-01"]
    expect warnings_of("oak") == [standing("2026-12-28", not_before: "2027-06-01")]
  })
}

test "a warning can be moved past another, but not onto it" {
  with_server(() => {
    set_up_mpeg2(["elm", "oak"], today: "2027-01-06")
    expect warn("2026-12-14", ["elm", "oak"], confirmed: true).status() == 200
    _ = warn("2026-12-21", ["oak"])
    expect refusal(move_mailing("2026-12-14", "2026-12-21", ["elm", "oak"]))
      == "409 already_warned models[1]"
    expect days_warned() == ["2026-12-14", "2026-12-14 2026-12-21"]
    expect move_mailing("2026-12-14", "2027-01-06", ["elm", "oak"]).status() == 200
    expect notice_ends() == ["2027-04-06", "2027-03-21"]
  })
}

test "a warning can't be moved past the date that it promised, or once it has lapsed" {
  with_server(() => {
    set_up_mpeg2(["oak"], today: "2027-01-06")
    _ = warn("2026-12-14", ["oak"], not_before: "2027-01-02")
    expect refusal(move_mailing("2026-12-14", "2027-01-03", ["oak"]))
      == "409 after_promise models[0]"
    expect move_mailing("2026-12-14", "2027-01-02", ["oak"]).status() == 200
    _ = withdraw_retirement("format/mpeg2", confirmed: true)
    expect refusal(move_mailing("2027-01-02", "2027-01-01", ["oak"])) == "409 not_warned models[0]"
  })
}

test "a move that's faulty, empty or another team's changes nothing" {
  with_server(() => {
    set_up_mpeg2(["elm", "oak"], today: "2027-01-06")
    expect warn("2026-12-14", ["elm", "oak"], confirmed: true).status() == 200
    for to in ["2027-01-07", "2026-12-14", "2026-02-30", "1999-12-31"] {
      expect refusal(move_mailing("2026-12-14", to, ["elm", "oak"])) == "400 bad_request to"
      expect refusal(move_mailing("2026-12-14", to, [])) == "400 bad_request to"
    }

    for second in ["yew", "oak", "UN55"] {
      expect refusal(move_mailing("2026-12-14", "2027-01-04", ["oak", second]))
        == "400 bad_request models[1]"
    }

    expect refusal(move_mailing("never", "2027-01-04", ["oak"])) == "400 bad_request from"
    expect refusal(support().post("/warnings/move", `{"from":"2026-12-14","to":"2027-01-04"}`))
      == "400 bad_request models"
    expect move_mailing("2026-12-14", "2027-01-04", []).body == `{"moved":0}`

    body = `{"from":"2026-12-14","to":"2027-01-04","models":["elm","oak"]}`
    for team in [engineer(), analyst()] { expect team.post("/warnings/move", body).status() == 403 }
    expect days_warned() == ["2026-12-14", "2026-12-14"]
  })
}

test "a model that has 100 warnings can have one moved" {
  with_server(() => {
    set_up_mpeg2(["oak"], today: "2027-01-06")
    fill_with_warnings(["oak"], today: "2027-01-06")
    expect move_mailing("2027-01-05", "2027-01-06", ["oak"]).status() == 200
    listed = support().get("/models/oak/warnings")
    expect listed.int_at("warnings.size") == 100
      and listed.text_at("warnings.99.sent_on") == "2027-01-06"
  })
}

test "a move is refused for its first faulty model, and for that model's first fault" {
  with_server(() => {
    set_up_mpeg2(["elm", "oak"], today: "2027-01-06")
    expect warn("2026-12-14", ["elm", "oak"], confirmed: true).status() == 200
    _ = put_model("ash", "mpeg2/hls")
    _ = warn("2026-12-14", ["elm", "oak"], not_before: "2026-12-20")
    _ = warn("2026-12-21", ["ash", "oak"])
    for (models, expected) in [
      ("ash ash", "409 not_warned models[0]"),
      ("oak yew", "409 already_warned models[0]"),
      ("elm ash", "409 after_promise models[0]"),
      ("yew ash", "400 bad_request models[0]"),
    ] {
      names: List<Text> = models.words().map(model => "{model}")
      expect refusal(move_mailing("2026-12-14", "2026-12-21", names)) == expected
      expect refusal(move_mailing("2026-12-14", "2027-01-07", names)) == "400 bad_request to"
    }
  })
}
