// When support has to confirm a batch of warnings or a move: if its day is over 30 days ago, if
// it's no later than a lapse, or if a batch would shorten a notice.
import server/scenarios { Reply, day, start, wait }
import /src/main
import ./helpers/clients {
  complete, move_mailing, plan_retirement, put_model, support, token_settings, warn,
  withdraw_retirement,
}
import ./helpers/fixtures { set_today, set_up_mpeg2, with_server }
import ./helpers/replies {
  days_warned, earliest_on, expect_refused_for, lapsed, models_due, oak_notice_ends_on, plan_lines,
  refusal, standing, warnings_of,
}

with scenarios

// Expects support's request to be refused as unconfirmed, and to be told what's doubtful.
fn expect_doubt(reply: Reply, field: Str, doubt: Str) {
  expect refusal(reply) == "409 unconfirmed {field}"
  expect reply.text_at("message").contains(doubt)
  expect reply.text_at("message").contains(`"confirmed": true`)
}

test "a warning from more than 30 days ago has to be confirmed" {
  with_server(() => {
    set_up_mpeg2(["oak"], today: "2027-01-06")
    mistyped = warn("2026-01-05", ["oak"])
    expect refusal(mistyped) == "409 unconfirmed sent_on"
    expect mistyped.contains("more than 30 days") and mistyped.contains(`"confirmed": true`)
    expect support().get("/plan").text_at("warnings_due.0.model") == "oak"
    expect refusal(warn("2026-12-06", ["oak"], confirmed: false)) == "409 unconfirmed sent_on"

    expect warn("2026-12-07", ["oak"]).status() == 200
    expect oak_notice_ends_on() == "2027-03-07"
    expect refusal(warn("2027-01-07", ["oak"], confirmed: true)) == "400 bad_request sent_on"
    expect warn("2026-01-05", ["oak"], confirmed: true).status() == 200
    expect plan_lines() == ["mpeg2 2027-01-06 []"]
  })
}

test "a batch from more than 30 days ago has to be confirmed even if it has no models" {
  with_server(() => {
    set_up_mpeg2(["elm", "oak"], today: "2027-01-07")
    expect_doubt(warn("2026-12-07", []), "sent_on", "30 days")
    expect warn("2026-12-07", [], confirmed: true).body == `{"saved":0}`
  })
}

test "a move to more than 30 days ago has to be confirmed" {
  with_server(() => {
    set_up_mpeg2(["elm", "oak"], today: "2027-01-06")
    expect warn("2027-01-04", ["elm", "oak"], confirmed: true).status() == 200
    for to in ["2026-01-05", "2026-12-06"] {
      expect refusal(move_mailing("2027-01-04", to, ["elm", "oak"])) == "409 unconfirmed to"
      expect refusal(move_mailing("2027-01-04", to, ["elm", "yew"])) == "400 bad_request models[1]"
      expect move_mailing("2027-01-04", to, []).body == `{"moved":0}`
    }

    expect plan_lines() == ["mpeg2 2027-04-04 [notice]"]
    expect move_mailing("2027-01-04", "2026-12-07", ["elm", "oak"]).status() == 200
    expect move_mailing("2026-12-07", "2026-01-05", ["elm", "oak"], confirmed: true).status() == 200
    expect plan_lines() == ["mpeg2 2027-01-06 []"]
    expect refusal(move_mailing("2026-01-05", "2026-02-05", ["oak"])) == "409 unconfirmed to"
  })
}

test "a warning that's no later than a lapsed one has to be confirmed" {
  with_server(() => {
    set_up_mpeg2(["oak"], today: "2027-01-06")
    _ = put_model("elm", "mpeg2/hls")
    set_today("2027-01-01")  // so that it lapses on the day that it's sent
    _ = warn("2027-01-01", ["oak"])
    _ = withdraw_retirement("format/mpeg2", confirmed: true)
    set_today("2027-01-06")
    _ = plan_retirement("format/mpeg2", "2027-01-06")
    for sent_on in ["2027-01-01", "2026-12-30"] {
      repeated = warn(sent_on, ["elm", "oak"])
      expect refusal(repeated) == "409 unconfirmed models[1]" and warnings_of("elm").is_empty()
      expect repeated.contains("lapsed") and repeated.contains(`"confirmed": true`)
    }

    expect warn("2027-01-02", ["elm", "oak"]).status() == 200
    expect oak_notice_ends_on() == "2027-04-02"
    expect warn("2027-01-01", ["elm", "oak"], confirmed: true).status() == 200
    expect oak_notice_ends_on() == "2027-04-01"
  })
}

test "a move to before a lapsed warning has to be confirmed, and one onto it is refused" {
  with_server(() => {
    set_up_mpeg2(["elm", "oak"], today: "2027-01-06")
    expect warn("2026-12-21", ["elm", "oak"], confirmed: true).status() == 200
    _ = support().delete("/models/elm/warnings/2026-12-21")
    set_today("2026-12-21")  // so that oak's lapses on the day that it was sent
    for plays in ["h264/hls", "mpeg2/hls"] { _ = put_model("oak", plays, confirmed: true) }
    set_today("2027-01-06")
    _ = warn("2027-01-04", ["elm", "oak"])
    expect refusal(move_mailing("2027-01-04", "2026-12-21", ["elm", "oak"], each(true, false)))
      == "409 already_warned models[1]"
    expect refusal(move_mailing("2027-01-04", "2026-12-20", ["elm", "oak"]))
      == "409 unconfirmed models[1]"

    expect move_mailing("2027-01-04", "2026-12-22", ["elm", "oak"]).status() == 200
    expect move_mailing("2026-12-22", "2026-12-20", ["elm", "oak"], confirmed: true).status() == 200
    expect warnings_of("oak") == [standing("2026-12-20"), lapsed("2026-12-21")]
  })
}

test "a warning from before a lapse, or from its day, has to be confirmed" {
  with_server(() => {
    set_up_mpeg2(["elm", "oak"], today: "2027-01-07")
    both: List<Text> = ["elm", "oak"]
    expect warn("2026-12-28", both).status() == 200
    expect move_mailing("2026-12-28", "2026-12-27", both).status() == 200
    expect withdraw_retirement("format/mpeg2", confirmed: true).status() == 204
    expect plan_retirement("format/mpeg2", "2027-01-07").status() == 201
    start([])
    for sent_on in ["2026-12-28", "2027-01-07"] {
      expect_doubt(warn(sent_on, both), "models[0]", "lapsed")
    }

    expect models_due() == both

    wait(day)
    expect warn("2027-01-08", both).status() == 200 and earliest_on() == "2027-04-08"
    expect_doubt(move_mailing("2027-01-08", "2027-01-07", both), "models[0]", "lapsed")
    expect move_mailing("2027-01-08", "2027-01-07", both, confirmed: true).status() == 200
  })
}

test "a reminder of one loss of playback isn't taken as notice of the next" {
  with_server(() => {
    set_up_mpeg2(["elm", "oak"], today: "2027-01-07")
    expect warn("2026-09-09", ["elm", "oak"], confirmed: true).status() == 200
    expect complete("format/mpeg2").status() == 200
    expect_refused_for(put_model("oak", "mpeg2/hls h264/hls"), 1)
    expect put_model("oak", "mpeg2/hls h264/hls", confirmed: true).status() == 200
    expect plan_retirement("format/h264", "2027-01-07").status() == 201

    expect_doubt(warn("2026-12-08", ["oak"]), "models[0]", "lapsed")
    expect models_due() == ["oak"] and earliest_on() == "2027-04-07"
  })
}

test "a lapsed warning still has to be confirmed if the clock was behind when it lapsed" {
  with_server(() => {
    set_up_mpeg2(["elm", "oak"], today: "2027-01-07")
    expect warn("2027-01-07", ["oak"]).status() == 200
    set_today("2027-01-05")
    expect withdraw_retirement("format/mpeg2", confirmed: true).status() == 204
    set_today("2027-01-07")
    expect plan_retirement("format/mpeg2", "2027-01-07").status() == 201
    expect_doubt(warn(each("2027-01-06", "2027-01-07"), ["oak"]), "models[0]", "lapsed")
  })
}

test "a lapsed warning that's taken back no longer calls for confirmation" {
  with_server(() => {
    set_up_mpeg2(["elm", "oak"], today: "2027-01-07")
    expect warn("2027-01-06", ["elm", "oak"]).status() == 200
    expect withdraw_retirement("format/mpeg2", confirmed: true).status() == 204
    expect plan_retirement("format/mpeg2", "2027-01-07").status() == 201
    expect support().delete("/models/oak/warnings/2027-01-06").status() == 204

    expect_doubt(warn("2027-01-07", ["oak", "elm"]), "models[1]", "lapsed")
    expect warn("2027-01-07", ["oak"]).status() == 200 and models_due() == ["elm"]
  })
}

// The release before lapses were dated wrote these files, which have only lost their padding. They
// have the records of `set_up_mpeg2` for elm and oak on 2027-01-07. Both models were warned on
// 2026-12-28, and mpeg2 was then withdrawn and planned again.
const old_header: [u8] = embed "old_data/state.0"

const old_journal: [u8] = embed "old_data/state.1"

test "a warning that lapsed under an older release goes by its own date" {
  files: List<(Str, [u8])> = [("data/state.0", old_header), ("data/state.1", old_journal)]
  scenarios.run(main.main, settings: token_settings, files: files, () => {
    set_today("2027-01-07")
    expect warnings_of("oak") == [lapsed("2026-12-28")]
    if each(true, false) {
      expect withdraw_retirement("format/mpeg2").status() == 204
      expect plan_retirement("format/mpeg2", "2027-01-07").status() == 201
    }

    expect_doubt(warn("2026-12-28", ["elm", "oak"]), "models[0]", "lapsed")
    expect warn("2026-12-29", ["elm", "oak"]).status() == 200 and earliest_on() == "2027-03-29"
  })
}

test "a batch that's sent again doesn't undo a move, unless it's confirmed" {
  with_server(() => {
    set_up_mpeg2(["elm", "oak"], today: "2027-01-07")
    both: List<Text> = ["elm", "oak"]
    expect warn("2026-12-14", both).status() == 200
    expect move_mailing("2026-12-14", "2027-01-04", both).status() == 200
    expect_doubt(warn("2026-12-14", both), "models[0]", "first warned on a later day")
    expect earliest_on() == "2027-04-04"

    for sent_on in ["2027-01-04", "2027-01-07"] { expect warn(sent_on, both).status() == 200 }
    expect move_mailing("2027-01-04", "2027-01-02", both).status() == 200
    expect earliest_on() == "2027-04-02"
    expect warn("2026-12-14", both, confirmed: true).status() == 200
    expect earliest_on() == "2027-03-14"
  })
}

test "a batch doesn't cut a promise short, unless it's confirmed" {
  with_server(() => {
    set_up_mpeg2(["elm", "oak"], today: "2027-01-07")
    both: List<Text> = ["elm", "oak"]
    expect warn("2026-09-29", both, confirmed: true).status() == 200
    expect warn("2027-01-06", ["oak"], not_before: "2035-01-01").status() == 200
    expect_doubt(
      warn("2027-01-06", both, not_before: "2027-01-07"),
      "models[1]",
      "later not_before",
    )
    expect days_warned() == ["2026-09-29", "2026-09-29 2027-01-06"]

    expect warn("2027-01-06", both).status() == 200 and earliest_on() == "2035-01-01"
    for _ in 0..2 {
      expect warn("2027-01-06", both, not_before: "2036-01-01").status() == 200
    }

    expect earliest_on() == "2036-01-01"
    expect warn("2027-01-06", both, confirmed: true, not_before: "2027-01-07").status() == 200
    expect plan_lines() == ["mpeg2 2027-01-07 []"]
  })
}

test "an unconfirmed batch names its first model that's doubtful for any reason, unless it's old" {
  with_server(() => {
    set_up_mpeg2(["elm", "oak"], today: "2027-01-07")
    _ = put_model("ash", "mpeg2/hls")
    _ = warn("2026-12-21", ["ash"])
    for plays in ["h264/hls", "mpeg2/hls"] { _ = put_model("ash", plays, confirmed: true) }
    _ = warn("2027-01-05", ["elm"])
    _ = warn("2027-01-04", ["oak"], not_before: "2035-01-01")

    doubts = [("ash", "lapsed"), ("elm", "first warned"), ("oak", "not_before")]
    for (first, doubt) in doubts {
      for (second, _) in doubts.filter(((model, _)) => model != first) {
        models: List<Text> = [first, second]
        expect_doubt(warn("2027-01-04", models, not_before: "2027-06-01"), "models[0]", doubt)
        expect_doubt(warn("2026-12-07", models), "sent_on", "30 days")
        expect refusal(warn("2027-01-04", models + ["yew"], not_before: "2027-06-01"))
          == "400 bad_request models[2]"
      }
    }
  })
}
