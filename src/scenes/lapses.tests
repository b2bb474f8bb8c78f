// When an engineer's change lapses a warning, and when the engineer has to confirm it.
import server/scenarios { Reply }
import ./helpers/clients {
  analyst, complete, engineer, plan_retirement, plays_body, put_model, save_set, set_body, support,
  try_set, warn, withdraw_retirement,
}
import ./helpers/fixtures { make_ready, set_up_four_models, set_up_mpeg2, with_server }
import ./helpers/replies {
  affected_lines, expect_held_until_2035, expect_refused_for, lapsed, plan_lines, records, refusal,
  standing, try_and_save, warnings_of,
}

with scenarios

const by_body = `"confirmed": true`
const by_query = "?confirmed=true"

// Expects the request to be refused for this many models, to say `how` to confirm it, and to change
// nothing.
fn expect_asked_to_confirm(models: Int, how: Str, send: fn() -> Reply) {
  before = records()
  refused = send()
  expect_refused_for(refused, models)
  expect refused.text_at("message").contains(how) and records() == before
}

test "a warning lapses when its model is spared, and stays lapsed" {
  with_server(() => {
    _ = put_model("oak", "mpeg2/hls")
    _ = put_model("elm", "vc1/smooth")
    for target in ["format/mpeg2", "format/vc1"] { _ = plan_retirement(target, "2027-06-01") }
    _ = warn("2027-03-01", ["oak", "elm"])

    if each(true, false) {
      expect put_model("oak", "mpeg2/hls h264/hls", confirmed: true).status() == 200
      expect put_model("oak", "mpeg2/hls").status() == 200
    } else {
      expect withdraw_retirement("format/mpeg2", confirmed: true).status() == 204
      expect plan_retirement("format/mpeg2", "2027-06-01").status() == 201
    }

    expect warnings_of("oak") == [lapsed("2027-03-01")]
    expect warnings_of("elm") == [standing("2027-03-01")]

    // Support can vouch for it again, as when the retirement was withdrawn by mistake.
    _ = warn("2027-03-01", ["oak"], confirmed: true)
    expect warnings_of("oak") == [standing("2027-03-01")]
  })
}

test "a model that regains playback needs new notice before it's stranded again" {
  with_server(() => {
    _ = put_model("elm", "h264/hls av1/dash")
    _ = put_model("oak", "mpeg2/hls")
    for target in ["format/mpeg2", "format/h264"] { _ = plan_retirement(target, "2027-03-01") }
    make_ready("oak")
    expect complete("format/mpeg2").status() == 200

    // An update brings oak back, with a format whose end its owners were never warned of.
    expect put_model("oak", "mpeg2/hls h264/hls", confirmed: true).int_at("still_playable.size")
      == 1
    expect plan_lines() == ["h264 2027-05-30 [warnings,notice]"]
    expect support().get("/plan").text_at("warnings_due.0.model") == "oak"
    expect complete("format/h264").text_at("error") == "not_cleared"

    // Support can vouch for the old warning, as when the list was only corrected.
    _ = warn("2026-12-01", ["oak"], confirmed: true)
    expect complete("format/h264").status() == 200
  })
}

test "a list or a withdrawal that would lapse a warning has to be confirmed" {
  with_server(() => {
    set_up_mpeg2(["elm", "oak"], today: "2027-01-07")
    expect warn("2027-01-06", ["elm", "oak"], not_before: "2035-01-01").status() == 200
    for confirmed in [none, some(false)] {
      expect_asked_to_confirm(1, by_body, () => {
        put_model("oak", "mpeg2/hls h246/hls", confirmed)
      })
    }

    expect_asked_to_confirm(2, by_query, () => withdraw_retirement("format/mpeg2"))
    expect put_model("oak", "mpeg2/hls h246/hls", confirmed: true).status() == 200
    expect warnings_of("oak") == [lapsed("2027-01-06", not_before: "2035-01-01")]

    for confirmed in [none, some(false)] {
      expect_asked_to_confirm(1, by_query, () => { withdraw_retirement("format/mpeg2", confirmed) })
    }

    expect_held_until_2035()
    expect withdraw_retirement("format/mpeg2", confirmed: true).status() == 204
    expect warnings_of("elm") == [lapsed("2027-01-06", not_before: "2035-01-01")]
  })
}

test "a list or a withdrawal needs no confirming if nobody was warned" {
  with_server(() => {
    set_up_mpeg2(["elm", "oak"], today: "2027-01-07")
    expect put_model("oak", "mpeg2/hls h246/hls").status() == 200
    expect withdraw_retirement("format/mpeg2").status() == 204
  })
}

test "a set that would lapse a warning has to be confirmed" {
  with_server(() => {
    set_up_four_models()
    before = records()
    refused = save_set(set_body(withdraw: ["format/mpeg2"]))
    expect refused.status() == 409 and refused.text_at("error") == "unconfirmed"
    expect refused.contains("1 model would lose") and refused.contains(`"confirmed": true`)
    expect records() == before

    expect try_and_save(set_body(withdraw: ["format/mpeg2"], confirmed: true)).status() == 200
    expect warnings_of("oak") == [lapsed("2026-09-28")]

    // It counts models and not warnings, and only those that have a standing one.
    _ = plan_retirement("delivery/hls", "2027-06-01")
    _ = plan_retirement("format/h264", "2027-06-01")
    for sent_on in ["2027-01-04", "2027-01-05"] { _ = warn(sent_on, ["elm", "fir"]) }
    expect save_set(set_body(withdraw: ["delivery/hls", "format/h264"]))
      .contains("2 models would lose")
  })
}

test "a list that leaves a warned model with nothing to play has to be confirmed" {
  with_server(() => {
    set_up_mpeg2(["elm", "oak"], today: "2027-01-07")
    _ = put_model("yew", "vc1/hls h264/hls")
    _ = plan_retirement("format/vc1", "2027-01-07")
    expect complete("format/vc1").status() == 200
    expect warn("2027-01-06", ["elm", "oak"], not_before: "2035-01-01").status() == 200

    expect_asked_to_confirm(1, by_body, () => put_model("oak", "vc1/hls"))
    expect_asked_to_confirm(1, by_body, () => save_set(set_body(["oak vc1/hls"])))
    expect affected_lines(try_set(set_body(["oak vc1/hls"]))) == ["oak stranded lost 5 false"]

    // Models that would be lost are counted along with those whose warnings would lapse.
    both = set_body(["oak vc1/hls", "elm h264/hls", "yew vc1/hls"])
    expect_asked_to_confirm(2, by_body, () => save_set(both))

    saved = if each(true, false) {
      put_model("oak", "vc1/hls", confirmed: true)
    } else {
      save_set(set_body(["oak vc1/hls"], confirmed: true))
    }

    expect saved.status() == 200
    expect warnings_of("oak") == [standing("2027-01-06", not_before: "2035-01-01")]
    expect put_model("elm", "mpeg2/hls mpeg2/dash").status() == 200
    expect_held_until_2035()
  })
}

test "any other refusal of a list or a withdrawal comes first, and a bad `confirmed` is one" {
  with_server(() => {
    set_up_mpeg2(["elm", "oak"], today: "2027-01-07")
    expect warn("2027-01-06", ["elm", "oak"], not_before: "2035-01-01").status() == 200
    before = records()
    expect refusal(put_model("oak", "H264/hls")) == "400 bad_request plays[0].format"
    expect analyst().delete("/retirements/format/mpeg2?confirmed=true").status() == 403
    expect withdraw_retirement("format/h264", each(true, false)).status() == 404

    worded = plays_body("h264/hls", true).replace("true", `"no"`)
    expect refusal(engineer().put("/models/oak", worded)) == "400 bad_request confirmed"
    for query in ["confirmed=maybe", "confirmed=", "confirmed"] {
      expect refusal(engineer().delete("/retirements/format/mpeg2?{query}"))
        == "400 bad_request confirmed"
    }

    expect_refused_for(engineer().delete("/retirements/format/mpeg2?confirmed=no"), 2)
    expect records() == before
  })
}

test "a withdrawal's `confirmed` may be another word for true or false, but can't be repeated" {
  with_server(() => {
    set_up_mpeg2(["elm", "oak"], today: "2027-01-07")
    expect warn("2027-01-06", ["elm", "oak"]).status() == 200
    path = "/retirements/format/mpeg2"
    expect refusal(engineer().delete("{path}?confirmed=true&confirmed=true"))
      == "400 bad_request confirmed"
    for word in ["0", "off"] {
      expect_refused_for(engineer().delete("{path}?confirmed={word}"), 2)
    }

    expect engineer().delete("{path}?confirmed=yes").status() == 204
  })
}
