// Trying and saving a set of changes. When a save needs confirming is in lapses.tests.
import server/scenarios { anonymous, start }
import ./helpers/clients {
  analyst, complete, engineer, plan_retirement, save_set, set_body, support, try_set, warn,
}
import ./helpers/fixtures { set_up_four_models, wide_set, with_server }
import ./helpers/replies {
  affected_lines, plan_lines, records, refusal, retirement_names, stakes, stakes_of, texts_at,
  try_and_save, warnings_due,
}

with scenarios

test "a trial says what a retirement would cost, and changes nothing" {
  with_server(() => {
    set_up_four_models()
    before = records()
    tried = try_set(set_body(retire: ["delivery/smooth 2027-03-01"]))
    expect tried.json_at("affected")
      == `[{"model":"elm","before":"safe","after":"stranded","viewers":40,"warnings_lapse":false},`
        + `{"model":"fir","before":"safe","after":"stranded","viewers":null,"warnings_lapse":false}]`
    expect stakes(tried, "plan.retirements.1.") == [2, 40, 1]
    expect tried.text_at("plan.retirements.1.earliest_on") == "2027-04-06"
    expect texts_at(tried, "plan.warnings_due", "model") == ["elm", "fir"]
    expect texts_at(tried, "plan.warnings_due", "send_by") == ["2026-12-01", "2026-12-01"]

    expect records() == before
    start([])
    expect records() == before
  })
}

test "a trial of a withdrawal says whose warnings would lapse, and leaves them standing" {
  with_server(() => {
    set_up_four_models()
    expect affected_lines(try_set(set_body(withdraw: ["format/mpeg2"])))
      == ["oak stranded safe 5 true"]
    expect plan_lines() == ["mpeg2 2027-01-06 []"]
  })
}

test "a new list can lose a model its playback, or give it back" {
  with_server(() => {
    set_up_four_models()
    expect complete("format/mpeg2").status() == 200
    expect affected_lines(try_set(set_body(["fir mpeg2/hls"]))) == ["fir safe lost null false"]

    tried = try_set(set_body(["oak h264/smooth"], retire: ["delivery/smooth 2027-03-01"]))
    expect affected_lines(tried)
      == ["elm safe stranded 40 false", "fir safe stranded null false", "oak lost stranded 5 true"]
    expect stakes(tried, "plan.retirements.0.") == [3, 45, 1]
    expect texts_at(tried, "plan.warnings_due", "model") == ["elm", "fir", "oak"]
    expect refusal(try_set(set_body(withdraw: ["format/mpeg2"]))) == "409 completed withdraw[0]"
  })
}

test "any team may try a set, and an empty one gives the present plan" {
  with_server(() => {
    set_up_four_models()
    for team in [engineer(), analyst(), support()] {
      expect team.post("/changes/try", `{}`).body
        == "\{\"plan\":{support().get("/plan").body},\"affected\":[]}"
    }

    expect anonymous().post("/changes/try", `{}`).status() == 401
  })
}

test "only an engineer saves a set, and it's answered just as its trial was" {
  with_server(() => {
    set_up_four_models()
    body = set_body(retire: ["delivery/smooth 2027-03-01"])
    for team in [analyst(), support()] { expect team.post("/changes", body).status() == 403 }
    expect retirement_names() == "mpeg2"
    expect try_and_save(body).status() == 200 and retirement_names() == "mpeg2 smooth"
    expect try_and_save(`{}`).json_at("affected") == "[]" and retirement_names() == "mpeg2 smooth"
  })
}

test "a save that's repeated with its idempotency key gets the first reply" {
  with_server(() => {
    set_up_four_models()
    retrying = engineer().with_header("idempotency-key", "one-set")
    first = retrying.post("/changes", wide_set())
    expect first.status() == 200 and retrying.post("/changes", wide_set()).body == first.body
  })
}

test "a model that's stranded before and after a set keeps its warnings and promised dates" {
  with_server(() => {
    set_up_four_models()
    _ = warn("2026-09-28", ["oak"], confirmed: true, not_before: "2027-06-01")
    saved = try_and_save(set_body(withdraw: ["format/mpeg2"], retire: ["delivery/hls 2027-01-06"]))
    expect saved.json_at("affected") == "[]"
    expect plan_lines() == ["hls 2027-06-01 [notice]"] and warnings_due() == "[]"

    // Nor does it matter that its new list would spare it, but for the rest of the set.
    saved_too = try_and_save(set_body(["oak vp9/cmaf"], retire: ["format/vp9 2027-01-06"]))
    expect saved_too.json_at("affected") == "[]"
    expect plan_lines() == ["hls 2027-01-06 []", "vp9 2027-06-01 [notice]"]
  })
}

test "whether a model plays a new retirement is judged by the resulting lists" {
  with_server(() => {
    set_up_four_models()
    expect refusal(try_and_save(set_body(["ash h264/hls"], retire: ["delivery/dash 2028-01-01"])))
      == "409 not_played retire[0]"
    expect affected_lines(try_and_save(set_body(["yew vp9/dash"], retire: [
      "format/vp9 2028-01-01",
    ]))) == ["yew null stranded null false"]

    // One that's already planned can still be moved.
    expect affected_lines(try_and_save(set_body(["yew av1/dash"], retire: [
      "format/vp9 2027-01-01",
    ]))) == ["yew stranded safe null false"]
    expect retirement_names() == "vp9 mpeg2"
  })
}

test "a model that two of a set's retirements strand is affected once, and counts for both" {
  with_server(() => {
    set_up_four_models()
    saved = try_and_save(set_body(retire: ["format/h264 2027-02-01", "delivery/smooth 2027-03-01"]))
    expect texts_at(saved, "affected", "model") == ["ash", "elm", "fir"]
    expect stakes_of("format/h264") == [3, 9_040, 1] and stakes_of("delivery/smooth") == [2, 40, 1]
  })
}

test "a malformed set is refused with the field at fault, ahead of any faulty entry" {
  with_server(() => {
    set_up_four_models()
    twice: List<Text> = ["yew vp9/dash", "yew vp9/dash"]
    for (body, field) in [
      (set_body(["yew vp9/dash", "UN55 vp9/dash"]), "models[1].model"),
      (set_body(twice + ["ivy"]), "models[2].plays"),
      (set_body(twice + ["ivy{" vp9/dash".repeat(65)}"]), "models[2].plays"),
      (set_body(twice + ["ivy vp9/DASH"]), "models[2].plays[0].delivery"),
      (set_body(twice, ["codec/mpeg2"]), "withdraw[0].kind"),
      (set_body(twice, ["format/MPEG2"]), "withdraw[0].name"),
      (set_body(twice, retire: ["format/h264"]), "retire[0].wanted_on"),
      (set_body(twice, retire: ["format/h264 2027-02-30"]), "retire[0].wanted_on"),
      (set_body(twice, retire: ["format/h264 3000-01-01"]), "retire[0].wanted_on"),
      (`{"confirmed":"yes"}`, "confirmed"),
    ] {
      expect refusal(try_and_save(body)) == "400 bad_request {field}"
    }

    expect refusal(try_and_save(`{"complete":[{"kind":"format","name":"mpeg2"}]}`))
      == "400 unknown_name complete"
  })
}

test "a set is refused for the first of its entries that's faulty" {
  with_server(() => {
    set_up_four_models()
    yew: List<Text> = ["yew vp9/dash"]
    (vp8, vp9) = ("format/vp8 2028-01-01", "format/vp9 2028-01-01")
    for (body, expected) in [
      (set_body(yew + yew), "400 bad_request models[1]"),
      (set_body(yew + yew, ["delivery/smooth"], [vp8]), "400 bad_request models[1]"),
      (set_body(yew, ["delivery/smooth"], [vp8]), "400 bad_request withdraw[0]"),
      (set_body([], ["format/mpeg2", "format/mpeg2"]), "400 bad_request withdraw[1]"),
      (set_body([], ["format/mpeg2"], ["format/mpeg2 2028-01-01"]), "400 bad_request retire[0]"),
      (set_body(yew, [], [vp9, vp9, vp8]), "400 bad_request retire[1]"),
      (set_body(yew, ["format/mpeg2"], [vp9, vp8, vp9]), "409 not_played retire[1]"),
      (set_body(yew, [], [vp9, "delivery/vp9 2028-01-01"]), "409 not_played retire[1]"),
    ] {
      expect refusal(try_and_save(body)) == expected
    }

    _ = complete("format/mpeg2")
    expect refusal(try_and_save(set_body([], ["format/mpeg2"]))) == "409 completed withdraw[0]"
    expect refusal(try_and_save(set_body(yew, [], [vp9, "format/mpeg2 2028-01-01", vp8])))
      == "409 completed retire[1]"
  })
}

test "the limit on retirements applies to a set's result, ahead of confirmation" {
  with_server(() => {
    set_up_four_models()
    models: List<Text> = List.filled_by(199, i => "tv{i} f{i}/cmaf")
    retire: List<Text> = List.filled_by(199, i => "format/f{i} 2028-01-01")
    expect save_set(set_body(models, [], retire)).int_at("plan.retirements.size") == 200

    dash: List<Text> = ["delivery/dash 2028-01-01"]
    as_ever = plan_retirement("delivery/dash", "2028-01-01")
    for body in [set_body(retire: dash), set_body(["oak h264/hls"], [], dash)] {
      refused = try_and_save(body)
      expect refused.status() == 409 and refused.body == as_ever.body
    }

    expect refusal(try_and_save(set_body(retire: dash + dash))) == "400 bad_request retire[1]"
    expect try_and_save(set_body([], ["format/f7"], dash)).int_at("plan.retirements.size") == 200
  })
}
