// Recording, listing and taking back warnings. Those that need confirming are in doubts.tests.
import server/scenarios
import ./helpers/clients { engineer, plan_retirement, put_model, support, warn }
import ./helpers/fixtures { fill_with_warnings, set_up_mpeg2, with_server }
import ./helpers/replies { refusal, standing, warnings_of }

with scenarios

test "warnings are listed by date, once each, and can be taken back" {
  with_server(() => {
    _ = put_model("oak", "mpeg2/hls")
    _ = plan_retirement("format/mpeg2", "2027-06-01")
    for sent_on in ["2027-03-01", "2027-01-05", "2027-02-01", "2027-03-01"] {
      expect warn(sent_on, ["oak"], confirmed: true).status() == 200
    }

    expect support().delete("/models/oak/warnings/2027-02-01").status() == 204
    expect support().delete("/models/oak/warnings/2027-02-01").status() == 404
    expect warnings_of("oak") == [standing("2027-01-05"), standing("2027-03-01")]
    expect engineer().delete("/models/oak").status() == 409
  })
}

test "an unlisted model has no list of warnings" {
  with_server(() => { expect support().get("/models/yew/warnings").status() == 404 })
}

test "a batch says how many warnings it saved, which may be none" {
  with_server(() => {
    set_up_mpeg2(["elm", "oak"], today: "2027-01-07")
    expect warn("2027-01-07", ["elm", "oak"]).body == `{"saved":2}`
    expect warn("2027-01-07", []).body == `{"saved":0}`
  })
}

test "a warning has to have gone out, to models that the plan strands" {
  with_server(() => {
    _ = put_model("oak", "mpeg2/hls")
    _ = put_model("elm", "mpeg2/hls h264/hls")
    _ = plan_retirement("format/mpeg2", "2027-06-01")
    expect warn("2027-03-02", ["oak"]).text_at("field") == "sent_on"
    expect warn("2027-03-01", ["oak", "ash"]).text_at("field") == "models[1]"
    expect warn("2027-03-01", ["oak", "oak"]).text_at("field") == "models[1]"
    expect warn("2027-03-01", ["oak", "elm"]).text_at("error") == "not_stranded"
    expect warnings_of("oak").is_empty()
  })
}

test "a batch is refused for an unlisted model ahead of a later one that's repeated" {
  with_server(() => {
    set_up_mpeg2(["elm", "oak"], today: "2027-01-07")
    refused = warn("2027-01-07", ["yew", "elm", "elm"])
    expect refused.status() == 400
      and refused.text_at("message") == "models[0]: isn't a listed model"
  })
}

test "a batch that would take a model past 100 warnings names it" {
  with_server(() => {
    set_up_mpeg2(["oak"], today: "2027-01-06")
    _ = put_model("elm", "mpeg2/hls")
    fill_with_warnings(["oak"], today: "2027-01-06")
    refused = warn("2027-01-06", ["elm", "oak"])
    expect refused.contains(`"field":"models[1]"`) and refused.status() == 409
    expect warnings_of("elm").is_empty()
    expect warn("2027-01-05", ["elm", "oak"]).status() == 200
  })
}

// Each names a model that has that fault. The lowest rank is refused first.
table Fault       | rank: Int | answer: Str {
  unlisted        | 0         | "400 bad_request"
  spared          | 0         | "409 not_stranded"
  full            | 1         | "409 conflict"
  full_and_lapsed | 1         | "409 conflict"
  lapsed          | 2         | "409 unconfirmed"
}

test "a batch is refused for the first of its models that has the most pressing fault" {
  with_server(() => {
    set_up_mpeg2(["oak"], today: "2027-01-06")
    for model in ["spared", "full", "full_and_lapsed", "lapsed"] {
      _ = put_model(model, "mpeg2/hls")
    }

    fill_with_warnings(["full", "full_and_lapsed"], today: "2027-01-06")
    _ = warn("2027-01-06", ["lapsed"])
    for model in ["spared", "full_and_lapsed", "lapsed"] {
      _ = put_model(model, "h264/hls", confirmed: true)
    }

    for model in ["full_and_lapsed", "lapsed"] { _ = put_model(model, "mpeg2/hls") }

    for first in Fault.all {
      for second in Fault.all.filter(fault => fault != first) {
        models: List<Text> = ["oak", "{first}", "{second}"]
        (fault, at) = if first.rank <= second.rank { (first, 1) } else { (second, 2) }
        expected = "{fault.answer} models[{at}]"
        expect refusal(warn("2027-01-06", models)) == expected
        expect refusal(warn("2026-01-05", models)) == expected
        expect refusal(warn("2026-01-05", models, confirmed: true)) == expected
      }
    }

    expect warnings_of("oak").is_empty()
  })
}
