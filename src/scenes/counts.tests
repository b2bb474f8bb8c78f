// Saving, listing and taking back the weekly viewer counts.
import server/scenarios { day, wait }
import ./helpers/clients { analyst, engineer, post_counts, put_model, support }
import ./helpers/fixtures { set_up_mpeg2, with_server }
import ./helpers/replies { refusal, texts_at }

with scenarios

test "counts are listed latest first, and can be corrected or taken back" {
  with_server(() => {
    _ = put_model("oak", "h264/hls")
    for week in ["2027-02-08", "2027-02-15", "2027-02-22"] {
      expect post_counts(week, [("oak", 7)]).status() == 200
    }

    expect post_counts("2027-02-22", [("oak", 0)]).status() == 200
    expect analyst().delete("/models/oak/counts/2027-02-15").status() == 204
    expect analyst().delete("/models/oak/counts/2027-02-15").status() == 404
    expect support().get("/models/oak/counts").json_at("counts")
      == `[{"week":"2027-02-22","viewers":0},{"week":"2027-02-08","viewers":7}]`
    expect engineer().delete("/models/oak").status() == 409
  })
}

test "counts are listed a page at a time" {
  with_server(() => {
    set_up_mpeg2(["elm", "oak"], today: "2027-01-07")
    first = support().get("/models/oak/counts?limit=3")
    expect texts_at(first, "counts", "week") == ["2026-12-28", "2026-12-21", "2026-12-14"]
    second = support().get("/models/oak/counts?limit=3&from={first.text_at("next")}")
    expect texts_at(second, "counts", "week") == ["2026-12-07"] and second.json_at("next") == "null"
  })
}

test "there are no counts of an unlisted model, or of a day that isn't a Monday" {
  with_server(() => {
    set_up_mpeg2(["elm", "oak"], today: "2027-01-07")
    expect support().get("/models/yew/counts").status() == 404
    expect analyst().delete("/models/oak/counts/2026-12-29").status() == 404
  })
}

test "a batch says how many counts it saved, which may be none" {
  with_server(() => {
    set_up_mpeg2(["elm", "oak"], today: "2027-01-07")
    expect post_counts("2026-12-28", [("elm", 5), ("oak", 5)]).body == `{"saved":2}`
    expect post_counts("2026-12-28", []).body == `{"saved":0}`
    expect post_counts("2027-01-04", []).text_at("error") == "week_not_over"
  })
}

test "one bad count refuses the whole batch" {
  with_server(() => {
    _ = put_model("oak", "h264/hls")
    expect post_counts("2027-02-22", [("oak", 1), ("ash", 1)]).text_at("field") == "counts[1].model"
    expect post_counts("2027-02-22", [("oak", 900), ("oak", 1)]).text_at("field")
      == "counts[1].model"
    expect post_counts("2027-02-22", [("oak", -1)]).text_at("field") == "counts[0].viewers"
    expect post_counts("2027-02-23", [("oak", 1)]).text_at("field") == "week"
    expect analyst().post("/counts", `{"week":"2027-02-22","counts":[{"model":"oak"}]}`).status()
      == 400
    expect analyst().get("/models/oak/counts").int_at("counts.size") == 0
  })
}

test "counts are refused for a repeated model, then for their week, then for an unlisted model" {
  with_server(() => {
    set_up_mpeg2(["elm", "oak"], today: "2027-01-07")
    repeated = post_counts("2026-12-28", [("yew", 5), ("elm", 5), ("elm", 5)])
    expect refusal(repeated) == "400 bad_request counts[2].model"
    expect repeated.text_at("message") == "counts[2].model: is listed twice"

    expect refusal(post_counts("2027-01-04", [("elm", 5), ("elm", 5)]))
      == "400 bad_request counts[1].model"
    too_soon = post_counts("2027-01-04", [("yew", 5)])
    expect too_soon.status() == 409 and too_soon.text_at("error") == "week_not_over"
  })
}

test "a week is counted only once it's over" {
  with_server(() => {
    _ = put_model("oak", "h264/hls")
    wait(6 * day + 14h)  // to Sunday night
    expect post_counts("2027-03-01", [("oak", 1)]).text_at("error") == "week_not_over"
    wait(1h)
    expect post_counts("2027-03-01", [("oak", 1)]).status() == 200
  })
}
