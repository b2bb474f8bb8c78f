// Saving, listing and taking back the weekly viewer counts.
import server/scenarios { day, wait }
import ./helpers/clients { analyst, engineer, post_counts, put_model, support }
import ./helpers/fixtures { with_server }

with scenarios

test "counts are listed latest first, and can be corrected or taken back" {
  with_server(() => {
    _ = put_model("oak", "h264/hls")
    for week in ["2027-02-08", "2027-02-15", "2027-02-22"] {
      expect post_counts(week, [("oak", 7)]).status() == 200
    }

    expect post_counts("2027-02-22", [("oak", 0)]).status() == 200
    expect analyst().delete("/models/oak/counts/2027-02-15").status() == 204
    expect analyst().delete("/models/oak/counts/2027-02-15").status() == 404
    expect support().get("/models/oak/counts").json_at("counts")
      == `[{"week":"2027-02-22","viewers":0},{"week":"2027-02-08","viewers":7}]`
    expect engineer().delete("/models/oak").status() == 409
  })
}

test "one bad count refuses the whole batch" {
  with_server(() => {
    _ = put_model("oak", "h264/hls")
    expect post_counts("2027-02-22", [("oak", 1), ("ash", 1)]).text_at("field") == "counts[1].model"
    expect post_counts("2027-02-22", [("oak", 900), ("oak", 1)]).text_at("field")
      == "counts[1].model"
    expect post_counts("2027-02-22", [("oak", -1)]).text_at("field") == "counts[0].viewers"
    expect post_counts("2027-02-23", [("oak", 1)]).text_at("field") == "week"
    expect analyst().post("/counts", `{"week":"2027-02-22","counts":[{"model":"oak"}]}`).status()
      == 400
    expect analyst().get("/models/oak/counts").int_at("counts.size") == 0
  })
}

test "a week is counted only once it's over" {
  with_server(() => {
    _ = put_model("oak", "h264/hls")
    wait(6 * day + 14h)  // to Sunday night
    expect post_counts("2027-03-01", [("oak", 1)]).text_at("error") == "week_not_over"
    wait(1h)
    expect post_counts("2027-03-01", [("oak", 1)]).status() == 200
  })
}
