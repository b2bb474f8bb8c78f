// What the plan and a retirement's own report say: when it's cleared, whom it strands, and who is
// due a warning.
import server/scenarios { day, wait }
import ./helpers/clients { plan_retirement, post_counts, put_model, support, warn }
import ./helpers/fixtures { count_four_weeks, make_ready, set_up_four_models, with_server }
import ./helpers/replies { plan_lines, stakes_of, warnings_due }

with scenarios

test "a retirement is cleared on the day that both the notice and the run are complete" {
  with_server(() => {
    _ = put_model("oak", "mpeg2/hls vc1/smooth")
    _ = plan_retirement("delivery/smooth", "2027-03-01")
    _ = plan_retirement("format/mpeg2", "2027-03-02")
    expect plan_lines()
      == ["smooth 2027-03-01 []", "mpeg2 2027-05-30 [wanted_date,warnings,notice,low_usage]"]

    _ = warn("2026-12-03", ["oak"], confirmed: true)
    expect plan_lines()[1] == "mpeg2 2027-03-29 [wanted_date,notice,low_usage]"
    count_four_weeks([("oak", 100)], today: "2027-03-01")
    wait(day)
    expect plan_lines()[1] == "mpeg2 2027-03-03 [notice]"
    wait(day)
    expect plan_lines()[1] == "mpeg2 2027-03-03 []"

    // Once another week is over, it's missing until it has been counted.
    wait(5 * day)  // to Monday, March 8
    expect plan_lines()[1] == "mpeg2 2027-04-05 [low_usage]"
    _ = post_counts("2027-03-01", [("oak", 101)])
    expect plan_lines()[1] == "mpeg2 2027-04-05 [low_usage]"
    _ = post_counts("2027-03-01", [("oak", 0)])
    expect plan_lines()[1] == "mpeg2 2027-03-08 []"
  })
}

test "a retirement's report says which models it strands, with what, and why they aren't ready" {
  with_server(() => {
    _ = put_model("ash", "vc1/smooth")
    _ = put_model("elm", "mpeg2/hls h264/hls")
    _ = put_model("oak", "mpeg2/hls vc1/smooth")
    _ = plan_retirement("delivery/smooth", "2027-03-01")
    _ = plan_retirement("format/mpeg2", "2027-03-02")
    make_ready("ash")
    _ = post_counts("2027-02-22", [("oak", 3)])

    report = support().get("/plan/format/mpeg2")
    expect report.text_at("earliest_on") == "2027-05-30" and report.int_at("stranded.size") == 1
    expect report.json_at("stranded.0")
      == `{"model":"oak","together_with":[{"kind":"delivery","name":"smooth"}],"warned_on":null,`
        + `"notice_ends_on":"2027-05-30","low_weeks":1,`
        + `"run_broken_by":{"week":"2027-02-15","viewers":null},"ready_on":"2027-05-30"}`

    expect support().get("/plan/delivery/smooth").json_at("stranded")
      == `[{"model":"ash","together_with":[],"warned_on":"2026-12-01","notice_ends_on":"2027-03-01",`
        + `"low_weeks":4,"run_broken_by":null,"ready_on":"2027-03-01"}]`
    expect support().get("/plan/format/h264").status() == 404
  })
}

test "a retirement shows last week's viewers of the models that it strands" {
  with_server(() => {
    set_up_four_models()
    expect stakes_of("format/mpeg2") == [1, 5, 0] and plan_lines() == ["mpeg2 2027-01-06 []"]
    _ = plan_retirement("format/h264", "2027-02-01")
    _ = plan_retirement("delivery/smooth", "2027-03-01")
    expect stakes_of("format/h264") == [3, 9_040, 1] and stakes_of("delivery/smooth") == [2, 40, 1]

    // An older count doesn't stand in for last week's, and a count of 0 isn't a missing one.
    wait(5 * day)  // to Monday, January 11
    expect stakes_of("format/h264") == [3, 0, 3]
    _ = post_counts("2027-01-04", [("ash", 7), ("fir", 0)])
    expect stakes_of("format/h264") == [3, 7, 1]
  })
}

test "a total of viewers stops at the largest count" {
  with_server(() => {
    set_up_four_models()
    _ = plan_retirement("format/h264", "2027-02-01")
    most = Int.max_value()
    for (ash, elm, total) in [(most - 41, 40, most - 1), (most, 40, most), (most, most, most)] {
      expect post_counts("2026-12-28", [("ash", ash), ("elm", elm)]).status() == 200
      expect stakes_of("format/h264") == [3, total, 1]
    }
  })
}

test "a warning is due from two weeks before it would delay its retirement, until it's sent" {
  with_server(() => {
    _ = put_model("oak", "mpeg2/hls")
    _ = put_model("elm", "mpeg2/hls h264/hls")
    _ = plan_retirement("format/mpeg2", "2027-06-14")
    expect warnings_due() == "[]"

    due = `[{"model":"oak","retirement":{"kind":"format","name":"mpeg2"},"send_by":"2027-03-16"}]`
    wait(day)
    expect warnings_due() == due
    wait(20 * day)  // to March 22, which is past the day to send it by
    expect warnings_due() == due
    _ = warn("2027-03-22", ["oak"])
    expect warnings_due() == "[]"
  })
}

test "a model that two retirements could strand is due one warning, for the first" {
  with_server(() => {
    _ = put_model("oak", "mpeg2/hls")
    _ = plan_retirement("delivery/hls", "2027-05-02")
    _ = plan_retirement("format/mpeg2", "2027-05-01")
    expect warnings_due()
      == `[{"model":"oak","retirement":{"kind":"format","name":"mpeg2"},"send_by":"2027-01-31"}]`
  })
}
