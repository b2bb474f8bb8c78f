// Planning, withdrawing and completing retirements.
import server/scenarios { wait }
import ./helpers/clients {
  complete, engineer, plan_retirement, put_model, set_body, support, withdraw_retirement,
}
import ./helpers/fixtures { make_ready, set_up_mpeg2, with_server }
import ./helpers/replies { plan_lines, retirement_names, try_and_save }

with scenarios

test "retirements are listed by wanted date, and can be moved and withdrawn" {
  with_server(() => {
    _ = put_model("oak", "mpeg2/hls vc1/smooth")
    expect plan_retirement("format/mpeg2", "2027-06-01").status() == 201
    expect plan_retirement("format/vc1", "2027-05-01").status() == 201
    expect plan_retirement("delivery/smooth", "2027-06-01").status() == 201
    expect retirement_names() == "vc1 smooth mpeg2"

    expect plan_retirement("format/vc1", "2027-07-01").status() == 200
    expect engineer().delete("/retirements/delivery/smooth").status() == 204
    expect engineer().delete("/retirements/delivery/smooth").status() == 404
    expect retirement_names() == "mpeg2 vc1"
  })
}

test "a completed retirement is listed with the day on which it was completed" {
  with_server(() => {
    set_up_mpeg2(["elm", "oak"], today: "2027-01-07")
    expect put_model("yew", "vc1/hls h264/hls").status() == 201
    expect plan_retirement("format/vc1", "2027-01-01").status() == 201
    expect complete("format/vc1").status() == 200
    expect support().get("/retirements").body
      == `{"retirements":[`
        + `{"kind":"format","name":"vc1","wanted_on":"2027-01-01","completed_on":"2027-01-07"},`
        + `{"kind":"format","name":"mpeg2","wanted_on":"2027-01-07","completed_on":null}]}`
  })
}

test "a retirement needs a date, and something that a model plays" {
  with_server(() => {
    _ = put_model("oak", "h264/hls")
    expect plan_retirement("format/h246", "2027-06-01").text_at("error") == "not_played"
    expect plan_retirement("delivery/h264", "2027-06-01").text_at("error") == "not_played"
    expect plan_retirement("codec/h264", "2027-06-01").status() == 404
    expect plan_retirement("format/h264", "2027-02-30").status() == 400
    expect plan_retirement("format/h264", "9999-12-31").status() == 400
  })
}

test "a retirement is refused in its route's words, and in a set by its entry" {
  with_server(() => {
    set_up_mpeg2(["elm", "oak"], today: "2027-01-07")
    expect put_model("yew", "vc1/hls h264/hls").status() == 201
    expect plan_retirement("format/vc1", "2027-01-01").status() == 201
    expect complete("format/vc1").status() == 200

    for (target, alone, in_set) in [
      ("format/vp8", "no model plays that format", "retire[0]: isn't played by any model"),
      ("format/vc1", "that retirement is already completed", "retire[0]: is already completed"),
    ] {
      refused = plan_retirement(target, "2027-06-01")
      expect refused.status() == 409 and refused.text_at("message") == alone
      expect not refused.body.contains(`"field"`)
      expect try_and_save(set_body(retire: ["{target} 2027-06-01"])).text_at("message") == in_set
    }

    expect withdraw_retirement("format/h264").status() == 404
    unplanned = try_and_save(set_body(withdraw: ["format/h264"]))
    expect unplanned.status() == 400
      and unplanned.text_at("message") == "withdraw[0]: isn't planned"
  })
}

test "only a cleared retirement can be completed, and that is final" {
  with_server(() => {
    _ = put_model("oak", "mpeg2/hls")
    expect complete("format/mpeg2").status() == 404
    _ = plan_retirement("format/mpeg2", "2027-03-01")
    expect complete("format/mpeg2").text_at("error") == "not_cleared"
    make_ready("oak")
    expect complete("format/mpeg2").text_at("completed_on") == "2027-03-01"
    expect plan_lines().is_empty() and retirement_names() == "mpeg2"

    expect complete("format/mpeg2").text_at("error") == "completed"
    expect plan_retirement("format/mpeg2", "2028-01-01").text_at("error") == "completed"
    expect engineer().delete("/retirements/format/mpeg2").text_at("error") == "completed"
  })
}

test "a retirement that strands nobody still can't be completed before its wanted date" {
  with_server(() => {
    _ = put_model("oak", "mpeg2/hls h264/hls")
    _ = plan_retirement("format/mpeg2", "2027-03-02")
    wait(14h)  // to 23:00
    expect complete("format/mpeg2").text_at("error") == "not_cleared"
    wait(1h)
    expect complete("format/mpeg2").text_at("completed_on") == "2027-03-02"
  })
}

test "a completed retirement leaves the next one to strand the model, whatever its date" {
  with_server(() => {
    _ = put_model("oak", "mpeg2/hls vc1/smooth")
    _ = plan_retirement("format/mpeg2", "2027-03-01")
    expect complete("format/mpeg2").status() == 200
    expect support().get("/models/oak").json_at("still_playable")
      == `[{"format":"vc1","delivery":"smooth"}]`
    _ = plan_retirement("format/vc1", "2027-01-01")
    expect plan_lines() == ["vc1 2027-05-30 [warnings,notice,low_usage]"]
  })
}

test "retirements that strand a model together can be completed in either order" {
  with_server(() => {
    _ = put_model("oak", "mpeg2/hls vc1/smooth")
    for target in ["format/mpeg2", "format/vc1"] { _ = plan_retirement(target, "2027-03-01") }
    make_ready("oak")
    order = each(["format/mpeg2", "format/vc1"], ["format/vc1", "format/mpeg2"])
    for target in order { expect complete(target).status() == 200 }
  })
}
