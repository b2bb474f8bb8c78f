import ./calendar { date_of }
import ./notation { combinations, date, target }

const today = date("2027-03-03")

fn model(plays: Str, ready_on: Str) -> Outlook {
  day = date(ready_on).day_number()
  readiness = Readiness {
    model: "tv",
    warned_on: none,
    notice_ends: day,
    low_weeks: 0,
    run_ends: 0,
    viewers: none,
  }

  Outlook { playable: combinations(plays), readiness }
}

// Returns the earliest date of each of the retirements in `order`, which are all wanted on one day.
fn earliest(order: Str, outlooks: [Outlook], wanted_on: Str = "2027-01-01") -> Text {
  plan = order.words().map(word => Planned { target: target(word), wanted_on: date(wanted_on) })
  judge_all(plan, outlooks, today).map(verdict => "{date_of(verdict.earliest_day)}").join(" ")
}

test "a retirement that strands nothing waits only for its wanted date" {
  outlooks = [model("mpeg2/hls h264/hls", "2028-01-01")]
  expect earliest("format/mpeg2", outlooks) == "2027-03-03"
  expect earliest("format/mpeg2", outlooks, wanted_on: "2027-03-04") == "2027-03-04"
  expect earliest("format/mpeg2", []) == "2027-03-03"
}

test "a retirement waits for the last of the models that it strands" {
  outlooks = [
    model("mpeg2/hls", "2027-05-01"),
    model("mpeg2/dash", "2027-06-01"),
    model("mpeg2/hls", "2027-02-01"),
  ]
  expect earliest("format/mpeg2", outlooks) == "2027-06-01"
}

test "of retirements that strand a model together, the last one waits for it" {
  outlooks = [model("mpeg2/hls vc1/dash", "2027-06-01")]
  expect earliest("format/mpeg2 delivery/dash", outlooks) == "2027-03-03 2027-06-01"
  expect earliest("delivery/dash format/mpeg2", outlooks) == "2027-03-03 2027-06-01"
}

test "a later retirement can't get around one that's waiting" {
  outlooks = [model("mpeg2/hls vc1/dash", "2027-06-01")]
  expect earliest("format/mpeg2 format/vc1 delivery/dash", outlooks)
    == "2027-03-03 2027-06-01 2027-06-01"
}
