import ./calendar { date_of }
import ./notation { date }
import ./state { Viewers, Warning }

const usual = Terms { notice_days: 30, low_weeks: 3, low_viewers: 10 }
const wednesday = date("2027-03-03")

fn notice_end(sent: List<Warning>) -> Text {
  var state = State { terms: usual }
  state.warnings.put("oak", sent)
  "{date_of(readiness_of(state, "oak", wednesday).notice_ends)}"
}

fn sent(on: Str, has_lapsed: Bool = false) -> Warning { Warning { sent_on: date(on), has_lapsed } }

test "notice runs from the first warning that hasn't lapsed, or else from today" {
  expect notice_end([sent("2027-02-20"), sent("2027-02-01")]) == "2027-03-03"
  expect notice_end([sent("2026-01-01", has_lapsed: true), sent("2027-02-02")]) == "2027-03-04"
  expect notice_end([sent("2026-01-01", has_lapsed: true)]) == "2027-04-02"
  expect notice_end([]) == "2027-04-02"
}

fn promising(on: Str, not_before: Str) -> Warning {
  Warning { ..sent(on), not_before: date(not_before) }
}

test "notice lasts until the latest day that a standing warning promised" {
  (first, reminder) = (promising("2027-01-01", "2027-05-01"), promising("2027-02-01", "2999-12-31"))
  expect notice_end([reminder, first, sent("2027-03-01")]) == "2999-12-31"
  expect notice_end([first, Warning { ..reminder, has_lapsed: true }]) == "2027-05-01"
  expect notice_end([promising("2027-02-01", "2027-02-01")]) == "2027-03-03"
}

// The last of `weeks` is last week.
fn run_end(weeks: [Viewers?], today: time.Date = wednesday) -> Text {
  var state = State { terms: usual }
  for index, count in weeks {
    if count is some(viewers) {
      state.counts.put(("oak", week_of(today) - weeks.size + index), viewers)
    }
  }

  "{date_of(readiness_of(state, "oak", today).run_ends)}"
}

test "a run needs the latest weeks to be low" {
  expect run_end([900, 10, 0, 10]) == "2027-03-01"
  expect run_end([0, 11, 0, 0]) == "2027-03-08"
  expect run_end([0, 0, 0, 11]) == "2027-03-22"
}

test "a missing week breaks the run" {
  expect run_end([0, 0, none, 0]) == "2027-03-15"
  expect run_end([0, 0, 0, none]) == "2027-03-22"
  expect run_end([0, 0]) == "2027-03-08"
  expect run_end([]) == "2027-03-22"
}

test "weeks turn on Monday, and run across the new year" {
  expect run_end([0], date("2027-01-03")) == "2027-01-11"
  expect run_end([0], date("2027-01-04")) == "2027-01-18"
}
