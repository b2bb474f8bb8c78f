// Which warnings should go out now.
import time
import ./playback { Name, Target }
import ./readiness { Readiness }
import ./schedule { Verdict }
import ./terms { Terms }

// How long support has to send a warning, before it starts to delay its retirement.
const lead_days = 14

// `last_day` is the last on which it can go out without delaying `retirement`, as a day number.
pub data DueWarning { model: Name, retirement: Target, last_day: Int }

// Lists each model once, for the first of the `verdicts` that strands it. They're in the order of
// their wanted dates, so the most urgent warnings come first.
pub fn due_warnings(verdicts: [Verdict], terms: Terms, today: time.Date) -> List<DueWarning> {
  claim every verdict in verdicts {
    every stranded in verdict.stranded {
      if needs_warning(verdict, stranded, terms, today) {
        any due in result { due.model == stranded.model }
      }
    }
  }

  claim every due in result {
    any verdict in verdicts {
      due.retirement == verdict.planned.target
        and due.last_day == verdict.planned.wanted_on.day_number() - terms.notice_days
        and any stranded in verdict.stranded {
          stranded.model == due.model and needs_warning(verdict, stranded, terms, today)
        }
    }
  }

  var due = List<DueWarning>(), listed = Set<Text>()
  for verdict in verdicts {
    last_day = verdict.planned.wanted_on.day_number() - terms.notice_days
    if today.day_number() < last_day - lead_days { continue }
    for stranded in verdict.stranded {
      if stranded.warned_on is none and not listed.has(stranded.model) {
        listed.add(stranded.model)
        due.push(DueWarning { model: stranded.model, retirement: verdict.planned.target, last_day })
      }
    }
  }

  due
}

pub spec fn needs_warning(
  verdict: Verdict,
  stranded: Readiness,
  terms: Terms,
  today: time.Date,
) -> Bool {
  stranded.warned_on is none
    and time.days_between(today, verdict.planned.wanted_on) <= terms.notice_days + 14
}
