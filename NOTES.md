# Notes

## Open questions
SPEC.md leaves these open. Each has the answer that the program gives today.

- **Which of several retirements strands a model that they only strand together?** The one that
  takes its last combination, going by their wanted dates. The earlier ones aren't held up for that
  model. A later one is held too if it would take the last combination should an earlier one slip.
- **How long is the notice, and what is low usage?** They're settings of the whole service, so that
  nobody can shorten them for one retirement: by default 90 days, and 4 weeks in a row with at most
  100 viewers. They aren't saved, so a restart with a shorter notice, or with the setting left out,
  also applies to warnings that have already gone out.
- **Is usage judged for each model, or for all that a retirement strands?** For each model. So a
  retirement can strand many small models whose viewers add up to more than the limit.
- **Is a warning about a model or about a retirement?** A model: it tells the owners that they'll
  lose playback. It lapses if the plan stops stranding the model, or the model regains playback.
  Otherwise it never expires, and it doesn't record what date it announced. So it still counts if
  the retirement is put off for years, or is brought forward from 2035 to today.
- **How far back may a warning be dated?** To any day since 2000, even before the retirement was
  planned, so that older mailings can be entered. So a mistyped year gives full notice at once, until
  it's taken back, and sending an old batch again revives its lapsed warnings. The alternative is to
  refuse a date from before the plan began to strand the model.
- **May an engineer alone release a model that's holding a retirement?** Yes, by adding a combination
  to its list, even one that no other model has, or by removing a model that has no counts or warnings
  yet. The alternatives are a list of known formats and delivery methods, and a second team's consent.
- **Should old records count toward the limits?** They do. Completed retirements are never removed, so
  no more can be planned once 200 have been completed. One model with 100 warnings, lapsed or not,
  has a whole batch refused until one is taken back.
- **When is a warning due?** From 14 days before the last day on which it could go out without
  delaying the retirement.

## Rules that must always hold
1. A model is stranded only when its last playable combination goes.
2. No retirement is cleared before every model it strands has had full notice, even if it only
   strands them together with other retirements.
3. No retirement is cleared unless every model it strands has just had a full run of low-usage weeks.
4. A missing week of viewer counts never counts as a low-usage week.
5. No model that is about to be stranded is left off the warnings due, until it has been warned.
6. Only a cleared retirement can be recorded as completed, and that is final.
7. Each team changes only its own records, and nothing that was acknowledged is lost.
8. A warning counts as notice only until the plan stops stranding its model, and can't be recorded
   before it has gone out. A warning of one loss of playback is never notice of the next.

## Other rules
- Dates are in UTC, and in the years 2000 to 2999. A week runs from Monday to Sunday.
- A notice of 90 days that's sent on 2027-01-01 is full on 2027-04-01. It runs from the first warning
  that hasn't lapsed, so a reminder doesn't start it again.
- The run has to end with last week. So each Monday, a retirement that strands a model stops being
  cleared until the new count is in. The run may be from before the warning.
- An earliest date that's still ahead is a forecast. It supposes that missing warnings go out today,
  and that this week and all later ones are low. Filling in a missing week can bring it forward.
- Retirements that are wanted on the same day go in this order: delivery methods, then formats, each
  by name. Any that are cleared may be completed in any order.
- A wanted date in the past means as soon as possible.
- A retirement can be planned only for something that a listed model plays, since a misspelled name
  would strand nobody and be cleared at once.
- A week can be counted only once it's over. A batch of counts or warnings is saved whole or not at
  all, and can't name a model twice.
- A warning may be dated in the past, but not in the future, and only for a model that the planned
  and completed retirements leave with nothing to play. Recording a lapsed one again makes it count
  again, as is needed after a retirement was withdrawn by mistake.
- A model's list is taken as fact, even if completed retirements have already taken all of it. Such a
  model holds nothing up, and is due no warning. If a new list gives it something to play, its
  warnings lapse, even if that's due to be retired too.
- Names have 1 to 64 lower-case letters, digits, dots, dashes or underscores, and begin with a letter
  or a digit.
- There can be 5,000 models and 200 retirements, and a model can have 64 combinations and 100
  warnings.
- A token belongs to one team. The server won't start if two teams share one.
