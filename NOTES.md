# Notes

## Open questions
There are none.

## Rules that must always hold
1. A model is stranded only when its last playable combination goes.
2. No retirement is cleared before every model it strands has had full notice, even if it only
   strands them together with other retirements.
3. No retirement is cleared unless every model it strands has just had a full run of low-usage weeks.
4. A missing week of viewer counts never counts as a low-usage week.
5. No model that is about to be stranded is left off the warnings due, until it has been warned.
6. Only a cleared retirement can be recorded as completed, and that is final.
7. Each team changes only its own records, and nothing that was acknowledged is lost, so long as the
   data folder is handled as README.md says.
8. A warning counts as notice only until the plan stops stranding its model, and can't be recorded
   before it has gone out. A warning of one loss of playback is never notice of the next.
9. No term changes unless someone sets it. A start that never listens changes none, and one that
   serves goes by its terms from its first reply, and keeps them.
10. Without confirmation, no warning is recorded more than 30 days back, or on or before the day of
    a lapse that's on record for its model, and no lapsed one counts again. Moving a warning records
    it on its new day.
11. No model loses playback to a retirement before a date that a standing warning promised its
    owners.
12. A trial changes nothing, and answers just as an engineer's confirmed save would at that moment,
    refusals included.
13. A set of changes is saved whole or not at all, and nobody ever sees part of one.
14. Without confirmation, no request lapses a standing warning, or takes a model that has one from
    stranded to lost. No set lapses a warning without saying so in `affected`.
15. A mailing is moved for all of the named models, or for none.
16. A move never loses a warning, or changes a date that owners were promised.
17. Without confirmation, no batch shortens a warned model's notice, or a date that it was promised.

## Other rules
- Dates are in UTC, and in the years 2000 to 2999. A week runs from Monday to Sunday.
- The terms are those of the whole service, so nobody can shorten them for one retirement.
- Usage is judged for each model. So a retirement can strand many small models whose viewers add up
  to more than the limit.
- A warning is about a model, and not a retirement: it tells the owners that they'll lose playback.
  It lapses if the plan stops stranding the model, or the model regains playback. Otherwise it never
  expires, even if the retirement is put off for years.
- A warning is due from 14 days before the last day on which it could go out without delaying the
  retirement.
- A notice of 90 days that's sent on 2027-01-01 is full on 2027-04-01. It runs from the first warning
  that hasn't lapsed, so a reminder doesn't start it again.
- A notice doesn't end before the latest `not_before` among the model's warnings that haven't lapsed,
  whichever retirement strands the model. That makes no difference to the warnings due. A lapsed
  warning that's recorded again brings its `not_before` back with it.
- The run has to end with last week. So each Monday, a retirement that strands a model stops being
  cleared until the new count is in. The run may be from before the warning.
- An earliest date that's still ahead is a forecast. It supposes that missing warnings go out today,
  and that this week and all later ones are low. Filling in a missing week can bring it forward.
- Of several retirements that strand a model together, the one that takes its last combination is
  held for it, going by their wanted dates. The earlier ones aren't. A later one is held too if it
  would take the last combination should an earlier one slip.
- Retirements that are wanted on the same day go in this order: delivery methods, then formats, each
  by name. Any that are cleared may be completed in any order.
- A wanted date in the past means as soon as possible.
- A retirement can be planned only for something that a listed model plays, since a misspelled name
  would strand nobody and be cleared at once. In a set, that's judged by the resulting lists. One
  that's already planned can be moved even if no model plays it any more.
- A week can be counted only once it's over. A batch of counts or warnings is saved whole or not at
  all, and can't name a model twice.
- A warning may be dated in the past, but not in the future, and only for a model that the planned
  and completed retirements leave with nothing to play. Recording a lapsed one again, with
  confirmation, makes it count again, as is needed after a retirement was withdrawn by mistake. The
  day of a lapse is kept with its warning, so one that has been taken back, or made to count again,
  no longer calls for confirmation.
- A move to a later day needs confirmation too, if that's still over 30 days back.
- A lapsed warning can't be moved, but it still takes up its day, so no other can be moved onto it.
- A move of no models needs no confirmation, however old its `to` is, since it records nothing.
- A model's list is taken as fact, and needs no other team's consent. So an engineer alone can release
  a model that's holding a retirement, by adding any combination to its list, or by removing a model
  that has no counts or warnings yet. That needs confirming only if the model has a standing warning.
- A withdrawal's `confirmed` may also be a word such as `yes`, `no`, `1` or `0`. One that's empty,
  repeated or unreadable gets 400.
- A list is accepted even if completed retirements have already taken all of it. Such a model holds
  nothing up, and is due no warning. If a new list gives it something to play, its warnings lapse,
  even if that's due to be retired too.
- A set is one step, and only its result is judged, against the limits too. A model that's stranded
  both before and after keeps its warnings and promised dates, whichever retirements do it. So does
  one whose new list leaves it lost. One that's spared, or regains playback, has them lapse.
- A save isn't tied to an earlier trial. It's judged by the records as they are then, so confirming
  it also covers a warning that was recorded since the trial.
- A model's viewers count toward every retirement that strands it, so the retirements' totals can't
  be added up. A total stops at the largest count that's accepted, and doesn't affect clearing.
- Names have 1 to 64 lower-case letters, digits, dots, dashes or underscores, and begin with a letter
  or a digit. The two PUT routes answer a bad one with 400 and that rule, ahead of any fault in the
  body, and other routes with 404. A path that's ambiguous, as with `..` or a control character for
  a name, gets the server's own 400, with no field.
- There can be 5,000 models and 200 retirements, and a model can have 64 combinations and 100
  warnings. Completed retirements and lapsed warnings count toward those limits.
- A token belongs to one team. The server won't start if two teams share one.
