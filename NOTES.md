# Notes

## Open questions
There are none.

## Rules that must always hold
1. A model is stranded only when its last playable combination goes.
2. No retirement is cleared before every model it strands has had full notice, even if it only
   strands them together with other retirements. So no model loses playback to a retirement before
   a date that a standing warning promised its owners.
3. No retirement is cleared unless every model it strands has just had a full run of low-usage
   weeks. A missing week of viewer counts never counts as one.
4. No model that is about to be stranded is left off the warnings due, until it has been warned.
5. Only a cleared retirement can be recorded as completed, and that is final.
6. A warning counts as notice only until the plan stops stranding its model, and can't be recorded
   before it has gone out. A warning of one loss of playback is never notice of the next.
7. Without confirmation, no batch or move puts a warning more than 30 days back, or on or before the
   day of a lapse that's on record for its model, and no lapsed warning counts again. Nor does an
   unconfirmed batch shorten a warned model's notice, or a date that it was promised.
8. Without confirmation, no request lapses a standing warning, or takes a model that has one from
   stranded to lost. No set lapses a warning without saying so in `affected`.
9. A move never loses a warning, or changes a date that owners were promised.
10. A trial changes nothing, and answers just as an engineer's confirmed save would at that moment,
    refusals included.
11. A batch of counts or warnings, a move or a set is saved whole or not at all, and nobody ever
    sees part of one. Nothing that was acknowledged is lost, so long as the data folder is handled
    as README.md says.
12. Each team changes only its own records.
13. No term changes unless someone sets it. A start that never listens changes none, and one that
    serves goes by its terms from its first reply, and keeps them.
14. A valid request for the plan, a retirement's report or a trial never gets 500 because the server
    is busy. Within the limits that README.md gives, it gets the answer that it would get alone, or
    504 once it has taken 30 seconds.
15. Writes and the health check are answered promptly while reports are being worked out.

## Other rules
- Retirements that are wanted on the same day go in this order: delivery methods, then formats, each
  by name. Any that are cleared may be completed in any order.
- A wanted date in the past means as soon as possible.
- A retirement can be planned only for something that a listed model plays, since a misspelled name
  would strand nobody and be cleared at once. In a set, that's judged by the resulting lists. One
  that's already planned can be moved even if no model plays it any more.
- A list is accepted even if completed retirements have already taken all of it. Such a model holds
  nothing up, and is due no warning.
- The run has to end with last week. So each Monday, a retirement that strands a model stops being
  cleared until the new count is in. The run may be from before the warning.
- A model's viewers count toward every retirement that strands it, so the retirements' totals can't
  be added up. A total stops at the largest count that's accepted. It doesn't affect clearing, so a
  retirement can strand many small models whose viewers add up to more than the limit.
- A warning is about a model, and not a retirement, so its notice and its promised date hold up
  whichever retirement strands the model. It never expires, even if that's put off for years.
- Recording a lapsed warning again, with confirmation, makes it count again and brings back its
  `not_before`, as is needed after a retirement was withdrawn by mistake. The day of a lapse is kept
  with its warning, so one that has been taken back, or made to count again, no longer calls for
  confirmation.
- A batch of counts or warnings can't name a model twice.
- A move of no models needs no confirmation, however old its `to` is, since it records nothing.
- A save isn't tied to an earlier trial. It's judged by the records as they are then, so confirming
  it also covers a warning that was recorded since the trial.
- A withdrawal's `confirmed` may also be a word such as `yes`, `no`, `1` or `0`. One that's empty,
  repeated or unreadable gets 400.
- The two PUT routes answer a bad name in the path with 400 and the rule for names, ahead of any
  fault in the body, and other routes with 404. A path that's ambiguous, as with `..` or a control
  character for a name, gets the server's own 400, with no field.
