# Notes

## Open questions
SPEC.md leaves these open. Each has the answer that the program gives today.

- **Which of several retirements strands a model that they only strand together?** The one that
  takes its last combination, going by their wanted dates. The earlier ones aren't held up for that
  model. A later one is held too if it would take the last combination should an earlier one slip.
- **How long is the notice, and what is low usage?** They're settings of the whole service, so that
  nobody can shorten them for one retirement: by default 90 days, and 4 weeks in a row with at most
  100 viewers.
- **Is usage judged for each model, or for all that a retirement strands?** For each model. So a
  retirement can strand many small models whose viewers add up to more than the limit.
- **Is a warning about a model or about a retirement?** A model: it tells the owners that they'll
  lose playback. It lapses if the plan stops stranding the model, so it can't be used years later.
- **When is a warning due?** From 14 days before the last day on which it could go out without
  delaying the retirement.

## Rules that must always hold
1. A model is stranded only when its last playable combination goes.
2. No retirement is cleared before every model it strands has had full notice, even if it only
   strands them together with other retirements.
3. No retirement is cleared unless every model it strands has just had a full run of low-usage weeks.
4. A missing week of viewer counts never counts as a low-usage week.
5. No model that is about to be stranded is left off the warnings due, until it has been warned.
6. Only a cleared retirement can be recorded as completed, and that is final.
7. Each team changes only its own records, and nothing that was acknowledged is lost.
