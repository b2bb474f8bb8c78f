# Old Player Retirement Clock
This HTTP service tells playback engineers when they can retire an old video format or delivery method without surprising viewers. Engineers list the combinations of format and delivery method that each television model can play, and plan the retirements. Analysts supply each model's weekly viewer counts, and support staff record when its owners were warned.

A retirement *strands* a model if it takes the model's last combination, alone or after other retirements. The service finds those models, says which of them are due a warning, and gives each retirement's earliest date. A retirement is *cleared*, and can be completed, once its wanted date has come and every model that it strands has had both of these:
- **Full notice.** By default, 90 days have passed since the model's first warning. If a warning promised a later date, that has come too.
- **A full run.** By default, the model had at most 100 viewers in each of the last four weeks. A week with no count is never a low one.

A warning *lapses*, and its date and its promise stop counting, if its model is *spared* (the plan no longer strands it) or regains playback. Until then it's *standing*. NOTES.md has the rules that must always hold, and some finer points.

## From listing a model to completing a retirement
Build the server, give each team a token, and start it on an empty data folder:

```sh
stet build
export ENGINEER_TOKENS=eve:replace-me-engineer
export ANALYST_TOKENS=ana:replace-me-analyst
export SUPPORT_TOKENS=sam:replace-me-support
DATA=$(mktemp -d) tmp/main
```

Once it prints `ready 8080`, run the rest in another terminal. The commands work on any day, and the replies shown are those of 2027-01-07, with line breaks added. These helpers call the server as a team, and work out a date in UTC. On macOS, write `-v-"$1"d` in place of `-d "$1 days ago"`.

```sh
api() { curl -s -H "Authorization: Bearer replace-me-$1" -X "$2" "127.0.0.1:${PORT:-8080}$3" ${4:+--json} ${4:+"$4"}; echo; }
days_ago() { date -u -d "$1 days ago" +%F; }
```

An engineer lists a television that would survive the end of MPEG-2, or of Smooth Streaming, but not of both. Then they plan both retirements for today.

```sh
api engineer PUT /models/oak-2012 '{"plays": [{"format": "mpeg2", "delivery": "hls"}, {"format": "h264", "delivery": "smooth"}]}'
api engineer PUT /retirements/delivery/smooth '{"wanted_on": "'$(days_ago 0)'"}'
api engineer PUT /retirements/format/mpeg2 '{"wanted_on": "'$(days_ago 0)'"}'
```
```json
{"model":"oak-2012",
 "plays":[{"format":"mpeg2","delivery":"hls"},{"format":"h264","delivery":"smooth"}],
 "still_playable":[{"format":"mpeg2","delivery":"hls"},{"format":"h264","delivery":"smooth"}]}
{"kind":"delivery","name":"smooth","wanted_on":"2027-01-07","completed_on":null}
{"kind":"format","name":"mpeg2","wanted_on":"2027-01-07","completed_on":null}
```

The plan shows that `smooth` is cleared, since it goes first and strands nobody. But `mpeg2` would then strand `oak-2012`, so it can't be completed yet, and a warning is overdue.

```sh
api support GET /plan
api engineer POST /retirements/format/mpeg2/complete
```
```json
{"today":"2027-01-07","terms":{"notice_days":90,"low_weeks":4,"low_viewers":100},
 "retirements":[
  {"kind":"delivery","name":"smooth","wanted_on":"2027-01-07","earliest_on":"2027-01-07",
   "is_cleared":true,"waiting_for":[],
   "models_stranded":0,"viewers_stranded":0,"models_uncounted":0},
  {"kind":"format","name":"mpeg2","wanted_on":"2027-01-07","earliest_on":"2027-04-07",
   "is_cleared":false,"waiting_for":["warnings","notice","low_usage"],
   "models_stranded":1,"viewers_stranded":0,"models_uncounted":1}],
 "warnings_due":[
  {"model":"oak-2012","retirement":{"kind":"format","name":"mpeg2"},"send_by":"2026-10-09"}]}
{"error":"not_cleared","message":"that retirement isn't cleared yet"}
```

Support would usually record a warning on the day that it goes out, and the retirement would wait 90 days. Suppose instead that the owners were warned 100 days ago. A date that old could be a slip, so support has to confirm it. An analyst then supplies the counts of the last four weeks, each named by its Monday.

```sh
api support POST /warnings '{"sent_on": "'$(days_ago 100)'", "models": ["oak-2012"], "confirmed": true}'
for weeks in 1 2 3 4; do
  monday=$(days_ago $((7 * weeks + $(date -u +%u) - 1)))
  api analyst POST /counts '{"week": "'$monday'", "counts": [{"model": "oak-2012", "viewers": 40}]}'
done
```
```json
{"saved":1}
{"saved":1}
{"saved":1}
{"saved":1}
{"saved":1}
```

Both retirements are now cleared. The engineer completes them, and only then switches anything off.

```sh
api engineer POST /retirements/delivery/smooth/complete
api engineer POST /retirements/format/mpeg2/complete
```
```json
{"kind":"delivery","name":"smooth","wanted_on":"2027-01-07","completed_on":"2027-01-07"}
{"kind":"format","name":"mpeg2","wanted_on":"2027-01-07","completed_on":"2027-01-07"}
```

## What's proved, and what's only tested
`stet prove` checks the proofs, and `stet test --scripts` runs the tests, apart from those of a busy server in slow/busy.py. The proofs go by the lists, counts and warnings that are on record at the time, whether or not those are true (see "What it takes on trust"). They assume that the store works, and say nothing of a request that panics or runs out of time. The exact definitions are in src/meaning.stet, src/order.stet and src/readiness.stet.

### Proved
**Nobody loses playback to a retirement early.** These hold for every route, including any that's added later.
- A retirement is completed only if it was planned and is cleared. The completion is dated today, and is never changed or removed afterward.
- No completion takes a model's last combination without full notice and a full run, or before a date that a standing warning promised its owners.
- A listed model has a standing warning only while the planned and completed retirements take all that it plays. That's true of new data, and every change keeps it true.
- A model that regains playback is left with no standing warning, and a warning that lapses is saved with the day of that change.
- A warning that counts as notice can't be recorded with a date in the future. A count can be saved only for a listed model, and a week that's over.
- No request or start alters the notice period, the length of a run or the limit on viewers, except to the value of its setting.

**The plan's verdicts, earliest dates and warnings due are right,** whatever records are stored.
- It has every planned retirement and no other, and judges them in the order of their wanted dates.
- It says that a retirement strands a model exactly when that could take the model's last combination, after some of those that go before it.
- It says that a retirement is cleared exactly when its wanted date has come, and each of those models has had full notice and a full run. If all that's cleared is carried out, each model that loses its last combination has had both.
- `earliest_on` is the first day, from today on, on which the retirement would be cleared if missing warnings went out today and every week from this one on were low. So it's never before the end of a stranded model's notice.
- The warnings due name exactly the models that have no standing warning, and are stranded by a retirement that's wanted within the notice period plus 14 days. Each names such a retirement, and its `send_by` is a notice period before that one's wanted date. No unwarned model is left off if the retirements that are wanted within that time would, between them, take all that it still plays.
- The plan and a retirement's own report give the same verdict, and completing it succeeds exactly when that says it's cleared.

**Some slips can't alter a notice unless they're confirmed.**
- An unconfirmed batch of warnings, or move of a mailing, gives no model a warning from more than 30 days ago. Nor does it give one from a day that's no later than one of the model's lapsed warnings, or than the recorded day of that lapse. So it makes no lapsed warning count again.
- An unconfirmed batch brings no model that already has a standing warning to full notice any sooner, whatever the notice period.
- An unconfirmed list, withdrawal or set of changes that's accepted alters no warning, and each stranded model that has a standing warning is still stranded afterward.

**Moves and sets do just what they say to warnings.**
- If a move is accepted, each named model had a standing warning of the day `from`, which now has the day `to`, and nothing else changes. If it's refused, nothing changes at all. Either way, no model gains or loses a warning, and no promised date changes.
- If a set is accepted, in a trial or a save, `affected` has just the models whose fate changes or whose warnings lapse. Each has its true fates, last week's count and `warnings_lapse`.
- Such a set leaves no standing warning to a model that it spares or that regains playback, and leaves every other model's warnings and promised dates untouched. It alters a warning only if it's confirmed and `affected` says that the model's warnings lapse.

The last three groups are proved of the code that the routes call. That a route passes it the request and today's date, and sends its answer as JSON, is only tested.

### Checked, but not proved
The compiler checks that a trial can't save anything. These rules are checked on every change as the server runs, and are tested:
- Each team changes only its own records.
- A warning lapses only when its model is spared or regains playback.
- A model that has counts or warnings isn't removed.
- The numbers of models, retirements and warnings stay within their limits.

### Only tested
- The rest of each report is compared with a plain reference, as records are added, corrected and taken back. That covers `waiting_for`, `models_stranded`, `viewers_stranded`, `models_uncounted` and a stranded model's fields other than its name, and that a model is due one warning, for the first retirement that strands it.
- Valid requests are accepted and saved as sent, including moves and a set's entries, and a faulty one gets the right refusal. The lists of models, retirements, counts and warnings are right, and `affected` is in order.
- A `not_before` is replaced or kept as described below, and a promise stays on record when another warning is recorded or taken back.
- Only a list, a withdrawal or a set lapses a warning. An engineer is asked to confirm one only when a notice is at stake, and is told for how many models.
- A trial answers as a confirmed save does, though it can't foresee a full or failing disk, or a server that's too busy.
- Sign-in works, and so do requests that arrive at the same time. A batch, a move or a set is saved whole or not at all, and what's acknowledged survives crashes and disk faults.
- A busy server gives a report or a trial the answer that it would get alone, or one of the refusals under "When it's busy", and SIGTERM lets a running one finish. It saves a count and answers the health check within a second during dozens of reports. All that's proved of this is that any route options which set a time limit also set a longer limit on CPU time.
- The notice period, the length of a run and the limit on viewers are read from the settings, hold from the first reply and outlast a restart. A start that never listens changes none, which is tried with a taken port and each low limit on open files.
- A backup that's made as described below can be restored, and is refused if it's cut short.

## What it takes on trust
The service takes what staff enter as true. A wrong count can clear a retirement, and so can a warning that's backdated or moved, if that's confirmed or its day is among the last 30. A promised date stops counting if support takes its warning back or confirms an earlier date, and if the warning lapses, as when its retirement is withdrawn with confirmation.

An engineer's list of combinations is a fact that needs nobody's consent, and its names aren't checked against any known ones. So an engineer alone can clear a retirement, by adding a combination to the model that's holding it, even a misspelled one, by leaving only retired combinations on its list, or by removing a model that has no counts or warnings. If the model has a standing warning, the engineer has to confirm that, and then a promised date doesn't prevent it. If it has none, nothing is asked.

## Routes
A caller sends its team's token as a bearer token, and any team may read. `:kind` is `format` or `delivery`. A refusal is `{"error", "message"}`, with a `field` if one is at fault. A list in pages takes a `limit` from 1 to 200, which is 50 by default, and `from`, which is the last page's `next`.

| Route | Team | What it does |
|-|-|-|
| `GET /plan` | | Each planned retirement's `earliest_on`, `is_cleared` and `waiting_for`, and the `warnings_due` |
| `GET /plan/:kind/:name` | | The same for one retirement, with each model that it strands, what it does that `together_with`, and the model's notice and run |
| `PUT /models/:model` | engineers | Lists the combinations that a model `plays`, which may have to be `confirmed` |
| `DELETE /models/:model` | engineers | Removes a model that has no counts or warnings |
| `GET /models`, `GET /models/:model` | | Shows models, in pages, with what's `still_playable` after the completed retirements |
| `PUT /retirements/:kind/:name` | engineers | Plans a retirement, or moves its `wanted_on` |
| `DELETE /retirements/:kind/:name` | engineers | Withdraws it, which may need `?confirmed=true` |
| `POST /retirements/:kind/:name/complete` | engineers | Records it as carried out, or answers 409 if it isn't cleared. Call this before switching anything off |
| `GET /retirements` | | Lists them, planned and completed |
| `POST /changes/try` | | Shows what a set of changes would do, and saves nothing |
| `POST /changes` | engineers | Saves all of a set, or none of it |
| `POST /counts` | analysts | Saves or corrects the `counts` of one `week`, which is named by its Monday |
| `GET /models/:model/counts` | | Lists a model's counts, in pages |
| `DELETE /models/:model/counts/:week` | analysts | Takes a count back |
| `POST /warnings` | support | Records that the owners of some `models` were warned, and the day it was `sent_on` |
| `POST /warnings/move` | support | Moves the warnings of some `models` `from` one day `to` another, all of them or none |
| `GET /models/:model/warnings` | | Lists a model's warnings, with whether each `has_lapsed`, and its `not_before` or null |
| `DELETE /models/:model/warnings/:sent_on` | support | Takes a warning back |
| `GET /healthz` | | Says that the server is up, and needs no token |

Of several retirements that strand a model together, the one that takes its last combination is held for it, going by their wanted dates. The earlier ones aren't. A later one is held too if it would take the last combination should an earlier one slip.

`waiting_for` lists any of `wanted_date`, `warnings`, `notice` and `low_usage`. Beside a retirement's `models_stranded`, `viewers_stranded` adds up last week's counts of those models, and `models_uncounted` is how many of them have none.

### Names, dates and limits
A name has 1 to 64 lower-case letters, digits, dots, dashes or underscores, and begins with a letter or a digit. Dates are in UTC, and in the years 2000 to 2999. A week runs from Monday to Sunday, and can be counted only once it's over.

There can be 5,000 models and 200 retirements, and a model can have 64 combinations and 100 warnings. Completed retirements and lapsed warnings count toward those limits. A body can have 4 MiB for a set, 1 MiB for counts, warnings or a move, and otherwise 64 KiB. A larger one gets 413.

### Recording warnings
A batch of warnings may give `not_before`, the first day on which the mailing said that playback may stop. It can't be earlier than `sent_on`, and the models' notice lasts at least until then, even if the retirement is brought forward. Recording the same model and day again replaces its `not_before` if one is given, and otherwise keeps it.

A batch that would take a model past 100 warnings gets 409, with the field `models[i]` for the first such model. One that looks like a slip gets 409 `unconfirmed`, unless it has `"confirmed": true`. Any other refusal comes first, and confirming lifts none of those. The message says what's doubtful. The field is `sent_on` if that's more than 30 days ago, or else `models[i]` for the first model that:
- has a lapsed warning that was sent, or lapsed, on that day or later, so even a new warning needs confirming on the day of a lapse,
- has standing warnings, all of them later than that day, as when a batch is sent again after it was moved, or
- has a standing warning of that day, whose `not_before` is later than the one given.

A warning that lapsed under a release that didn't save the day of a lapse goes by its own date alone.

### Correcting a mailing's date
If a mailing was recorded under the wrong day, support can move it for all of its models at once. This goes on from the example above:

```sh
api support POST /warnings/move '{"from": "'$(days_ago 100)'", "to": "'$(days_ago 99)'", "models": ["oak-2012"], "confirmed": true}'
```
```json
{"moved":1}
```

Each model's warning of the day `from` becomes one of the day `to`, and keeps its `not_before`. Refusals come in this order:
1. A malformed body gets 400, and so does a `to` that's in the future or equals `from`.
2. The first faulty model is named, as in `models[0]`. It gets 400 if it's named twice or isn't listed, 409 `not_warned` if it has no standing warning of the day `from`, 409 `already_warned` if it has any warning of the day `to`, and 409 `after_promise` if `to` is later than the moved warning's `not_before`.
3. A move that looks like a slip gets 409 `unconfirmed`, unless it has `"confirmed": true`. The field is `to` if that's more than 30 days ago, or else `models[i]` for the first model that has a lapsed warning that was sent, or lapsed, on the day `to` or later. Unlike a batch, a move may shorten a notice without confirmation.

### Trying a set of changes
A set changes several lists and retirements in one step, and only its result is judged. So a model that's stranded both before and after keeps its warnings, whichever retirements do it. Any team can ask what a set would do, which saves nothing. Suppose that an update would let `oak-2012` play H.264 over HLS:

```sh
update='{"models": [{"model": "oak-2012", "plays": [{"format": "h264", "delivery": "hls"}]}]}'
api support POST /changes/try "$update"
```
```json
{"plan":{"today":"2027-01-07","terms":{"notice_days":90,"low_weeks":4,"low_viewers":100},
  "retirements":[],"warnings_due":[]},
 "affected":[{"model":"oak-2012","before":"lost","after":"safe","viewers":40,"warnings_lapse":true}]}
```

An engineer saves a set by sending it to `POST /changes`, and gets the same reply. This one would lapse a warning, so it would also need `"confirmed": true`. A set has any of these:
- `models` replaces or adds lists, as above.
- `withdraw` names planned retirements, as in `[{"kind": "format", "name": "vc1"}]`.
- `retire` plans retirements or moves them, as in `[{"kind": "delivery", "name": "hls", "wanted_on": "2030-06-01"}]`.

The reply has the `plan` as it would then be, and `affected` lists each model whose fate changes, in order of name. A model is `lost` if completed retirements have taken all that it plays, `stranded` if planned ones would take the rest, and otherwise `safe`. `before` is null for a new model, and `viewers` is last week's count or null. Refusals come in this order:
1. A malformed body gets 400, with a field such as `models[1].model`.
2. The first faulty entry is named, as in `retire[0]`, going through `models`, `withdraw` and `retire`. Naming a model or a retirement again is a 400. Otherwise a completed retirement gets 409 `completed`, withdrawing one that isn't planned 400, and planning a new one that no model plays 409 `not_played`.
3. A result with too many models or retirements gets 409.
4. A save that would override a notice gets 409 `unconfirmed`, as below. A trial needs no confirmation.

### Overriding a notice
`PUT /models/:model`, `DELETE /retirements/:kind/:name` and `POST /changes` get 409 `unconfirmed`, and change nothing, if they would lapse a standing warning, or if a new list would take a model that has one from `stranded` to `lost`. The refusal has no field, and its message says how many models that is. Any other refusal comes first. To go ahead, put `"confirmed": true` in the body, or add `?confirmed=true` to a withdrawal's path.

## Running it for real
Run `tmp/main` as in the example, but with a data folder that you keep, and tokens of your own. `ENGINEER_TOKENS`, `ANALYST_TOKENS` and `SUPPORT_TOKENS` are each a comma-separated list of `name:token` pairs. The server won't start if two teams share a token.

| Setting | Default | Meaning |
|-|-|-|
| `NOTICE_DAYS` | 90 | The days from a warning until its model may be stranded, from 1 to 3,650 |
| `LOW_WEEKS` | 4 | How many of the latest weeks have to be low, from 1 to 104 |
| `LOW_VIEWERS` | 100 | The most viewers that a model can have in a low week |
| `HOST`, `PORT` | 127.0.0.1, 8080 | Where it listens. Once it's deployed, set `HOSTS` to the names that it's called by |
| `DATA` | data | The folder for its data |

The first three are the *terms*, and are saved with the data. One that's left out or empty keeps the value last used, and its default applies only if there's none. One that's given replaces it, and applies to earlier warnings too. Data from a release that didn't save the terms has none, so give yours at the first start on it.

A start that never listens changes no term, whatever stopped it. Once it's listening it saves them, and only then prints `ready` and answers requests, so it goes by its terms from its first reply. If it can't save them, it exits without serving. If it dies or the disk fails during that save, they may or may not be kept.

At its limits, the server takes about 2 seconds to work out the plan, and other data within those limits can take it to about 4. A trial or a save takes up to a second more than the plan. Reads go on during a save, but other writes wait for it.

### When it's busy
A request for the plan, a retirement's report or a trial gets the answer that it would get alone, or 504 once it has taken 30 seconds, counted from when its body has arrived. At the limits, four cores work out about 24 plans in that time. Being busy never makes it a 500 or a 429, and writes and the health check are still answered meanwhile. That promise has these limits, and a request that's refused for one of them can be sent again later:
- **Too many are waiting.** With more than about 200 at once, some may get 503.
- **Memory is short.** A request may then get 503, or 507 `over_memory`. At the limits, 24 plans at once use about 2 GB if they can have it, and get by with 1 GB. Dozens of trials with the largest bodies need more than 2 GB. The server goes by the memory of its machine or container, or by a setting such as `STET_MEMORY=4G`.
- **It's being stopped.** After SIGTERM, one that's running has up to about 8 seconds to finish, and is then cut off with 503.

### Backing up and restoring
What's acknowledged survives a crash, but the server can't protect it from two ways of handling its data folder:
- **It doesn't notice if the folder is renamed or swapped while it runs.** It goes on writing to the old one, so a write gets 200, and is missing after a restart on the new one.
- **It can't tell that a copy of a crashed or running server's data was cut short.** It starts without the last writes, with at most a line in the log. A copy that was made after a clean stop is refused if it's cut short, so long as it has its `state.end`.

Either can lose a warning or a promised date, and so clear a retirement early. So move, copy or replace the folder only while the server is stopped. To back it up:
1. Stop the server with SIGTERM, and wait for it to exit with 0. If it had crashed, first start it on its own folder, and then stop it that way.
2. Copy the whole folder to a new one, and check the copy, as in `cp -a data backup && diff -r data backup`.
3. Start the server again, and keep the backup on another machine. Check each further copy too.

To restore a backup:
1. Stop the server, and wait for it to exit.
2. Move its folder aside, and put a checked copy of the backup in its place, as in `mv data data.old && cp -a backup data && diff -r backup data`. Never copy files over the old ones.
3. Start it with `DATA_THERE=1`, so that it refuses a missing or empty folder. The terms are now the backup's, so give any that have changed since.
4. Enter again all that was recorded after the backup, including warnings, promised dates and corrections, before anyone completes a retirement.

Take a backup before an upgrade too, since an earlier release refuses data that has a field which it doesn't know, such as the day of a lapse.
