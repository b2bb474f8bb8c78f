# Old Player Retirement Clock
An HTTP service that works out when streaming formats and delivery methods may be retired. It finds the device models that would lose playback, even when it takes several retirements together, and holds a retirement until those models' owners have had full notice and the models have had a run of low-usage weeks. NOTES.md has its rules, and the choices made where SPEC.md is silent.

## Running it
Build it with `stet build`, and give each team a comma-separated list of `name:token` pairs:

    export ENGINEER_TOKENS=eve:replace-me-engineer
    export ANALYST_TOKENS=ana:replace-me-analyst
    export SUPPORT_TOKENS=sam:replace-me-support
    tmp/main

| Setting | Default | Meaning |
|-|-|-|
| `NOTICE_DAYS` | 90 | The days from a warning until its model may be stranded, from 1 to 3,650 |
| `LOW_WEEKS` | 4 | How many of the latest weeks have to be low, from 1 to 104 |
| `LOW_VIEWERS` | 100 | The most viewers that a model can have in a low week |
| `HOST`, `PORT` | 127.0.0.1, 8080 | Where it listens. Once it's deployed, set `HOSTS` to the names that it's called by |
| `DATA` | data | The folder for its data |

The first three are the *terms*, and are saved with the data. One that's left out or empty keeps the value last used, and its default applies only if there's none. One that's given replaces it, and applies to earlier warnings too. Data from a release that didn't save the terms has none, so give yours at the first start on it.

A start that never listens changes no term, whatever stopped it. Once it's listening it saves them, and only then prints `ready` and answers requests, so it goes by its terms from its first reply. If it can't save them, it exits without serving. If it dies or the disk fails during that save, they may or may not be kept.

## Backing up and restoring
What's acknowledged survives a crash, but the server can't protect it from two ways of handling its data folder:
- **It doesn't notice if the folder is renamed or swapped while it runs.** It goes on writing to the old one, so a write gets 200, and is missing after a restart on the new one.
- **It can't tell that a copy of a crashed or running server's data was cut short.** It starts without the last writes, with at most a line in the log. A copy that was made after a clean stop is refused if it's cut short, so long as it has its `state.end`.

Either can lose a warning or a promised date, and so clear a retirement early. So move, copy or replace the folder only while the server is stopped. To back it up:
1. Stop the server with SIGTERM, and wait for it to exit with 0. If it had crashed, first start it on its own folder, and then stop it that way.
2. Copy the whole folder to a new one, and check the copy, as in `cp -a data backup && diff -r data backup`.
3. Start the server again, and keep the backup on another machine. Check each further copy too.

To restore a backup:
1. Stop the server, and wait for it to exit.
2. Move its folder aside, and put a checked copy of the backup in its place, as in `mv data data.old && cp -a backup data && diff -r backup data`. Never copy files over the old ones.
3. Start it with `DATA_THERE=1`, so that it refuses a missing or empty folder. The terms are now the backup's, so give any that have changed since.
4. Enter again all that was recorded after the backup, including warnings, promised dates and corrections, before anyone completes a retirement.

Take a backup before an upgrade too, since an earlier release refuses data that has a field which it doesn't know, such as the day of a lapse.

## An example
This television survives the end of MPEG-2, or of Smooth Streaming, but not of both:

    api() { curl -s -H "Authorization: Bearer replace-me-$1" -X "$2" "127.0.0.1:8080$3" ${4:+--json "$4"}; echo; }

    api engineer PUT /models/oak-2012 '{"plays": [{"format": "mpeg2", "delivery": "hls"}, {"format": "h264", "delivery": "smooth"}]}'
    api engineer PUT /retirements/format/mpeg2 '{"wanted_on": "2027-02-01"}'
    api engineer PUT /retirements/delivery/smooth '{"wanted_on": "2027-04-15"}'
    api support GET /plan

The plan has `mpeg2` waiting only for its date, and a warning due for `oak-2012`. Record that warning and a week's count, and see what `smooth` still needs:

    api support POST /warnings '{"sent_on": "2027-01-04", "models": ["oak-2012"], "confirmed": true}'
    api analyst POST /counts '{"week": "2026-12-28", "counts": [{"model": "oak-2012", "viewers": 40}]}'
    api engineer GET /plan/delivery/smooth

## Trying a set of changes
Suppose that engineers would rather keep MPEG-2 and retire HLS. Anyone can ask what that would cost, which saves nothing:

    set='{"withdraw": [{"kind": "format", "name": "mpeg2"}], "retire": [{"kind": "delivery", "name": "hls", "wanted_on": "2027-06-01"}]}'
    api support POST /changes/try "$set"

The reply has the `plan` as it would then be, and the models that are `affected`. There are none, since `oak-2012` is stranded either way, and so keeps its warning. An engineer saves the same body, and gets the same reply:

    api engineer POST /changes "$set"

A set has any of `models`, as in `[{"model": "oak", "plays": […]}]`, `withdraw`, `retire` and `confirmed`, in up to 4 MiB. `affected` lists each model whose fate it changes, in order of name:

    {"model": "elm", "before": "safe", "after": "stranded", "viewers": 40, "warnings_lapse": false}

A model is `lost` if completed retirements have taken all that it plays, `stranded` if planned ones would take the rest, and otherwise `safe`. `before` is null for a new model, and `viewers` is last week's count or null. Refusals come in this order:
1. A malformed body gets 400, with a field such as `models[1].model`.
2. The first faulty entry is named, as in `retire[0]`, going through `models`, `withdraw` and `retire`. Naming a model or a retirement again is a 400. Otherwise a completed retirement gets 409 `completed`, withdrawing one that isn't planned 400, and planning a new one that no model plays 409 `not_played`.
3. A result with too many models or retirements gets 409.
4. A save that would override a notice gets 409 `unconfirmed`, as below. A trial needs no confirmation.

## Overriding a notice
`PUT /models/:model`, `DELETE /retirements/:kind/:name` and `POST /changes` get 409 `unconfirmed`, and change nothing, if they would lapse a standing warning, or if a new list would take a model that has one from `stranded` to `lost`. The refusal has no field, and its message says how many models that is. Any other refusal comes first. To go ahead, put `"confirmed": true` in the body, or add `?confirmed=true` to a withdrawal's path.

## Correcting a mailing's date
If a mailing was recorded under the wrong day, support can move it for all of its models at once:

    api support POST /warnings/move '{"from": "2027-01-04", "to": "2027-01-05", "models": ["oak-2012"]}'

Each model's warning of the day `from` becomes one of the day `to`, and keeps its `not_before`. The reply is `{"moved": 1}`, and the body can have up to 1 MiB. Refusals come in this order:
1. A malformed body gets 400, and so does a `to` that's in the future or equals `from`.
2. The first faulty model is named, as in `models[0]`. It gets 400 if it's named twice or isn't listed, 409 `not_warned` if it has no standing warning of the day `from`, 409 `already_warned` if it has any warning of the day `to`, and 409 `after_promise` if `to` is later than the moved warning's `not_before`.
3. A move that looks like a slip gets 409 `unconfirmed`, unless it has `"confirmed": true`. The field is `to` if that's more than 30 days ago, or else `models[i]` for the first model that has a lapsed warning that was sent, or lapsed, on the day `to` or later. Unlike a batch, a move may shorten a notice without confirmation.

## Routes
Any team may read. `:kind` is `format` or `delivery`. A refusal is `{"error", "message"}`, with a `field` if one is at fault. A list in pages takes `limit`, and `from`, which is the last page's `next`.

| Route | Team | What it does |
|-|-|-|
| `GET /plan` | | Each planned retirement's `earliest_on`, `is_cleared` and `waiting_for`, and the `warnings_due` |
| `GET /plan/:kind/:name` | | The same for one retirement, with each model that it strands, what it does that `together_with`, and the model's notice and run |
| `PUT /models/:model` | engineers | Lists the combinations that a model `plays`, which may have to be `confirmed` |
| `DELETE /models/:model` | engineers | Removes a model that has no counts or warnings |
| `GET /models`, `GET /models/:model` | | Shows models, in pages, with what's `still_playable` after the completed retirements |
| `PUT /retirements/:kind/:name` | engineers | Plans a retirement, or moves its `wanted_on` |
| `DELETE /retirements/:kind/:name` | engineers | Withdraws it, which may need `?confirmed=true` |
| `POST /retirements/:kind/:name/complete` | engineers | Records it as carried out, or answers 409 if it isn't cleared. Call this before switching anything off |
| `GET /retirements` | | Lists them, planned and completed |
| `POST /changes/try` | | Shows what a set of changes would do, and saves nothing |
| `POST /changes` | engineers | Saves all of a set, or none of it |
| `POST /counts` | analysts | Saves or corrects the `counts` of one `week`, which is named by its Monday |
| `GET /models/:model/counts` | | Lists a model's counts, in pages |
| `DELETE /models/:model/counts/:week` | analysts | Takes a count back |
| `POST /warnings` | support | Records that the owners of some `models` were warned, and the day it was `sent_on` |
| `POST /warnings/move` | support | Moves the warnings of some `models` `from` one day `to` another, all of them or none |
| `GET /models/:model/warnings` | | Lists a model's warnings, with whether each `has_lapsed`, and its `not_before` or null |
| `DELETE /models/:model/warnings/:sent_on` | support | Takes a warning back |
| `GET /healthz` | | Says that the server is up, and needs no token |

`waiting_for` lists any of `wanted_date`, `warnings`, `notice` and `low_usage`. Beside a retirement's `models_stranded`, `viewers_stranded` adds up last week's counts of those models, and `models_uncounted` is how many of them have none.

A batch of warnings may give `not_before`, the first day on which the mailing said that playback may stop. It can't be earlier than `sent_on`, and the models' notice lasts at least until then, even if the retirement is brought forward. Recording the same model and day again replaces its `not_before` if one is given, and otherwise keeps it.

A batch that would take a model past 100 gets 409, with the field `models[i]` for the first such model. One that looks like a slip gets 409 `unconfirmed`, unless it has `"confirmed": true`. Any other refusal comes first, and confirming lifts none of those. The message says what's doubtful. The field is `sent_on` if that's more than 30 days ago, or else `models[i]` for the first model that:
- has a lapsed warning that was sent, or lapsed, on that day or later, so even a new warning needs confirming on the day of a lapse,
- has standing warnings, all of them later than that day, as when a batch is sent again after it was moved, or
- has a standing warning of that day, whose `not_before` is later than the one given.

A warning that lapsed under a release that didn't save the day of a lapse goes by its own date alone.

## What's proved, and what's tested
The proofs go by the lists, counts and warnings that are on record at the time, whether or not those are true (see "What it takes on trust"). They assume that the store works, and say nothing of a request that panics or runs out of time.

A warning *lapses*, and stops counting, if its model is *spared* (the plan no longer strands it) or regains playback. Until then it's *standing*. A model has had *full notice* once the notice period has passed since its first standing warning, and the `not_before` of every standing one has come. It has a *full run* if each of the latest `LOW_WEEKS` weeks has a count within the limit, so a missing week never counts. The exact definitions are in src/meaning.stet, src/order.stet and src/readiness.stet.

Proved of the reports, for any stored records (src/reports.stet and src/plan.stet):
- The plan has every planned retirement and no other. They're judged in the order of their wanted dates.
- A retirement is said to strand a model exactly when it could take the model's last combination, after some of those that go before it.
- It's cleared exactly when its wanted date has come, and each of those models has had full notice and a full run.
- If every retirement that's cleared is carried out, each model that loses its last combination has had full notice and a full run.
- `earliest_on` is the first day, from today on, on which the retirement would be cleared if missing warnings went out today and every week from this one on were low. So it's never before the end of a stranded model's notice.
- The warnings due name exactly the models that have no standing warning, and are stranded by a retirement that's wanted within the notice period plus 14 days. Each names such a retirement, and its `send_by` is a notice period before that one's wanted date.
- No unwarned model is left off the warnings due if the retirements that are wanted within that time would, between them, take all that it still plays.
- The plan and a retirement's own report give the same verdict, and completing it succeeds exactly when that says it's cleared.

These proofs stop at the records that the replies are written from. That the routes pass in the right terms and date, and send those records as JSON, is only tested.

Proved of every route that writes, including any that's added later (src/state.stet):
- No change, by a route or by a start, alters a saved term, except to the value of its setting.
- A retirement is completed only if it was planned and is cleared. It's dated today, and is never changed or removed afterward.
- No completion takes a model's last combination without full notice and a full run, by the saved terms, or before a date that a standing warning promised its owners. That a promise stays on record when another warning is recorded or taken back is only tested.
- A listed model has a standing warning only while the planned and completed retirements take all that it plays. That's true of new data, and every change keeps it true.
- A model that regains playback is left with no standing warning.
- A warning that lapses is saved with the day of that change.
- A warning that counts as notice can't be recorded with a date in the future. A count can be saved only for a listed model, and a week that's over.

Proved of the function that records a batch of warnings (src/warnings.stet):
- Unless the batch is confirmed, it adds no warning from more than 30 days ago, or from a day that's no later than one of the model's lapsed warnings or the recorded day of its lapse. So it makes no lapsed one count again.
- Unless it's confirmed, no model that already has a standing warning reaches full notice any sooner, whatever the terms.

Proved of the function that moves a mailing (src/warnings.stet):
- If it accepts the move, each named model had a standing warning of the day `from`, which now has the day `to`, and nothing else changes. If it refuses, nothing changes at all.
- No model gains or loses a warning, and no promised date changes.
- Unless the move is confirmed, it moves no warning to more than 30 days ago, or to a day that's no later than one of the model's lapsed warnings or the recorded day of its lapse.

Proved of the function that applies a set, for both a trial and a save, whenever it accepts one (src/change_set.stet):
- `affected` has just the models whose fate changes or whose warnings lapse, each with its true fates, last week's count and `warnings_lapse`.
- A model that's spared or regains playback is left with no standing warning. Every other model's warnings and promised dates are untouched.
- A set alters a warning only if it's confirmed and `affected` says that the model's warnings lapse.

Proved of the functions that save a list, a withdrawal and a set (src/models.stet, src/retirements.stet and src/change_set.stet):
- One that's accepted unconfirmed alters no warning, and each stranded model that has a standing warning is still stranded. That no other route lapses a warning is only tested.

The compiler checks that the trial's route can't save anything.

Checked on every change, and tested, but not proved: each team changes only its own records; a warning lapses only when its model is spared or regains playback; a model with counts or warnings isn't removed; and the quotas.

Only tested:
- `waiting_for`, `models_stranded`, `viewers_stranded` and `models_uncounted`, a stranded model's fields other than its name, and that a model is due one warning, for the first retirement that strands it. Whole replies are compared with a plain reference, as records are added, corrected and taken back.
- That valid requests are accepted and saved as sent, including whether a `not_before` is replaced or kept; which refusal a faulty request gets; and the lists of models, retirements, counts and warnings.
- That a set's entries are saved as sent, whole or not at all, which refusal a set gets, the order of `affected`, and that a trial answers as a confirmed save does. A trial can't foresee a full or failing disk, or a server that's too busy.
- That an engineer is asked to confirm only when a notice is at stake, and is told for how many models.
- That a valid move is accepted, which refusal the others get, and that a move is saved whole under races, crashes and disk faults.
- That the terms are read from the settings, hold from the first reply and outlast a restart, and that a start that never listens changes none. test/operating.py tries a taken port and each low limit on open files.
- Sign-in, requests at the same time, and that what's acknowledged survives crashes and disk faults.
- That a backup that's made as above can be restored, and is refused if it's cut short.

test/largest.py runs the built server at its limits, where the plan takes about 2 seconds. Other data within those limits can take it to about 4. A trial or a save takes up to a second more than the plan. Reads go on during a save, but other writes wait for it.

## What it takes on trust
The service takes what staff enter as true. A wrong count can clear a retirement, and so can a warning that's backdated or moved, if that's confirmed or its day is among the last 30. A promised date stops counting if support takes its warning back or confirms an earlier date, and if the warning lapses, as when its retirement is withdrawn with confirmation.

An engineer's list of combinations is a fact that needs nobody's consent, and its names aren't checked against any known ones. So an engineer alone can clear a retirement, by adding a combination to the model that's holding it, even a misspelled one, by leaving only retired combinations on its list, or by removing a model that has no counts or warnings. If the model has a standing warning, the engineer has to confirm that, and then a promised date doesn't prevent it. If it has none, nothing is asked.
