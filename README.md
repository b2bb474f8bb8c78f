# Old Player Retirement Clock
An HTTP service that works out when streaming formats and delivery methods may be retired. It finds the device models that would lose playback, even when it takes several retirements together, and holds a retirement until those models' owners have had full notice and the models have had a run of low-usage weeks. NOTES.md has its rules, and the choices made where SPEC.md is silent.

## Running it
Build it with `stet build`, and give each team a comma-separated list of `name:token` pairs:

    export ENGINEER_TOKENS=eve:replace-me-engineer
    export ANALYST_TOKENS=ana:replace-me-analyst
    export SUPPORT_TOKENS=sam:replace-me-support
    tmp/main

| Setting | Default | Meaning |
|-|-|-|
| `NOTICE_DAYS` | 90 | The days from a warning until its model may be stranded, from 1 to 3,650 |
| `LOW_WEEKS` | 4 | How many of the latest weeks have to be low, from 1 to 104 |
| `LOW_VIEWERS` | 100 | The most viewers that a model can have in a low week |
| `HOST`, `PORT` | 127.0.0.1, 8080 | Where it listens. Once it's deployed, set `HOSTS` to the names that it's called by |
| `DATA` | data | The folder for its data |

## An example
This television survives the end of MPEG-2, or of Smooth Streaming, but not of both:

    api() { curl -s -H "Authorization: Bearer replace-me-$1" -X "$2" "127.0.0.1:8080$3" ${4:+--json "$4"}; echo; }

    api engineer PUT /models/oak-2012 '{"plays": [{"format": "mpeg2", "delivery": "hls"}, {"format": "h264", "delivery": "smooth"}]}'
    api engineer PUT /retirements/format/mpeg2 '{"wanted_on": "2027-02-01"}'
    api engineer PUT /retirements/delivery/smooth '{"wanted_on": "2027-04-15"}'
    api support GET /plan

The plan has `mpeg2` waiting only for its date, and a warning due for `oak-2012`. Record that warning and a week's count, and see what `smooth` still needs:

    api support POST /warnings '{"sent_on": "2027-01-04", "models": ["oak-2012"]}'
    api analyst POST /counts '{"week": "2026-12-28", "counts": [{"model": "oak-2012", "viewers": 40}]}'
    api engineer GET /plan/delivery/smooth

## Routes
Any team may read. `:kind` is `format` or `delivery`. A refusal is `{"error", "message"}`, with a `field` if one is at fault. A list in pages takes `limit`, and `from`, which is the last page's `next`.

| Route | Team | What it does |
|-|-|-|
| `GET /plan` | | Each planned retirement's `earliest_on`, `is_cleared` and `waiting_for`, and the `warnings_due` |
| `GET /plan/:kind/:name` | | The same for one retirement, with each model that it strands, what it does that `together_with`, and the model's notice and run |
| `PUT /models/:model` | engineers | Lists the combinations that a model `plays` |
| `DELETE /models/:model` | engineers | Removes a model that has no counts or warnings |
| `GET /models`, `GET /models/:model` | | Shows models, in pages, with what's `still_playable` after the completed retirements |
| `PUT /retirements/:kind/:name` | engineers | Plans a retirement, or moves its `wanted_on` |
| `DELETE /retirements/:kind/:name` | engineers | Withdraws it |
| `POST /retirements/:kind/:name/complete` | engineers | Records it as carried out, or answers 409 if it isn't cleared. Call this before switching anything off |
| `GET /retirements` | | Lists them, planned and completed |
| `POST /counts` | analysts | Saves or corrects the `counts` of one `week`, which is named by its Monday |
| `GET /models/:model/counts` | | Lists a model's counts, in pages |
| `DELETE /models/:model/counts/:week` | analysts | Takes a count back |
| `POST /warnings` | support | Records that the owners of some `models` were warned, and the day it was `sent_on` |
| `GET /models/:model/warnings` | | Lists a model's warnings |
| `DELETE /models/:model/warnings/:sent_on` | support | Takes a warning back |
| `GET /healthz` | | Says that the server is up, and needs no token |

`waiting_for` lists any of `wanted_date`, `warnings`, `notice` and `low_usage`.

## What's proved, and what's tested
Proved, for any stored records, and taking the store's word for its tables:
- If every retirement that's cleared is carried out, each model that loses its last combination has had full notice and a full run of low weeks. The same holds for completing one (src/plan.stet).
- Full notice takes a warning that hasn't lapsed. A full run takes a count within the limit for each of the latest weeks, so a missing week never counts (src/readiness.stet).
- Given the earlier retirements, one is said to strand a model exactly when it could take the model's last combination after some of them (src/stranding.stet). Its earliest date is the first day, from today and its wanted date on, by which those models are expected to be ready (src/schedule.stet).
- Given the models that each retirement strands, the warnings due name exactly the unwarned ones whose time has come (src/due.stet).
- No route changes or removes a completed retirement (src/state.stet).

Checked on every change, and tested: each team changes only its own records, and a count is for a week that's over.

Only tested, mostly against a plain reference: the order of retirements, and so that none is held up needlessly; the forecast of when a run will be complete; when warnings lapse; the reports' JSON, including `send_by`, `waiting_for` and `together_with`; sign-in; requests at the same time; and that what's acknowledged survives crashes and disk faults. test/largest.py runs the built server at its limits, where the plan takes about 2 seconds.
