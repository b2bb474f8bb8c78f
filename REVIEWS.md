# Reviews

## 2027-01-06, of dbfd3e9
**No bug was found.** All of this was tried on the built server:
- About 45,000 random steps over every route that writes, with restarts, and with dates on each rule's edge. The statuses, plans, trials and warnings agreed with a separate model, which finds stranding by trying every choice of earlier retirements.
- Odd names, dates, numbers and cursors, misspelled and repeated fields, strangers, the wrong team, and repeats with an idempotency key.
- The limits together: 5,000 models, each with 64 combinations, 100 warnings and 104 weeks of counts, and 200 retirements. A move took 0.3 s, a completion under 0.7 s, the plan 2.4 s and a save up to 3.8 s. With eight plans, two saves and two moves of one mailing at once, all answered within 13 s, and just one move was made.
- Twenty kills during moves of 5,000 models. Each move was whole, and none that was acknowledged was lost.
- Starts with bad settings or a port in use, which changed no term, a second server on the same data, which was refused, and data files cut short (see 9).

### For the owner to decide
No rule forbids these, and README.md or NOTES.md names most of them, but each could hurt someone. Today is 2027-01-06. elm and oak play only mpeg2 over hls, and have four low weeks. mpeg2 is wanted today.

1. **Should one engineer's list be able to override a warning and its promised date?** Warn both, with the `not_before` 2035-01-01, and add the misspelled h246 over hls to their lists. That needed no confirmation, and mpeg2 was completed at once. Once the list was corrected, oak could play nothing, and was due no warning. Shortening a list does it too: with only an already retired format left on each, mpeg2 was completed while the promise of 2035 still stood. Even `POST /changes` asks no confirmation for that.
2. **Should a batch that's sent again undo a move?** Warn both on 2026-12-14, and move that to 2027-01-04, so `earliest_on` is 2027-04-04. Send the first batch again, unconfirmed. It was saved, and `earliest_on` went back to 2027-03-14, 21 days short of full notice. README.md now mentions this.
3. **Should a promised date be this easy to drop?** Warn both on 2026-09-28, and again on 2027-01-05 with the `not_before` 2035-01-01. Recording that day again with `not_before` 2027-01-06 cleared mpeg2. Withdrawing mpeg2 and planning it again brought `earliest_on` from 2035 to 2027-04-06. Neither asked for confirmation.
4. **Should a move to a later day need confirmation?** This is the open question in NOTES.md. Moving a mailing from 2026-10-01 to 2026-12-01 got 409 `unconfirmed`, which the ticket doesn't list, and mpeg2 stayed cleared until it was confirmed. Yet a move from today back to 2026-12-07, which takes 30 days off the notice, needed none.
5. **Should one entry be able to clear a retirement?** Replacing last week's count of 9,000 with 9 did, and so did a confirmed move to 2026-01-06, a year before mpeg2's retirement was planned.
6. **Should anyone be told when a completed retirement turns out to have had short notice?** Complete mpeg2 on warnings of 2026-01-05, and move them to 2027-01-05. The move was accepted, and no report says that owners had one day's notice.
7. **Should confirming a set cover more than its trial showed?** A trial of withdrawing mpeg2 lapsed only oak's warning. elm was then warned, and the confirmed save lapsed both.
8. **Should there be a limit on the viewers in total?** 5,000 models of 100 viewers each were cleared, with `viewers_stranded` 500,000. An earlier ticket settled on judging each model alone.
9. **Is a line in the log enough when a crashed server's data is cut short?** After a kill, and with the last 120 bytes of its journal's records removed, it started without its last two acknowledged writes. After a clean stop, the same cut was refused. This is how the store starts, and it matters when a data folder is copied.

### What's called proved
README.md's statements match their claims. Two could be read as promising more, so it now says so:
- Promised dates are proved to hold only while they're on record. In a scratch copy, a batch that erased every other warning with a `not_before` passed `stet prove`. The real code keeps them.
- Only a set asks before it lapses a warning. The routes for one model or one retirement don't.
