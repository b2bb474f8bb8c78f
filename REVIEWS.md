# Reviews
None of the questions below is still open. The bug of 2027-01-07 is fixed, and questions 1, 2, 3, 10 and 12 led to changes. README.md gives 9 and 13 as limits, and the owner settled the rest as things are.

## 2027-01-06, of dbfd3e9
**No bug was found.** All of this was tried on the built server:
- About 45,000 random steps over every route that writes, with restarts, and with dates on each rule's edge. The statuses, plans, trials and warnings agreed with a separate model, which finds stranding by trying every choice of earlier retirements.
- Odd names, dates, numbers and cursors, misspelled and repeated fields, strangers, the wrong team, and repeats with an idempotency key.
- The limits together: 5,000 models, each with 64 combinations, 100 warnings and 104 weeks of counts, and 200 retirements. A move took 0.3 s, a completion under 0.7 s, the plan 2.4 s and a save up to 3.8 s. With eight plans, two saves and two moves of one mailing at once, all answered within 13 s, and just one move was made.
- Twenty kills during moves of 5,000 models. Each move was whole, and none that was acknowledged was lost.
- Starts with bad settings or a port in use, which changed no term, a second server on the same data, which was refused, and data files cut short (see 9).

### For the owner to decide
No rule forbids these, and README.md or NOTES.md names most of them, but each could hurt someone. Today is 2027-01-06. elm and oak play only mpeg2 over hls, and have four low weeks. mpeg2 is wanted today.

1. **Should one engineer's list be able to override a warning and its promised date?** Warn both, with the `not_before` 2035-01-01, and add the misspelled h246 over hls to their lists. That needed no confirmation, and mpeg2 was completed at once. Once the list was corrected, oak could play nothing, and was due no warning. Shortening a list does it too: with only an already retired format left on each, mpeg2 was completed while the promise of 2035 still stood. Even `POST /changes` asks no confirmation for that.
2. **Should a batch that's sent again undo a move?** Warn both on 2026-12-14, and move that to 2027-01-04, so `earliest_on` is 2027-04-04. Send the first batch again, unconfirmed. It was saved, and `earliest_on` went back to 2027-03-14, 21 days short of full notice. README.md now mentions this.
3. **Should a promised date be this easy to drop?** Warn both on 2026-09-28, and again on 2027-01-05 with the `not_before` 2035-01-01. Recording that day again with `not_before` 2027-01-06 cleared mpeg2. Withdrawing mpeg2 and planning it again brought `earliest_on` from 2035 to 2027-04-06. Neither asked for confirmation.
4. **Should a move to a later day need confirmation?** This is the open question in NOTES.md. Moving a mailing from 2026-10-01 to 2026-12-01 got 409 `unconfirmed`, which the ticket doesn't list, and mpeg2 stayed cleared until it was confirmed. Yet a move from today back to 2026-12-07, which takes 30 days off the notice, needed none.
5. **Should one entry be able to clear a retirement?** Replacing last week's count of 9,000 with 9 did, and so did a confirmed move to 2026-01-06, a year before mpeg2's retirement was planned.
6. **Should anyone be told when a completed retirement turns out to have had short notice?** Complete mpeg2 on warnings of 2026-01-05, and move them to 2027-01-05. The move was accepted, and no report says that owners had one day's notice.
7. **Should confirming a set cover more than its trial showed?** A trial of withdrawing mpeg2 lapsed only oak's warning. elm was then warned, and the confirmed save lapsed both.
8. **Should there be a limit on the viewers in total?** 5,000 models of 100 viewers each were cleared, with `viewers_stranded` 500,000. An earlier ticket settled on judging each model alone.
9. **Is a line in the log enough when a crashed server's data is cut short?** After a kill, and with the last 120 bytes of its journal's records removed, it started without its last two acknowledged writes. After a clean stop, the same cut was refused. This is how the store starts, and it matters when a data folder is copied.

### What's called proved
README.md's statements match their claims. Two could be read as promising more, so it now says so:
- Promised dates are proved to hold only while they're on record. In a scratch copy, a batch that erased every other warning with a `not_before` passed `stet prove`. The real code keeps them.
- Only a set asks before it lapses a warning. The routes for one model or one retirement don't.

## 2027-01-07, of cfa0869
**One bug was found,** and it needs an uncommon setting. Today is 2027-01-07. elm and oak play only mpeg2 over hls, and have four low weeks. mpeg2 is wanted today.

### The bug: with `STET_TAKE_OVER` set, a start that's refused for its port changes the terms
`STET_TAKE_OVER` is for a deploy in which a new build takes over from the old one. `tmp/main --help` lists it, and README.md doesn't.
- **Input.** On the default terms, warn both models on 2026-12-28, so `earliest_on` is 2027-03-28. Stop the server, and have another program listen on its port, as with `python3 -m http.server -b 127.0.0.1 $PORT`. Start with `NOTICE_DAYS=1 STET_TAKE_OVER=127.0.0.1:$PORT`. It exits with 1, saying "the address is already in use", and never serves. Free the port, and start with neither setting.
- **The right answer.** `notice_days` is still 90, and completing mpeg2 gets 409. README.md says that "a start that's refused for a setting, its data or its port changes no term", and so does rule 9 of NOTES.md. That's what happens without `STET_TAKE_OVER`.
- **What it did.** `notice_days` was 1, and mpeg2 was cleared and then completed, 80 days early. It did so in every try, on one core and on four. It did the same when the start was refused because its `HOST`, also named in `STET_TAKE_OVER`, wasn't the machine's.

### What else was tried
All of it was on the built server, and went where the last review didn't. None of it showed a bug.
- The clock, moved under a running server: midnight at the end of a notice, Sunday into Monday, a leap day, back by a day, 13 years ahead and back, and a time zone far from UTC.
- Data from 2d39a4d, which saved no terms or promised dates, after a clean stop and after a kill. Going back to that release was refused, and lost nothing.
- About 60 starts with odd values of the settings, including the server library's own, and starts with few file descriptors (see 12). Data that's reached through a link, or is replaced, overwritten or removed while in use (see 13).
- Counts for 5,000 models in all 1,409 weeks since 2000, which took 180 MB, and 2.4 s to restart. Full memory and a full disk, where the batch that was refused left nothing behind.
- Data chosen to be slow. Completing took 0.6 s, lapsing 495,000 warnings 0.3 s, and a report of 60 MB 0.8 s. 32 large reports at once, with two writes, all answered within 18 s, in 2.8 GB. SIGTERM among six saves kept just those that were acknowledged.
- Every page of long lists, and a cursor whose row is gone. Bodies that are cut short, doubled or compressed. An idempotency key across an upgrade, across teams, and with a reply too large to keep.

### For the owner to decide
These go on from the last review's nine.

10. **Should a warning from before a lapse or a loss count as notice of the next one?** Warn both on 2026-12-28, move that to 2026-12-27, withdraw mpeg2, and plan it again. The first batch, sent again unconfirmed, was saved, and neither model was due a warning any more. Without the move it gets 409. Likewise, complete mpeg2 on warnings of 2026-09-09, list oak as playing h264, and plan to retire that. An unconfirmed reminder dated 2026-12-08, before oak's first loss, was taken as notice of h264. Both follow README.md's rule for confirming, but go against the aim of rules 8 and 10.
11. **Should the first start on data that has no terms insist on being given them?** 2d39a4d ran with `NOTICE_DAYS=180`, and a warning of 2026-09-29. This release, started without the setting, cleared mpeg2 80 days early, and logged nothing about the terms. README.md says to give them.
12. **Should a start that never serves keep its terms?** With `ulimit -n 16` and `NOTICE_DAYS=1`, it exited with "can't listen on port", and the next start had a notice of 1 day. README.md names this gap.
13. **Should the server notice that its data folder was swapped?** Rename the folder while it runs, and put a copy in its place, as a hasty restore might. A warning that promised 2035 then got 200, but after a restart it was gone, and mpeg2 was cleared. With just the files replaced, or the folder removed, the write got 503.
14. **Should there be a record of what a batch, a move or a set changed?** The log has only the route and the caller for those, with no model or date. After a move, no route shows the day that was first recorded.
15. **Should `earliest_on` jump each Monday?** mpeg2 was cleared on Sunday 2027-01-10. At midnight its `earliest_on` became 2027-02-08, and it came back to 2027-01-11 once the week's counts were in. NOTES.md allows that, but someone who plans from Monday's report gets a date that's four weeks late.
