# Reviews

## 2027-01-07, a second review, at 08d0c56
**One small bug found.** Unless a case says otherwise, the line does 1,000 kg an hour and allows 480
minutes on ice, travel is 60 minutes, and A and B have different buyers.

### Bug: the harvest that was confirmed first can be the one that's advised for postponing
- **Input.** Enter B, of 3,000 kg, and then A, of 4,000. Confirm A for two hours from now. As soon
  as its 200 is back, confirm B for an hour after A, on a connection that's already open. Slow the
  line to 800 kg an hour, and get the projection.
- **Right answer.** `should_postpone` has just B. NOTES.md says that "harvests keep their times in
  the order that they were last confirmed", and A was confirmed before B's request was sent.
- **What it did.** The advice was wrong in 205 of 300 tries on the built server, over loopback, with
  A in place of B. With a pause of 1 ms or more between the two, it was right in all 320 tries. So a
  script that confirms a list of ponds can meet this, but people who book by hand hardly can.
- **Also seen,** in a scene, with two minutes between the confirmations, during which the machine's
  clock was set back by five. There A was entered first, both were of 3,000 kg, and the line allowed
  360 minutes. Again A was advised, and B wasn't.

### What was tried
On the built server, except that cases which move the clock ran as scenes.
- The advice on 1,500 random plants with uneven shifts, of which 1,221 had a started load that was
  late whatever was done. It agreed with a separate model, also after each advised postponement.
  Their confirmations were over 1 ms apart.
- Accounts: Vietnamese and look-alike names, odd passwords, resets, sessions after a restart, a
  second manager, and one idempotency key from two callers or on two requests.
- A start's body sent empty, in chunks and with other content types. Odd line names and load numbers.
- Each data file removed, cut short and altered, after a kill and after a clean stop. The folder
  linked, opened twice, and moved, removed or replaced while in use.
- Data from the release before trucks (e061865), with a forced start and a key, and then going back.
- A booking at exactly 90 days, with special hours, followed to its start. README.md's example.
- One buyer's 100,000 harvests, paged through, with 40,000 of them in the ledger.
- About 100,000 loads on one line, with memory limits from 64 MB to 2 GB.

### For the owner to decide
Each was seen, and none is in the first review's list. Those most likely to spoil shrimp come first.

1. **Should the manager be able to correct a start's time?** A truck comes from an unreported pond
   that's 300 minutes away. Its weigh-in needs a start, and the manager sends one without `at`. Its
   4,000 kg then show as fresh with four hours to spare, though they'll finish an hour late. Sending
   the right time gets `wrong_status`.
2. **Should shrimp that's past its limit go ahead of shrimp that can be saved?** A's 5,000 kg arrive
   after 500 minutes on ice, along with B's 3,000 after 60. A is queued first, so B finishes an hour
   late too. B would be fresh if it went first or A were rejected, and nothing says so.
3. **Should a load that's on the line count as untouched?** With 360 minutes on ice, A and B are of
   5,000 kg, for 08:00 and 13:00. A starts on time, and 5,000 kg are weighed in at 09:00. At 09:01,
   with nothing yet recorded as processed, B is advised for postponing, and a booking for next week
   gets `plant_behind`.
4. **Should a start of the wrong harvest be undone?** A is booked for five days ahead, and its buyer
   starts it by mistake. That fits, so it's recorded, and B books A's old time. A can only be closed
   as `arrived`, and when it's entered again its time gets `too_long_on_ice`.
5. **Should a line be renamed without losing its special hours?** A second line for the same sizes
   gets 409, so the manager deletes the line and enters it again. Tomorrow's stoppage is then gone,
   and a harvest that had been refused for that day is confirmed.
6. **How is a manager who has left shut out?** A new `MANAGER_PASSWORD` is ignored, and the old one
   still works. A new `MANAGER_NAME` adds a second manager, who gets 403 `outranked` on disabling the
   first. The first keeps their session, and `GET /buyers` shows neither.
7. **Should large reads be able to hold off a report of draining?** On the plant of 100,000 loads,
   with 256 MB, four projections and 16 pages of offers ran at once. An `already_draining` start got
   503, and the offers 500. Both worked four seconds later. With 512 MB or more, the start was always
   saved, and with 2 GB nothing failed.
8. **Should trouble with the data be easier to notice?** These are the server library's ways.
   - With the data folder moved away, writes got 503 for a minute, until it was put back, and
     `/healthz` kept answering 200.
   - With the journal cut in half after a kill, the server started, and the ledger had 900 of its
     3,000 kg. The log spoke only of 22 stray bytes. After a clean stop, it refused to start.

## 2027-01-07, at bbf3917
**No bug found.** The cases for the owner, below, all follow the rules as they're written.

### What was tried
On the built server, except that cases which need hours to pass, or a full disk, ran as scenes.
- About 40,000 random bookings, revisions, starts, trucks, forecasts, corrections and line changes,
  on 300 plants, each killed and restarted once. After every step, what was accepted, the queues,
  the advice and the ledger agreed with a separate minute-by-minute model.
- Strangers and other buyers, repeats with and without a key, and up to 20 requests at once for the
  same room, truck or kilograms.
- Vietnamese and odd names, malformed bodies, extreme numbers and dates, and paging.
- Data from the first release (9c2f555), with a harvest in every status, opened by this one.
- 2,000 open harvests with about 118,000 loads, and every special hour set on 32 lines. Alone, the
  slowest request took 1.5 s, and 38 at once took 5 s in all.
- A full memory, with limits of 64, 128 and 512 MB, and a restart at each.

### For the owner to decide
Each was seen, and those most likely to spoil shrimp come first. The line does 1,000 kg an hour and
allows 480 minutes on ice. Travel is 60 minutes unless it's given, and A and B have different buyers.

1. **Should an overdue harvest's revision have to fit at its booked time too?** B, of 1,000 kg with
   240 minutes of travel, starts at 08:15. A, of 1,000 kg with 120, is confirmed for 10:00. Revising
   A to 5,000 kg gets 409 `too_long_on_ice` at 10:00, but 200 at 10:20. Its buyer then reports a
   start `at` 10:00, and gets 200 with `forced_start` false. B now finishes at 18:00, past its
   deadline of 16:15, and nothing can be postponed.
2. **Should the plant be told of figures that it refused?** This is the open question in NOTES.md. A
   is confirmed at 4,000 kg, and its revision to 7,500 gets 409, even from the manager. B's 4,000 kg
   is then confirmed for an hour after A, and the projection says that all is fresh.
3. **Should a harvest that's closed by mistake be reopened?** A's first truck brings 1,000 of its
   7,000 kg, and the manager leaves out `more_to_come`. The other 6,000 leave the plan, the next
   truck and a forecast get `wrong_status`, and B books the room. Only a correction can add the
   later trucks, with the first one's time.
4. **Should a booking hold room for its 60 minutes of grace?** A is confirmed for 10:00 and B for
   11:00, at 4,000 kg each. At 10:01, A hasn't started, so B is advised for postponing, and a booking
   for 12 days later gets `plant_behind`. If both start at 11:00, neither is forced, and B finishes
   an hour late.
5. **Should an early truck go ahead of one that was planned first?** B, of 4,000 kg, started 210
   minutes ago and is due in 30. A is due in 120 with up to 3,000 kg, but arrives now with 2,000. B
   goes from fresh to 90 minutes late.
6. **Should one buyer be able to stop all bookings?** Each of these lasts until the manager acts.
   - Book 1 kg, postpone it, revise it to 1,000,000 kg and report it `already_draining`. B, ten days
     ahead, is advised for postponing, and a booking on another line gets `plant_behind`. Before
     revisions, a buyer could force only a weight that had once fitted.
   - Three days after a missed booking, report a start `at` the booked time. `forced_start` is
     false, the load is already late, and other bookings get `plant_behind`.
   - Confirm 2,000 harvests of 1 kg, which took 3 s. Others get `too_many`, even for a postponed
     pond that's already draining. Disabling a buyer frees none of their bookings.
7. **Should any late load stop the whole plant?** After 1 kg of a size with no line is weighed in, a
   booking for next week gets `plant_behind`.
8. **Should the ledger be guarded against stale or repeated entries?** With 400 of 1,000 kg
   processed, a correction to 1,100 kg that was written from an earlier read puts `processed_kg` back
   to 0, and leaves no trace. A truck that's sent twice without an idempotency key counts twice.
9. **Is the order of postponing fair?** A books 1 kg, B books 3,000 for an hour later, and A is
   revised to 5,000. When the line slows to 900 kg, it's B that's advised for postponing. Yet a buyer
   who only repeats a confirmation without a key goes behind those who booked in between.
10. **Should two buyers be able to book the same pond?** Both were confirmed for "Ao 1" at once.
11. **May a buyer work out another's weight?** A booking of 1 kg, queued behind A's 4,500, finishes
    271 minutes after A arrives, which shows when the line is done with A.
12. **What should happen with no room left?** On a simulated full disk, a report of a draining pond
    gets 507, and the harvest stays `confirmed`. With 64 MB of memory full, a login gets 503, so only
    those who are signed in can report. With 128 or 512 MB full, logins worked.
