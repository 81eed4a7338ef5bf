# Reviews

## 2027-01-07, at bbf3917
**No bug found.** The cases for the owner, below, all follow the rules as they're written.

### What was tried
On the built server, except that cases which need hours to pass, or a full disk, ran as scenes.
- About 40,000 random bookings, revisions, starts, trucks, forecasts, corrections and line changes,
  on 300 plants, each killed and restarted once. After every step, what was accepted, the queues,
  the advice and the ledger agreed with a separate minute-by-minute model.
- Strangers and other buyers, repeats with and without a key, and up to 20 requests at once for the
  same room, truck or kilograms.
- Vietnamese and odd names, malformed bodies, extreme numbers and dates, and paging.
- Data from the first release (9c2f555), with a harvest in every status, opened by this one.
- 2,000 open harvests with about 118,000 loads, and every special hour set on 32 lines. Alone, the
  slowest request took 1.5 s, and 38 at once took 5 s in all.
- A full memory, with limits of 64, 128 and 512 MB, and a restart at each.

### For the owner to decide
Each was seen, and those most likely to spoil shrimp come first. The line does 1,000 kg an hour and
allows 480 minutes on ice. Travel is 60 minutes unless it's given, and A and B have different buyers.

1. **Should an overdue harvest's revision have to fit at its booked time too?** B, of 1,000 kg with
   240 minutes of travel, starts at 08:15. A, of 1,000 kg with 120, is confirmed for 10:00. Revising
   A to 5,000 kg gets 409 `too_long_on_ice` at 10:00, but 200 at 10:20. Its buyer then reports a
   start `at` 10:00, and gets 200 with `forced_start` false. B now finishes at 18:00, past its
   deadline of 16:15, and nothing can be postponed.
2. **Should the plant be told of figures that it refused?** This is the open question in NOTES.md. A
   is confirmed at 4,000 kg, and its revision to 7,500 gets 409, even from the manager. B's 4,000 kg
   is then confirmed for an hour after A, and the projection says that all is fresh.
3. **Should a harvest that's closed by mistake be reopened?** A's first truck brings 1,000 of its
   7,000 kg, and the manager leaves out `more_to_come`. The other 6,000 leave the plan, the next
   truck and a forecast get `wrong_status`, and B books the room. Only a correction can add the
   later trucks, with the first one's time.
4. **Should a booking hold room for its 60 minutes of grace?** A is confirmed for 10:00 and B for
   11:00, at 4,000 kg each. At 10:01, A hasn't started, so B is advised for postponing, and a booking
   for 12 days later gets `plant_behind`. If both start at 11:00, neither is forced, and B finishes
   an hour late.
5. **Should an early truck go ahead of one that was planned first?** B, of 4,000 kg, started 210
   minutes ago and is due in 30. A is due in 120 with up to 3,000 kg, but arrives now with 2,000. B
   goes from fresh to 90 minutes late.
6. **Should one buyer be able to stop all bookings?** Each of these lasts until the manager acts.
   - Book 1 kg, postpone it, revise it to 1,000,000 kg and report it `already_draining`. B, ten days
     ahead, is advised for postponing, and a booking on another line gets `plant_behind`. Before
     revisions, a buyer could force only a weight that had once fitted.
   - Three days after a missed booking, report a start `at` the booked time. `forced_start` is
     false, the load is already late, and other bookings get `plant_behind`.
   - Confirm 2,000 harvests of 1 kg, which took 3 s. Others get `too_many`, even for a postponed
     pond that's already draining. Disabling a buyer frees none of their bookings.
7. **Should any late load stop the whole plant?** After 1 kg of a size with no line is weighed in, a
   booking for next week gets `plant_behind`.
8. **Should the ledger be guarded against stale or repeated entries?** With 400 of 1,000 kg
   processed, a correction to 1,100 kg that was written from an earlier read puts `processed_kg` back
   to 0, and leaves no trace. A truck that's sent twice without an idempotency key counts twice.
9. **Is the order of postponing fair?** A books 1 kg, B books 3,000 for an hour later, and A is
   revised to 5,000. When the line slows to 900 kg, it's B that's advised for postponing. Yet a buyer
   who only repeats a confirmation without a key goes behind those who booked in between.
10. **Should two buyers be able to book the same pond?** Both were confirmed for "Ao 1" at once.
11. **May a buyer work out another's weight?** A booking of 1 kg, queued behind A's 4,500, finishes
    271 minutes after A arrives, which shows when the line is done with A.
12. **What should happen with no room left?** On a simulated full disk, a report of a draining pond
    gets 507, and the harvest stays `confirmed`. With 64 MB of memory full, a login gets 503, so only
    those who are signed in can report. With 128 or 512 MB full, logins worked.
