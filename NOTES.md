# Notes

## Rules that must always hold
1. My harvest is confirmed only if every load, mine and everyone else's, is processed within its
   freshness limit at the top of its weight range. For a pond that's draining, what has been weighed
   and what's to come take the place of that.
2. A truck that isn't before `due`, and brings no line more than was to come for it, never makes
   another load late. A pond's own loads to come are judged together with that truck.
3. When I report that my confirmed pond is already draining, that's recorded however full the plant
   is. Once a pond is recorded as being drained, nobody postpones, moves or cancels the harvest, or
   advises that. Reopening it or correcting its start isn't moving it.
4. From the first truck on, kilograms received equal those processed, waiting and rejected. What's
   to come is never among them. A load that has been weighed can be corrected, but is never dropped.
5. No other buyer sees or changes my harvests.
6. Only the manager sets capacity, records weights and forecasts, reopens a harvest and corrects a
   start.
7. A buyer's start before the booked time, or more than 60 minutes after it, is recorded only if
   every load stays fresh, or else it shows `forced_start`.
8. A harvest that isn't a no-show is never advised for postponing for the sake of one that is.
9. Until the manager closes a harvest, every kilogram of its forecast that hasn't been weighed stays
   in the plan, on its own line, and none is counted twice.
10. Revising my estimate changes nothing but that estimate. It never costs me my booked time.
11. Once a pond has started draining, its estimate never changes.
12. A confirmed harvest's revision never takes more room than fits at its booked time.
13. Reopening a harvest or correcting its start changes no weighed kilogram or load's `arrived`, and
    never lets the pond be postponed.
14. Once I replace the manager, the former one can see and change nothing.

## Other rules
- "All loads" means the whole plant. While any load is projected to be late, on any line, no harvest
  is confirmed, not even one for next week. The manager clears that by postponing harvests, adding
  capacity, or recording kilograms as processed or rejected.
- The manager sets a freshness limit for each line. It runs from the moment that draining starts
  until the load's last kilogram is processed.
- No two lines take the same size. Enter lines that share a size as one, with their capacities added
  up.
- Shrimp is waiting until it's recorded as processed or rejected, so a plant that reports late looks
  further behind than it is.
- Times are cut to the whole minute. A load that finishes exactly at its deadline is fresh.
- A load's top weight is its percent of the pond's `max_kg`, rounded up. `min_kg` is only shown.
- A line takes loads in order of arrival. Of those that arrive together, the longest on ice is
  first. Within a harvest, what's to come is behind the weighed loads of the same minute.
- A confirmed harvest that's overdue is projected as starting now. What's to come arrives at `due`,
  or now if that's past, though `due` is shown unchanged. Neither expires by itself.
- A *no-show* is a confirmed harvest whose booked time is more than 60 minutes past. It stays
  confirmed and keeps its room, since its pond may be draining unreported. Confirming a new time
  makes it an ordinary booking again.
- An offer holds nothing. Any minute that fits can be confirmed, whether or not it was offered.
- A confirmed harvest that can't be moved to a new time keeps its old one.
- The service postpones nothing itself. It shows which harvests should be postponed, and the manager
  or the buyer does it, since someone has to tell the farmer.
- When not everything fits, harvests keep their times in the order that they were last confirmed,
  with the no-shows after all the others. A no-show that fits isn't advised for postponing.
  Confirming the same time again counts, and puts the harvest behind all but the no-shows.
- That order is the one in which confirmations were accepted, however close together, and whatever
  the clock does. Bookings that an older release stored keep their order, ahead of later ones.
- A started load that's late whatever is done postpones only the harvests that would delay it
  further, or be late behind it.
- A buyer's start from the booked time to 60 minutes after it needs no check. An earlier or a later
  one is refused unless every load stays fresh. The start's own time counts, and not when it's
  reported. The manager can record any start, even of an unbooked or canceled harvest.
- With `already_draining`, a buyer's start of their confirmed or postponed harvest is recorded
  whatever it does to freshness. That's a fact, and not a confirmation.
- `forced_start` is true just when the start would have been refused without `already_draining`, and
  never changes afterward, even if the start is corrected. It's false for a start that the manager
  records, and for one that was stored before the field existed.
- A start can be recorded or corrected up to a week afterward. A weigh-in needs one first.
- A weigh-in with `more_to_come` needs a load, and leaves the harvest draining, even if nothing is
  left to come. Any other closes the harvest, even with no loads, and nothing more is expected
  unless the manager reopens it.
- A weigh-in or a forecast has at most 10 loads, of up to 1,000,000 kg each. A harvest has at most
  50, corrections included. Past that, a weigh-in gets `too_many`, and a correction 404.
- A load queues from its own `arrived`, and is on ice from the start of draining. One that a
  correction adds has the `arrived` of the load before it, or else the harvest's, which is when it
  was closed. A load that was stored before loads had their own shows its harvest's.
- A load that a correction adds counts as weighed with the load before it, so it doesn't come off a
  forecast that was made since.
- Until it has a load or is closed, a harvest shows no `loads`, and a correction can't add one. That
  goes for one that was closed with none and then reopened.
- A draining harvest's *forecast* begins as its estimate's top weights, and its `due` as the start
  plus the travel time. The manager can replace either, with a `due` from now to a week ahead.
- What's *to come* is the forecast, less what has been received since it was made. Load by load,
  kilograms come off their own size first, and then off the same line's other sizes, in the
  forecast's order. A size that no line takes comes off only itself, and nothing goes below 0. That
  follows corrections, and changes to a line's sizes, at once.
- A truck that comes early joins the queue early, so even a light one can make another load late.
  So can one whose sizes go to another line than was planned.
- A weight, a forecast, a reopening, a corrected start or a change of capacity is never refused for
  making a load late.
- A correction leaves no trace. It replaces the load's figures, even with 0 kg, and overwrites any
  kilograms that were recorded since the manager read them.
- A load whose size no line takes is late until it's processed, rejected or given a line. Changing a
  line's sizes or limit applies at once to the loads that are already booked.
- A harvest's buyer or the manager can replace its whole estimate while it's proposed, confirmed or
  postponed. The old figures aren't kept, except in a reply that's stored with an idempotency key.
  The harvest keeps its place in lists, and in the order of confirming.
- Ponds' names aren't compared.
- A confirmed harvest's revision, even the manager's, is refused unless every load is then fresh, or
  it *takes no more room*: it has the same travel time, and no more kilograms for any line, or of
  any size that has no line. So a name can be corrected, or a weight lowered, while loads are late.
- An overdue harvest's revision that takes more room has to leave every load fresh both if it starts
  now and if it started at its booked time. So a no-show whose shrimp would already be late needs a
  new time first. A start that's reported afterward takes the estimate as it is when it's reported.
- No start between those two is checked, and other bookings take an overdue harvest only as starting
  now. So a start that's on time can still make a load late.
- A disabled buyer's harvests stay booked. A new password from the manager lets the buyer back in.
- A former manager isn't listed as a buyer, and can't be let back in. Their name stays taken, and
  any harvests that they entered stay as they are.
- Bookings reach 90 days ahead and special hours 98. A load that would finish later than that has a
  null `finishes`.
- The limits are 32 lines, 2,000 open harvests, 100,000 harvests for each buyer, 10 sizes and
  1,000,000 kg for an estimate, 1,000,000 kg an hour, and a week for travel or on ice. A harvest is
  open while it's confirmed, draining or has kilograms waiting.
- The limit on open harvests only stops a new booking, and a buyer's report that a postponed pond is
  already draining, which the manager then has to record. An open harvest can still be moved or
  started, and the manager's starts, corrections and reopenings can take the plant past the limit.
- A buyer has no smaller share of those limits, so one can take all 2,000 open harvests, and the
  manager then has to cancel each. No harvest is ever deleted, so estimates that fill the memory
  keep it full.
- When the store is full, new estimates get 507, and revisions may. But a start is still saved, and
  so is all that the manager records at the dock, while a small reserve of memory lasts. A repeat of
  the manager's may then get 409 `already_done`. A start may be saved without its idempotency key,
  so that a repeat gets `wrong_status`.
