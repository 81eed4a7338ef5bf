# Notes

## Rules that must always hold
1. My harvest is confirmed only if every load, mine and everyone else's, is processed within its
   freshness limit at the top of its weight range. For a pond that's draining, what has been weighed
   and what's to come take the place of that.
2. Revising my estimate changes nothing but that estimate. It never costs me my booked time, and
   never takes more room than fits at that time.
3. A buyer's start before the booked time, or more than 60 minutes after it, is recorded only if
   every load stays fresh, or else it shows `forced_start`. When I report that my confirmed pond is
   already draining, that's recorded however full the plant is.
4. Once a pond is recorded as being drained, nobody postpones, moves or cancels the harvest, or
   advises that, even after it's reopened or its start is corrected. Neither of those is moving it.
   Its estimate and `forced_start` never change.
5. Until the manager closes a harvest, every kilogram of its forecast that hasn't been weighed stays
   in the plan, on its own line, and none is counted twice.
6. A truck that isn't before `due`, and brings no line more than was to come for it, never makes
   another load late. A pond's own loads to come are judged together with that truck.
7. From the first truck on, kilograms received equal those processed, waiting and rejected. What's
   to come is never among them. A load that has been weighed can be corrected, but is never dropped
   and keeps its `arrived`. Reopening its harvest or correcting the start doesn't change it.
8. A harvest that isn't a no-show is never advised for postponing for the sake of one that is.
9. No other buyer sees or changes my harvests.
10. Only the manager sets capacity, records weights and forecasts, reopens a harvest and corrects a
    start.
11. Once I replace the manager, the former one can see and change nothing.

## Other rules
These add to README.md, which explains their terms.

### Lines and queues
- Lines that share a size are entered as one, with their capacities added up.
- Changing a line applies at once to the loads that are already booked. A load whose size no line
  takes is late until it's processed, rejected or given a line.
- Times are cut to the whole minute. A load that finishes exactly at its deadline is fresh.
- A load's top weight is its percent of the pond's `max_kg`, rounded up. `min_kg` is only shown.
- A line takes loads in order of their own arrival. Of those that arrive together, the longest on
  ice is first. Within a harvest, what's to come is behind the weighed loads of the same minute.
- Shrimp is waiting until it's recorded as processed or rejected, so a plant that reports late looks
  further behind than it is.

### Booking and revising
- An offer holds nothing, and a confirmed harvest that can't be moved keeps its old time.
- Ponds' names aren't compared, so two harvests can be for the same pond.
- A no-show stays confirmed and keeps its room, since its pond may be draining unreported.
  Confirming a new time makes it an ordinary booking again.
- A revised harvest keeps its place in lists, and in the order of confirming. Its old figures aren't
  kept, except in a reply that's stored with an idempotency key.
- A start that's reported afterward takes the estimate as it is when it's reported.

### The advice on postponing
- The order of confirming is the one in which confirmations were accepted, whatever the clock does,
  and confirming the same time again counts. Bookings that an older release stored come first.
- A no-show that fits isn't advised for postponing.
- A started load that's late whatever is done postpones only the harvests that would delay it
  further, or be late behind it.

### Trucks and forecasts
- Nothing that the manager records at the dock, and no change of capacity, is refused for making a
  load late.
- What's to come arrives at `due`, or now if that's past, though `due` is shown unchanged. It never
  expires by itself.
- Load by load, kilograms come off their own size in the forecast first, and then off the same
  line's other sizes, in the forecast's order. A size that no line takes comes off only itself, and
  nothing goes below 0. That follows corrections, and changes to a line's sizes, at once.
- A truck that comes early joins the queue early, so even a light one can make another load late.
  So can one whose sizes go to another line than was planned.

### Correcting a load
- A correction leaves no trace. It replaces the load's figures, and overwrites any kilograms that
  were recorded since the manager read them.
- A load that a correction adds counts as weighed with the load before it. It has that one's
  `arrived`, and doesn't come off a forecast that was made since.
- If there's no load before it, it has the harvest's `arrived`, which is when that was closed. So
  does a load that was stored before loads had their own.
- Unless it has a load or is closed, a harvest shows no `loads`, and a correction can't add one. That
  goes for one that was closed with none and then reopened.

### Accounts
- A disabled buyer's harvests stay booked. A new password from the manager lets the buyer back in.
- A former manager isn't listed as a buyer, and their name stays taken.

### Limits
- The plant has at most 2,000 open harvests, and a line does at most 1,000,000 kg an hour. Travel
  and time on ice are each at most a week.
- An estimate has at most 10 sizes and 1,000,000 kg. A weigh-in or a forecast has at most 10 loads,
  of up to 1,000,000 kg each.
- A harvest has at most 50 loads, corrections included. Past that, a weigh-in gets `too_many`, and a
  correction 404.
- A pond's name has at most 200 characters and isn't blank, a line's has at most 60, and a list's
  `limit` is 1 to 200.
- A `due` that the manager gives is from now to a week ahead. Special hours reach 98 days ahead, and
  a load that would finish later than that has a null `finishes`.
- The limit on open harvests only stops a new booking, and a buyer's report that a postponed pond is
  already draining, which the manager then has to record. An open harvest can still be moved or
  started, and the manager's starts, corrections and reopenings can take the plant past the limit.
- One buyer can take all 2,000 open harvests, and the manager then has to cancel each. No harvest is
  ever deleted, so estimates that fill the memory keep it full.
- When the store is full, new estimates get 507, and revisions may. But a start is still saved, and
  so is all that the manager records at the dock, while a small reserve of memory lasts. A repeat of
  the manager's may then get 409 `already_done`. A start may be saved without its idempotency key,
  so that a repeat gets `wrong_status`.
