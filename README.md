# Shrimp Harvest Intake

This is an HTTP service for a shrimp processing plant in Vietnam. The plant's buyers each agree on
pond harvests without seeing what the others have bought, so too much shrimp can reach the plant at
once and wait too long on ice. The service projects the queue at each processing line, and offers a
buyer only the times that keep every load fresh. When a pond comes in heavier than expected, it
shows which of the harvests that haven't started should be postponed.

## Running it

    stet build
    MANAGER_NAME=manager MANAGER_PASSWORD='a long password' tmp/main

It listens on `HOST` and `PORT` (127.0.0.1:8080), and keeps its data in the folder `DATA` (data/).
The data is in memory too, at about 1.2 KB for each harvest with a long name and ten sizes, and may
fill three quarters of `STET_MEMORY` or of the machine's. The largest projection that the limits
allow needs 256 to 512 MB more. Back the data up before an upgrade, since an older release may
refuse what a newer one has saved.

**To replace the manager, or recover from a lost password,** restart with a `MANAGER_NAME` that has
never been used, and its `MANAGER_PASSWORD`. Every earlier manager's sessions end, and they can't
log in again. Buyers and harvests are untouched, so reset any buyer's password that the former
manager knows. A name that's already taken, or none, changes nothing, whatever the password is. Log
in afterward to be sure: if the new manager can't be added, as when the password is too short or
there's no memory left to hash it, the service logs why and carries on with the old one.

## An example: a pond comes in heavy
Start the service as above with no data, which creates the manager's account. Then run these in one
shell, with curl and jq. Each reply follows a `#>`, and the times in yours will depend on the clock.

The manager enters a line that processes 1,000 kg an hour and allows eight hours on ice, and adds
two buyers.

```sh
api=127.0.0.1:8080
account() { echo "{\"name\": \"$1\", \"password\": \"a long password\"}"; }
log_in() { curl -s $api/login --json "$(account $1)" | jq -r '"Authorization: Bearer " + .token'; }

manager=$(log_in manager)
line=$(jq -n '{min_count: 20, max_count: 40, max_ice_minutes: 480, kg_per_hour: [range(24) | 1000]}')
curl -s -H "$manager" -X PUT $api/lines/large --json "$line" | jq -c '{name, max_ice_minutes}'
#> {"name":"large","max_ice_minutes":480}
for name in lan minh; do curl -s -H "$manager" $api/buyers --json "$(account $name)" | jq -c '{name}'; done
#> {"name":"lan"}
#> {"name":"minh"}
lan=$(log_in lan) minh=$(log_in minh)
```

Each buyer expects up to 3,000 kg from a pond, and confirms the first time that's offered. Both fit,
and Lan's pond starts draining.

```sh
enter() {
  jq -n --arg pond "$2" '{$pond, min_kg: 2000, max_kg: 3000, travel_minutes: 60,
    sizes: [{count_per_kg: 30, percent: 100}]}' | curl -s -H "$1" $api/harvests --json @- | jq -r .id
}
book() {
  offer=$(curl -s -H "$1" $api/harvests/$2/offers | jq '.offers[0] | {start}')
  curl -s -H "$1" $api/harvests/$2/confirm --json "$offer" | jq -c '{pond, status, start}'
}

ca_mau=$(enter "$lan" "Cà Mau 7") bac_lieu=$(enter "$minh" "Bạc Liêu 2")
book "$lan" $ca_mau
#> {"pond":"Cà Mau 7","status":"confirmed","start":"2027-01-08T08:00:00+07:00"}
book "$minh" $bac_lieu
#> {"pond":"Bạc Liêu 2","status":"confirmed","start":"2027-01-08T08:00:00+07:00"}
curl -s -H "$lan" -X POST $api/harvests/$ca_mau/start | jq -c '{status, start}'
#> {"status":"draining","start":"2027-01-08T07:45:00+07:00"}
```

Lan's pond weighs in at 6,500 kg. It will still be processed in time, but Minh's would now miss its
deadline, so the projection says to postpone that one.

```sh
curl -s -H "$manager" $api/harvests/$ca_mau/arrival \
  --json '{"loads": [{"count_per_kg": 30, "kg": 6500}]}' | jq -c '{status}'
#> {"status":"arrived"}
curl -s -H "$manager" $api/projection | jq -c '
  (.queues[0].loads[] | {pond, kg, finishes, deadline}),
  {is_all_fresh, should_postpone: [.should_postpone[].pond]}'
#> {"pond":"Cà Mau 7","kg":6500,"finishes":"2027-01-08T14:15:00+07:00","deadline":"2027-01-08T15:45:00+07:00"}
#> {"pond":"Bạc Liêu 2","kg":3000,"finishes":"2027-01-08T17:15:00+07:00","deadline":"2027-01-08T16:00:00+07:00"}
#> {"is_all_fresh":false,"should_postpone":["Bạc Liêu 2"]}
```

Minh postpones it and books a later time. The ledger follows the shrimp as it's processed.

```sh
curl -s -H "$minh" -X POST $api/harvests/$bac_lieu/postpone | jq -c '{status}'
#> {"status":"postponed"}
book "$minh" $bac_lieu
#> {"pond":"Bạc Liêu 2","status":"confirmed","start":"2027-01-08T09:30:00+07:00"}
curl -s -H "$manager" $api/harvests/$ca_mau/loads/0/processed --json '{"kg": 500}' -o /dev/null
curl -s -H "$manager" $api/ledger | jq -c .
#> {"received_kg":6500,"processed_kg":500,"waiting_kg":6000,"rejected_kg":0}
```

## How a harvest is handled
A harvest goes from `proposed` to `confirmed`, `draining` and `arrived`. Until it's draining, it can
be `canceled`, and a confirmed one can be `postponed` and confirmed again. It's *open* while it's
confirmed, draining or has kilograms waiting. NOTES.md has the finer rules and the limits.

A size is a count of shrimp per kilogram, and a *load* is one size from one harvest. A load is
*fresh* if its last kilogram is projected to be processed by its deadline, which is its line's
`max_ice_minutes` after draining starts. `travel_minutes` runs from the start of draining until the
truck is at the dock.

### Booking and postponing
A harvest can be confirmed for any minute in the next 90 days, whether or not that was offered, if
every load in the plant is then fresh at the top of its weight range. So while any load is projected
to be late, nothing is confirmed, not even for another line or for next week. The manager clears
that by postponing harvests, adding capacity, or recording kilograms as processed or rejected.

The service postpones nothing itself, since someone has to tell the farmer. It lists harvests in
`should_postpone`, and the manager or the buyer acts on that. A confirmed harvest is *overdue* once
its time has passed, and is then projected as starting now. After more than 60 minutes it's a
*no-show*. Harvests keep their times in the order that they were last confirmed, with no-shows last.

### Revising an estimate
An estimate can be replaced until the harvest starts or is canceled. A confirmed harvest keeps its
time, so a revision that takes more room, even the manager's, is refused unless every load is then
fresh, and the old figures stay. If the harvest is overdue, that has to hold both if it starts now
and if it started at its booked time. To *take more room* is to change the travel time, or to add
kilograms for a line or of a size that has no line.

### Starting a pond
A buyer's start can be refused, so ask before the sluice is opened. A start can also be reported up
to a week afterward, and is judged by its own time.
- A buyer can always start a confirmed harvest *on time*, which is from the booked time to 60
  minutes after it. An earlier or a later start is refused unless every load is then fresh.
- If the sluice is open already, the buyer says so with `already_draining`. The start of a confirmed
  or postponed harvest is then recorded whatever it does to freshness. The harvest shows
  `forced_start` just if the start would otherwise have been refused.
- The manager can start any harvest that hasn't started, even an unbooked or canceled one, and that
  never counts as forced.

**A start that's on time can still make a load late.** It isn't checked, whatever has been booked or
revised since the harvest was confirmed. Other bookings take an overdue harvest as starting now, and
its own revision is checked for now and for its booked time, but for no time between.

### At the dock
A pond may come in several trucks, and its start has to be recorded before the first is weighed in.
A weigh-in with `more_to_come` needs a load, and leaves the harvest `draining`, even if nothing is
left to come. Any other closes the harvest, even with no loads.

A draining harvest shows the `loads` so far, what's `to_come` and when that's `due`. What's to come
is its *forecast*, less what has been received since that was made. The forecast begins as the
estimate's top weights, and `due` as the start plus the travel time, and the manager can replace
either. In the projection, `is_weighed` tells the two kinds of load apart, and an unweighed load's
`number` is its place in the forecast or estimate.

If a weigh-in closed a harvest by mistake, the manager can *reopen* it. It keeps its start and its
loads. Its forecast and `due` begin again from its estimate, and all of its loads come off that.
The manager can also correct the start of a harvest that's `draining` or `arrived`. The new time has
to be within the last week, and not after any of its loads arrived or it was closed. Deadlines
follow it, and so does `due`, unless the manager gave one.

## Routes
Times are RFC 3339, and replies give them in Vietnam's time. In a query, write a `+` as `%2B`.

| For a buyer's own harvests, or the manager | |
|-|-|
| `POST /harvests` | Enters an estimate, as above |
| `GET /harvests?status=&limit=&from=`, `GET /harvests/:id` | Newest first. Pass a page's `next` as `from` |
| `PUT /harvests/:id` | Replaces its whole estimate, in the form that `POST /harvests` takes |
| `GET /harvests/:id/offers?from=` | The half hours that fit, 48 hours at a time, and any `obstacle` that rules them all out |
| `POST /harvests/:id/confirm` `{start}` | Books or moves it |
| `POST /harvests/:id/postpone`, `…/cancel` | Gives up its time |
| `POST /harvests/:id/start` `{at, already_draining}` | Records that draining starts now, or started `at` an earlier time. Both fields are optional |
| `GET /projection` | Each line's queue, with finishing times and deadlines, and `should_postpone` |
| `GET /lines` | The lines and their capacity |
| `POST /login` `{name, password}`, `POST /logout`, `POST /password` `{password, new_password}` | |

| For the manager only | |
|-|-|
| `PUT /lines/:name`, `DELETE /lines/:name` | A line's sizes, freshness limit and usual 24 hours, from midnight |
| `PUT /lines/:name/hours` `{from, kg_per_hour: […]}` | Overrides a run of hours, as for a breakdown. A `null` restores the usual hour |
| `POST /harvests/:id/arrival` `{loads, more_to_come}` | One truck's actual sizes and weights |
| `POST /harvests/:id/forecast` `{loads, due}` | What's still to come from a draining pond, and when. Either field can be left out |
| `POST /harvests/:id/reopen` | Makes an `arrived` harvest `draining` again |
| `PUT /harvests/:id/start` `{at}` | Corrects the time that draining started |
| `POST /harvests/:id/loads/:number/processed`, `…/rejected` `{kg}` | Takes kilograms out of the queue. Loads are numbered from 0 |
| `PUT /harvests/:id/loads/:number` `{count_per_kg, received_kg, processed_kg, rejected_kg}` | Corrects a load, or with the next number adds one |
| `GET /ledger` | All the kilograms received, processed, waiting and rejected |
| `POST /buyers`, `GET /buyers`, `DELETE /buyers/:id`, `PUT /buyers/:id/password` `{password}` | Adds, lists, disables and resets buyers |

A refusal looks like `{"error": "too_long_on_ice", "message": "…"}`. A booking or a buyer's start can
also get 409 with `plant_behind`, `no_line`, `wrong_status` or `too_many`, and those four are also
the `obstacle`s to an offer. A revision can get any of these but `too_many`. Send an
`idempotency-key` header to make a retry safe, above all when you record kilograms.

## What's proved, and what's tested
Freshness is judged at one moment, and nothing proves that a load stays fresh. A delay, a change to
a line, a start that doesn't have to fit, or what the manager records at the dock can make it late.
The proofs take the server library's word for how it stores and finds rows, and for who's signed in.

**These are proved for every route,** including any that's added later.
- A harvest is confirmed, or revised to take more room while it's confirmed, only if every load is
  then fresh. If it's overdue, every load would also be fresh had it started at its booked time.
- A buyer's start leaves every load fresh, unless it's on time or is stored with `forced_start`.
- A harvest that has started is never postponed, booked again or canceled, and its estimate and
  `forced_start` never change.
- Kilograms received equal those processed, waiting and rejected. A weighed load can be corrected,
  even to 0 kg, but is never dropped, and neither a reopening nor a corrected start changes it.
- Only a harvest's buyer or the manager changes it. Only the manager changes a line, a weighed load,
  a forecast or a harvest that has started.

**These are proved of the functions that today's routes call.**
- The freshness check, which also gives `is_all_fresh`, passes exactly when every load has a line
  that can process it, and all that's ahead of it, by its deadline. No line is then overbooked.
- A booking, revision, postponement, cancellation, start or report from the dock is accepted exactly
  when its rules allow, though a full store can still refuse it. It changes no other harvest.
- Of the times that a page looks at, those offered are exactly those that can be confirmed just then.
- The ledger counts each weighed load once. What's to come for a line is its part of the forecast,
  less what it has received since, or else 0.
- A revision makes no load late on its line. Nor does a truck that isn't before `due`, and brings
  that line no more than was to come for it. Loads that were iced together and reach a line together
  are judged as one here.
- Only confirmed harvests are advised for postponing. If every load would be fresh without the
  no-shows, only no-shows are chosen.
- Asking for or acting on another buyer's harvest gets just what it would if there were none. A
  buyer's list and projection have only their own harvests and loads.

**These are checked on every change:** no two lines take the same size, the plant has at most 32
lines, and a buyer has at most 100,000 harvests. What's proved about a truck, and about what's to
come, rests on the first of those.

**These are only tested.**
- Each route reads its request, passes on the right caller, time and values, and writes the right
  reply or refusal. New estimates and lines are saved as they were entered. The whole server is
  compared with a plain version on generated steps, and each route is called as each kind of caller.
- Each load's `finishes` and `is_fresh` are right, and the advice postpones enough, no more, and in
  the right order. These are compared with a minute-by-minute model on generated plants.
- A list, a projection or a page of offers leaves out nothing that it should show. The projection
  lists just the harvests that were chosen, and a harvest shows the `to_come` and `due` that are
  planned.
- No reply gives away the pond or the lowest weight of another buyer's open harvest. A buyer can
  notice the room that it takes, and nothing checks what a reply's timing gives away.
- Accounts work as described, and a manager who has been replaced is refused everywhere.
- The service copes with requests that race, crashes, disk faults and the largest plant allowed.
- Starts and reports from the dock are saved when the memory is full. Nothing checks that for a full
  disk.
