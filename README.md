# Shrimp Harvest Intake

This is an HTTP service for a shrimp processing plant in Vietnam. The plant's buyers each agree on
pond harvests without seeing what the others have bought, so too much shrimp can reach the plant at
once and wait too long on ice. The service projects the queue at each processing line, and offers a
buyer only the times that keep every load fresh. When a pond comes in heavier than expected, it
shows which of the harvests that haven't started should be postponed.

## Running it

    stet build
    MANAGER_NAME=manager MANAGER_PASSWORD='a long password' tmp/main

It listens on `HOST` and `PORT` (127.0.0.1:8080), and keeps its data in the folder `DATA` (data/).
The data is in memory too, at about 1.2 KB for each harvest with a long name and ten sizes, and may
fill three quarters of `STET_MEMORY` or of the machine's. The largest projection that the limits
allow needs 256 to 512 MB more. Back the data up before an upgrade, since an older release may
refuse what a newer one has saved.

**To replace the manager, or recover from a lost password,** restart with a `MANAGER_NAME` that has
never been used, and its `MANAGER_PASSWORD`. Every earlier manager's sessions end, and they can't
log in again. Buyers and harvests are untouched, so reset any buyer's password that the former
manager knows. A name that's already taken, or none, changes nothing, whatever the password is. Log
in afterward to be sure: if the new manager can't be added, as when the password is too short or
there's no memory left to hash it, the service logs why and carries on with the old one.

## An example: a pond comes in heavy
Start the service as above with no data, which creates the manager's account. Then run these in one
shell, with curl and jq. Each reply follows a `#>`, and the times in yours will depend on the clock.

The manager enters a line that processes 1,000 kg an hour and allows eight hours on ice, and adds
two buyers.

```sh
api=127.0.0.1:8080
account() { echo "{\"name\": \"$1\", \"password\": \"a long password\"}"; }
log_in() { curl -s $api/login --json "$(account $1)" | jq -r '"Authorization: Bearer " + .token'; }

manager=$(log_in manager)
line=$(jq -n '{min_count: 20, max_count: 40, max_ice_minutes: 480, kg_per_hour: [range(24) | 1000]}')
curl -s -H "$manager" -X PUT $api/lines/large --json "$line" | jq -c '{name, max_ice_minutes}'
#> {"name":"large","max_ice_minutes":480}
for name in lan minh; do curl -s -H "$manager" $api/buyers --json "$(account $name)" | jq -c '{name}'; done
#> {"name":"lan"}
#> {"name":"minh"}
lan=$(log_in lan) minh=$(log_in minh)
```

Each buyer expects up to 3,000 kg from a pond, and confirms the first time that's offered. Both fit,
and Lan's pond starts draining.

```sh
enter() {
  jq -n --arg pond "$2" '{$pond, min_kg: 2000, max_kg: 3000, travel_minutes: 60,
    sizes: [{count_per_kg: 30, percent: 100}]}' | curl -s -H "$1" $api/harvests --json @- | jq -r .id
}
book() {
  offer=$(curl -s -H "$1" $api/harvests/$2/offers | jq '.offers[0] | {start}')
  curl -s -H "$1" $api/harvests/$2/confirm --json "$offer" | jq -c '{pond, status, start}'
}

ca_mau=$(enter "$lan" "Cà Mau 7") bac_lieu=$(enter "$minh" "Bạc Liêu 2")
book "$lan" $ca_mau
#> {"pond":"Cà Mau 7","status":"confirmed","start":"2027-01-08T08:00:00+07:00"}
book "$minh" $bac_lieu
#> {"pond":"Bạc Liêu 2","status":"confirmed","start":"2027-01-08T08:00:00+07:00"}
curl -s -H "$lan" -X POST $api/harvests/$ca_mau/start | jq -c '{status, start}'
#> {"status":"draining","start":"2027-01-08T07:45:00+07:00"}
```

Lan's pond weighs in at 6,500 kg. It will still be processed in time, but Minh's would now miss its
deadline, so the projection says to postpone that one.

```sh
curl -s -H "$manager" $api/harvests/$ca_mau/arrival \
  --json '{"loads": [{"count_per_kg": 30, "kg": 6500}]}' | jq -c '{status}'
#> {"status":"arrived"}
curl -s -H "$manager" $api/projection | jq -c '
  (.queues[0].loads[] | {pond, kg, finishes, deadline}),
  {is_all_fresh, should_postpone: [.should_postpone[].pond]}'
#> {"pond":"Cà Mau 7","kg":6500,"finishes":"2027-01-08T14:15:00+07:00","deadline":"2027-01-08T15:45:00+07:00"}
#> {"pond":"Bạc Liêu 2","kg":3000,"finishes":"2027-01-08T17:15:00+07:00","deadline":"2027-01-08T16:00:00+07:00"}
#> {"is_all_fresh":false,"should_postpone":["Bạc Liêu 2"]}
```

Minh postpones it and books a later time. The ledger follows the shrimp as it's processed.

```sh
curl -s -H "$minh" -X POST $api/harvests/$bac_lieu/postpone | jq -c '{status}'
#> {"status":"postponed"}
book "$minh" $bac_lieu
#> {"pond":"Bạc Liêu 2","status":"confirmed","start":"2027-01-08T09:30:00+07:00"}
curl -s -H "$manager" $api/harvests/$ca_mau/loads/0/processed --json '{"kg": 500}' -o /dev/null
curl -s -H "$manager" $api/ledger | jq -c .
#> {"received_kg":6500,"processed_kg":500,"waiting_kg":6000,"rejected_kg":0}
```

## Routes
A size is a count of shrimp per kilogram, and a *load* is one size from one harvest.
`travel_minutes` runs from the start of draining until the truck is at the dock. Times are RFC 3339,
and replies give them in Vietnam's time. In a query, write a `+` as `%2B`.

A harvest goes from `proposed` to `confirmed`, `draining` and `arrived`. Until it's draining, it can
be `postponed` and confirmed again, or `canceled`. A buyer's start can be refused, so ask before the
sluice is opened. If it's open already, say so with `already_draining`. The harvest then shows
`forced_start` if it went out of turn.

An estimate can be revised until the harvest starts or is canceled. A confirmed harvest keeps its
time, so a revision that takes more room is refused unless every load is then fresh, and the old
figures stay. If the harvest is overdue, that has to hold both if it starts now and if it started at
its booked time. To *take more room* is to change the travel time, or to add kilograms for a line or
of a size that has no line.

A pond may come in several trucks, and is `draining` until a weigh-in closes it. Meanwhile it shows
the `loads` so far, what's `to_come` and when that's `due`, and the plan has both. In the
projection, `is_weighed` tells them apart, and an unweighed load's `number` is its place in the
forecast or estimate.

If a weigh-in closed a harvest by mistake, the manager can *reopen* it. It keeps its start and its
loads. Its forecast and `due` begin again from its estimate, and all of its loads come off that.
The manager can also correct the start of a harvest that's `draining` or `arrived`. The new time has
to be within the last week, and not after any of its loads arrived or it was closed. Deadlines
follow it, and so does `due`, unless the manager gave one.

| For a buyer's own harvests, or the manager | |
|-|-|
| `POST /harvests` | Enters an estimate, as above |
| `GET /harvests?status=&limit=&from=`, `GET /harvests/:id` | Newest first. Pass a page's `next` as `from` |
| `PUT /harvests/:id` | Replaces its whole estimate, in the form that `POST /harvests` takes |
| `GET /harvests/:id/offers?from=` | The half hours that fit, 48 hours at a time, and any `obstacle` that rules them all out |
| `POST /harvests/:id/confirm` `{start}` | Books or moves it |
| `POST /harvests/:id/postpone`, `…/cancel` | Gives up its time |
| `POST /harvests/:id/start` `{at, already_draining}` | Records that draining starts now, or started `at` an earlier time. Both fields are optional |
| `GET /projection` | Each line's queue, with finishing times and deadlines, and `should_postpone` |
| `GET /lines` | The lines and their capacity |
| `POST /login` `{name, password}`, `POST /logout`, `POST /password` `{password, new_password}` | |

| For the manager only | |
|-|-|
| `PUT /lines/:name`, `DELETE /lines/:name` | A line's sizes, freshness limit and usual 24 hours, from midnight |
| `PUT /lines/:name/hours` `{from, kg_per_hour: […]}` | Overrides a run of hours, as for a breakdown. A `null` restores the usual hour |
| `POST /harvests/:id/arrival` `{loads, more_to_come}` | One truck's actual sizes and weights. It closes the harvest unless `more_to_come` is true |
| `POST /harvests/:id/forecast` `{loads, due}` | What's still to come from a draining pond, and when. Either field can be left out |
| `POST /harvests/:id/reopen` | Makes an `arrived` harvest `draining` again |
| `PUT /harvests/:id/start` `{at}` | Corrects the time that draining started |
| `POST /harvests/:id/loads/:number/processed`, `…/rejected` `{kg}` | Takes kilograms out of the queue. Loads are numbered from 0 |
| `PUT /harvests/:id/loads/:number` `{count_per_kg, received_kg, processed_kg, rejected_kg}` | Corrects a load, or with the next number adds one |
| `GET /ledger` | All the kilograms received, processed, waiting and rejected |
| `POST /buyers`, `GET /buyers`, `DELETE /buyers/:id`, `PUT /buyers/:id/password` `{password}` | Adds, lists, disables and resets buyers |

A refusal looks like `{"error": "too_long_on_ice", "message": "…"}`. A booking or a buyer's start can
also get 409 with `plant_behind`, `no_line`, `wrong_status` or `too_many`, and those four are also
the `obstacle`s to an offer. A revision can get any of these but `too_many`. Send an
`idempotency-key` header to make a retry safe, above all when you record kilograms.

## What's proved, and what's tested
A load is *fresh* if the plan has it processed by its deadline. That's judged at one moment, with an
overdue harvest starting then and an overdue truck arriving then. Nothing proves that it stays
fresh: a delay, a change to a line, or anything that the manager records at the dock can make it
late. So can a start that's forced, recorded by the manager, or *on time*, which is from the booked
time to 60 minutes after it. Those starts don't have to fit, whatever has been booked or revised
since the harvest was confirmed.

**Proved,** taking the server library's word for how it stores and finds rows, and for who is signed
in. These hold for every route, including any that's added later:
- A harvest is confirmed, or revised to take more room while it's confirmed, only if every load is
  then fresh. If it's overdue, every load would also be fresh had it started at its booked time.
- A buyer's start leaves every load fresh, unless it's on time or is stored with `forced_start`.
  Neither exception lets the start itself change the estimate.
- Once a harvest is recorded as draining, it stays draining or arrived, so it's never postponed,
  booked again or canceled. Its estimate and `forced_start` never change.
- Kilograms received equal those processed, waiting and rejected, in each load and in the ledger. A
  weighed load is never dropped and keeps its `arrived`, though a correction can change its figures,
  even to 0 kg.
- Only a harvest's buyer or the manager changes it, and only the manager changes a line, a weighed
  load, a forecast or a harvest that has started.
- Reopening a harvest or correcting its start changes none of its weighed loads.

The rest are proved of the functions that today's routes call. Reading a request, passing on its
caller, time and values, and writing the reply are only tested. Where a rule says that a change is
accepted, a full store can still refuse it.
- **Freshness.** The check passes exactly when each load has a line that can process it, and all
  that's ahead of it, by its deadline (src/freshness.stet). It uses the stored hours, and counts
  each booked or started harvest once: at the top of its range, or once it has started, at the
  weight still waiting and still to come. When it passes, no line is promised more than its capacity
  between any arrival and any deadline.
- **What's to come** (src/forecast.stet). Each load that's received after the forecast comes off its
  own size first, and then off its line's others in order. So while a harvest is draining, what's to
  come for a line is exactly its part of the forecast, less what it has received since, or else 0.
  Until there's a truck or a forecast, a pond is planned just as its estimate was.
- **Forecasts.** One is recorded exactly when the harvest is draining, and any `due` is from now to
  a week ahead. Just its loads are then to come, and a field that's left out stays as it was.
- **Hours.** Setting a run of hours gives a line those, and leaves its other coming hours alone.
  Saving the changed line is only tested.
- **Booking.** A harvest is confirmed exactly when it's the caller's to book, its status allows it,
  its start is within 90 days, it's within the limit on open harvests, and every load is then fresh.
  It then goes behind every other booking in the order of confirming. A harvest is *open* while it's
  confirmed, draining or has kilograms waiting.
- **Revising.** Its buyer or the manager can revise a harvest exactly when it's proposed or
  postponed, or it's confirmed and either takes no more room or leaves every load fresh, both as
  it's planned and from its booked time. That stores the estimate as given and changes nothing else,
  so the harvest keeps its buyer, status, time and place in the order of confirming. The revision
  itself makes no load late on its line, even in a plant that's behind, and leaves a fresh plant
  fresh.
- **Starting.** A start within the last week is recorded, at the time given, in just these cases:
  - The manager reports it, of any harvest that hasn't started.
  - Its buyer reports it, of a confirmed harvest, and it's on time or leaves every load fresh.
  - Otherwise, its buyer says `already_draining`, of a confirmed harvest, or of a postponed one
    within the limit on open harvests. These starts, and no others, get `forced_start`.
- **Postponing and canceling.** Its buyer or the manager can postpone any harvest that's confirmed,
  and cancel any that hasn't started. These and a booking change only that harvest's status, time
  and place in the order of confirming, and a start only those and its `forced_start`.
- **Offers.** Of the times that a page looks at, those offered are exactly those that can be
  confirmed, in that minute and before anything else changes. An `obstacle` means that no time can.
- **Light loads.** If a truck isn't before `due`, and brings a line no more than was to come for it,
  its weigh-in makes no load on that line late. If that's so of every line, and each size has one,
  it leaves a fresh plant fresh.
- **The dock.** A weigh-in is recorded exactly when the harvest is draining and stays within 50
  loads. It adds the weights as given, and closes the harvest unless there's more to come. The
  ledger counts every weighed load once, from the first truck on, and nothing that's to come.
  Recording kilograms moves just that many, and neither that nor a correction changes another
  weighed load. Once a harvest has a load or is closed, any of its loads can be corrected, and a
  forgotten one added, up to its fiftieth.
- **Reopening.** A harvest is reopened exactly when it has arrived. It keeps its start and its
  loads, it's due at its start plus its travel time, and what's to come is its estimate's top
  weights less all of those loads. Nothing else changes.
- **Correcting a start.** That's recorded exactly when the harvest has started, and the time is
  within the last week and not after any of its loads arrived or it was closed. Nothing else
  changes, and all of its shrimp, weighed or to come, is then judged as on ice from that time.
- **The projection.** `is_all_fresh` is the freshness check's answer, each queue is worked out with
  each of its line's loads once, whoever asks, and the advice has only harvests that are confirmed
  and unstarted.
- **No-shows.** If every load would be fresh without the no-shows, which are the confirmed harvests
  that are over 60 minutes overdue, then only no-shows are chosen for postponing.
- **Privacy** (src/privacy.stet). Asking for or acting on another buyer's harvest gets just what it
  would if there were none. A buyer's list and projection have only their own harvests and loads.
  A harvest that isn't open makes no difference to a projection, or to another harvest's offers.

Where a revision or a truck "makes no load late", loads that were iced together and reach a line
together are judged as one, which is late if any of them is.

**Checked on every change:** no two lines take the same size, the plant has at most 32 lines, and a
buyer has at most 100,000 harvests. What's proved about light loads, and about a line's kilograms to
come, rests on the first of those.

**Only tested:**
- Each load's `finishes` and `is_fresh`, and that the advice postpones enough and no more. These are
  compared with a minute-by-minute model on generated plants.
- The projection's `is_weighed` and `number`, that what's to come queues behind its harvest's
  weighed loads of the same minute, and the `due` and `to_come` that a harvest shows.
- That the advice follows the order of confirming, and that an older release's bookings keep theirs.
- That no-shows make no difference to the advice about other harvests even when a load would be late
  without them, and that the projection lists just the harvests that were chosen.
- That a revised harvest keeps its place in lists, and that a refused revision changes nothing.
- That a new estimate, and a line's sizes, limit and capacity, are saved as they were entered.
- The routes themselves. The whole server is compared with a plain version on generated steps, and
  each route is called as each kind of caller.
- Which half hours a page of offers looks at, which code a refusal has, that a list or a projection
  shows all that its caller may see, and that editing a line keeps its special hours.
- That no reply or refusal gives away the pond or the lowest weight of another buyer's open harvest.
  A buyer can notice the room that it takes, in their offers, refusals and finishing times. Nothing
  checks what a reply's timing gives away.
- That a manager who has been replaced is refused at the login and on every other route.
- Accounts, requests that race, crashes and disk faults, and the largest plant that the limits
  allow.
- That starts, weights, forecasts, reopenings and corrections are saved when the memory is full.
  Nothing checks that for a full disk.
