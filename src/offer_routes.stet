// Offers a buyer the times at which a harvest would fit. An offer holds nothing for them.
import error
import json { Json }
import server/http { Request, SignedIn }
import server/verbs { Verbs }
import ./access
import ./booking { Obstacle }
import ./plant_time
import ./state { database }

pub fn add_routes(edit router: http.Router<Text>) {
  router.read("GET /harvests/:id/offers", list_offers)
}

const minutes_between_offers = 30
const offers_per_page = 96

data Wanted is http.Query { from: Moment? }
data Offer is Json { start: Text, arrives: Text }

// `next` is the `from` for the following page.
data Offers { offers: List<Offer>, obstacle: Obstacle?, next: Text? }
Offers is Json { writes_null = true }

fn list_offers(caller: SignedIn<Text>, request: Request, id: Str, wanted: Wanted) -> Offers {
  now = plant_time.minute_of(Clock.now())

  // A start in this very minute would be in the past before the buyer could take it.
  from = max(plant_time.minute_of(wanted.from else Moment.epoch()), now + 1)
  error.check(
    plant_time.is_in_booking_window(from, now),
    "from can be at most {plant_time.booking_days} days from now",
  )

  first = from.round_up(minutes_between_offers)
  next = first + offers_per_page * minutes_between_offers
  starts = List.filled_by(offers_per_page, i => first + i * minutes_between_offers)

  database.read(request, state => {
    viewer = access.viewer_for(caller)
    travel_minutes = access.find(state, viewer, id).estimate.travel_minutes
    found = booking.offers(state, viewer, id, starts, now)
    Offers {
      offers: found.starts.map(start => Offer {
        start: plant_time.format(start),
        arrives: plant_time.format(start + travel_minutes),
      }),
      obstacle: found.obstacle,
      next: if plant_time.is_in_booking_window(next, now) { plant_time.format(next) } else { none },
    }
  })
}
