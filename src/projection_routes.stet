// Shows the projected queues, and what should be postponed.
import server/http { Request, SignedIn }
import server/verbs { Verbs }
import ./access
import ./plant_time
import ./projection { Projection }
import ./state { database }

pub fn add_routes(edit router: http.Router<Text>) {
  // The limits allow 120,000 loads, and each is shown with its pond's name, in a reply of over 100
  // MB.
  router.with(
    http.Options { memory: 512 << 20, cpu: 5s },
    group => group.read("GET /projection", show),
  )
}

fn show(caller: SignedIn<Text>, request: Request) -> Projection {
  now = plant_time.minute_of(Clock.now())
  database.read(request, state => projection.seen_by(state, access.viewer_for(caller), now))
}
