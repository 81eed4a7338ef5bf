// Gets a scene to the point that it's about. Each of these fails the test if it's refused.
import json
import server/scenarios { as_user, kill, TestClient }
import /src/estimate { Estimate }
import /src/main { with_server }
import /src/plant_time
import ./answers { outcome }
import ./calls { act, confirm, set_line, try_log_in, try_propose, weigh_in }
import ./dates { wait_until }
import ./forms { line_of, LineForm, pond_of }

// ## The plant

pub fn log_in(name: Str) -> TestClient {
  as_user(name).with_login(try_log_in(name, "{name} password"))
}

pub fn add_buyer(manager: TestClient, name: Str) -> TestClient {
  form = json.object().put("name", name).put("password", "{name} password").finish()
  expect manager.post("/buyers", form).status() == 201
  log_in(name)
}

pub data Team { manager: TestClient, ann: TestClient, bo: TestClient }

// Each with its name.
pub type Lines = List<(Text, LineForm)>

pub fn one_line(max_ice_minutes: Int = 360) -> Lines {
  [("large", line_of(20, 40, max_ice_minutes: max_ice_minutes))]
}

pub fn two_lines(max_ice_minutes: Int = 360) -> Lines {
  one_line(max_ice_minutes) + [("small", line_of(41, 100, max_ice_minutes: max_ice_minutes))]
}

// Enters those lines and two buyers, but no harvests.
pub fn set_up_plant(lines: Lines = two_lines()) -> Team {
  manager = log_in("manager")
  for (name, line) in lines { expect set_line(manager, name, line).status() == 200 }
  Team { manager, ann: add_buyer(manager, "ann"), bo: add_buyer(manager, "bo") }
}

// Runs the scene in a plant that's set up `at` that minute, or else as soon as the server starts.
pub fn with_plant(at: Str? = none, lines: Lines = two_lines(), scene: fn(Team)) {
  with_server(() => {
    if at is some(minute) { wait_until(minute) }
    scene(set_up_plant(lines))
  })
}

pub fn kill_and_restart() {
  kill()
  scenarios.start([])
}

// ## Its harvests

// Returns the new harvest's path.
pub fn propose(buyer: TestClient, estimate: Estimate) -> Text {
  "/harvests/{try_propose(buyer, estimate).text_at("id")}"
}

// Proposes and confirms a harvest, and returns its path.
pub fn book(buyer: TestClient, estimate: Estimate, start: Str) -> Text {
  harvest = propose(buyer, estimate)
  reply = confirm(buyer, harvest, start)
  expect outcome(reply) == "confirmed" and reply.text_at("start") == start
  harvest
}

// Books a harvest for this very minute, and starts it. Returns its path.
pub fn book_and_start(buyer: TestClient, estimate: Estimate) -> Text {
  harvest = book(buyer, estimate, plant_time.format(plant_time.minute_of(Clock.now())))
  expect act(buyer, harvest, "start") == "draining"
  harvest
}

// Returns the path of a harvest that has just come in at that weight.
pub fn deliver(team: Team, kg: Int) -> Text {
  harvest = propose(team.ann, pond_of(1_000))
  _ = act(team.manager, harvest, "start")
  expect outcome(weigh_in(team.manager, harvest, [(30, kg)])) == "arrived"
  harvest
}
