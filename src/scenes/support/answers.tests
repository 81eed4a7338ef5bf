// Reads and checks what the server says.
import json
import server/scenarios { Reply, TestClient }
import ./dates { monday }
import ./forms { weights }

// ## About one harvest

// The new status of a harvest, or the code that it was refused with.
pub fn outcome(reply: Reply) -> Text {
  reply.text_at(if reply.status() == 200 { "status" } else { "error" })
}

pub fn expect_conflict(reply: Reply, code: Str) {
  expect reply.status() == 409 and outcome(reply) == code
}

pub fn expect_bad_request(reply: Reply, message: Str) {
  expect reply.status() == 400 and reply.text_at("message") == message
}

// It's confirmed for that time on Monday.
pub fn expect_booked(reply: Reply, clock: Str) {
  expect outcome(reply) == "confirmed" and reply.text_at("start") == monday(clock)
}

pub fn expect_draining(reply: Reply, from: Str, is_forced: Bool) {
  expect outcome(reply) == "draining" and reply.text_at("start") == from
  expect reply.json_at("forced_start") == "{is_forced}"
}

pub fn expect_to_come(reply: Reply, loads: [(Int, Int)]) {
  expect outcome(reply) == "draining" and reply.json_at("to_come") == json.encode(weights(loads))
}

pub fn offered_starts(reply: Reply) -> List<Text> {
  List.filled_by(reply.int_at("offers.size"), i => reply.text_at("offers.{i}.start"))
}

// ## About the plant

pub fn is_all_fresh(client: TestClient) -> Bool {
  json.decode<Bool>(client.get("/projection").json_at("is_all_fresh"))
}

// The paths of the harvests that this client is told should be postponed.
pub fn advice(client: TestClient) -> List<Text> {
  reply = client.get("/projection")
  List.filled_by(reply.int_at("should_postpone.size"), i => {
    "/harvests/{reply.text_at("should_postpone.{i}.id")}"
  })
}

// Each load in a line's queue, as in "#0 weighed 2000 kg 09:00-11:00", from arriving to finishing.
pub fn queue_of(client: TestClient, line: Int = 0) -> List<Text> {
  reply = client.get("/projection")
  List.filled_by(reply.int_at("queues.{line}.loads.size"), i => {
    load = "queues.{line}.loads.{i}"
    kind = if reply.json_at("{load}.is_weighed") == "true" { "weighed" } else { "unweighed" }
    times = ["arrives", "finishes"].map(name => copy reply.text_at("{load}.{name}")[11..16])
    "#{reply.int_at("{load}.number")} {kind} {reply.int_at("{load}.kg")} kg {times.join("-")}"
  })
}

pub fn first_deadline(client: TestClient) -> Text {
  client.get("/projection").text_at("queues.0.loads.0.deadline")
}

// The kilograms received, processed, waiting and rejected.
pub fn ledger(manager: TestClient) -> List<Int> {
  reply = manager.get("/ledger")
  ["received", "processed", "waiting", "rejected"].map(name => reply.int_at("{name}_kg"))
}
