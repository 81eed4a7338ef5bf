// What the scripts share: starting the built server, and calling it.
import exec
import json
import settings
import web

// Starts the server, and waits until it says that it's ready.
pub fn start(more_settings: [exec.EnvVar] = []) -> exec.Child {
  program = settings.program("PROGRAM") else panic("PROGRAM isn't set")
  var all_settings: List<exec.EnvVar> = [
    exec.EnvVar { name: "MANAGER_NAME", value: "manager" },
    exec.EnvVar { name: "MANAGER_PASSWORD", value: "a long password" },
  ]

  all_settings.extend(more_settings)
  options = exec.Start { output: :pipe, settings: all_settings, overrides: exec.any_environment() }
  :started(server) = exec.start(program, options) else panic("the server didn't start")
  if Exec.stream(server, :output)?.next() is none { panic("the server didn't start") }
  server
}

// Everyone has the manager's password.
pub fn login_form(name: Str) -> Text {
  json.object().put("name", name).put("password", "a long password").finish()
}

pub fn log_in(name: Str) -> web.Client {
  url = settings.url("URL") else panic("URL isn't set")
  var api = web.Client { site: web.site(url) }
  login = send(api, "POST", "/login", login_form(name))
  api.auth = web.bearer_from_secret(copy login.at("token").text(), url)
  api
}

fn request_for(method: Str, body: Str) -> web.Request {
  web.Request { method, body: :bytes("application/json", body.bytes) }
}

// Returns the reply, even if it's a refusal.
pub fn try_send(api: web.Client, method: Str, path: Url, body: Str) -> web.Response {
  :response(reply) = api.send(path, request_for(method, body)) else panic("there was no reply")
  reply
}

// The harvest's status, or the code that the request was refused with.
pub fn outcome(reply: web.Response) -> Text {
  json.parse(reply.body).at(if reply.status == 200 { "status" } else { "error" }).text()
}

// Fails unless the status is 2xx.
pub fn send(api: web.Client, method: Str, path: Url, body: Str) -> json.Doc {
  json.parse(api.request(path, request_for(method, body)).body)
}

// Fails unless the status is 2xx. Prints how long it took.
pub fn get(api: web.Client, path: Url) -> json.Doc {
  began = Clock.monotonic()
  reply = api.request(path, web.Request { max_body: 256 << 20 })
  Console.print("GET {Str(path)}: {reply.body.size} bytes in {Clock.monotonic() - began}")
  json.parse(reply.body)
}

// The line takes ten sizes from `min_count` up, and runs all day at one rate.
pub fn set_line(
  api: web.Client,
  name: Str,
  min_count: Int,
  max_ice_minutes: Int,
  kg_per_hour: Int,
) {
  line = json.object()
    .put("min_count", min_count)
    .put("max_count", min_count + 9)
    .put("max_ice_minutes", max_ice_minutes)
    .put("kg_per_hour", List.filled(24, kg_per_hour))
  _ = send(api, "PUT", "/lines/{name}", line.finish())
}

// It has as many sizes as an estimate can, and as long a name.
pub fn large_estimate(max_kg: Int = 1_000) -> Text {
  sizes = List.filled_by(10, i => "\{\"count_per_kg\":{i + 1},\"percent\":10}").join(",")
  `{"pond":"POND","min_kg":500,"max_kg":MAX,"sizes":[SIZES],"travel_minutes":60}`
    .replace("MAX", "{max_kg}")
    .replace("POND", "🦐".repeat(200))
    .replace("SIZES", sizes)
}

pub fn propose(api: web.Client) -> Text {
  send(api, "POST", "/harvests", large_estimate()).at("id").text()
}

pub fn confirmation(from_now: Duration) -> Text {
  json.object().put("start", Clock.now() + from_now).finish()
}

pub fn confirm(api: web.Client, id: Str, from_now: Duration) {
  _ = send(api, "POST", "/harvests/{id}/confirm", confirmation(from_now))
}

// Returns the `outcome`, and prints how long it took.
pub fn revise(api: web.Client, id: Str, max_kg: Int) -> Text {
  began = Clock.monotonic()
  reply = try_send(api, "PUT", "/harvests/{id}", large_estimate(max_kg))
  Console.print("a revision got {reply.status} in {Clock.monotonic() - began}")
  outcome(reply)
}

pub fn check(holds: Bool, what: Literal) {
  if not holds { panic(what) }
}
