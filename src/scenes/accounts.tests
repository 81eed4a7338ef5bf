// Buyers' accounts, and replacing the manager.
import server/scenarios { as_user, kill, TestClient }
import /src/main { with_server }
import /src/model { Few }
import ./support/answers { expect_booked, expect_conflict }
import ./support/calls { act, confirm, revise, set_line, try_log_in }
import ./support/dates { monday }
import ./support/forms { line_of, pond_of }
import ./support/set_up { add_buyer, book, log_in, one_line, propose, Team, two_lines, with_plant }

with scenarios

// ## Buyers

test "a buyer can't add buyers or change a line" {
  with_server(() => {
    ann = add_buyer(log_in("manager"), "ann")
    expect ann.post("/buyers", `{"name":"bo","password":"bo password"}`).status() == 403
    expect ann.get("/buyers").status() == 403
    expect set_line(ann, "large", line_of(20, 40)).status() == 403
  })
}

test "a disabled buyer is shut out until the manager gives them a new password" {
  with_server(() => {
    manager = log_in("manager")
    ann = add_buyer(manager, "ann")
    id = manager.get("/buyers").text_at("buyers.0.id")
    expect manager.delete("/buyers/{id}").status() == 204
    expect manager.get("/buyers").json_at("buyers.0.is_disabled") == "true"
    expect ann.post("/logout", "").status() == 401
    expect try_log_in("ann", "ann password").status() == 403

    expect manager.put("/buyers/{id}/password", `{"password":"another secret"}`).status() == 204
    expect try_log_in("ann", "another secret").status() == 200
  })
}

test "a disabled buyer's harvest keeps its room until the manager cancels it" {
  with_plant(monday("08:00"), one_line(max_ice_minutes: 480), (Team { manager, ann, bo }) => {
    (a, b) = (book(ann, pond_of(7_000), monday("10:00")), propose(bo, pond_of(1)))
    booked = ann.get(a)
    expect manager.delete("/buyers/{booked.text_at("buyer_id")}").status() == 204
    expect manager.get(a).body == booked.body
    expect_conflict(confirm(bo, b, monday("10:00")), "too_long_on_ice")

    expect act(manager, a, "cancel") == "canceled"
    expect_booked(confirm(bo, b, monday("10:00")), "10:00")
    expect act(manager, a, "cancel") == "canceled"
  })
}

test "a buyer changes their own password" {
  with_server(() => {
    ann = add_buyer(log_in("manager"), "ann")
    change = `{"password":"ann password","new_password":"another secret"}`
    expect ann.post("/password", change).status() == 200
    expect try_log_in("ann", "ann password").status() == 401
    expect try_log_in("ann", "another secret").status() == 200
  })
}

// ## Replacing the manager

fn restart_with_manager(name: Str, password: Str) {
  scenarios.start(["MANAGER_NAME={name}", "MANAGER_PASSWORD={password}"])
}

test "a new manager shuts the former one out, and a name that's taken changes nothing" {
  with_plant(monday("08:00"), two_lines(max_ice_minutes: 480), (Team { manager, ann, .. }) => {
    a = book(ann, pond_of(1_000), monday("10:00"))
    (booked, buyers) = (ann.get(a).body, manager.get("/buyers").body)
    restart_with_manager("hoa", "hoa password")
    hoa = log_in("hoa")

    for name in ["hoa", "manager", "ann", ""] {
      restart_with_manager(name, "another secret")
      expect set_line(hoa, "large", line_of(20, 40)).status() == 200
      expect set_line(manager, "large", line_of(20, 40)).status() == 401
      expect try_log_in("manager", "manager password").status() == 403
      expect try_log_in(name, "another secret").status() == if name == "" { 400 } else { 401 }
      expect ann.get(a).body == booked and hoa.get("/buyers").body == buyers
      expect ann.get("/buyers").status() == 403
    }
  })
}

test "a former manager's harvest stays as it was, and their name stays taken" {
  with_plant(monday("08:00"), one_line(max_ice_minutes: 480), (Team { manager, ann, .. }) => {
    a = book(manager, pond_of(4_000), monday("10:00"))
    booked = manager.get(a)
    restart_with_manager("hoa", "hoa password")
    hoa = log_in("hoa")
    expect hoa.get(a).body == booked.body and ann.get(a).status() == 404

    revised = revise(hoa, a, pond_of(5_000))
    expect_booked(revised, "10:00")
    expect revised.int_at("max_kg") == 5_000
    expect revised.text_at("buyer_id") == booked.text_at("buyer_id")
    expect hoa.post("/buyers", `{"name":"manager","password":"another secret"}`).status() == 409
  })
}

// This runs many times, each with a crash, a power loss or a disk fault at a different point.
test "whatever fails while the manager is replaced, the two never both have access" {
  with_server(() => {
    former = log_in("manager")
    simulate(() => restart_with_manager("hoa", "hoa password"))
    is_replaced = try_log_in("hoa", "hoa password").status() == 200
    expect former.get("/ledger").status() == if is_replaced { 401 } else { 200 }

    restart_with_manager("hoa", "hoa password")
    expect log_in("hoa").get("/ledger").status() == 200 and former.get("/ledger").status() == 401
  })
}

data Account { name: Text, id: Text, client: TestClient }

fn account_of(name: Str) -> Account {
  login = try_log_in(name, "{name} password")
  Account { name, id: login.text_at("id"), client: as_user(name).with_login(login) }
}

// It finds the routes by itself, so it covers any that's added later.
fn expect_shut_out(former: Account) {
  expect try_log_in(former.name, "{former.name} password").status() == 403
  for (method, pattern) in scenarios.served_routes() {
    if pattern == "/login" or pattern == "/healthz" { continue }
    path = pattern.replace(":number", "0").replace(":", "")
    expect former.client.call(method, path, if method == "GET" { "" } else { "\{}" }).status()
      == 401
  }
}

type Applicant = manager | hoa | minh | lan | ann | nobody

test "however it's restarted, only the latest new manager can see or change anything" (
  restarts: [(Applicant, Few, Bool); 5],
) {
  set_time_limit(2m)
  with_server(() => {
    var latest = account_of("manager")
    ann = add_buyer(latest.client, "ann")
    var formers = List<Account>()
    for (applicant, luck, is_killed) in restarts {
      name = if applicant == :nobody { "" } else { applicant.name }
      has_password = luck < 3
      if is_killed { kill() }
      restart_with_manager(name, if has_password { "{name} password" } else { "" })
      is_taken = name == "ann" or name == latest.name or formers.any(former => former.name == name)
      if has_password and name != "" and not is_taken {
        formers.push(latest)
        latest = account_of(name)
      }

      expect latest.client.get("/buyers").int_at("buyers.size") == 1
      expect ann.get("/harvests").status() == 200 and ann.get("/ledger").status() == 403
      for former in formers {
        reset = `{"password":"another secret"}`
        expect latest.client.put("/buyers/{former.id}/password", reset).status() == 403
        expect_shut_out(former)
      }
    }
  })
}
