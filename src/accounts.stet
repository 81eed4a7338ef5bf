// Accounts. Nobody signs themselves up, since a booking takes the plant's capacity, so the manager
// adds each buyer. The manager is named by whoever starts the service.
import json { Json }
import server/account
import server/http { Anyone, Created, NoLimit, Reply, Request, Response, SignedIn, Staff }
import server/members
import server/verbs { Verbs }
import ./state { database, manager_role }

pub fn add_routes(edit router: http.Router<Text>) {
  router.write("POST /logout", log_out)
  router.read("GET /buyers", list_buyers)
  router.write("DELETE /buyers/:id", disable_buyer)

  // These hash a password, so they get a longer time limit.
  router.with(members.slow, group => {
    group.write("POST /login", log_in)
    group.write("POST /password", change_password)
    group.write("POST /buyers", add_buyer)
    group.write("PUT /buyers/:id/password", reset_buyer)
  })
}

// A name that has never been used adds a manager, who replaces all the earlier ones in that same
// change. Those keep their role, or they'd be taken for buyers, whom a manager can let back in.
pub fn appoint_manager() {
  members.add_admin_from_env_with(
    "MANAGER_NAME",
    "MANAGER_PASSWORD",
    database,
    role: manager_role,
    (draft, manager) => {
      for member in draft.tx.members.list().items {
        if member.role >= manager_role and member.id != manager.id {
          members.disable(edit draft.tx, member.id, members.allowed_by_app(), database)
        }
      }
    },
  )
}

// server/members limits the rate of logins itself.
fn log_in(_: Anyone<NoLimit>, request: Request) -> Response {
  members.log_in_by_name(request, database)
}

fn log_out(caller: SignedIn<Text>, request: Request) -> Response {
  members.log_out(request, caller, database)
}

data PasswordChange is Json { password: account.Password, new_password: account.Password }

fn change_password(caller: SignedIn<Text>, request: Request, form: PasswordChange) -> Response {
  members.new_password(request, caller, form.password, form.new_password, database, (_, member) => {
    member.to_response()
  })
}

data BuyerView is Json { id: Text, name: Text, is_disabled: Bool = false }
data BuyerList is Json { buyers: List<BuyerView> }

fn list_buyers(_: Staff<Text>) -> BuyerList {
  buyers = database.members().list().items.filter(member => member.role < manager_role)
  BuyerList {
    buyers: buyers.map(buyer => BuyerView {
      id: buyer.id,
      name: buyer.name,
      is_disabled: buyer.disabled,
    }),
  }
}

data NewBuyer is Json { name: Text, password: Text }

fn add_buyer(manager: Staff<Text>, request: Request, form: NewBuyer) -> Response {
  password = members.hash_password(form.password, database)
  database.write(request, manager, (_, tx) => {
    buyer = members.add_account(edit tx, form.name, password, database)
    Created(BuyerView { id: buyer.id, name: buyer.name }).respond()
  })
}

// The buyer's harvests stay as they are, since the farmers are still counting on them.
fn disable_buyer(manager: Staff<Text>, request: Request, id: Str) -> Response {
  database.write(request, manager, (_, tx) => {
    members.disable(edit tx, id, members.as_staff(manager), database)
    http.empty(204)
  })
}

data NewPassword is Json { password: Text }

// This also lets a disabled buyer back in.
fn reset_buyer(manager: Staff<Text>, request: Request, id: Str, form: NewPassword) -> Response {
  password = members.hash_password(form.password, database)
  database.write(request, manager, (_, tx) => {
    members.set_password(edit tx, id, password, members.as_staff(manager), database)
    members.enable(edit tx, id, members.as_staff(manager), database)
    http.empty(204)
  })
}
