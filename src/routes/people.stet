// Accounts. Nobody signs up by themselves: a manager adds each pond hand.
import json { Json }
import server/account { Password }
import server/http { Anyone, Created, NoLimit, Request, Response, SignedIn, Staff }
import server/members { Member }
import server/verbs { Verbs }
import ../state { database, manager_role }
import ./bodies
import ./pages { Wanted }

pub fn add_routes(edit router: http.Router<Text>) {
  router.write("POST /logout", log_out)
  router.read("GET /people", list)
  router.write("POST /people/:id/disable", disable)
  router.write("POST /people/:id/enable", enable)

  // These hash a password, so they get a longer time limit.
  router.with(members.slow, group => {
    group.write("POST /login", log_in)
    group.write("POST /password", change_password)
    group.write("POST /people", add_hand)
    group.write("POST /people/:id/password", reset_password)
  })
}

// A manager can only act on the accounts of lower roles, so each new one's is above all the others.
pub fn next_manager_role() -> Int {
  var role = manager_role
  for member in database.members().list().items { role = max(role, member.role + 1) }
  role
}

// server/members limits guessing itself.
fn log_in(_: Anyone<NoLimit>, request: Request) -> Response {
  members.log_in_by_name(request, database)
}

fn log_out(caller: SignedIn<Text>, request: Request, body: http.Body) -> Response {
  bodies.check_empty(body)
  members.log_out(request, caller, database)
}

data PasswordChange is Json { old_password: Password, password: Password }

fn change_password(caller: SignedIn<Text>, request: Request, change: PasswordChange) -> Response {
  members.new_password(
    request,
    caller,
    change.old_password,
    change.password,
    database,
    (_, member) => { member.to_response() },
  )
}

data People { people: List<Member>, next: Text? }
People is Json { writes_null = true }

fn list(_: Staff<Text>, wanted: Wanted) -> People {
  page = database.members().list(wanted.from, wanted.limit)
  People { people: page.items, next: page.next }
}

data NewHand is Json { name: Text, password: Text }

fn add_hand(manager: Staff<Text>, request: Request, new: NewHand) -> Response {
  hash = members.hash_password(new.password, database)
  database.write(request, manager, (_, tx) => {
    Created(members.add_account(edit tx, new.name, hash, database).to_member()).respond()
  })
}

data NewPassword is Json { password: Text }

fn reset_password(manager: Staff<Text>, request: Request, id: Str, new: NewPassword) -> Response {
  hash = members.hash_password(new.password, database)
  database.write(request, manager, (_, tx) => {
    members.set_password(edit tx, id, hash, members.as_staff(manager), database)
    http.empty(204)
  })
}

// An account is never removed, since the farm's records say who made them.
fn disable(manager: Staff<Text>, request: Request, id: Str, body: http.Body) -> Response {
  bodies.check_empty(body)
  database.write(request, manager, (_, tx) => {
    members.disable(edit tx, id, members.as_staff(manager), database)
    http.empty(204)
  })
}

fn enable(manager: Staff<Text>, request: Request, id: Str, body: http.Body) -> Response {
  bodies.check_empty(body)
  database.write(request, manager, (_, tx) => {
    members.enable(edit tx, id, members.as_staff(manager), database)
    http.empty(204)
  })
}
