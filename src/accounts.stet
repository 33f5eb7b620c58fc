// Staff accounts. An admin adds them, so nobody signs up, and shoppers need no account.
import error
import json { Json }
import server/account { Password }
import server/http { Anyone, Created, NoLimit, Reply, Request, Response }
import server/members { Member }
import server/saved_state { Tx }
import server/verbs { Verbs }
import ./roles { Admin, Role, Writer }
import ./state { database }

pub fn add_routes(edit router: http.Router<Text>) {
  router.write("POST /logout", log_out)
  router.read("GET /staff", list_staff)
  router.write("PUT /staff/:id/role", set_role)
  router.write("DELETE /staff/:id", disable)

  // Hashing a password needs a longer time limit.
  router.with(members.slow, group => {
    group.write("POST /login", log_in)
    group.write("POST /password", change_password)
    group.write("POST /staff", add_staff)
  })
}

data StaffView is Json { id: Text, name: Text, role: Role, is_disabled: Bool }

fn view(member: Member) -> StaffView {
  role = Role.with_rank(member.role)
  StaffView { id: member.id, name: member.name, role, is_disabled: member.disabled }
}

// server/members limits guesses itself.
fn log_in(_: Anyone<NoLimit>, request: Request) -> Response {
  login = members.login_in(request, "name")
  members.log_in(request, login, database, (_, member) => http.json_of(200, view(member)))
}

fn log_out(caller: Writer, request: Request) -> Response {
  members.log_out(request, caller, database)
}

data PasswordChange is Json { old_password: Password, new_password: Password }

fn change_password(caller: Writer, request: Request, change: PasswordChange) -> Response {
  members.new_password(
    request,
    caller,
    change.old_password,
    change.new_password,
    database,
    (_, member) => http.json_of(200, view(member)),
  )
}

data StaffList is Json { staff: List<StaffView> }

fn list_staff(_: Admin) -> StaffList {
  StaffList { staff: database.members().list().items.map(member => view(member)) }
}

data NewStaff is Json { name: Text, password: Text, role: Role }

fn add_staff(admin: Admin, request: Request, new: NewStaff) -> Response {
  password = members.hash_password(new.password, database)
  database.write(request, admin, (_, tx) => {
    id = members.add_account(edit tx, new.name, password, database).to_member().id
    members.set_role(edit tx, id, new.role.rank, members.as_staff(admin), database)
    Created(view(error.found(tx.members.get(id)))).respond()
  })
}

data RoleChange is Json { role: Role }

fn set_role(admin: Admin, request: Request, id: Str, change: RoleChange) -> Response {
  database.write(request, admin, (_, tx) => {
    members.set_role(edit tx, id, change.role.rank, permission_over(tx, id), database)
    http.empty(204)
  })
}

// The account is kept, so that nobody else can take a name that the records mention.
fn disable(admin: Admin, request: Request, id: Str) -> Response {
  database.write(request, admin, (_, tx) => {
    members.disable(edit tx, id, permission_over(tx, id), database)
    http.empty(204)
  })
}

// An admin may change any account but their own. The library's `as_staff` leaves out other admins.
fn permission_over(tx: Tx, id: Str) -> members.Permission {
  // Whatever then happens to that account, there's still an admin: the one who makes the change.
  claim succeeds
    == (tx.members.get(tx.user_id) is some(member)
      and member.role == Role.admin.rank
      and not member.disabled
      and id != tx.user_id)

  // The route has asked for this role already, but another admin may have taken it away since.
  caller = tx.members.get(tx.user_id) else fail error.forbidden()
  if caller.disabled or caller.role != Role.admin.rank { fail error.forbidden() }
  if id == tx.user_id { fail error.forbidden(code: "outranked") }
  members.allowed_by_app()
}

// The name of whoever is making a change, for the records.
pub fn author_name(tx: Tx) -> Text {
  tx.members.get(tx.user_id)?.name else panic("the change is made by staff, who are never removed")
}
