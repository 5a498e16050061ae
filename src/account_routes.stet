// Signing up, logging in, leaving, appointing supervisors, and closing accounts.
import error
import json { Json }
import server/account
import server/http { Anyone, NoLimit, Request, Response, SignedIn, Staff }
import server/members
import server/verbs { Verbs }
import ./access
import ./booking
import ./state { database }

pub fn add_routes(edit router: http.Router<Text>) {
  router.write("POST /logout", log_out)
  router.read("GET /supervisors", list_supervisors)
  router.write("PUT /supervisors/:name", appoint)
  router.write("DELETE /supervisors/:name", dismiss)
  router.write("DELETE /accounts/:id", close)

  // These hash a password, so they get a longer time limit.
  router.with(members.slow, group => {
    group.write("POST /join", join)
    group.write("POST /login", log_in)
    group.write("DELETE /me", leave)
  })

  members.on_removed(edit router, database, booking.remove_claimant)
}

// server/members limits the rate of these two itself.
fn join(_: Anyone<NoLimit>, request: Request) -> Response {
  members.sign_up_by_name(request, database)
}

fn log_in(_: Anyone<NoLimit>, request: Request) -> Response {
  members.log_in_by_name(request, database)
}

fn log_out(caller: SignedIn<Text>, request: Request) -> Response {
  members.log_out(request, caller, database)
}

// Ten minutes after logging in, a member has to send their password to do this.
pub fn leave(caller: SignedIn<Text>, request: Request) -> Response {
  password = account.password_if_sent(request)
  members.delete_account(request, caller, password, database, password_grace: 600s)
}

// As with `leave`, the account's rows are then removed in the background.
pub fn close(caller: Staff<Text>, request: Request, id: Str) -> Response {
  claim before members.remove_account(_, _, _, _) { caller.role >= access.admin_role }

  access.require_admin(caller)
  database.write(request, caller, (_, tx) => {
    member = error.found(tx.members.get(id))
    members.remove_account(edit tx, member.id, members.as_staff(caller), database)
    http.empty(204)
  })
}

data SupervisorRow is Json { name: Text, admin: Bool }
data SupervisorList is Json { supervisors: List<SupervisorRow> }

fn list_supervisors(caller: Staff<Text>, request: Request) -> SupervisorList {
  access.require_admin(caller)
  accounts = database.members()
  request.compute(() => {
    staff = accounts.list().items.filter(member => member.role >= access.supervisor_role)
    rows = staff.map(one => SupervisorRow { name: one.name, admin: one.role >= access.admin_role })
    SupervisorList { supervisors: rows.sorted_by(row => row.name[..]) }
  })
}

fn appoint(caller: Staff<Text>, request: Request, name: Str) -> Response {
  set_role(caller, request, name, access.supervisor_role)
}

fn dismiss(caller: Staff<Text>, request: Request, name: Str) -> Response {
  set_role(caller, request, name, access.claimant_role)
}

fn set_role(caller: Staff<Text>, request: Request, name: Str, role: Int) -> Response {
  access.require_admin(caller)
  database.write(request, caller, (_, tx) => {
    member = error.found(tx.members.by_name(name))
    members.set_role(edit tx, member.id, role, members.as_staff(caller), database)
    http.empty(204)
  })
}
