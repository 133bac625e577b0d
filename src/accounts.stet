// Signing up, logging in and appointing technicians. Accounts aren't deleted, since awards and
// payments name them.
import error
import json
import server/account
import server/http { Anyone, NoLimit, Request, Response, SignedIn }
import server/members
import server/saved_state
import server/verbs { Verbs }
import ./access
import ./state { admin_role, database, technician_role, tenant_role }

type Admin = verbs.HasRole<Text, admin_role>

pub fn add_routes(edit router: http.Router<Text>) {
  router.write("POST /logout", log_out)
  router.read("GET /technicians", list_technicians)
  router.write("PUT /technicians/:id", appoint)
  router.write("DELETE /technicians/:id", dismiss)

  // These hash a password, so they get a longer time limit.
  router.with(members.slow, group => {
    group.write("POST /join", join)
    group.write("POST /login", log_in)
    group.write("POST /password", change_password)
  })
}

// server/members limits these two itself.
fn join(_: Anyone<NoLimit>, request: Request) -> Response {
  members.sign_up_by_name(request, database)
}

fn log_in(_: Anyone<NoLimit>, request: Request) -> Response {
  members.log_in_by_name(request, database)
}

fn log_out(caller: SignedIn<Text>, request: Request) -> Response {
  members.log_out(request, caller, database)
}

data NewPassword is json.Json { old_password: account.Password, new_password: account.Password }

fn change_password(caller: SignedIn<Text>, request: Request, form: NewPassword) -> Response {
  members.new_password(
    request,
    caller,
    form.old_password,
    form.new_password,
    database,
    (_, member) => member.to_response(),
  )
}

data Technicians is json.Json { technicians: List<members.Member> }

fn list_technicians(_: Admin) -> Technicians {
  everyone = database.members().list().items
  Technicians { technicians: everyone.filter(member => member.role >= technician_role) }
}

fn appoint(admin: Admin, request: Request, id: Str) -> Response {
  database.write(request, admin.caller, (state, tx) => {
    access.check_may_be_technician(state, id)
    set_role(edit tx, id, technician_role)
    http.empty(204)
  })
}

fn dismiss(admin: Admin, request: Request, id: Str) -> Response {
  database.write(request, admin.caller, (_, tx) => {
    set_role(edit tx, id, tenant_role)
    tx.withhold_stored_responses(id)
    http.empty(204)
  })
}

fn set_role(edit tx: saved_state.Tx, id: Str, role: Int) {
  if error.found(tx.members.get(id)).role >= admin_role {
    fail error.forbidden("An admin's role can't be changed.", code: "outranked")
  }

  members.set_role(edit tx, id, role, members.allowed_by_app(), database)
}
