// Joining, logging in, and the roles that the administrator hands out.
import error
import json { Json }
import server/http { Anyone, NoLimit, Request, Response, SignedIn, Staff }
import server/members
import server/rules
import server/saved_state { Draft, Tx }
import server/verbs { Verbs }
import ./api { Page, Paging }
import ./state { admin_rank, database, Role }

pub fn add_routes(edit router: http.Router<Text>) {
  router.write("POST /logout", log_out)
  router.read("GET /people", list)
  router.write("PUT /people/:id/role", set_role)
  router.write("DELETE /people/:id/role", remove_role)

  // These hash a password, so they get a longer time limit.
  router.with(members.slow, group => {
    group.write("POST /join", join)
    group.write("POST /login", log_in)
  })
}

// Leaves the administrator who was added last as the only one. Call it before serving.
pub fn settle_administrator() {
  members.add_admin_from_env_with(
    "ADMIN_NAME",
    "ADMIN_PASSWORD",
    database,
    admin_rank,
    (Draft { tx, .. }, added) => demote_all_but(edit tx, added.id),
  )

  // An earlier release may have left several. All that tells their order is their ids, which follow
  // the clock.
  if administrators(database.members()) is [_, .., last] {
    database.change(rules.no_caller(), (_, tx) => {
      tx.allow_when_full()
      demote_all_but(edit tx, last)
    })
  }
}

// Their ids, in order.
fn administrators(everyone: members.Members) -> List<Text> {
  everyone.list().items.filter(member => member.role >= admin_rank).map(member => member.id)
}

fn demote_all_but(edit tx: Tx, kept: Str) {
  for id in administrators(tx.members) {
    if id != kept {
      members.set_role(edit tx, id, 0, members.allowed_by_app(), database)
    }
  }
}

// server/members limits the rate of these two itself.
fn join(_: Anyone<NoLimit>, request: Request) -> Response {
  members.sign_up_by_name(request, database)
}

fn log_in(_: Anyone<NoLimit>, request: Request) -> Response {
  members.log_in_by_name(request, database)
}

fn log_out(caller: SignedIn<Text>, request: Request) -> Response {
  members.log_out(request, caller, database)
}

data Account is Json { id: Text, name: Text, role: Role? }

fn list(_: Staff<Text>, paging: Paging) -> Page<Account> {
  state = database.state()
  found = database.members().list(paging.cursor, paging.limit)
  items = found.items.map(it => Account { id: it.id, name: it.name, role: state.roles.get(it.id) })
  Page { items, next: found.next }
}

data NewRole is Json { role: Role }

fn set_role(admin: Staff<Text>, request: Request, id: Str, new: NewRole) -> Response {
  database.write(request, admin, (state, tx) => {
    _ = error.found(tx.members.get(id))
    state.roles.put(id, new.role)
    tx.withhold_stored_responses(id)
    http.empty(204)
  })
}

// Accounts are never deleted, since measurements and decisions name who made them.
fn remove_role(admin: Staff<Text>, request: Request, id: Str) -> Response {
  database.write(request, admin, (state, tx) => {
    _ = error.found(tx.members.get(id))
    state.roles.remove(id)
    tx.withhold_stored_responses(id)
    http.empty(204)
  })
}
