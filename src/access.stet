// Who may do what. Handlers don't test the caller themselves.
import error
import ./case { Case }
import ./records { Label, Probe }
import ./state { Role, State }

pub type Action = see_own_probes | see_everything | record | open_case | decide | acknowledge

table may(role: Role, action: Action) -> Bool {
  _                          | :see_own_probes               => true
  :technician or :agronomist | :see_everything or :open_case => true
  :technician                | :record                       => true
  :agronomist                | :decide                       => true
  :farmer                    | :acknowledge                  => true
  _                          | _                             => false
}

// Who is asking. The fields are private, so that handlers can't test a role themselves.
pub check Viewer { id: Text, role: Role }

pub fn permit(state: State, user_id: Str, action: Action) -> Viewer {
  role = state.roles.get(user_id)
    else fail error.forbidden("the administrator hasn't given you a role", code: "no_role")
  if not may(role, action) {
    fail error.forbidden("your role can't do that", code: "wrong_role")
  }

  Viewer { id: user_id, role }
}

pub fn Viewer.sees_everything(self) -> Bool { may(@role, :see_everything) }

pub fn Viewer.can_see(self, shown: Probe) -> Bool {
  claim result == (@role is not :farmer or shown.irrigation?.farmer == @id)

  @sees_everything() or shown.irrigation?.farmer == @id
}

// Another farmer's probe gets 404, as if it didn't exist.
pub fn probe(state: State, viewer: Viewer, id: Str) -> Probe {
  found = error.found(state.probes.get(id))
  if not viewer.can_see(found) { fail error.not_found() }
  found
}

pub fn find_case(state: State, viewer: Viewer, id: Str) -> Case {
  found = error.found(state.cases.get(id))
  if not viewer.can_see(state.probe_of(found)) { fail error.not_found() }
  found
}

// It's none for another farmer's probe. One that gives no advice is no farmer's, so it's named.
pub fn name_in_basis(state: State, viewer: Viewer, id: Str) -> Label? {
  found = state.probes.get(id) else panic("a measurement's probe is never removed")
  if found.irrigation is none or viewer.can_see(found) { some(found.name) } else { none }
}

// Whether asking for the probe, or listing probes, mustn't tell this user even that it exists. This
// doesn't call `may` or `can_see`, so that a slip in those can't change it.
pub spec fn is_hidden(state: State, user_id: Str, probe_id: Str) -> Bool {
  state.roles.row(user_id) is not some(:technician | :agronomist)
    and state.probes.row(probe_id)?.irrigation?.farmer != user_id
}

// Whether this user mustn't be told the probe's name or numbers, even in a basis.
pub spec fn is_another_farmers(state: State, user_id: Str, probe_id: Str) -> Bool {
  is_hidden(state, user_id, probe_id) and state.probes.row(probe_id)?.irrigation is not none
}
