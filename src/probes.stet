// The routes that register and list probes.
import error
import json { Json }
import server/http { Created, Reply, Request, Response, SignedIn }
import server/verbs { Verbs }
import ./access
import ./api { Identified, Page, Paging, identified }
import ./records { Irrigation, Label, Probe }
import ./state { database, State }

pub fn add_routes(edit router: http.Router<Text>) {
  router.write("POST /probes", register)
  router.read("GET /probes", list)
  router.read("GET /probes/:id", show)
}

data NewProbe is Json { name: Label, irrigation: Irrigation? }

fn register(caller: SignedIn<Text>, request: Request, new: NewProbe) -> Response {
  probe = Probe { name: new.name, irrigation: new.irrigation }
  database.write(request, caller, (state, tx) => {
    _ = access.permit(state, tx.user_id, :record)
    if probe.irrigation is some(irrigation) {
      is_farmer = state.roles.get(irrigation.farmer) == :farmer
      error.check(is_farmer, "no farmer has that id", code: "unknown_farmer")
    }

    id = tx.new_id()
    state.probes.insert(id, probe)
    Created(identified(id, probe)).respond()
  })
}

fn list(caller: SignedIn<Text>, request: Request, paging: Paging) -> Page<Identified<Probe>> {
  database.read(request, state => probes_for(state, caller.id, paging))
}

fn probes_for(state: State, user_id: Str, paging: Paging) -> Page<Identified<Probe>> {
  claim if succeeds {
    every item in result.items { not access.is_hidden(state, user_id, item.id) }
  }

  viewer = access.permit(state, user_id, :see_own_probes)
  api.page(state.probes.all().page(paging.cursor, paging.limit, (id, probe) => {
    if viewer.can_see(probe) { some(identified(id, probe)) } else { none }
  }))
}

fn show(caller: SignedIn<Text>, request: Request, id: Str) -> Identified<Probe> {
  database.read(request, state => probe_for(state, caller.id, id))
}

pub fn probe_for(state: State, user_id: Str, id: Str) -> Identified<Probe> {
  viewer = access.permit(state, user_id, :see_own_probes)
  identified(id, access.probe(state, viewer, id))
}
