// The routes for calibrations and comparisons.
import error
import json { Json }
import time { Date }
import server/http { Created, Reply, Request, Response, SignedIn }
import server/verbs { Verbs }
import ./access
import ./api { Dates, Identified, Page, Paging, Reason, identified }
import ./measures { Difference, Uncertainty }
import ./records { Calibration, Comparison, Finding, Label, Measurement, Remark, Side }
import ./state { database, signature }

pub fn add_routes(edit router: http.Router<Text>) {
  router.write("POST /calibrations", add_calibration)
  router.write("POST /comparisons", add_comparison)
  router.write("POST /measurements/:id/withdraw", withdraw)
  router.read("GET /measurements/:id", show)
  router.read("GET /probes/:id/measurements", list)
}

data NewCalibration is Json {
  probe: Text,
  certificate: Label,
  valid: Dates,
  offset: Difference,
  uncertainty: Uncertainty,
}

fn add_calibration(caller: SignedIn<Text>, request: Request, new: NewCalibration) -> Response {
  NewCalibration { probe, certificate, valid, offset, uncertainty } = new
  calibration = Calibration { probe, certificate, valid: valid.span(), offset, uncertainty }
  record(caller, request, :calibration(calibration))
}

data NewComparison is Json { date: Date, first: Side, second: Side, uncertainty: Uncertainty }

fn add_comparison(caller: SignedIn<Text>, request: Request, new: NewComparison) -> Response {
  NewComparison { date, first, second, uncertainty } = new
  error.check(first.probe != second.probe, "a comparison takes two probes", code: "same_probe")
  record(caller, request, :comparison(Comparison { date, first, second, uncertainty }))
}

fn record(caller: SignedIn<Text>, request: Request, finding: Finding) -> Response {
  database.write(request, caller, (state, tx) => {
    _ = access.permit(state, tx.user_id, :record)
    api.refuse_future(finding.dates().from, tx.now)
    are_known = finding.probes().all(probe => state.probes.has(probe))
    error.check(are_known, "no probe has that id", code: "unknown_probe")

    id = tx.new_id()
    measurement = Measurement { finding, recorded: signature(tx) }
    state.measurements.insert(id, measurement)
    Created(identified(id, measurement)).respond()
  })
}

// Withdrawing can unblock an approval, so it takes an agronomist.
fn withdraw(caller: SignedIn<Text>, request: Request, id: Str, given: Reason) -> Response {
  database.write(request, caller, (state, tx) => {
    _ = access.permit(state, tx.user_id, :decide)
    var measurement = error.found(state.measurements.get(id))
    if measurement.withdrawn is not none {
      fail error.conflict("it has already been withdrawn", code: "already_withdrawn")
    }

    measurement.withdrawn = Remark { reason: given.reason, signed: signature(tx) }
    state.measurements.put(id, measurement)
    http.json_of(200, identified(id, measurement))
  })
}

fn show(caller: SignedIn<Text>, request: Request, id: Str) -> Identified<Measurement> {
  database.read(request, state => {
    _ = access.permit(state, caller.id, :see_everything)
    identified(id, error.found(state.measurements.get(id)))
  })
}

fn list(
  caller: SignedIn<Text>,
  request: Request,
  id: Str,
  paging: Paging,
) -> Page<Identified<Measurement>> {
  database.read(request, state => {
    _ = access.probe(state, access.permit(state, caller.id, :see_everything), id)
    rows = state.measurements.all_with_key(it => it.probe, id)
    api.page(rows.page(paging.cursor, paging.limit, (key, row) => identified(key, row)))
  })
}
