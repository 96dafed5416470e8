// The stored data, and the rules that every change to it has to keep.
part applies, changed_days, days, evidence, offsets
part rules/cases, rules/measurements, rules/probes, rules/readings, rules/roles

import json { Json }
import time { Date, TimeOfDay }
import server/saved_state { Tx }
import server/store
import ./advice { ChangedDay, Day }
import ./case { Approval, Case }
import ./links { Link }
import ./loops
import ./measures { Moisture, Percent, Span }
import ./records { Finding, Measurement, Probe, Signature }
import ./reliance
import ./review { Review }

pub type Role = technician | agronomist | farmer
pub Role is Json

// The administrator's rank in server/members. It lets them hand out roles, and nothing else.
pub const admin_rank = 1

// The probe, and the farm's own date and time.
pub type ReadingKey = (Text, Date, TimeOfDay)
pub type Readings = store.Table<ReadingKey, Moisture>

pub type Measurements = store.Table<Text, Measurement, store.InMemory, MeasurementIndexes>

// `expiry` is `last_day` for calibrations alone. Both are day numbers, since a proof knows how an
// index orders those, but not dates.
pub data MeasurementIndexes {
  probe: store.Index<Text>,
  last_day: store.Index<Int>,
  expiry: store.Index<Int>,
}

pub MeasurementIndexes is store.Indexes<Text, Measurement> {
  fn add_keys(edit self, _id: Text, measurement: Measurement) {
    // With a loop here, no proof could tell which rows a walk of these indexes reaches.
    match measurement.finding {
      :calibration(calibration) => {
        @probe.add(calibration.probe)
        @expiry.add(calibration.valid.through.day_number())
      }
      :comparison(comparison) => {
        @probe.add(comparison.first.probe)
        @probe.add(comparison.second.probe)
      }
    }

    @last_day.add(measurement.finding.dates().through.day_number())
  }
}

pub type Cases = store.Table<Text, Case, store.InMemory, CaseIndexes>

// Each probe's approved cases, in the order that they were approved.
pub data CaseIndexes { approved: store.Index<(Text, Text)> }

pub CaseIndexes is store.Indexes<Text, Case> {
  fn add_keys(edit self, _id: Text, row: Case) {
    if row.approval() is some(approval) { @approved.add((row.probe, approval.sequence)) }
  }
}

pub type State {
  // By member id. Someone who has joined but has no role can't see or do anything.
  pub roles: store.Table<Text, Role> = store.Table(),
  pub probes: store.Table<Text, Probe> = store.Table(),
  pub readings: Readings = store.Table(),
  pub measurements: Measurements = store.Table(),
  pub cases: Cases = store.Table(),
}

pub State is store.Tables

pub const database = saved_state.Database<State>.new()

pub fn signature(tx: Tx) -> Signature { Signature { by: tx.user_id, at: tx.now } }

fn State.is_agronomist(self, user_id: Str) -> Bool { @roles.get(user_id) == :agronomist }

pub fn State.probe_of(self, found: Case) -> Probe {
  @probes.get(found.probe) else panic("a case's probe is never removed")
}

pub State is saved_state.Stored {
  keeps_members = true

  // Each table's rules are in its file in rules/. A rule is enforced in one of three ways:
  // - With `keeps_rule` and a `proved require`, it's proved of every route, and checked again as
  //   each change is saved. Use this wherever it can be proved.
  // - With `guard_rule`, it's only checked. Each of those says why it can't be proved.
  // - With a `proved require` alone, it's only proved, since checking it would double the work of a
  //   decision. No test can break it, so only `stet prove` notices a route that does.
  // Call each function of rules from here directly. Through another, its proofs wouldn't reach the
  // routes.
  fn rules(before: State, after: State, edit tx: Tx) {
    // A new table won't compile until it's listed here.
    State { roles: _, probes: _, readings: _, measurements: _, cases: _ } = after

    keep_role_rules(before, after, edit tx)
    keep_probe_rules(before, after, edit tx)
    keep_reading_rules(before, after, edit tx)
    keep_measurement_rules(before, after, edit tx)
    keep_case_rules(before, after, edit tx)
    keep_approval_rules(before, after, edit tx)
    keep_revocation_rules(before, after, edit tx)

    // This follows from the rules above, and a basis relies on it.
    if not tx.skips_proof {
      proved require after.keeps_records_of(before)
    }
  }
}

// Whether every probe, finding and approval of `earlier` is still there, just as it was. What holds
// of each change holds of any run of them.
pub spec fn State.keeps_records_of(self, earlier: State) -> Bool {
  every id: Text {
    if earlier.probes.row(id) is some(probe) { @probes.row(id) == probe }
      and if earlier.measurements.row(id) is some(stored) {
        @measurements.row(id)?.finding == stored.finding
      }
      and if earlier.cases.row(id)?.approval() is some(approval) {
        @cases.row(id)?.approval() == approval
      }
  }
}
