// The stored data, and the rules that every change to it has to keep.
part applies, changed_days, days, evidence, offsets

import json { Json }
import time { Date, TimeOfDay }
import server/saved_state { Tx }
import server/store
import ./advice { ChangedDay, Day }
import ./case { Approval, Case }
import ./links { Link }
import ./loops
import ./measures { Moisture, Percent, Span }
import ./records { Finding, Measurement, Probe, Signature }
import ./reliance
import ./review { Review }

pub type Role = technician | agronomist | farmer
pub Role is Json

// The administrator's rank in server/members. It lets them hand out roles, and nothing else.
pub const admin_rank = 1

// The probe, and the farm's own date and time.
pub type ReadingKey = (Text, Date, TimeOfDay)
pub type Readings = store.Table<ReadingKey, Moisture>

pub type Measurements = store.Table<Text, Measurement, store.InMemory, MeasurementIndexes>

// `expiry` is `last_day` for calibrations alone. Both are day numbers, since a proof knows how an
// index orders those, but not dates.
pub data MeasurementIndexes {
  probe: store.Index<Text>,
  last_day: store.Index<Int>,
  expiry: store.Index<Int>,
}

pub MeasurementIndexes is store.Indexes<Text, Measurement> {
  fn add_keys(edit self, _id: Text, measurement: Measurement) {
    // With a loop here, no proof could tell which rows a walk of these indexes reaches.
    match measurement.finding {
      :calibration(calibration) => {
        @probe.add(calibration.probe)
        @expiry.add(calibration.valid.through.day_number())
      }
      :comparison(comparison) => {
        @probe.add(comparison.first.probe)
        @probe.add(comparison.second.probe)
      }
    }

    @last_day.add(measurement.finding.dates().through.day_number())
  }
}

pub type Cases = store.Table<Text, Case, store.InMemory, CaseIndexes>

// Each probe's approved cases, in the order that they were approved.
pub data CaseIndexes { approved: store.Index<(Text, Text)> }

pub CaseIndexes is store.Indexes<Text, Case> {
  fn add_keys(edit self, _id: Text, row: Case) {
    if row.approval() is some(approval) { @approved.add((row.probe, approval.sequence)) }
  }
}

pub type State {
  // By member id. Someone who has joined but has no role can't see or do anything.
  pub roles: store.Table<Text, Role> = store.Table(),
  pub probes: store.Table<Text, Probe> = store.Table(),
  pub readings: Readings = store.Table(),
  pub measurements: Measurements = store.Table(),
  pub cases: Cases = store.Table(),
}

pub State is store.Tables

pub const database = saved_state.Database<State>.new()

pub fn signature(tx: Tx) -> Signature { Signature { by: tx.user_id, at: tx.now } }

pub fn State.probe_of(self, found: Case) -> Probe {
  @probes.get(found.probe) else panic("a case's probe is never removed")
}

pub State is saved_state.Stored {
  keeps_members = true

  fn rules(before: State, after: State, edit tx: Tx) {
    // A new table won't compile until it's listed here.
    State { roles, probes, readings, measurements, cases } = after

    by_admin = roles.all_changes(before.roles, (_, _, _) => tx.role >= admin_rank)
    tx.guard_rule("only the administrator changes roles", by_admin)

    // A new threshold would rewrite past advice, and a new farmer would see the last one's field.
    probes_are_fixed = probes.all_old_rows(before.probes, _ => false)
    kept_probes_are_fixed = tx.keeps_rule("a probe is never altered", probes_are_fixed)
    proved require kept_probes_are_fixed

    readings_are_fixed = readings.all_old_rows(before.readings, _ => false)
    kept_readings_are_fixed = tx.keeps_rule("a raw reading is never altered", readings_are_fixed)
    proved require kept_readings_are_fixed

    // Together, these two keep a comparison from posing as a calibration.
    tx.guard_rule("no probe has the laboratory's id", not probes.has(links.laboratory))
    of_known_probes = measurements.all_changes(before.measurements, (_, was, now) => {
      was is not none or (now is some(added) and after.has_probes_of(added.finding))
    })

    kept_of_known_probes = tx.keeps_rule("a measurement names registered probes", of_known_probes)
    proved require kept_of_known_probes

    by_agronomist = before.roles.get(tx.user_id) == :agronomist
    only_withdrawn = measurements.all_changes(before.measurements, (_, was, now) => {
      was is not some(earlier)
        or (by_agronomist and now is some(later) and is_withdrawal(earlier, later))
    })

    kept_only_withdrawn =
      tx.keeps_rule("a measurement can only be withdrawn, by an agronomist", only_withdrawn)
    proved require kept_only_withdrawn

    cases_move_forward = cases.all_changes(before.cases, (_, was, now) => match (was, now) {
      (_, none) => false
      (none, some(later)) => later.is_at_start() and probes.has(later.probe)
      (some(earlier), some(later)) => later.follows(earlier)
    })

    kept_cases_move_forward = tx.keeps_rule("a case only moves forward", cases_move_forward)
    proved require kept_cases_move_forward

    rightly_decided =
      cases.all_old_rows(before.cases, was => by_agronomist or was.status is not :open)
    kept_rightly_decided = tx.keeps_rule("only an agronomist decides a case", rightly_decided)
    proved require kept_rightly_decided

    rightly_signed = cases.all_changes(before.cases, (_, was, now) => {
      was?.status is not some(:open) or (now is some(later) and later.was_decided_by(tx.user_id))
    })

    kept_rightly_signed = tx.keeps_rule("a decision names who made it", rightly_signed)
    proved require kept_rightly_signed

    rightly_closed = cases.all_changes(before.cases, (_, was, now) => {
      now is not some(later)
        or was?.status == later.status
        or before.has_needed_acknowledgment(later, tx.user_id)
    })

    kept_rightly_closed =
      tx.keeps_rule("changed advice is acknowledged by its farmer", rightly_closed)
    proved require kept_rightly_closed

    approvals_are_traced = cases.all_changes(before.cases, (_, was, now) => {
      was?.status is not some(:open) or (now is some(later) and before.bears_out(later))
    })

    kept_approvals_are_traced =
      tx.keeps_rule("an approval has an unbroken chain", approvals_are_traced)
    proved require kept_approvals_are_traced

    // Otherwise an earlier offset would go on applying, and the days listed wouldn't be the ones
    // that changed. It also refuses two approvals for one probe in one change.
    approvals_are_latest = cases.all_changes(before.cases, (_, was, now) => {
      was?.status is not some(:open) or (now is some(later) and after.has_no_later_approval(later))
    })

    tx.guard_rule("a new approval is its probe's latest", approvals_are_latest)

    rightly_revoked = cases.all_changes(before.cases, (_, was, now) => {
      was is not none
        or now is not some(added)
        or added.revocation() is none
        or (by_agronomist and added.was_decided_by(tx.user_id))
    })

    kept_rightly_revoked =
      tx.keeps_rule("only an agronomist revokes, in their own name", rightly_revoked)
    proved require kept_rightly_revoked

    // No offset is taken back without a case to tell the farmer, and no such case leaves it in use.
    revocations_are_paired = cases.all_changes(before.cases, (id, was, now) => match (was, now) {
      (_, none) => true
      (none, some(added)) => takes_effect(before.cases, cases, id, added)
      (some(earlier), some(later)) =>
        later.revoked_by == earlier.revoked_by or has_new_revocation(before.cases, cases, id, later)
    })

    kept_revocations_are_paired =
      tx.keeps_rule("a revocation and its approval name each other", revocations_are_paired)
    proved require kept_revocations_are_paired

    // These are only proved, since testing them here would double the work of a decision.
    if not tx.skips_proof {
      proved require every id: Text {
        if newly_approved(before, after, id) is some(approved) {
          relied_loops_agree(after.measurements, approved.probe, approved.span)
        }
      }

      proved require every id: Text {
        if newly_approved(before, after, id) is some(approved)
            and approved.approval() is some(approval) {
          are_changed_days(
            approval.changed_days, after.probes, after.readings, before.cases, approved.probe,
            approved.span, approval.proposal.offset,
          )
        }
      }

      proved require every id: Text {
        if before.cases.row(id) is none
            and after.cases.row(id) is some(added)
            and added.revocation() is some(revocation) {
          before.cases.row(revocation.revokes) is some(revoked)
            and are_revoked_days(
              revocation.changed_days, after.probes, after.readings, before.cases, revoked,
            )
            and zeroes_only_its_days(before.cases, after.cases, revoked)
        }
      }

      // This follows from the rules above, and a basis relies on it.
      proved require after.keeps_records_of(before)
    }
  }
}

// Whether every probe, finding and approval of `earlier` is still there, just as it was. What holds
// of each change holds of any run of them.
pub spec fn State.keeps_records_of(self, earlier: State) -> Bool {
  every id: Text {
    if earlier.probes.row(id) is some(probe) { @probes.row(id) == probe }
      and if earlier.measurements.row(id) is some(stored) {
        @measurements.row(id)?.finding == stored.finding
      }
      and if earlier.cases.row(id)?.approval() is some(approval) {
        @cases.row(id)?.approval() == approval
      }
  }
}

// This doesn't call `Finding.probes`, as the route does, so that a slip there can't fool them both.
fn State.has_probes_of(self, finding: Finding) -> Bool {
  match finding {
    :calibration(calibration) => @probes.has(calibration.probe)
    :comparison(comparison) =>
      @probes.has(comparison.first.probe) and @probes.has(comparison.second.probe)
  }
}

fn State.has_no_later_approval(self, decided: Case) -> Bool {
  approval = decided.approval() else return true
  @cases
      .all_by(it => it.approved)
      .under(decided.probe)
      .from((decided.probe, approval.sequence))
      .count()
    == 1
}

spec fn newly_approved(before: State, after: State, id: Str) -> Case? {
  saved = try after.cases.row(id)
  was_approved = before.cases.row(id) is some(earlier) and earlier.approval() is not none
  if saved.approval() is none or was_approved { none } else { saved }
}

// If this new case is a revocation, whether the same change revokes the case that it names.
fn takes_effect(before: Cases, after: Cases, id: Str, added: Case) -> Bool {
  revocation = added.revocation() else return true
  before.get(revocation.revokes) is some(standing)
    and standing.revoked_by is none
    and standing.probe == added.probe
    and standing.span == added.span
    and after.get(revocation.revokes)?.revoked_by == id
}

fn has_new_revocation(before: Cases, after: Cases, id: Str, revoked: Case) -> Bool {
  revoked.revoked_by is some(new_id)
    and not before.has(new_id)
    and after.get(new_id) is some(added)
    and added.revocation()?.revokes == id
}

fn is_withdrawal(earlier: Measurement, later: Measurement) -> Bool {
  earlier == Measurement { ..later, withdrawn: none }
}

fn State.has_needed_acknowledgment(self, saved: Case, user_id: Str) -> Bool {
  is_its_farmer = @probes.get(saved.probe)?.irrigation?.farmer == user_id
  match saved.status {
    :closed(approval, acknowledged) =>
      approval.changed_days.is_empty() or (acknowledged?.by == user_id and is_its_farmer)
    :revocation(_, some(acknowledged)) => acknowledged.by == user_id and is_its_farmer
    else => true
  }
}
