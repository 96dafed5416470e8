// The rules on the table of measurements.
part of state

fn keep_measurement_rules(before: State, after: State, edit tx: Tx) {
  // The laboratory is never a probe, so this keeps a comparison from posing as a calibration.
  of_known_probes = after.measurements.all_changes(before.measurements, (_, was, now) => {
    was is not none or (now is some(added) and after.has_probes_of(added.finding))
  })

  kept_of_known_probes = tx.keeps_rule("a measurement names registered probes", of_known_probes)
  proved require kept_of_known_probes

  by_agronomist = before.is_agronomist(tx.user_id)
  only_withdrawn = after.measurements.all_changes(before.measurements, (_, was, now) => {
    was is not some(earlier)
      or (by_agronomist and now is some(later) and is_withdrawal(earlier, later))
  })

  kept_only_withdrawn =
    tx.keeps_rule("a measurement can only be withdrawn, by an agronomist", only_withdrawn)
  proved require kept_only_withdrawn
}

// This doesn't call `Finding.probes`, as the route does, so that a slip there can't fool them both.
fn State.has_probes_of(self, finding: Finding) -> Bool {
  match finding {
    :calibration(calibration) => @probes.has(calibration.probe)
    :comparison(comparison) =>
      @probes.has(comparison.first.probe) and @probes.has(comparison.second.probe)
  }
}

fn is_withdrawal(earlier: Measurement, later: Measurement) -> Bool {
  earlier == Measurement { ..later, withdrawn: none }
}
