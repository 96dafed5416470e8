// The rules on the table of probes.
part of state

fn keep_probe_rules(before: State, after: State, edit tx: Tx) {
  // A new threshold would rewrite past advice, and a new farmer would see the last one's field.
  probes_are_fixed = after.probes.all_old_rows(before.probes, _ => false)
  kept_probes_are_fixed = tx.keeps_rule("a probe is never altered", probes_are_fixed)
  proved require kept_probes_are_fixed

  // With the rule that a measurement names registered probes, this keeps a comparison from posing
  // as a calibration. It's only checked, since it's about the whole table, and a proof has to allow
  // for any stored rows at all.
  tx.guard_rule("no probe has the laboratory's id", not after.probes.has(links.laboratory))
}
