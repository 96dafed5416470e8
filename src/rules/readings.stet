// The rules on the table of readings.
part of state

fn keep_reading_rules(before: State, after: State, edit tx: Tx) {
  readings_are_fixed = after.readings.all_old_rows(before.readings, _ => false)
  kept_readings_are_fixed = tx.keeps_rule("a raw reading is never altered", readings_are_fixed)
  proved require kept_readings_are_fixed
}
