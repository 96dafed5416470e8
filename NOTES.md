# Notes

## Open questions
SPEC.md is a short brief. Each question is followed by what the service does until the owner says
otherwise.

1. **Is "in calibration at the time" the day of the comparison, or the days being corrected?** Both.
   One calibration has to cover the whole span, and every comparison in the chain has to have been
   made within the span. So an offset can't reach back before its reference was calibrated, and a
   span that crosses a recalibration takes two cases.
2. **When does an approval rely on a loop?** When the loop's measurements lie on any chain from the
   laboratory to the probe, and not just on the one chain that was chosen. A loop that only hangs
   off to one side blocks nothing. Nor does a comparison from outside the span, since probes drift,
   so the agronomist has to judge whether a case's dates were fairly chosen.
3. **How does uncertainty add up?** As a plain sum, which is the worst case, and not in quadrature.
4. **Does an offset wait for the farmer?** No. It applies from the approval, so that the field stops
   getting advice that is known to be wrong. The case stays open until the farmer acknowledges.
5. **What is irrigation advice?** "Irrigate" if the day's driest reading, after correction, is below
   the probe's threshold, and otherwise "hold".
6. **Can a probe change farmer or threshold?** No, since that would rewrite past advice with no
   case. Register it again for its new field. If its farmer has left, a case that needs their
   acknowledgment stays open.
7. **May a farmer see an offset that came from comparisons with a neighbor's probe?** Yes. They see
   the approved offset and its uncertainty, but not the chain, or any loop that holds their case up.

## What must always hold
1. No offset is approved without an unbroken chain of comparisons to a reference probe that was in
   calibration at the time.
2. An offset is what its chain adds up to, and its uncertainty is never understated.
3. No offset is approved while a loop that it relies on disagrees by more than its uncertainty.
4. Raw readings are never altered or removed.
5. A case that changed my past irrigation advice lists exactly those days, and doesn't close until
   I have acknowledged them.
6. Only an agronomist approves an offset, and nobody rewrites a decision afterward.
7. No other farmer sees my probes, readings or cases.

## Other rules
- A calibration that covers only part of a span can't start a chain, but still counts in loops. So if
  an early recalibration disagrees with the old certificate, withdraw that one and enter it again
  with its real last day.
- Of several chains, the one with the least uncertainty is used. They aren't averaged.
- A date is refused as in the future only if it hasn't begun anywhere on Earth. That applies to a
  reading, a comparison and the first day of a calibration.
- Where approved spans overlap, the later approval replaces the earlier one. They don't add up.
- An approval stands even if its evidence is later withdrawn or contradicted. Its case's `review`
  shows that, and a new case replaces it.
- The changed days are fixed at the approval, and are those that had a reading by then, including
  today. A reading that arrives later is corrected from the start, and adds no day to the list.
- A corrected value isn't clamped, so it can be below 0 or above 100.
- Accounts aren't deleted, and there's no way to change or reset a password. Someone who leaves loses
  their role.
