# Notes

## Open questions
SPEC.md is a short brief. Each question is followed by what the service does until the owner says
otherwise.

1. **Is "in calibration at the time" the day of the comparison, or the days being corrected?** Both.
   One calibration has to cover the whole span, and every comparison in the chain has to have been
   made within the span. So an offset can't reach back before its reference was calibrated, and a
   span that crosses a recalibration takes two cases.
2. **When does an approval rely on a loop?** When the loop's measurements lie on any chain from the
   laboratory to the probe, and not just on the one chain that was chosen. A loop that only hangs
   off to one side blocks nothing. Nor does a comparison from outside the span, since probes drift,
   so the agronomist has to judge whether a case's dates were fairly chosen. **So a block can be
   avoided by choosing the dates.** If June 10 gives -2 and June 11 gives -8, a case for June is
   blocked, but one from January 1 through June 10 is approved with no warning. The alternative is
   to count comparisons for some days on either side of the span.
3. **How does uncertainty add up?** As a plain sum, which is the worst case, and not in quadrature.
4. **Does an offset wait for the farmer?** No. It applies from the approval, so that the field stops
   getting advice that is known to be wrong. The case stays open until the farmer acknowledges.
5. **What is irrigation advice?** "Irrigate" if the day's driest reading, after correction, is below
   the probe's threshold, and otherwise "hold".
6. **Can a probe change farmer or threshold?** No, since that would rewrite past advice with no
   case. Register it again for its new field. If its farmer has left or been given another role, a
   case that needs their acknowledgment stays open. The alternative is to let staff close it.
7. **May a farmer see an offset that came from comparisons with a neighbor's probe?** Yes. They see
   the approved offset and its uncertainty, but not the chain, or any loop that holds their case up.
8. **Should a late reading reopen a case?** It doesn't. The changed days are fixed at the approval,
   and are those that had a reading by then, including today. A reading that arrives later is
   corrected from the start, so an offset can decide a past day's advice with no acknowledgment. The
   alternative is to list such days for the farmer as they appear.
9. **Should an offset outlast its evidence?** It does, even if that's withdrawn or contradicted.
   Only the `review` of that one case shows it, and only to staff. A new case replaces the offset,
   but needs a chain, so with none left a wrong offset can't be removed. The alternative is a case
   that revokes it.
10. **Is any uncertainty too large to approve?** No. And the agronomist confirms only the offset, so
    if the evidence changes after they've looked, the same offset can be approved with more
    uncertainty than they saw. The alternatives are a limit, or confirming both numbers.
11. **Does a recalibration contradict the certificate before it?** Yes, in a span that touches both,
    if they differ by more than their uncertainties. That also blocks a probe that has a chain
    through this reference, even if it has a good one through another. The alternative is to count a
    certificate only with the comparisons that were made while it was valid.
12. **What of the hour that repeats when the clocks go back?** Its second reading counts as altering
    the first, so the whole batch is refused. Loggers have to stay on standard time. The alternative
    is a UTC offset with each reading.
13. **May the administrator give themselves a role?** Yes, so one person could record evidence and
    then approve it. The alternative is to refuse an approval by whoever recorded part of its chain.

## What must always hold
1. No offset is approved without an unbroken chain of comparisons to a reference probe that was in
   calibration at the time.
2. An offset is what its chain adds up to, and its uncertainty is never understated.
3. No offset is approved while a loop that it relies on disagrees by more than its uncertainty.
4. Raw readings are never altered or removed.
5. A case that changed my past irrigation advice lists exactly those days, and doesn't close until
   I have acknowledged them.
6. Only an agronomist approves an offset, and nobody rewrites a decision afterward.
7. No other farmer sees my probes, readings or cases.

## Other rules
- A calibration that covers only part of a span can't start a chain, but still counts in loops. So if
  an early recalibration disagrees with the old certificate, withdraw that one and enter it again
  with its real last day.
- Of several chains, the one with the least uncertainty is used. Even ties aren't averaged.
- A date is refused as in the future only if it hasn't begun anywhere on Earth. That applies to a
  reading, a comparison and the first day of a calibration.
- Where approved spans overlap, the later approval replaces the earlier one. They don't add up.
- A case that has been replaced still waits for its farmer, and lists its days as they were then.
- A corrected value isn't clamped, so it can be below 0 or above 100.
- Accounts aren't deleted, and there's no way to change or reset a password. Someone who leaves loses
  their role.
