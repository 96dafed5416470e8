# Notes

## Open questions
None.

## What must always hold
1. No offset is approved without an unbroken chain of comparisons to a reference probe that was in
   calibration at the time.
2. An offset is what its chain adds up to, and its uncertainty is never understated.
3. No offset is approved while a loop that it relies on disagrees by more than its uncertainty.
4. Raw readings are never altered or removed.
5. An approval or a revocation that changed my past irrigation advice lists exactly those days, and
   its case doesn't close until I have acknowledged them.
6. Only an agronomist approves or revokes an offset, and nobody rewrites a decision afterward. What
   was approved, by whom and on what chain stays on record.
7. No other farmer sees my probes, readings or cases.
8. A revoked offset never again corrects a reading, and revoking never brings another offset into
   use. Its `cleared` is exactly the dates on which it took the offset out of use.
9. The suspects are exactly the measurements that are in some remedy, so withdrawing any one of
   them leaves one fewer to withdraw.
10. Trying a withdrawal shows just what really withdrawing would, and never lets an approval past a
    loop that disagrees.
11. Every offset still in use is listed under each measurement of its chain, with exactly the dates
    that it corrects.
12. A basis shows the chain that was approved, in its order and with the values that were recorded,
    whatever happens after the approval.
13. Only the administrator who was added last can list members or change a role.
14. The length of a probe's other approved chains never stops me from reading its advice, or from
    revoking or replacing its offset.

## Other rules
### Evidence
- One calibration has to cover a case's whole span, and every comparison in the chain has to have
  been made within the span. So an offset can't reach back before its reference was calibrated, and
  a span that crosses a recalibration takes two cases.
- An approval relies on a loop whose measurements lie on any chain from the laboratory to the probe,
  and not just on the one that was chosen. A loop that only hangs off to one side blocks nothing.
  Nor does a comparison from outside the span, since probes drift.
- A recalibration contradicts the certificate before it, in a span that touches both, if they differ
  by more than their uncertainties. That also blocks a probe that has a chain through this
  reference, even if it has a good one through another.
- A calibration that covers only part of a span can't start a chain, but still counts in loops. So if
  an early recalibration disagrees with the old certificate, withdraw that one and enter it again
  with its real last day.
- Uncertainty adds up as a plain sum, which is the worst case.
- Of several chains, the one with the least uncertainty is used. Even ties aren't averaged.

### Tracking down a mistake
- A calibration can be a suspect just as a comparison can. Ties are never broken, by uncertainty,
  age or anything else.
- The ids in `without` are counted as they're sent, so 21 are too many even if some are repeats. A
  blank one, as after a last comma, names no measurement.
- Those ids are checked after the caller's role, and a proposal's probe. Cases ignore `without`.
- A case is listed under a measurement whether or not that has been withdrawn, the farmer has
  acknowledged, or its dates have readings. Dates that a later approval took don't come back to it,
  even if that one is revoked.

### Approvals
- No uncertainty is too large to approve. An agronomist who names one is refused unless it's exactly
  the proposal's, and every other refusal comes before that one.
- An offset applies from its approval, so that the field stops getting advice that is known to be
  wrong. It doesn't wait for the farmer, though the case does.
- Where approved spans overlap, the later approval replaces the earlier one. They don't add up.
- A case that has been replaced or revoked still waits for its farmer, and lists its days as they
  were then.
- An offset outlasts its evidence, even if that's withdrawn or contradicted, until it's replaced or
  revoked. The case's `review` shows that the evidence has gone, and the measurement's cases are the
  offsets that still rest on it. Only staff see either.

### Revocations
- An approval can be revoked once. That needs no chain, and no loop blocks it.
- The days on which it applied have an offset of 0 at once. An earlier approval that it replaced
  doesn't come back, since that may have been wrong too. Days that a later approval covers keep
  their offset, and a new approval can cover any of them again.
- A revocation is a case of its own, for the same probe and span, and is opened by the agronomist who
  revokes. It can't be approved, rejected or revoked. Staff get its `review`, as for any case.

### Readings and advice
- The advice is "irrigate" if the day's driest reading, after correction, is below the probe's
  threshold, and otherwise "hold".
- A corrected value isn't clamped, so it can be below 0 or above 100.
- A late reading reopens no case. The changed days are fixed at the approval or the revocation, and
  are those that had a reading by then, including today. A reading that arrives later is corrected
  from the start, so an offset can decide a past day's advice with no acknowledgment.
- A date is refused as in the future only if it hasn't begun anywhere on Earth. That applies to a
  reading, a comparison and the first day of a calibration.
- A batch is refused whole if a reading differs from a stored one, or from an earlier one in the
  batch. The message gives the date and time of the first such reading, in the order sent, and both
  values. The hour that repeats when the clocks go back counts too, so loggers have to stay on
  standard time.

### People
- A probe can't change farmer or threshold, since that would rewrite past advice with no case.
  Register it again for its new field.
- If a probe's farmer has left or been given another role, a case that needs their acknowledgment
  goes on waiting.
- A farmer sees an approved offset and its uncertainty, even if those came from comparisons with a
  neighbor's probe. They see its `basis`, but not the `chain` of ids, or any loop that holds their
  case up.
- Rule 7 hides a neighbor's name, readings, certificate and offset in a farmer's basis. It doesn't
  hide the dates, the uncertainties, or a reference's reading beside that probe.
- A probe that gives no advice is no farmer's, so any basis that passes through it shows it in full.
  A neighbor's probe stays out of a farmer's basis even after that neighbor has left.
- The administrator may give themselves a role, so one person could record evidence and then approve
  it.
- Earlier releases saved only the clock's time of adding an administrator. So of several that they
  left, the one with the latest time stays, which is the wrong one if the clock was set back past the
  other's. Starting with a new name puts that right.
- Accounts aren't deleted, and there's no way to change or reset a password. Someone who leaves loses
  their role.
