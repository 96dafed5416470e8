# Notes

## Open questions
None.

## What must always hold
1. No offset is approved without an unbroken chain of comparisons to a reference probe that was in
   calibration at the time.
2. An offset is what its chain adds up to, and its uncertainty is never understated.
3. No offset is approved while a loop that it relies on disagrees by more than its uncertainty.
4. Raw readings are never altered or removed.
5. An approval or a revocation that changed my past irrigation advice lists exactly those days, and
   its case doesn't close until I have acknowledged them.
6. Only an agronomist approves or revokes an offset, and nobody rewrites a decision afterward. What
   was approved, by whom and on what chain stays on record.
7. No other farmer sees my probes, readings or cases.
8. A revoked offset never again corrects a reading, and revoking never brings another offset into
   use. Its `cleared` is exactly the dates on which it took the offset out of use.
9. The suspects are exactly the measurements that are in some remedy, so withdrawing any one of
   them leaves one fewer to withdraw.
10. Trying a withdrawal shows just what really withdrawing would, and never lets an approval past a
    loop that disagrees.
11. Every offset still in use is listed under each measurement of its chain, with exactly the dates
    that it corrects.
12. A basis shows the chain that was approved, in its order and with the values that were recorded,
    whatever happens after the approval.
13. Only the administrator who was added last can list members or change a role.
14. The length of a probe's other approved chains never stops me from reading its advice, or from
    revoking or replacing its offset.

## Other rules
### Evidence
- One calibration has to cover a case's whole span, and every comparison in the chain has to have
  been made within the span. So an offset can't reach back before its reference was calibrated, and
  a span that crosses a recalibration takes two cases.
- An approval relies on a loop whose measurements lie on any chain from the laboratory to the probe,
  and not just on the one that was chosen. That includes two certificates of one reference that
  disagree, even if the probe has a good chain through another.
- A calibration that covers only part of a span can't start a chain, but still counts in loops. So
  if an early recalibration disagrees with the old certificate, withdraw that one and enter it again
  with its real last day.
- Of several chains, the one with the least uncertainty is used. Even ties aren't averaged.

### Tracking down a mistake
- A tie between suspects is never broken, by uncertainty, age or anything else.
- The ids in `without` are counted as they're sent, so 21 are too many even if some are repeats. A
  blank one, as after a last comma, names no measurement. They're checked after the caller's role,
  and a proposal's probe.
- A case is listed under a measurement whether or not that has been withdrawn, the farmer has
  acknowledged, or its dates have readings.

### Approvals and revocations
- No uncertainty is too large to approve. The refusal for naming a different one comes after all the
  others.
- An offset outlasts its evidence, even if that's withdrawn or contradicted, until it's replaced or
  revoked. Only staff see that the evidence has gone, in the case's `review`.
- Revoking needs no chain, and no loop blocks it.
- The dates that it clears have an offset of 0 at once. An earlier approval doesn't get them back,
  since that may have been wrong too, but a new one can cover them again.
- A revocation's case is opened by the agronomist who revokes. It can't be approved, rejected or
  revoked.
- A case that has been replaced or revoked still waits for its farmer, and lists its days as they
  were then.

### Readings and advice
- A corrected value isn't clamped, so it can be below 0 or above 100.
- A late reading reopens no case. The changed days are fixed at the approval or the revocation, and
  are those that had a reading by then, including today. A reading that arrives later is corrected
  from the start, so an offset can decide a past day's advice with no acknowledgment.
- A date is refused as in the future only if it hasn't begun anywhere on Earth. That applies to a
  reading, a comparison and the first day of a calibration.
- A reading also gets `reading_exists` if it differs from an earlier one in its own batch, and the
  message gives its date, its time and both values. The hour that repeats when the clocks go back
  counts too, so loggers have to stay on standard time.

### People
- A probe can't change farmer or threshold, since that would rewrite past advice with no case.
  Register it again for its new field.
- If a probe's farmer has left or been given another role, a case that needs their acknowledgment
  goes on waiting.
- Rule 7 doesn't hide an approved offset or its uncertainty, even if those came from a neighbor's
  probe, or a reference's reading beside that probe. The probe itself stays out of a farmer's basis
  even after that neighbor has left. A probe that gives no advice is no farmer's.
- The administrator may give themselves a role, so one person could record evidence and then approve
  it.
- Earlier releases saved only the clock's time of adding an administrator. So of several that they
  left, the one with the latest time stays, which is the wrong one if the clock was set back past
  the other's. Starting with a new name puts that right.
- Accounts aren't deleted, and there's no way to change or reset a password. Someone who leaves
  loses their role.
