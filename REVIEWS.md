# Reviews

## 2027-01-08, at b3182a9

One bug, which takes far more data than a cooperative is likely to have. There was no wrong offset,
advice or basis, no lost data and no panic. Dates below are in 2026.

### Bug: once a probe's approvals fill a request's memory, none of them can be revoked
- **Input.** Register one farmer's probes p0 to p4999, with threshold 20. Calibrate p0 for the year,
  at offset 1. Compare each probe with the next on June 10, both reading 22. Give p4999 a reading of
  19.5 on June 2. Open and approve cases for p4999, for June 1 through August 31, until one is
  refused, which is the 231st. Then revoke the 230th.
- **Right answer.** 201, listing June 2. NOTES.md says that an approval can be revoked, and the only
  limit that README.md puts on a revocation is its readings. Its limit of about a million links is
  for approvals.
- **What it did.** 413 `over_memory`, "ask for less at once", though a revocation can't be split. The
  offset stayed in use. It was the same for the first case, and after a restart. With 229 approvals,
  revoking worked. A new approval with a one-link chain could still replace the offset.

### For the owner to decide
These follow README.md or NOTES.md, but could hurt someone. Each was seen on the built server.
1. **A basis tells how wet a neighbor's soil was.** If the reference is compared with Bob's probe,
   and his with Ann's, she sees the date and the reference's reading beside his hidden side. Yet she
   can't check her offset from that basis, since his readings are missing, though the ticket asks
   for every name and reading. This is the open question in NOTES.md.
2. **A narrow span gets round a contradiction.** The reference read 22 against 24 on June 10, and
   against 32 on June 11. June 1 through August 31 was blocked, but June 11 through December 31 was
   approved at -10, with no warning.
3. **A farmer isn't told that their basis has been withdrawn.** After that 32 was withdrawn as a
   typo, the farmer still saw it as the basis and could acknowledge, and -10 went on deciding their
   advice. The ticket wants the basis unchanged, and nothing else in the reply warns them.
4. **A late reading skips the acknowledgment.** With -2 approved and the case closed, a reading of 21
   that then arrived for June 2 gave "irrigate" in place of "hold", and no case listed the day.
5. **One bad reading decides its day for good.** A logger's stray 0, beside a 30, gave "irrigate",
   and a reading can't be set aside as a measurement can.
6. **No uncertainty is too large.** An offset of -2, give or take 100.20, was approved.
7. **A case can wait forever.** Once its farmer has no role, nobody can acknowledge it.
8. **One person can record evidence and approve it,** if the administrator changes their role.

### What was tried
- 2,000 random small networks over HTTP, against a separate model that tries every chain, loop and
  remedy. That covered verdicts, suspects, `without`, 10,000 approvals, 2,300 revocations, changed
  days, `applies`, paging, and the basis as staff and two farmers see it, with 50 kills and restarts.
- Edges: years 0 and 9999, future dates, fractions of a second, odd numbers and names, repeated
  fields and parameters, made-up cursors and another probe's, strangers, and a repeated idempotency
  key after a change of role. README.md's two examples ran as written.
- Approvals racing withdrawals, revocations racing acknowledgments, and kills during 6,000 approvals.
  A second server on the same data, and a journal cut short, each refused to start.
- 5,000 probes as a ring, a grid, a star and 100,000 random comparisons, 60,000 cases, and a million
  readings. Each request took under a second. Three loops of 300 got `too_much_work`, as documented.
- Two gaps in the claims, on a scratch copy. The claims on a case's reply were still proved when a
  farmer was sent its `chain`, and when the reply lost its `approval` and called a waiting case
  `closed`. The program does neither, and its tests look for both.
