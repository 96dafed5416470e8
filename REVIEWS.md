# Reviews

These say what was seen at the time. The memory bug has since been fixed, and so have the second
review's points 1 and 5. README.md now covers its points 2 and 6. The owner has settled that the
other points of both stand as built.

## 2027-01-08, at b3182a9

One bug, which takes far more data than a cooperative is likely to have. There was no wrong offset,
advice or basis, no lost data and no panic. Dates below are in 2026.

### Bug: once a probe's approvals fill a request's memory, none of them can be revoked
- **Input.** Register one farmer's probes p0 to p4999, with threshold 20. Calibrate p0 for the year,
  at offset 1. Compare each probe with the next on June 10, both reading 22. Give p4999 a reading of
  19.5 on June 2. Open and approve cases for p4999, for June 1 through August 31, until one is
  refused, which is the 231st. Then revoke the 230th.
- **Right answer.** 201, listing June 2. NOTES.md says that an approval can be revoked, and the only
  limit that README.md puts on a revocation is its readings. Its limit of about a million links is
  for approvals.
- **What it did.** 413 `over_memory`, "ask for less at once", though a revocation can't be split. The
  offset stayed in use. It was the same for the first case, and after a restart. With 229 approvals,
  revoking worked. A new approval with a one-link chain could still replace the offset.

### For the owner to decide
These follow README.md or NOTES.md, but could hurt someone. Each was seen on the built server.
1. **A basis tells how wet a neighbor's soil was.** If the reference is compared with Bob's probe,
   and his with Ann's, she sees the date and the reference's reading beside his hidden side. Yet she
   can't check her offset from that basis, since his readings are missing, though the ticket asks
   for every name and reading. This is the open question in NOTES.md.
2. **A narrow span gets round a contradiction.** The reference read 22 against 24 on June 10, and
   against 32 on June 11. June 1 through August 31 was blocked, but June 11 through December 31 was
   approved at -10, with no warning.
3. **A farmer isn't told that their basis has been withdrawn.** After that 32 was withdrawn as a
   typo, the farmer still saw it as the basis and could acknowledge, and -10 went on deciding their
   advice. The ticket wants the basis unchanged, and nothing else in the reply warns them.
4. **A late reading skips the acknowledgment.** With -2 approved and the case closed, a reading of 21
   that then arrived for June 2 gave "irrigate" in place of "hold", and no case listed the day.
5. **One bad reading decides its day for good.** A logger's stray 0, beside a 30, gave "irrigate",
   and a reading can't be set aside as a measurement can.
6. **No uncertainty is too large.** An offset of -2, give or take 100.20, was approved.
7. **A case can wait forever.** Once its farmer has no role, nobody can acknowledge it.
8. **One person can record evidence and approve it,** if the administrator changes their role.

### What was tried
- 2,000 random small networks over HTTP, against a separate model that tries every chain, loop and
  remedy. That covered verdicts, suspects, `without`, 10,000 approvals, 2,300 revocations, changed
  days, `applies`, paging, and the basis as staff and two farmers see it, with 50 kills and restarts.
- Edges: years 0 and 9999, future dates, fractions of a second, odd numbers and names, repeated
  fields and parameters, made-up cursors and another probe's, strangers, and a repeated idempotency
  key after a change of role. README.md's two examples ran as written.
- Approvals racing withdrawals, revocations racing acknowledgments, and kills during 6,000 approvals.
  A second server on the same data, and a journal cut short, each refused to start.
- 5,000 probes as a ring, a grid, a star and 100,000 random comparisons, 60,000 cases, and a million
  readings. Each request took under a second. Three loops of 300 got `too_much_work`, as documented.
- Two gaps in the claims, on a scratch copy. The claims on a case's reply were still proved when a
  farmer was sent its `chain`, and when the reply lost its `approval` and called a waiting case
  `closed`. The program does neither, and its tests look for both.

## 2027-01-08, second review, at 0bd9f88

This looked where the first didn't, and found no new bug. The first review's bug is still open, and
goes further than it says. Dates below are in 2026.

### The open bug also stops a replacement, and a year's advice
- **Input.** Make the first review's 230 approvals. Give p4999 its own certificate for the year, at
  offset 1 and uncertainty 0.01. Approve more cases for June 1 through August 31 until one is
  refused, which took about 950. Add a reading of 25 at 07:00 on each day of the year. Ask for the
  year's advice, revoke the last approval, and try to approve another case.
- **Right answer.** 200 with 365 days, and 201 for the revocation. README.md puts no limit on advice,
  and gives this one only for approvals.
- **What it did.** The advice got 507 `over_memory`, for the farmer and for staff, though three months
  of it were still shown. The revocation and the one-link approval both got 413, so the first
  review's way out had gone too. It was the same after a restart. The edge is narrow: in a run that
  added the readings last, the revocation and a one-day approval got through, and the advice didn't.

### For the owner to decide
These are in addition to the eight above. None breaks README.md or NOTES.md, and each was seen on the
built server.
1. **Revoking can succeed and leave the same offset in use.** Two cases for one probe and span were
   both approved at -2. Revoking the first gave 201 and `closed`, and -2 went on deciding the advice,
   through the second. Nothing in the reply says that it took nothing back.
2. **A comparison that's sent twice counts twice.** A right 23 and a mistyped 32 were tied as
   suspects. Once the 32 was sent again, as after a timeout, the right one was the only suspect, and
   `certain`. README.md warns of shared mistakes, but doesn't mention the `idempotency-key` header.
3. **One drifting probe can block other farmers, with no suspect named.** Bob's probe was compared
   with two references. It matched one of them four times in June, and read 3 above it four times in
   August. Ann's probe had only been compared with that reference, yet her case was `contradicted`,
   and `/suspects` had `fewest` null. Four typos among 500 comparisons also left it with no suspects.
4. **A slip in an id can't be undone.** A probe that's registered to the wrong farmer shows them its
   readings for as long as they're a farmer. A batch that's sent to the wrong probe decides that
   probe's advice, and its real batch for the same times then gets 409 `reading_exists`.
5. **An administrator can't be removed.** Restarting with a new `ADMIN_PASSWORD` left the old password
   working, and the log didn't say so. A new `ADMIN_NAME` added a second administrator. Their
   `DELETE` of the first one's role got 204, but the first then made themselves an agronomist.
6. **A stranger can join under a name that looks like a member's.** "ann" with a Cyrillic first
   letter was accepted beside "ann". The administrator has only that name to go by in giving a role.

### What was tried
- Upgrades. Builds of f5c253f, 45cbe6e, 2cf43bf and 7b5b328 wrote 24 random stores, which this one
  then opened, directly or by way of each in turn, after a stop or a kill. Cases, readings, advice and
  verdicts were unchanged. About 1,000 approvals had a basis that added up, and revoking them listed
  just the days that changed. The oldest build refused the newer data, and left it whole.
- Storage. At a limit on file size, a batch got 507, a revocation still worked, and nothing saved
  was lost. At a limit on memory, a batch got 507, and advice over 4.4 million readings got 500
  `over_cpu` until the limit was raised. The data folder worked through a link. When it was swapped
  under a running server, one more write got 201, and then writes got 503.
- Callers. 4,500 reads on a new connection, straight after a write or a change of role, were never
  stale. Of eight conflicting batches at once, just one was saved, whole, in each of 200 rounds. With
  24 slow `/suspects` running, approvals and advice were still prompt. Hanging up on a search, or
  stopping the server during one, did no harm.
- Size. Noisy seasons with 3 to 200 mistakes, networks of 5,000 probes made to be slow to check,
  5,000 groups, and 50,000 comparisons of one pair each took under a second a request. Paging reached
  all of 200 cases with 13,000 changed days each.
- Odd member names, misspelled fields and parameters, times with zones, the largest offsets, ids of
  40,000 characters, a logout followed by a kill, and NOTES.md's steps for an early recalibration.
- Not tried: setting the clock back, and the backup tools.
