# Soil Probe Correction Review

A farming cooperative can afford to have only a few of its soil probes calibrated in a laboratory,
so its technicians compare the others in pairs. This HTTP service works out from those comparisons
how far off each probe is, and finds the ones that contradict each other. An agronomist approves
each correction. If it changes past irrigation advice, the farmer has to acknowledge those days.

## Terms

- A **reading** is a probe's raw moisture, from 0 to 100 percent, with up to two decimal places.
- An **offset** is added to a reading to correct it, and its **uncertainty** is the most that it may
  be wrong by. It applies to a **span** of the farm's own dates, which includes both ends.
- A day's **advice** is `irrigate` if its driest reading, once corrected, is below the probe's
  threshold, and otherwise `hold`.
- A **measurement** is a calibration or a comparison, and has an uncertainty above 0. A
  **calibration** is a laboratory's certificate of a probe's offset, which makes that probe a
  **reference**. A **comparison** is two probes' readings of the same soil.
- A **chain** leads from a calibration to a probe, one comparison at a time. Its differences add up
  to a **proposal** for that probe's offset, and its uncertainties add up too.
- A **loop** is a run of measurements that comes back to where it began, such as A with B, B with C
  and C with A. Its differences should add up to 0. If they miss by more than its uncertainties, it
  **disagrees**, and blocks the approvals that rely on it.
- A **case** asks for one probe to be corrected for one span. It's `open`, `rejected`,
  `awaiting_farmer` or `closed`. Where approved spans overlap, the later approval replaces the
  earlier one on those dates.
- **Staff** are the technicians, who record, and the agronomists, who decide.

## From a calibration to a closed case

Start the server. It listens on `HOST` and `PORT` (127.0.0.1:8080), and keeps its data in the folder
`DATA` (data/).

```sh
stet build
ADMIN_NAME=admin ADMIN_PASSWORD='a long password' tmp/main
```

Run the rest in another shell. The replies below leave out ids, signatures and other fields that
don't matter here. First, three people join, and the administrator gives each a role.

```sh
url=http://127.0.0.1:8080
field() { grep -o "\"$1\":\"[^\"]*" | head -1 | cut -d'"' -f4; }
send() { curl -s -X "$2" "$url$3" -H "Authorization: Bearer $1" ${4:+--json} ${4:+"$4"}; echo; }
enter() { curl -s "$url/$1" --json '{"name":"'$2'","password":"a long password"}'; }

admin=$(enter login admin | field token)
for role in technician agronomist farmer; do
  send $admin PUT /people/$(enter join $role | field id)/role '{"role":"'$role'"}'
done
technician=$(enter login technician | field token)
agronomist=$(enter login agronomist | field token)
farmer=$(enter login farmer | field token)
farmer_id=$(enter login farmer | field id)
```

The technician registers a reference and the farmer's probe, north, whose field needs water below
20%. Side by side, north reads 2 too high. On June 2 it read 21, so that day's advice was `hold`.

```sh
reference=$(send $technician POST /probes '{"name":"reference"}' | field id)
north=$(send $technician POST /probes \
  '{"name":"north","irrigation":{"farmer":"'$farmer_id'","threshold":20}}' | field id)
send $technician POST /calibrations '{"probe":"'$reference'","certificate":"L-204",
  "valid":{"from":"2026-01-01","through":"2026-12-31"},"offset":0,"uncertainty":0.2}'
compare() { send $technician POST /comparisons '{"date":"2026-06-10","uncertainty":0.5,
  "first":{"probe":"'$1'","reading":'$2'},"second":{"probe":"'$3'","reading":'$4'}}'; }
compare $reference 22 $north 24
send $technician POST /probes/$north/readings \
  '{"readings":[{"date":"2026-06-02","time":"06:00","value":21}]}'
```

The technician opens a case for the summer, and the agronomist reads its proposal.

```sh
open_case() { send $technician POST /cases \
  '{"probe":"'$1'","span":{"from":"2026-06-01","through":"2026-08-31"}}' | field id; }
id=$(open_case $north)
send $agronomist GET /cases/$id
```
```json
{"status":"open","review":{"verdict":"supported","offset":-2.00,"uncertainty":0.70}}
```

The agronomist approves that offset, and it applies at once. It changes June 2's advice, so the case
waits for the farmer.

```sh
send $agronomist POST /cases/$id/approve '{"offset":-2,"uncertainty":0.7}'
```
```json
{"status":"awaiting_farmer","approval":{"offset":-2.00,"uncertainty":0.70,
  "changed_days":[{"date":"2026-06-02","was":"hold","now":"irrigate"}]}}
```

The farmer reads the case's **basis**, which is the approved chain by name, from the laboratory on.

```sh
send $farmer GET /cases/$id
```
```json
{"basis":[
  {"kind":"calibration","name":"reference","certificate":"L-204",
    "valid":{"from":"2026-01-01","through":"2026-12-31"},"offset":0.00,"uncertainty":0.20},
  {"kind":"comparison","date":"2026-06-10","uncertainty":0.50,
    "from":{"name":"reference","reading":22.00},"to":{"name":"north","reading":24.00}}]}
```

The farmer acknowledges the day, which closes the case, and then reads the advice.

```sh
summer='from=2026-06-01&through=2026-08-31'
send $farmer POST /cases/$id/acknowledge '{"days":["2026-06-02"]}'
send $farmer GET "/probes/$north/advice?$summer"
```
```json
{"status":"closed"}
{"items":[{"date":"2026-06-02","driest":21.00,"offset":-2.00,"corrected":19.00,"advice":"irrigate"}]}
```

## When a loop blocks a case

South reads 23, but that's once typed as 32. The loop through the reference, north and south now
disagrees, so south's case can't be approved.

```sh
south=$(send $technician POST /probes '{"name":"south"}' | field id)
compare $reference 22 $south 23
compare $north 24 $south 32
id=$(open_case $south)
send $agronomist POST /cases/$id/approve '{"offset":-1}'
send $agronomist GET "/suspects?$summer"
```
```json
{"error":"contradicted","message":"it relies on a loop that disagrees"}
{"items":[{"contradiction":{"disagreement":9.00,"uncertainty":1.50},"fewest":1,
  "suspects":[{"certain":false},{"certain":false},{"certain":false}]}]}
```

Each item is a **group** of loops that share measurements. A **remedy** is a smallest set of a
group's measurements whose withdrawal would leave no loop that disagrees, and `fewest` is its size.
The **suspects** are the measurements that are in some remedy, in the order recorded, and one is
`certain` if it's in them all. If a remedy would take more than 3, `fewest` is null and there are no
suspects.

Here the three comparisons tie, so the technician repeats two of them, which leaves one suspect. The
agronomist tries the proposal without it, sees that no offset rests on it, and withdraws it.

```sh
compare $reference 22 $north 24
compare $reference 22 $south 23
suspect=$(send $agronomist GET "/suspects?$summer" | field id)
send $agronomist GET "/probes/$south/proposal?$summer&without=$suspect"
send $agronomist GET /measurements/$suspect/cases
send $agronomist POST /measurements/$suspect/withdraw '{"reason":"23 was typed as 32"}'
send $agronomist POST /cases/$id/approve '{"offset":-1,"uncertainty":0.7}'
```
```json
{"verdict":"supported","offset":-1.00,"uncertainty":0.70}
{"items":[],"next":null}
{"withdrawn":{"reason":"23 was typed as 32"}}
{"status":"closed","approval":{"offset":-1.00,"uncertainty":0.70,"changed_days":[]}}
```

## Warnings

### Before you withdraw a suspect

- **Suspects are only the simplest explanation.** Two comparisons that share a mistake can outvote
  a correct one, which is then `certain`. Check the field notes, since a withdrawal is final.
- **A tie calls for a fresh comparison.** Withdrawing the wrong suspect clears the loop, but can
  leave the error in an offset.
- **A mistake that's on no loop can't be found.** Nor can one that's within the uncertainty of every
  loop that it's on.
- **Withdrawing revokes nothing.** If the measurement has cases, revoke or replace each of them.

### Sending a measurement again

**A measurement that's sent twice counts twice,** so a mistake that's resent can outvote the right
one. Give each measurement a key of its own, such as a UUID, in the `idempotency-key` header, and
after a timeout send the very same request with the same key. If one did go in twice, have an
agronomist withdraw the copy.

- A repeat saves nothing, and gets the first reply. If the sender's role has been set or taken away
  since, it gets 409 `already_done` instead.
- **A key lasts 24 hours from its first use,** through restarts and new logins. After that a repeat
  counts again, so look in `/probes/:id/measurements` first.
- A key is its sender's own, and doesn't stop another technician from entering the same values.
- Another request under the same key gets 409 `key_reused`, even if only its spacing differs.

### Giving someone a role

Anyone can join, and two names can look alike, such as "ann" and "ann" with a Cyrillic first letter.
**So never go by the name in `/people` alone.** Ask each person, in a way that you trust, for the
`id` that they were shown on joining or logging in, and give the role to that id. Don't ask for the
`token` beside it, which would let you act as them.

### Replacing the administrator

Only the administrator who was added last is in control. Each earlier one is an ordinary member, and
keeps any role. **Starting with a name that a member already has, or with none, changes nothing, not
even a password.** So if the administrator has left, or their password has leaked:

1. Restart with an `ADMIN_NAME` that no member has, even in other capitals, and a new
   `ADMIN_PASSWORD` of at least 8 characters.
2. Log in under that name, and check that `GET /people` gets 200. If the name was taken or the
   password was refused, the server still starts, and the old administrator is still in control.
3. Take away the old account's role with `DELETE /people/:id/role`, since its password and tokens
   still work. Check everyone else's role too, as whoever had that account could hand them out.

## Routes

| Route | Who | What it does |
|-|-|-|
| `POST /join`, `/login`, `/logout` | anyone | Starts or ends a session. A new member has no role |
| `GET /people` | administrator | Lists members, with their ids and roles |
| `PUT`, `DELETE /people/:id/role` | administrator | Gives a member one role, or takes it away |
| `POST /probes` | technician | Registers a probe. Without `irrigation`, it gives no advice |
| `GET /probes`, `/probes/:id` | staff, farmer | Shows probes |
| `POST /probes/:id/readings` | technician | Saves a whole batch or none of it. Repeats are ignored, and 409 `reading_exists` names the first reading that differs |
| `GET /probes/:id/readings?from&through` | staff, farmer | Lists raw readings |
| `GET /probes/:id/advice?from&through` | staff, farmer | Gives each day's offset and advice |
| `POST /calibrations`, `/comparisons` | technician | Records a measurement |
| `GET /measurements/:id`, `/probes/:id/measurements` | staff | Shows measurements |
| `POST /measurements/:id/withdraw` | agronomist | Sets one aside, with a `reason` |
| `GET /measurements/:id/cases` | staff | Lists the cases whose approved chain has it, and whose offset is still in use |
| `GET /probes/:id/proposal?from&through&without` | staff | Gives a `verdict` of `supported`, `contradicted` or `no_chain`, with the chain and any loop |
| `GET /contradictions?from&through&without` | staff | Shows one disagreeing loop from each group that has one |
| `GET /suspects?from&through&without` | staff | Names the measurements that may be at fault in each of those groups |
| `POST /cases` | staff | Opens a case for a probe and a span |
| `GET /cases?probe&status`, `/cases/:id` | staff, farmer | Shows cases. One approved case also has its `basis`. For one case, staff also get its approved `chain`, and today's verdict as `review` |
| `POST /cases/:id/approve` | agronomist | Applies the `offset`, or gets 409 `no_chain`, `contradicted` or `different_offset`. If `uncertainty` is sent too and isn't the proposal's, it gets 409 `different_uncertainty` |
| `POST /cases/:id/reject` | agronomist | Ends an open case, with a `reason` |
| `POST /cases/:id/revoke` | agronomist | Takes an approval back, with a `reason`, or gets 409 `not_approved` or `already_revoked` |
| `POST /cases/:id/acknowledge` | its farmer | Closes a case, given exactly the listed `days` |
| `GET /healthz` | anyone | Says that the server is up |

An error is `{"error": code, "message": text}`. A list that has a `next` takes it back as
`?cursor=`.

A farmer sees only their own probes and cases. A basis also shows them the probes that are no
farmer's, but **not another farmer's probe.** Its side of a comparison is `{}`, and its calibration
has only `kind`, `valid` and `uncertainty`. Staff see everything.

`without` is optional, and takes 1 to 20 measurement ids, separated by commas. The reply is what it
would be if those had been withdrawn, and nothing is saved. An id that names no measurement gets 400
`unknown_measurement`.

A measurement's cases are ordered, paged and shown as in `/cases`. Each also has `applies`, the
spans that its offset still corrects.

Revoking replies 201 with a new case, which has the old one's id as `revokes`, and a `revocation`
with its `reason`, `changed_days` and `signed`. If it lists any days, it waits for the farmer. The
old case stays as it was, and gains `revoked_by`. That reply alone also has `cleared`, the spans
that the offset corrected until then, with or without readings. **If that's `[]`, nothing was taken
back.** Any other date of the span was taken by a later approval, and keeps that one's offset unless
it's revoked too.

## Limits

- Only comparisons inside a span are checked against each other. So before trusting a narrow span,
  the agronomist should look at `/contradictions` for wider dates.
- A recalibration that disagrees with the certificate before it blocks the spans that touch both, so
  those have to be split.
- A body may be 64 KiB, which is about 1,200 readings, and an acknowledgment may be 2 MB. A name may
  be 200 bytes, a reason 4,000, and a page's `limit` 1 to 1,000.
- All data is held in memory as well as on disk. With 5,000 probes, 100,000 comparisons and a
  million readings, the server used 220 MB. Every approval also keeps its chain for good, at about
  260 MB for a million steps of chain. **Once the data fills three quarters of the server's memory,
  writes get 507, and that includes revocations.** Advice can still be read. Restart with more
  memory, or with a higher `STET_MEMORY` if that's what limits it.
- An approval that needs over about a second gets 422, and has to be split into shorter spans. With
  100,000 comparisons and a million readings in its span, one took about 0.35 s. A probe's other
  approvals add little, and with 10,000 of them it took about 0.01 s.
- A revocation has the same second, and can't be split. It takes about 0.12 s for each million
  readings in its span, so there's time for at least 6 million. If later approvals have cut the span
  into pieces, the time grows as the square of their number, and 10,000 took 0.2 to 0.3 s. Past the
  second it gets 422, but the offset can still be replaced.
- `/suspects` gets 3 s of CPU time. Past that, or a request's memory, it gets 422 `too_much_work`,
  and never part of a list. Three mistakes among 100,000 comparisons took 0.2 s, but three long
  loops in one group took 1 s at 40 comparisons each, and were refused at 300. A shorter span or a
  fresh comparison across a loop cuts the work.
- A measurement's cases are found by reading through all cases. With 9,000 approvals of one probe in
  use, a page of 100 took 0.25 s.
- A basis isn't paged. With the longest names, a chain of 5,000 probes is 2.6 MB, one of 50,000 was
  still shown, and at 100,000 the staff's reply got 507.

## What's proved, and what's only tested

`stet prove --thorough` runs the proofs, and `stet test --thorough --scripts` runs the tests. The
numbers below are those of the rules in [NOTES.md](NOTES.md), which also has the finer points.

The proofs trust the store, and trust each handler to pass on the real caller. They cover requests
that finish, and each change as it's saved, but not older rows or how long a reply takes. A server
that refused everything would pass most of them, so only tests show that a valid request is
accepted.

The three searches, for a chain, for the loops that it relies on and for one that disagrees, aren't
proved. Each has its answer **checked on every call**, and a wrong one would get 500 and save
nothing. A proof that's marked † rests on these checks: that the chain is unbroken and adds up, that
what's left out of the search for loops is on no chain to the probe, and that this search ends with
offsets that fit every measurement or with a loop that disagrees.

| Rule | What's proved | What's only tested |
|-|-|-|
| 1. Chains | An approved chain runs unbroken from the laboratory to the probe, through measurements as they were recorded, none of them withdrawn at the time. Its calibration covers the span, and the day of each of its comparisons.† | A chain is found whenever there is one, and it's the least uncertain. |
| 2. Offsets | An approved offset and its uncertainty are the chain's sums. If each measurement is as good as it says and no probe drifted, the true offset is within that uncertainty.† | An approval that names another offset or uncertainty is refused. |
| 3. Loops | No offset is approved while a loop disagrees that shares a measurement with any chain to the probe. That covers chains and loops that pass no probe twice, among the span's measurements that haven't been withdrawn. A loop that blocks a proposal really does disagree.† | A loop off to one side blocks nothing. `/contradictions` shows a loop from each group that has one. |
| 4. Records | A reading or a probe is never altered or removed. A measurement names registered probes, and can only be withdrawn, once, by an agronomist. | Only a technician records. A refused batch names the right reading. A measurement that's resent under its key within a day counts once. |
| 5. Changed days | An approval or a revocation lists exactly the days whose advice it changes, given each day's driest reading at that moment, in order and with the right `was` and `now`. Only the probe's farmer closes a case that lists any. | The farmer has to name exactly those days. The replies have those days, the offset and the right `status`. |
| 6. Decisions | Only an agronomist decides or revokes, in their own name, and no decision is rewritten. Only an approval is revoked, once and for good, and together with a new case for its probe and span. | Of two decisions that race, only one counts. An approval or a revocation that meets a crash or a disk fault is saved whole or not at all. |
| 7. Privacy | A farmer who asks for someone else's probe, readings, advice or case is refused just as for a made-up id, and no page of probes or cases has one. Apart from its basis, their own probe or case is shown from nothing but that stored probe and case. A basis hides a neighbor's names, readings, certificates and offsets, but not dates, uncertainties or places in the chain. | A farmer who reads a case isn't sent its stored `chain`, which can have a neighbor's ids and numbers. Their own readings, advice and cursors, and the refusals of other routes, don't depend on a neighbor's data. |
| 8. Revoking | A day has the offset of the latest approval that covers it, or 0 if there's none or that one is revoked. Revoking changes no offset but on the dates that the approval corrected, and `cleared` is exactly those. | The advice and `cleared` reach the replies, and no other reply has `cleared`. |
| 9. Suspects | Given a group, `fewest`, the suspects and `certain` are as described above, and withdrawing a suspect leaves one fewer to withdraw.† | The evidence is split into the right groups, and each suspect is shown as it's stored. An ordinary season gets its answer, and too much work gets 422. |
| 10. `without` | It uses just the measurements that really withdrawing would leave. Rule 3 is about the stored ones, so it lets no approval past. | Its ids are read and refused rightly, and its reply is the one that follows a real withdrawal. |
| 11. A measurement's cases | A case qualifies just when its approved chain has the measurement and its offset still corrects some date. `applies` is exactly those dates. Any offset but 0 comes from a case that applies on that day. | The pages reach every such case, and send `applies` on. |
| 12. Basis | `GET /cases/:id` has one just when the case has an approval, and `/cases` never does. It has the approved chain's recorded values in order, and stays the same while its reader's role does. | It's written rightly as JSON, and no other reply has one. |
| 13. Administrator | Only an administrator changes roles. | Only an administrator lists members. The one who was added last is the only one, even after a crash. NOTES.md has one exception. |
| 14. Work | Nothing is proved. | A probe's other chains don't slow its advice, approvals or revocations. A review's work is in proportion to its span's measurements. |

Two more rules aren't proved, but are **checked as each change is saved**. No probe has the
laboratory's id, so a comparison can't pose as a calibration. And a new approval sorts after its
probe's earlier ones, so it's the one that applies.
