# Soil Probe Correction Review

An HTTP service that traces side-by-side comparisons of soil probes back to a laboratory
calibration, proposes an offset for each probe, and finds comparisons that contradict each other.
An agronomist approves an offset for a span of dates. If that changes past irrigation advice, the
case stays open until the farmer acknowledges the days. [NOTES.md](NOTES.md) has the rules, and the
choices that were made where the spec is silent.

## Running it

```sh
stet build
ADMIN_NAME=admin ADMIN_PASSWORD='a long password' tmp/main
```

It listens on `HOST` and `PORT` (127.0.0.1:8080), and keeps its data in the folder `DATA` (data/).
In another shell, this takes one case from start to finish:

```sh
url=http://127.0.0.1:8080
field() { grep -o "\"$1\":\"[^\"]*" | head -1 | cut -d'"' -f4; }
send() { curl -s -X "$2" "$url$3" -H "Authorization: Bearer $1" ${4:+--json "$4"}; echo; }
enter() { curl -s "$url/$1" --json '{"name":"'$2'","password":"a long password"}'; }

# People join, and the administrator gives each a role.
admin=$(enter login admin | field token)
for role in technician agronomist farmer; do
  member=$(enter join $role | field id)
  send $admin PUT /people/$member/role '{"role":"'$role'"}'
done
technician=$(enter login technician | field token)
agronomist=$(enter login agronomist | field token)
farmer=$(enter login farmer | field token)

# The farmer's probe reads 2 points above a calibrated reference.
reference=$(send $technician POST /probes '{"name":"reference"}' | field id)
north=$(send $technician POST /probes \
  '{"name":"north","irrigation":{"farmer":"'$member'","threshold":20}}' | field id)
send $technician POST /calibrations '{"probe":"'$reference'","certificate":"L-204",
  "valid":{"from":"2026-01-01","through":"2026-12-31"},"offset":0,"uncertainty":0.2}'
send $technician POST /comparisons '{"date":"2026-06-10","uncertainty":0.5,
  "first":{"probe":"'$reference'","reading":22},"second":{"probe":"'$north'","reading":24}}'
send $technician POST /probes/$north/readings \
  '{"readings":[{"date":"2026-06-02","time":"06:00","value":21}]}'

# The proposal is -2.00, give or take 0.70, which turns June 2 from "hold" to "irrigate".
id=$(send $technician POST /cases \
  '{"probe":"'$north'","span":{"from":"2026-06-01","through":"2026-08-31"}}' | field id)
send $agronomist GET /cases/$id
send $agronomist POST /cases/$id/approve '{"offset":-2,"uncertainty":0.7}'

# The farmer reads the `basis`, which is certificate L-204 and then June 10, and acknowledges.
send $farmer GET /cases/$id
send $farmer POST /cases/$id/acknowledge '{"days":["2026-06-02"]}'
send $farmer GET "/probes/$north/advice?from=2026-06-01&through=2026-06-30"
```

### From a blocked case to an approval

This goes on in the same shell.

```sh
summer='from=2026-06-01&through=2026-08-31'
compare() { send $technician POST /comparisons '{"date":"2026-06-10","uncertainty":0.5,
  "first":{"probe":"'$1'","reading":'$2'},"second":{"probe":"'$3'","reading":'$4'}}'; }

# South reads 23, but that's once typed as 32. So approving its case gets `contradicted`.
south=$(send $technician POST /probes '{"name":"south"}' | field id)
compare $reference 22 $south 23
compare $north 24 $south 32
id=$(send $technician POST /cases \
  '{"probe":"'$south'","span":{"from":"2026-06-01","through":"2026-08-31"}}' | field id)
send $agronomist POST /cases/$id/approve '{"offset":-1}'

# Withdrawing any of the three comparisons would clear the loop, so none is `certain`.
send $agronomist GET "/suspects?$summer"

# Two fresh comparisons leave one suspect, which is.
compare $reference 22 $north 24
compare $reference 22 $south 23
suspect=$(send $agronomist GET "/suspects?$summer" | field id)

# Without it, the proposal would be -1.00, give or take 0.70. No offset in use rests on it.
send $agronomist GET "/probes/$south/proposal?$summer&without=$suspect"
send $agronomist GET /measurements/$suspect/cases

send $agronomist POST /measurements/$suspect/withdraw '{"reason":"23 was typed as 32"}'
send $agronomist POST /cases/$id/approve '{"offset":-1,"uncertainty":0.7}'
```

Withdrawing revokes nothing. So if the measurement does have cases, revoke or replace each of them.

- **Suspects are only the simplest explanation.** Two comparisons that share a mistake can outvote
  a correct one, which is then `certain`. Check the field notes, since a withdrawal is final.
- **A tie calls for a fresh comparison.** Withdrawing the wrong suspect clears the loop, but can
  leave the error in an offset.
- **A mistake that's on no loop can't be found,** since nothing disagrees with it. Nor can one
  that's within the uncertainty of every loop that it's on.

### Sending a measurement again

**A comparison or a calibration that's sent twice counts twice,** since a resend can't be told from a
fresh one with the same values. A mistake that's resent can then outvote the right one, and make that
the `certain` suspect. So give each measurement a key of its own, such as a UUID, in the
`idempotency-key` header. After a timeout, send the very same request with the same key:

```sh
for try in 1 2; do
  curl -s "$url/comparisons" -H "Authorization: Bearer $technician" \
    -H 'idempotency-key: south-2026-06-11-1' --json '{"date":"2026-06-11","uncertainty":0.5,
    "first":{"probe":"'$reference'","reading":22},"second":{"probe":"'$south'","reading":23}}'
done
```

- A repeat saves nothing, and gets the first reply, with the same id. If the sender's role has been
  set or taken away since, it gets 409 `already_done` instead.
- **A key lasts 24 hours from its first use,** through restarts and new logins. After that a repeat
  counts again, so look in `/probes/:id/measurements` first.
- A key is its sender's own, and doesn't stop another technician from entering the same values.
- Another request under the same key gets 409 `key_reused`, even if only its spacing differs.

If a measurement did go in twice, have an agronomist withdraw the copy.

### Giving someone a role

Anyone can join, and two names can look alike, such as "ann" and "ann" with a Cyrillic first letter.
**So never go by the name in `/people` alone.** Get from each person, face to face or in another way
that you trust, the `id` that they were shown on joining or logging in, and give the role to that id.
Ask for just the `id`, since the `token` beside it would let you act as them.

### Replacing the administrator

Only the administrator who was added last can list members or change a role, even in data that had
several. Each earlier one is an ordinary member, with old tokens too, and keeps any role until it's
taken away. **Starting with a name that a member already has, or with none, changes nothing, not even
a password.** So if the administrator has left, or their password has leaked:

1. Restart with an `ADMIN_NAME` that no member has, even in other capitals, and a new
   `ADMIN_PASSWORD` of at least 8 characters.
2. Log in under that name, and check that `GET /people` gets 200. If the name was taken or the
   password was refused, the server still starts, and the old administrator is still in control.
3. Take away the old account's role with `DELETE /people/:id/role`, since its password and tokens
   still work. Check everyone else's role too, as whoever had that account could hand them out.

## Routes

Moisture is in percent, from 0 to 100, with up to two decimal places. An offset is added to a raw
reading, and an uncertainty is above 0. Dates and times are the farm's own, and a span includes both
of its ends. *Staff* are technicians and agronomists. A farmer sees only their own probes and cases,
and what a case's basis shows of probes that are no farmer's.

| Route | Who | What it does |
|-|-|-|
| `POST /join`, `/login`, `/logout` | anyone | Starts or ends a session. A new member has no role |
| `GET /people` | administrator | Lists members, with their ids and roles |
| `PUT`, `DELETE /people/:id/role` | administrator | Gives a member one role, or takes it away |
| `POST /probes` | technician | Registers a probe. Without `irrigation`, it gives no advice |
| `GET /probes`, `/probes/:id` | staff, farmer | Shows probes |
| `POST /probes/:id/readings` | technician | Saves a whole batch or none of it. Repeats are ignored, and 409 `reading_exists` names the first reading that differs |
| `GET /probes/:id/readings?from&through` | staff, farmer | Lists raw readings |
| `GET /probes/:id/advice?from&through` | staff, farmer | Gives each day's offset and advice |
| `POST /calibrations`, `/comparisons` | technician | Records a measurement |
| `GET /measurements/:id`, `/probes/:id/measurements` | staff | Shows measurements |
| `POST /measurements/:id/withdraw` | agronomist | Sets one aside, with a `reason` |
| `GET /measurements/:id/cases` | staff | Lists the cases whose approved chain has it, and whose offset is still in use |
| `GET /probes/:id/proposal?from&through&without` | staff | Gives a `verdict` of `supported`, `contradicted` or `no_chain`, with the chain and any loop |
| `GET /contradictions?from&through&without` | staff | Shows one disagreeing loop from each group of interlocking loops |
| `GET /suspects?from&through&without` | staff | Names the measurements that may be at fault in each of those groups |
| `POST /cases` | staff | Opens a case for a probe and a span |
| `GET /cases?probe&status`, `/cases/:id` | staff, farmer | Shows cases. One approved case also has its `basis`. For one case, staff also get its approved `chain`, and today's verdict as `review` |
| `POST /cases/:id/approve` | agronomist | Applies the `offset`, or gets 409 `no_chain`, `contradicted` or `different_offset`. If `uncertainty` is sent too and isn't the proposal's, it gets 409 `different_uncertainty` |
| `POST /cases/:id/reject` | agronomist | Ends an open case, with a `reason` |
| `POST /cases/:id/revoke` | agronomist | Takes an approval back, with a `reason`, or gets 409 `not_approved` or `already_revoked` |
| `POST /cases/:id/acknowledge` | its farmer | Closes a case, given exactly the listed `days` |
| `GET /healthz` | anyone | Says that the server is up |

A case is `open`, `rejected`, `awaiting_farmer` or `closed`. A list that has a `next` takes it as
`?cursor=`, and a `limit` of up to 1,000. An error is `{"error": code, "message": text}`. A body may
be 64 KiB, which is about 1,200 readings, and an acknowledgment may be 2 MB.

A `basis` has an entry for each measurement of the approved chain, from the laboratory to the case's
probe, and no ids. It stays the same whatever happens after the approval.
- A `kind` of `calibration` has the probe's `name`, and its `certificate`, `valid`, `offset` and
  `uncertainty`.
- A `comparison` has its `date` and `uncertainty`, and the sides `from` and `to`, each with a `name`
  and a `reading`. `from` is the one nearer the laboratory.
- **A farmer isn't shown another farmer's probe.** Its side of a comparison is `{}`, and its
  calibration has only `kind`, `valid` and `uncertainty`. Staff see everything.

Revoking replies 201 with a new case. That has `revokes`, the old case's id, and `revocation`, with
its `reason`, `changed_days` and `signed`. If it lists any days, it waits for the farmer as an
approval does. The old case stays as it was, and gains `revoked_by`.

That reply alone also has `cleared`: the dates on which the approval applied until then, with or
without readings, in the form of `applies`. **If it's `[]`, nothing was taken back.** Any other date
of the span was taken by a later approval, and keeps that one's offset unless it's revoked too.

A *remedy* is a smallest set of a group's measurements whose withdrawal would leave no disagreeing
loop in it. Each item of `/suspects` has the group's `contradiction`, the size of a remedy as
`fewest`, and as `suspects` every measurement that's in one, in the order recorded. A suspect is
`certain` if it's in them all. If a remedy would take more than 3, `fewest` is null and there are no
suspects.

`without` is optional, and takes 1 to 20 measurement ids, separated by commas. The reply is what it
would be if those had been withdrawn, and nothing is saved. An id that names no measurement gets 400
`unknown_measurement`.

A measurement's cases are ordered, paged and shown as in `/cases`. Each also has `applies`, the
spans that its offset still corrects.

## Limits

- Only comparisons inside a span are checked against each other. So before trusting a narrow span,
  the agronomist should look at `/contradictions` for wider dates.
- A recalibration that disagrees with the certificate before it blocks spans that touch both, and
  those have to be split.

All data is held in memory as well as on disk. With 5,000 probes, 100,000 comparisons and a million
readings of one probe in one span, the server used 220 MB, and an approval took about 0.35 s. One
that needs over about a second is refused with 422, and has to be split into shorter spans.
Comparisons outside the span add nothing to that time.

The length of a probe's other approved chains adds nothing to the work of its advice, an approval or
a revocation. Their number adds a little: with 10,000, each of those took about 0.01 s. But every
approval keeps its chain for good, and a million links in all take about 260 MB. **Once the data
fills three quarters of the server's memory, writes get 507, and that includes revocations.** Advice
can still be read. Restart with more memory, or a higher `STET_MEMORY` if that's what limits it.

A revocation takes about 0.12 s for each million of its probe's readings in the span. It has the same
second to work in, which is enough for at least 6 million, and its span can't be split. It's also
slower if later approvals have cut that span into pieces: 10,000 took 0.2 s, and the time grows as
the square of their number. Past the second it gets 422, though the offset can still be replaced.

`/suspects` gets 3 s of CPU time. Past that, or a request's memory, it's refused with 422
`too_much_work`, and never gives part of a list. With three mistakes, 500 comparisons of 200 probes
took under 0.01 s, and 100,000 of 5,000 took 0.2 s. What's slow is several mistakes on long loops
with no comparisons across them: three loops of 40 in one group took 1 s, and three of 300 were
refused. A shorter span or a fresh comparison across a loop cuts the work.

A measurement's cases are found by reading through all cases, and each one that's listed is checked
against its probe's later approvals. With 9,000 approvals of one probe in use, a page of 100 took
0.25 s.

A basis isn't paged. For a chain of 5,000 probes with the longest names, it's 2.6 MB and took under
0.01 s. With such names, a chain of 50,000 was still shown, but at 100,000 the staff's reply, which
also has `chain` and `review`, ran out of memory and got 507.

## What's proved, and what isn't

The proofs trust the store. They're about requests that finish, and a server that refused everything
would pass most of them, so it's tests that show that a valid request is accepted. A rule covers each
change as it's saved, and doesn't look back at older rows.

**Proved for every route,** and checked again as each change is saved:
- A raw reading or a probe is never altered or removed.
- A calibration or a comparison names only registered probes. Once saved, it can only be withdrawn,
  once, by an agronomist.
- Only an agronomist decides a case, and the decision names them and is never rewritten.
- Only an agronomist revokes, in their own name. Only an approval is revoked, once and for good, and
  together with a new case for its probe and span. Its approval, chain and status stay as they were.
- A case that lists changed days, even a revocation, is closed only by its probe's farmer.
- An approved chain runs unbroken from the laboratory to the probe, with the values, uncertainties
  and dates that were recorded. None of its measurements had been withdrawn when it was approved,
  though one may be later. The offset and its uncertainty are their sums. Its calibration covers the
  whole span, and the day of each of its comparisons. This rests on the first check below.

**Proved for every route,** and not checked again as it's saved:
- No offset is approved while a loop disagrees that shares a measurement with any chain to its probe.
  That covers every stored measurement that overlaps the span and hasn't been withdrawn. A chain or
  a loop passes no probe twice. This rests on the second and third checks below.
- An approval lists exactly the days in its span whose advice it changes, once each and in order,
  with the right `was` and `now`. That's judged by each day's driest reading and its offset at the
  moment of approval. A reading that arrives later adds no day to the list.
- A revocation sets the offset to 0 on the days that its approval covers and no later one does. Every
  other day, of every probe, keeps its offset. It lists exactly the days whose advice that changes,
  judged in the same way.
- Nothing that happens after an approval changes the basis that someone is shown, unless their own
  role changes.

**Proved of what a farmer reads,** trusting each handler to pass on the real caller:
- Asking for someone else's probe, readings, advice or case gets just the refusal that a made-up id
  does, whatever is stored.
- No page of probes or cases has someone else's on it.
- `GET /cases/:id` has a basis just when the case has an approval, and `/cases` never has one. It
  shows the approved chain's measurements in order, with the names and values that were recorded,
  and with `from` nearer the laboratory. This holds for staff too.
- A farmer's basis leaves out the names, readings, certificates and offsets of other farmers' probes,
  and nothing else. It does show where such a probe is in the chain, and its measurements' dates and
  uncertainties.
- Outside the basis, the reply to `GET /probes/:id` or `/cases/:id` is made from nothing but that
  probe, that case and the farmer's role. But a stored case includes its `chain`, which can have a
  neighbor's probe ids, calibration offset and differences in readings. **That a farmer isn't sent
  the `chain` is only tested.** They're meant to see its totals, the offset and its uncertainty.
- The function that prepares a case for a reply copies its approved offset, uncertainty and changed
  days faithfully. It does the same for a revocation's days, and calls the revocation
  `awaiting_farmer` until any are acknowledged. That the routes send those on unchanged, and that an
  approved case shows the right `status`, is only tested.

None of that covers what a farmer could learn from how long a reply takes.

**Proved of the arithmetic:**
- A day's offset is that of the latest approval that covers it. It's 0 if there's none, or if that
  one has been revoked.
- A revocation's `cleared` is exactly the dates that the approval corrected just before, in order,
  with no two spans touching, and afterward it corrects none. That the route sends it on unchanged
  is only tested.
- If each measurement is as good as it says, and the probes didn't drift during the span, no loop
  disagrees, and the true offset is within the uncertainty of the one that's proposed. That rests on
  the first check below.
- A loop that blocks a proposal is made of the span's measurements, and really does disagree. That
  rests on the third check below.

**Proved of tracking down a mistake:**
- Given a group, `fewest` is the size of a remedy, and is null just when that's over 3. The suspects
  are exactly the measurements in some remedy, once each and in order of id, and are `certain` just
  when they're in every one. Withdrawing one leaves one fewer to withdraw from the rest of its
  group. This rests on the third check below. Splitting the evidence into groups is only tested.
- Trying a withdrawal uses just the measurements that would be left after really withdrawing. The
  rule above on approvals and loops is about the stored ones, so no trial gets past it.
- A case qualifies for a measurement's list just when its approved chain has that measurement and
  its offset still applies on some date. `applies` is exactly those dates, in order, with no two
  spans touching. Any offset but 0 that a day has comes from a case that applies on it. That the
  pages reach every such case is only tested.

**Checked on every call.** The three searches aren't proved. Each checks its own answer, and if that
were wrong, the request would get 500 and save nothing.
1. The chain that was found is unbroken, has the right dates, and adds up.
2. Each measurement that's left out of the search for loops is on no chain to the probe.
3. That search ends with offsets that fit every measurement in it, or with a loop that disagrees.

**Only checked as each change is saved:**
- Only the administrator changes roles.
- No probe has the laboratory's id, so a comparison can't pose as a calibration.
- A new approval sorts after its probe's earlier ones, so that it's the one that applies.

**Only tested:**
- That the administrator who was added last is the only one, over generated starts and joins, and
  with crashes and disk faults during a start. NOTES.md has one exception, for older data that was
  written while the clock was set back.
- That a chain is found whenever there is one, that it's the least uncertain, that a loop off to one
  side blocks nothing, and that `/contradictions` shows a loop from each group that disagrees. These
  are compared with trying every chain and loop of small generated networks.
- That `/suspects` has the groups of `/contradictions`, and shows each suspect as it's stored. That
  an ordinary season gets its answer, over generated seasons, and that too much work gets 422.
- That `without` is read and refused rightly, and that the reply is the very one that follows a real
  withdrawal, over generated comparisons.
- That a review's work is in proportion to the span's measurements, on generated networks with long
  loops, and doesn't grow with comparisons on other dates.
- That the work of a probe's advice, approvals and revocations doesn't grow with its other cases'
  chains or changed days, over generated cases, and on the built server with 300 chains of 4,990.
- That the advice and the changed days reach the farmer's replies, and `applies` and `cleared` reach
  the staff's. Those are compared with a plain calendar, over generated readings, approvals,
  revocations and restarts. That no other reply has `cleared`.
- That a farmer's cursors and page sizes, their own readings and advice, and the refusals of writes
  and of staff's routes don't depend on another farmer's data. Every route but those for joining and
  logging in and out is asked before and after that data changes, and has to reply the same.
- How a basis is written as JSON. That the replies to approving and acknowledging, and a
  measurement's cases, have no basis.
- That an approval is refused if the agronomist names another offset or uncertainty, and that a
  refused batch names the right reading.
- That a comparison or a calibration counts once if it's resent under its key within a day, even in
  a race or after a crash, and twice otherwise.
- Who may record what, that the farmer has to name exactly the listed days, and the other replies.
- Requests that race, and crashes and disk faults during an approval or a revocation.
