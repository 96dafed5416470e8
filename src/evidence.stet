// What the stored measurements say about a span, and whether they support an offset.
part of state

// The measurements that say something about this span, and haven't been withdrawn.
pub fn State.evidence(self, span: Span) -> List<Link> {
  claim every link in result { is_evidence(@measurements, span, link) }
  claim every link: Link {
    if is_evidence(@measurements, span, link) { result.has(link) }
  }

  prove every date: Date {
    if span.from <= date { span.from.day_number() <= date.day_number() }
      and if date <= span.through { date.day_number() <= span.through.day_number() }
  } by {
    time.epoch_day_is_monotonic(date, span.from)
    time.epoch_day_is_monotonic(span.through, date)
  }

  (first, last) = (span.from.day_number(), span.through.day_number())
  var found = List<Link>()
  for row in @measurements.all_by(it => it.last_day).from(first).through(last) {
    invariant every link in found { is_evidence(@measurements, span, link) }
    invariant every link: Link {
      if is_evidence(@measurements, span, link) and link.dates.through.day_number() <= last {
        found.has(link) or _rest.rows_left().has(link.measurement)
      }
    }

    if as_evidence(row.key(), row.value(), span) is some(link) { found.push(link) }
  }

  // Only a calibration can overlap the span and outlast it, so no later comparison is visited.
  prove every link: Link {
    if is_evidence(@measurements, span, link) and link.dates.through.day_number() > last {
      @measurements.row(link.measurement)?.finding is some(:calibration(_))
    }
  }

  for row in @measurements.all_by(it => it.expiry).from(last + 1) {
    invariant every link in found { is_evidence(@measurements, span, link) }
    invariant every link: Link {
      if is_evidence(@measurements, span, link) {
        found.has(link) or _rest.rows_left().has(link.measurement)
      }
    }

    if as_evidence(row.key(), row.value(), span) is some(link) { found.push(link) }
  }

  found
}

// What the evidence would be if these measurements had been withdrawn.
pub fn State.evidence_without(self, span: Span, ids: [Str]) -> List<Link> {
  claim every after: Measurements {
    if differs_by_withdrawing(@measurements, after, ids) {
      every link: Link { result.has(link) == is_evidence(after, span, link) }
    }
  }

  var found = @evidence(span)
  found.retain(link => not ids.has(link.measurement))
  found
}

// Whether `after` has each of these withdrawn, and is otherwise the same.
spec fn differs_by_withdrawing(before: Measurements, after: Measurements, ids: [Str]) -> Bool {
  every id: Text {
    if ids.has(id) { after.row(id)?.withdrawn is not none } else { after.row(id) == before.row(id) }
  }
}

fn as_evidence(id: Str, stored: Measurement, span: Span) -> Link? {
  if stored.withdrawn is not none or not stored.finding.dates().overlaps(span) { return none }
  Link.of(id, stored.finding)
}

spec fn is_evidence(measurements: Measurements, span: Span, link: Link) -> Bool {
  measurements.row(link.measurement) is some(stored)
    and stored.withdrawn is none
    and link == Link.of(link.measurement, stored.finding)
    and link.dates.overlaps(span)
}

fn State.has_standing(self, link: Link) -> Bool {
  measurement = @measurements.get(link.measurement) else return false
  stored = Link.of(link.measurement, measurement.finding)
  measurement.withdrawn is none and (link == stored or link == stored.reversed())
}

// Whether every loop that an approval for this probe would rely on agrees. It's said of every list
// of stored measurements, so that it doesn't depend on the code that finds them.
spec fn relied_loops_agree(measurements: Measurements, probe: Str, span: Span) -> Bool {
  every evidence: List<Link> {
    every path: List<Link> {
      if evidence.all(link => is_evidence(measurements, span, link))
          and reliance.is_relied_loop(path, evidence, probe) {
        loops.agrees(path)
      }
    }
  }
}

pub fn State.review(self, probe: Str, span: Span) -> Review {
  claim if result is :supported(proposal) {
    proposal.is_traced(probe, span) and every link in proposal.chain { @has_standing(link) }
  }

  claim if result is :supported(_) { relied_loops_agree(@measurements, probe, span) }

  whole = @evidence(span)
  prove every evidence: List<Link> {
    if evidence.all(link => is_evidence(@measurements, span, link)) {
      every path: List<Link> {
        if reliance.is_relied_loop(path, evidence, probe) {
          reliance.is_relied_loop(path, whole, probe)
        }
      }
    }
  } by {
    reliance.more_evidence_hides_no_loop(evidence, whole, probe)
  }

  review.assess(whole, probe, span)
}

// No test can break a rule that's only proved, so this shows that it does refuse something: a probe
// with two certificates that disagree.
pub proof fn clashing_certificates_block_approval(
  measurements: Measurements,
  span: Span,
  first: Link,
  second: Link,
) {
  require is_evidence(measurements, span, first), is_evidence(measurements, span, second)
  require first.from == links.laboratory, second.from == links.laboratory
  require first.to == second.to, first.to != links.laboratory
  require first.difference - second.difference > first.uncertainty + second.uncertainty
  claim not relied_loops_agree(measurements, first.to, span)

  both: List<Link> = [first, second]
  chain: List<Link> = [first]
  path: List<Link> = [first, second.reversed()]
  prove reliance.is_simple_path(chain, links.laboratory, first.to)
    and links.is_drawn_from(chain, both)
  prove reliance.is_relied_loop(path, both, first.to) and not loops.agrees(path)
}
