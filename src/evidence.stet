// What the stored measurements say about a span, and whether they bear out an approval.
part of state

// The measurements that say something about this span, and haven't been withdrawn.
pub fn State.evidence(self, span: Span) -> List<Link> {
  claim every link in result { is_evidence(@measurements, span, link) }
  claim every link: Link {
    if is_evidence(@measurements, span, link) { result.has(link) }
  }

  prove every date: Date {
    if span.from <= date { span.from.day_number() <= date.day_number() }
  } by {
    time.epoch_day_is_monotonic(date, span.from)
  }

  var found = List<Link>()
  for row in @measurements.all_by(it => it.last_day).from(span.from.day_number()) {
    invariant every link in found { is_evidence(@measurements, span, link) }
    invariant every link: Link {
      if is_evidence(@measurements, span, link) {
        found.has(link) or _rest.rows_left().has(link.measurement)
      }
    }

    Measurement { finding, withdrawn, .. } = row.value()
    if withdrawn is none and finding.dates().overlaps(span) {
      found.push(Link.of(row.key(), finding))
    }
  }

  found
}

spec fn is_evidence(measurements: Measurements, span: Span, link: Link) -> Bool {
  measurements.row(link.measurement) is some(stored)
    and stored.withdrawn is none
    and link == Link.of(link.measurement, stored.finding)
    and link.dates.overlaps(span)
}

// Checks an approval against the stored rows themselves, with no help from the index or the search.
fn State.bears_out(self, decided: Case) -> Bool {
  approval = decided.approval() else return true
  approval.proposal.is_traced(decided.probe, decided.span)
    and approval.proposal.chain.all(link => @has_standing(link))
}

fn State.has_standing(self, link: Link) -> Bool {
  measurement = @measurements.get(link.measurement) else return false
  stored = Link.of(link.measurement, measurement.finding)
  measurement.withdrawn is none and (link == stored or link == stored.reversed())
}
