// Measurements as the edges of a graph. Its points are the probes and the laboratory, whose offset
// is 0 by definition, so a calibration is just a comparison with the laboratory.
import ./measures { Difference, Percent, Span, Uncertainty }
import ./records { Comparison, Finding }

// A probe's id is hexadecimal, so no probe has this one.
pub const laboratory = "laboratory"

// Says that `to`'s offset is `from`'s plus `difference`, give or take `uncertainty`.
pub data Link {
  measurement: Text,
  from: Text,
  to: Text,
  difference: Difference,
  uncertainty: Uncertainty,
  dates: Span,
}

pub fn Link.of(measurement: Str, finding: Finding) -> Link {
  // The search and the check of a saved chain both call this, so a slip here would fool them both.
  claim result.measurement == measurement
  claim if finding is :calibration(calibration) {
    result.from == laboratory
      and result.to == calibration.probe
      and result.difference == calibration.offset
      and result.uncertainty == calibration.uncertainty
      and result.dates == calibration.valid
  }

  claim if finding is :comparison(comparison) {
    result.from == comparison.first.probe
      and result.to == comparison.second.probe
      and comparison.second.reading + result.difference == comparison.first.reading
      and result.uncertainty == comparison.uncertainty
      and result.dates.from == comparison.date
      and result.dates.through == comparison.date
  }

  dates = finding.dates()
  match finding {
    :calibration(calibration) => Link {
      measurement,
      from: laboratory,
      to: calibration.probe,
      difference: calibration.offset,
      uncertainty: calibration.uncertainty,
      dates,
    }
    :comparison(comparison) => Link {
      measurement,
      from: comparison.first.probe,
      to: comparison.second.probe,
      difference: comparison.first.reading - comparison.second.reading,
      uncertainty: comparison.uncertainty,
      dates,
    }
  }
}

pub fn Link.reversed(self) -> Link {
  claim result.from == @to and result.to == @from
  claim result.difference + @difference == 0 and result.uncertainty == @uncertainty
  claim result.measurement == @measurement and result.dates == @dates

  Link { ..self, from: @to, to: @from, difference: -@difference }
}

// A calibration has to last for the whole span, and a comparison has to be made within it. So the
// reference was in calibration on the day of every comparison, and on every day that's corrected.
pub fn Link.can_support(self, span: Span) -> Bool {
  if @from == laboratory or @to == laboratory { @dates.covers(span) } else { span.covers(@dates) }
}

// Whether the link is right, to within its uncertainty, if the points have these offsets.
pub fn Link.fits(self, offsets: Map<Text, Percent>) -> Bool {
  from = offsets.get(@from) else return false
  to = offsets.get(@to) else return false
  gap = i128(to.units) - i128(from.units) - i128(@difference.units)
  -@uncertainty.units <= gap <= @uncertainty.units
}

// Whether the links lead from `start` to `end` with no gap.
pub fn leads(path: [Link], start: Str, end: Str) -> Bool {
  path.size > 0
    and path[0].from == start
    and path[path.size - 1].to == end
    and every i in 1..path.size { path[i - 1].to == path[i].from }
}

// A path may follow each of its links in either direction.
pub spec fn is_drawn_from(path: [Link], evidence: [Link]) -> Bool {
  every link in path { evidence.has(link) or evidence.has(link.reversed()) }
}

pub fn total_difference(path: [Link]) -> Percent { path.sum(link => link.difference) }

pub fn total_uncertainty(path: [Link]) -> Percent { path.sum(link => link.uncertainty) }

// How far a path's total is from the real difference between its ends, if these are the offsets.
pub spec fn miss(path: [Link], offsets: Map<Text, Percent>) -> Int {
  if path.size == 0 { return 0 }
  start = offsets.get(path[0].from)?.units else 0
  end = offsets.get(path[path.size - 1].to)?.units else 0
  end - start - path.sum(link => link.difference.units)
}

// If each link of a path is right to within its uncertainty, the path is right to within their sum.
pub proof fn errors_add_up(path: [Link], offsets: Map<Text, Percent>) {
  require every i in 1..path.size { path[i - 1].to == path[i].from }
  require every link in path { link.fits(offsets) }
  claim miss(path, offsets).abs() <= path.sum(link => link.uncertainty.units)

  if path.size > 0 { errors_add_up(path[..path.size - 1], offsets) }
}

// The sign is right: offsets that correct both readings to the same moisture fit the comparison.
pub proof fn equal_soil_fits(id: Str, comparison: Comparison, offsets: Map<Text, Percent>) {
  require offsets.get(comparison.first.probe) is some(first)
    and offsets.get(comparison.second.probe) is some(second)
    and comparison.first.reading + first == comparison.second.reading + second
  claim Link.of(id, :comparison(comparison)).fits(offsets)
  claim Link.of(id, :comparison(comparison)).reversed().fits(offsets)
}

// The points as the graph library wants them. `ends[i]` is the two ends of the i-th link.
pub data Numbering { points: Map<Text, Size>, ends: List<(Int, Int)> }

pub const laboratory_number = 0

pub fn Numbering.of(evidence: [Link]) -> Numbering {
  var points = Map<Text, Size>(), ends = List<(Int, Int)>()
  points[laboratory] = laboratory_number
  for link in evidence {
    from: Int = points.get_or_insert(link.from, points.size)
    to: Int = points.get_or_insert(link.to, points.size)
    ends.push((from, to))
  }

  Numbering { points, ends }
}
