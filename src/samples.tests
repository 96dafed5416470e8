// Small networks of probes, and a slow, plain search of them to test the real ones against.
import time { Date }
import ./links { Link, laboratory }
import ./measures { Difference, Percent, Span, Uncertainty }

pub fn day(number: Int) -> Date { Date.of(2027, 1, number) else panic("that isn't in January") }

pub fn days(from: Int, through: Int) -> Span { Span { from: day(from), through: day(through) } }

// The span between two days of the month, whichever comes first.
pub fn between(ends: [Int]) -> Span { days(min(ends[0], ends[1]), max(ends[0], ends[1])) }

pub const span = days(10, 20)

pub fn measured(from: Str, to: Str, difference: Difference, uncertainty: Uncertainty) -> Link {
  dates = if from == laboratory or to == laboratory { days(1, 31) } else { days(15, 15) }
  Link { measurement: "{from}-{to}", from, to, difference, uncertainty, dates }
}

// The ranges are small so that links often meet, and loops often just agree or just disagree.
pub type Point = Int where 0 <= it <= 5
pub type Hundredths = Int where -6 <= it <= 6
pub type Slack = Int where 1 <= it <= 3
pub data Sketch { from: Point, to: Point, difference: Hundredths, uncertainty: Slack }
pub type Sketches = List<Sketch> where it.size <= 12

pub const point_names: List<Text> = [laboratory, "a", "b", "c", "d", "e"]

pub fn drawn(sketches: [Sketch]) -> List<Link> {
  var evidence = List<Link>()
  for number, sketch in sketches {
    if sketch.from == sketch.to { continue }
    link = measured(
      point_names[sketch.from],
      point_names[sketch.to],
      Percent.units(sketch.difference),
      Percent.units(sketch.uncertainty),
    )

    evidence.push(Link { ..link, measurement: "{number}" })
  }

  evidence
}

// Every path from `start` to `end` that repeats no link, and no point unless it ends where it
// began.
pub fn every_path(evidence: [Link], start: Str, end: Str) -> List<List<Link>> {
  var finished = List<List<Link>>(), growing: List<List<Link>> = [[]]
  while growing.pop() is some(path) {
    here: Text = path.last()?.to else start
    for link in evidence {
      backward = Link { ..link, from: link.to, to: link.from, difference: -link.difference }
      for step in [link, backward] {
        repeats = path.any(taken => taken.measurement == step.measurement or taken.to == step.to)
        if step.from != here or repeats { continue }
        if step.to == end {
          finished.push(path + [step])
        } else if step.to != start {
          growing.push(path + [step])
        }
      }
    }
  }

  finished
}

pub fn every_loop(evidence: [Link]) -> List<List<Link>> {
  point_names.flat_map(point => every_path(evidence, point, point))
}

pub fn every_contradiction(evidence: [Link]) -> List<List<Link>> {
  every_loop(evidence).filter(path => {
    path.sum(link => link.difference).abs() > path.sum(link => link.uncertainty)
  })
}
