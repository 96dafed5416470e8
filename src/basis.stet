// Where an approved offset came from, by name and with no ids. It's read from the stored rows each
// time, which is safe because neither a probe nor what a measurement found is ever altered.
import json { Json }
import time { Date }
import ./links { Link }
import ./measures { Difference, Moisture, Span, Uncertainty }
import ./records { Label, Side }
import ./state { State }

pub type Entry = calibration(CalibrationView) | comparison(ComparisonView)
pub Entry is Json { tag = :member("kind") }

pub data CalibrationView {
  name: Label,
  certificate: Label,
  valid: Span,
  offset: Difference,
  uncertainty: Uncertainty,
}

// `from` is the side nearer the laboratory.
pub data ComparisonView { date: Date, uncertainty: Uncertainty, from: SideView, to: SideView }

pub data SideView { name: Label, reading: Moisture }

pub fn of(state: State, chain: [Link]) -> List<Entry> { chain.map(link => entry(state, link)) }

fn entry(state: State, link: Link) -> Entry {
  stored = state.measurements.get(link.measurement) else panic("a measurement is never removed")
  match stored.finding {
    :calibration(calibration) => :calibration(CalibrationView {
      name: name_of(state, calibration.probe),
      certificate: calibration.certificate,
      valid: calibration.valid,
      offset: calibration.offset,
      uncertainty: calibration.uncertainty,
    })
    :comparison(comparison) => {
      first = side_view(state, comparison.first)
      second = side_view(state, comparison.second)
      (from, to) = if comparison.first.probe == link.from {
        (first, second)
      } else {
        (second, first)
      }

      :comparison(ComparisonView {
        date: comparison.date,
        uncertainty: comparison.uncertainty,
        from,
        to,
      })
    }
  }
}

fn side_view(state: State, side: Side) -> SideView {
  SideView { name: name_of(state, side.probe), reading: side.reading }
}

fn name_of(state: State, probe: Str) -> Label {
  state.probes.get(probe)?.name else panic("a measurement's probe is never removed")
}
