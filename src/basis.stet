// Where an approved offset came from, by name and with no ids. It's read from the stored rows each
// time, which is safe because neither a probe nor what a measurement found is ever altered.
import json { Json }
import time { Date }
import ./access { Viewer }
import ./links { Link }
import ./measures { Difference, Moisture, Span, Uncertainty }
import ./records { Comparison, Label, Side }
import ./state { State }

pub type Entry = calibration(CalibrationView) | comparison(ComparisonView)
pub Entry is Json { tag = :member("kind") }

// Here and in a side, the optional fields are left out just for another farmer's probe. That
// includes the offset, since with the approved one it would give that probe's reading away.
pub data CalibrationView {
  name: Label?,
  certificate: Label?,
  valid: Span,
  offset: Difference?,
  uncertainty: Uncertainty,
}

// `from` is the side nearer the laboratory.
pub data ComparisonView { date: Date, uncertainty: Uncertainty, from: SideView, to: SideView }

pub data SideView { name: Label?, reading: Moisture? }

pub fn of(state: State, viewer: Viewer, chain: [Link]) -> List<Entry> {
  chain.map(link => entry(state, viewer, link))
}

fn entry(state: State, viewer: Viewer, link: Link) -> Entry {
  stored = state.measurements.get(link.measurement) else panic("a measurement is never removed")
  match stored.finding {
    :calibration(calibration) => {
      name = access.name_in_basis(state, viewer, calibration.probe)
      :calibration(CalibrationView {
        name,
        certificate: name.map(_ => calibration.certificate),
        valid: calibration.valid,
        offset: name.map(_ => calibration.offset),
        uncertainty: calibration.uncertainty,
      })
    }
    :comparison(Comparison { date, first, second, uncertainty }) => {
      (from, to) = if first.probe == link.from { (first, second) } else { (second, first) }
      :comparison(ComparisonView {
        date,
        uncertainty,
        from: side_view(state, viewer, from),
        to: side_view(state, viewer, to),
      })
    }
  }
}

fn side_view(state: State, viewer: Viewer, side: Side) -> SideView {
  name = access.name_in_basis(state, viewer, side.probe)
  SideView { name, reading: name.map(_ => side.reading) }
}

// Whether these entries are what this user should be told of the chain.
pub spec fn tells(entries: [Entry], chain: [Link], state: State, user_id: Str) -> Bool {
  entries.size == chain.size
    and every at in 0..chain.size { tells_link(entries[at], chain[at], state, user_id) }
}

spec fn tells_link(told: Entry, link: Link, state: State, user_id: Str) -> Bool {
  match (told, state.measurements.row(link.measurement)?.finding) {
    (:calibration(view), some(:calibration(saved))) => view.valid == saved.valid
      and view.uncertainty == saved.uncertainty
      and if access.is_another_farmers(state, user_id, saved.probe) {
        view.name is none and view.certificate is none and view.offset is none
      } else {
        view.name == state.probes.row(saved.probe)?.name
          and view.certificate == saved.certificate
          and view.offset == saved.offset
      }
    (:comparison(view), some(:comparison(saved))) => view.date == saved.date
      and view.uncertainty == saved.uncertainty
      and if link.from == saved.first.probe {
        tells_side(view.from, saved.first, state, user_id)
          and tells_side(view.to, saved.second, state, user_id)
      } else {
        tells_side(view.from, saved.second, state, user_id)
          and tells_side(view.to, saved.first, state, user_id)
      }
    else => false
  }
}

spec fn tells_side(view: SideView, saved: Side, state: State, user_id: Str) -> Bool {
  if access.is_another_farmers(state, user_id, saved.probe) {
    view.name is none and view.reading is none
  } else {
    view.name == state.probes.row(saved.probe)?.name and view.reading == saved.reading
  }
}
