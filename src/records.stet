// What technicians record.
import json { Json }
import time { Date }
import ./measures { Difference, Moisture, Span, Uncertainty }

pub type Label = Text where not it.is_blank() and it.size <= 200
pub type Explanation = Text where not it.is_blank() and it.size <= 4_000

// Whose field a probe advises on, and the moisture below which that field needs water.
pub data Irrigation { farmer: Text, threshold: Moisture }

// A probe with no `irrigation`, such as a reference that's carried from field to field, gives no
// advice.
pub data Probe { name: Label, irrigation: Irrigation? }
pub Probe is Json

// Which member did something, and when.
pub data Signature { by: Text, at: Moment }

// Why something was set aside.
pub data Remark { reason: Explanation, signed: Signature }

// A laboratory's certificate, which makes a probe a reference while it's valid. The true moisture
// is the probe's reading plus `offset`.
pub data Calibration {
  probe: Text,
  certificate: Label,
  valid: Span,
  offset: Difference,
  uncertainty: Uncertainty,
}

pub data Side { probe: Text, reading: Moisture }

// Two probes' raw readings of the same soil. `uncertainty` is that of their difference.
pub data Comparison { date: Date, first: Side, second: Side, uncertainty: Uncertainty }
  where first.probe != second.probe

pub type Finding = calibration(Calibration) | comparison(Comparison)
pub Finding is Json { tag = :member("kind") }

// The days that it's evidence about.
pub fn Finding.dates(self) -> Span {
  match self {
    :calibration(calibration) => calibration.valid
    :comparison(comparison) => Span { from: comparison.date, through: comparison.date }
  }
}

pub fn Finding.probes(self) -> List<Text> {
  match self {
    :calibration(calibration) => [calibration.probe]
    :comparison(comparison) => [comparison.first.probe, comparison.second.probe]
  }
}

// A mistaken measurement is withdrawn and not deleted, since past approvals may name it.
pub data Measurement { finding: Finding, recorded: Signature, withdrawn: Remark? = none }
pub Measurement is Json
