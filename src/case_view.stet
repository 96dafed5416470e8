// A case as callers see it.
import json { Json }
import ./case { Case }
import ./measures { Span }
import ./records { Remark, Signature }

pub type Stage = open | rejected

pub fn Stage.of(shown: Case) -> Stage {
  match shown.status {
    :open => :open
    :rejected(_) => :rejected
  }
}

pub data CaseView {
  id: Text,
  probe: Text,
  span: Span,
  status: Stage,
  opened: Signature,
  rejected: Remark?,
}

pub CaseView is Json

pub fn CaseView.of(id: Str, shown: Case) -> CaseView {
  CaseView {
    id,
    probe: shown.probe,
    span: shown.span,
    status: Stage.of(shown),
    opened: shown.opened,
    rejected: if shown.status is :rejected(remark) { some(remark) } else { none },
  }
}
