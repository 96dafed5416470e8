// A request to correct one probe for a span of dates, and what became of it.
import ./measures { Span }
import ./records { Remark, Signature }

pub type Status = open | rejected(Remark)

pub data Case { probe: Text, span: Span, opened: Signature, status: Status = :open }

// Whether this is `earlier`, one step on, with nothing that was already settled changed.
pub fn Case.follows(self, earlier: Case) -> Bool {
  is_next = match earlier.status {
    :open => @status is not :open
    :rejected(_) => false
  }

  is_next and @probe == earlier.probe and @span == earlier.span and @opened == earlier.opened
}
