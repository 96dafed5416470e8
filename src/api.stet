// The shapes that many routes' requests and replies share.
import error
import format
import json { Json }
import time { Date }
import server/http
import server/store
import ./measures { Span }
import ./records { Explanation }

// A stored row, with its id as one more field.
pub data Identified<T> { id: Text, row: format.Flat<T> }
pub Identified<T: Json> is Json

pub fn identified<T>(id: Str, take row: T) -> Identified<T> {
  Identified { id, row: format.Flat(row) }
}

pub type PageSize = Int where 1 <= it <= 1_000
pub data Paging { cursor: Text = "", limit: PageSize = 100 }
pub Paging is http.Query

pub data Page<T> { items: List<T>, next: Text? }
pub Page<T: Json> is Json { writes_null = true }

pub fn page<T: Owned>(take found: store.Page<T>) -> Page<T> {
  Page { items: found.items, next: found.next }
}

// A span as it was sent, before its order has been checked.
pub data Dates { from: Date, through: Date }
pub Dates is http.Query

pub fn Dates.span(self) -> Span {
  error.check(@from <= @through, "from can't be after through", code: "backward_span")
  Span { from: @from, through: @through }
}

// Dates are the farm's own, and the service doesn't know its time zone. So a date is in the future
// only if it hasn't begun even at UTC+14.
pub fn refuse_future(date: Date, now: Moment) {
  error.check(date <= time.date(now + 14h), "that date is in the future", code: "future_date")
}

pub data Reason { reason: Explanation }
pub Reason is Json

// Adds to a refusal's message. The caller is sent the detail, but the log isn't.
pub fn with_detail(take refusal: error.Error, detail: Str) -> error.Error {
  error.with_sentence(refusal, `{detail}`, [("detail", detail)])
}

data Refusal is Json { error: Text, message: Text }

pub fn error_reply(request: http.Request, failure: error.Error) -> http.Response {
  some((_, [("detail", detail)])) =
    failure.sentence() else return http.coded_errors(request, failure)
  message = "{failure.public_message()}: {detail}"
  http.json(failure.status, json.encode(Refusal { error: failure.client_code(), message }))
}
