// The routes for a probe's raw readings, and the advice that comes from them.
import error
import json { Json }
import time { Date, TimeOfDay }
import server/http { Request, Response, SignedIn }
import server/verbs { Verbs }
import ./access
import ./advice { Advice }
import ./api { Dates, Page, Paging }
import ./measures { Moisture, Percent, Span }
import ./state { database, ReadingKey, Readings, State }

pub fn add_routes(edit router: http.Router<Text>) {
  router.write("POST /probes/:id/readings", record)
  router.read("GET /probes/:id/readings", list)
  router.read("GET /probes/:id/advice", list_advice)
}

pub data Reading { date: Date, time: TimeOfDay, value: Moisture }
pub Reading is Json

data Batch is Json { readings: List<Reading> }
data Recorded is Json { added: Int }

// A logger may send a reading twice, so only a different value for the same moment is a conflict.
fn record(caller: SignedIn<Text>, request: Request, id: Str, batch: Batch) -> Response {
  database.write(request, caller, (state, tx) => {
    _ = access.probe(state, access.permit(state, tx.user_id, :record), id)
    for reading in batch.readings { api.refuse_future(reading.date, tx.now) }
    http.json_of(200, Recorded { added: add_new(edit state.readings, id, batch.readings) })
  })
}

// Returns how many were new.
fn add_new(edit stored: Readings, probe: Str, sent: [Reading]) -> Int {
  claim keeps_all(old stored, stored)

  var added = 0
  for reading in sent {
    key: ReadingKey = (probe, reading.date, reading.time)
    match stored.get(key) {
      none => {
        stored.insert(key, reading.value)
        added += 1
      }
      some(value) => if value != reading.value { fail altered(reading, value) }
    }
  }

  added
}

// `earlier` is the value that's stored, or that came earlier in the same batch.
fn altered(reading: Reading, earlier: Moisture) -> error.Error {
  api.with_detail(
    error.conflict("a raw reading can't be altered", code: "reading_exists"),
    "{reading.date} at {reading.time} was {earlier}, and is now sent as {reading.value}",
  )
}

spec fn keeps_all(before: Readings, after: Readings) -> Bool {
  every key: ReadingKey { before.row(key) is none or after.row(key) == before.row(key) }
}

fn list(
  caller: SignedIn<Text>,
  request: Request,
  id: Str,
  dates: Dates,
  paging: Paging,
) -> Page<Reading> {
  span = dates.span()
  database.read(request, state => readings_for(state, caller.id, id, span, paging))
}

pub fn readings_for(
  state: State,
  user_id: Str,
  id: Str,
  span: Span,
  paging: Paging,
) -> Page<Reading> {
  _ = access.probe(state, access.permit(state, user_id, :see_own_probes), id)
  rows = state.readings.all().from((id, span.from)).through((id, span.through))
  api.page(rows.page(paging.cursor, paging.limit, (key, value) => {
    Reading { date: key.1, time: key.2, value }
  }))
}

pub data AdvisedDay {
  date: Date,
  driest: Moisture,
  offset: Percent,
  corrected: Percent,
  advice: Advice?,
}

pub data AdvisedDays { items: List<AdvisedDay> }
pub AdvisedDays is Json

fn list_advice(caller: SignedIn<Text>, request: Request, id: Str, dates: Dates) -> AdvisedDays {
  span = dates.span()
  database.read(request, state => advice_for(state, caller.id, id, span))
}

pub fn advice_for(state: State, user_id: Str, id: Str, span: Span) -> AdvisedDays {
  probe = access.probe(state, access.permit(state, user_id, :see_own_probes), id)
  items = state.days(id, span).map(day => AdvisedDay {
    date: day.date,
    driest: day.driest,
    offset: day.offset,
    corrected: day.driest + day.offset,
    advice: probe.irrigation.map(field => advice.advise(day.driest, day.offset, field.threshold)),
  })

  AdvisedDays { items }
}
