// Irrigation advice, and how a new offset would change it.
import json { Json }
import time { Date }
import ./measures { Moisture, Percent }

pub type Advice = irrigate | hold

// A day's lowest raw reading, and the offset that applies to it now.
pub data Day { date: Date, driest: Moisture, offset: Percent }

pub fn advise(driest: Moisture, offset: Percent, threshold: Moisture) -> Advice {
  claim (result is :irrigate) == (driest + offset < threshold)

  if offset < threshold - driest { :irrigate } else { :hold }
}

pub data ChangedDay { date: Date, was: Advice, now: Advice }
pub ChangedDay is Json

pub fn changed_days(days: [Day], offset: Percent, threshold: Moisture) -> List<ChangedDay> {
  claim are_changes(result, days, offset, threshold)

  compared = days.map(day => ChangedDay {
    date: day.date,
    was: advise(day.driest, day.offset, threshold),
    now: advise(day.driest, offset, threshold),
  })

  compared.filter(day => day.was != day.now)
}

// Every day whose advice changes is listed, and no other day is. Days that are in order stay so.
pub spec fn are_changes(
  listed: [ChangedDay],
  days: [Day],
  offset: Percent,
  threshold: Moisture,
) -> Bool {
  every day in days {
    if crosses(day, offset, threshold) {
      any change in listed { change.date == day.date }
    }
  }
    and every change in listed {
      any day in days {
        crosses(day, offset, threshold) and describes(change, day, offset, threshold)
      }
    }
    and if are_in_order(days) {
      every j in 0..listed.size {
        every i in 0..j { listed[i].date < listed[j].date }
      }
    }
}

pub spec fn are_in_order(days: [Day]) -> Bool {
  every j in 0..days.size {
    every i in 0..j { days[i].date < days[j].date }
  }
}

spec fn describes(change: ChangedDay, day: Day, offset: Percent, threshold: Moisture) -> Bool {
  change.date == day.date
    and (change.was is :irrigate) == (day.driest + day.offset < threshold)
    and (change.now is :irrigate) == (day.driest + offset < threshold)
}

spec fn crosses(day: Day, offset: Percent, threshold: Moisture) -> Bool {
  (day.driest + day.offset < threshold) != (day.driest + offset < threshold)
}
