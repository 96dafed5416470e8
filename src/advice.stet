// Irrigation advice, and how a new offset would change it.
import json { Json }
import time { Date }
import ./measures { Moisture, Percent }

pub type Advice = irrigate | hold

// A day's lowest raw reading, and the offset that applies to it now.
pub data Day { date: Date, driest: Moisture, offset: Percent }

pub fn advise(driest: Moisture, offset: Percent, threshold: Moisture) -> Advice {
  claim (result is :irrigate) == (driest + offset < threshold)

  if offset < threshold - driest { :irrigate } else { :hold }
}

pub data ChangedDay { date: Date, was: Advice, now: Advice }
pub ChangedDay is Json

pub fn changed_days(days: [Day], offset: Percent, threshold: Moisture) -> List<ChangedDay> {
  // No day whose advice changes is kept from the farmer, and no other day is listed.
  claim every day in days {
    if crosses(day, offset, threshold) {
      any listed in result { listed.date == day.date }
    }
  }

  claim every listed in result {
    any day in days { day.date == listed.date and crosses(day, offset, threshold) }
  }

  compared = days.map(day => ChangedDay {
    date: day.date,
    was: advise(day.driest, day.offset, threshold),
    now: advise(day.driest, offset, threshold),
  })

  compared.filter(day => day.was != day.now)
}

spec fn crosses(day: Day, offset: Percent, threshold: Moisture) -> Bool {
  (day.driest + day.offset < threshold) != (day.driest + offset < threshold)
}
