import ./samples

test "soil that's exactly at the threshold doesn't need water" {
  expect advise(21, -1, 20) == :hold and advise(21, -1.01, 20) == :irrigate
}

test "a day is compared with its own offset, and advice can change either way" {
  days = [
    Day { date: samples.day(1), driest: 20.5, offset: 0 },
    Day { date: samples.day(2), driest: 20.5, offset: -3 },
    Day { date: samples.day(3), driest: 22, offset: -3 },
  ]

  expect changed_days(days, -1, 20) == [
    ChangedDay { date: samples.day(1), was: :hold, now: :irrigate },
    ChangedDay { date: samples.day(3), was: :irrigate, now: :hold },
  ]
}
