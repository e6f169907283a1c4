// The team's two-week periods, which follow each other with no gaps.
import time { Date }
import ./effort { Effort }

const period_length = 14

// `days` is the time that the team has available.
pub data Period { first_day: Date, last_day: Date, days: Effort }

pub type Calendar { pub readonly start: Date, pub readonly periods: List<Period> = [] }

pub data PastLastDate {}

pub PastLastDate is Shown {
  fn text(self) -> Text { "The periods would run past the year 9999." }
}

pub fn Calendar.new(start: Date) -> Calendar { Calendar { start } }

pub fn Calendar.of(start: Date, days: [Effort]) -> Calendar {
  var calendar = Calendar { start }
  for each in days { calendar.add_period(each) }
  calendar
}

pub fn Calendar.add_period(edit self, days: Effort) {
  first_day = @start.plus_days(@periods.size * period_length) else fail PastLastDate {}
  last_day = first_day.plus_days(period_length - 1) else fail PastLastDate {}
  @periods.push(Period { first_day, last_day, days })
}

test "periods last fourteen days, and follow each other" {
  calendar = Calendar.of(Date { year: 2028, month: 2, day: 14 }, [Effort {}, Effort {}])
  expect calendar.periods.map(period => "{period.first_day} {period.last_day}")
    == ["2028-02-14 2028-02-27", "2028-02-28 2028-03-12"]
}

expect Calendar.of(Date { year: 9999, month: 12, day: 19 }, [Effort {}]) fails PastLastDate {}
