// The team's two-week periods, which follow each other with no gaps.
import time { Date }
import ./effort { Effort }

const period_length = 14

// `days` is the time that the team has available.
pub data Period { first_day: Date, last_day: Date, days: Effort }

pub type Calendar { pub readonly start: Date, pub readonly periods: List<Period> = [] }

pub data OutOfRange {}

pub OutOfRange is Shown {
  fn text(self) -> Text { "The periods would fall outside the years 0 to 9999." }
}

pub fn Calendar.new(start: Date) -> Calendar { Calendar { start } }

pub fn Calendar.of(start: Date, days: [Effort]) -> Calendar {
  var calendar = Calendar { start }
  for each in days { calendar.add_period(each) }
  calendar
}

fn Calendar.add_period(edit self, days: Effort) {
  first_day = @start.plus_days(@periods.size * period_length) else fail OutOfRange {}
  last_day = first_day.plus_days(period_length - 1) else fail OutOfRange {}
  @periods.push(Period { first_day, last_day, days })
}

// Sets the days of the period at this position. Any periods that are missing before it are added,
// with no days. If `first_day` isn't when it starts, all the periods move.
pub fn Calendar.set_period(edit self, at: Size, first_day: Date, days: Effort) {
  var all_days = @periods.map(period => period.days)
  all_days.grow_to(at + 1, Effort {})
  all_days[at] = days
  start = first_day.plus_days(-at * period_length) else fail OutOfRange {}
  self = Calendar.of(start, all_days)
}

pub fn Calendar.remove_last(edit self) { _ = @periods.pop() }

// Returns the position and first day of the next period to enter. That skips any that have already
// ended. The very first starts on this week's Monday.
pub fn Calendar.next_period(self, today: Date) -> (Size, Date) {
  if @periods.is_empty() {
    return (0, today.plus_days(1 - today.weekday()) else fail OutOfRange {})
  }

  at = max(@periods.size, time.days_between(@start, today) / period_length)
  (at, @start.plus_days(at * period_length) else fail OutOfRange {})
}
