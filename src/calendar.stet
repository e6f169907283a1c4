// The team's two-week periods, which follow each other with no gaps.
import time { Date, days_between }
import ./effort { Effort }

const period_length = 14
const friday = 5

// `days` is the time that the team has available.
pub data Period { first_day: Date, last_day: Date, days: Effort }

// A coming period is one that hasn't ended, so the present one counts.
pub fn Period.is_coming(self, today: Date) -> Bool { @last_day >= today }

pub fn Period.has_begun(self, today: Date) -> Bool { @first_day <= today }

// How many days ago the latest Monday to Friday was. Holidays aren't known.
fn days_since_working_day(day: Date) -> Size { max(day.weekday() - friday, 0) }

// None if it would be before the year 0, and so before any date that it's compared with.
fn Period.last_working_day(self) -> Date? {
  @last_day.plus_days(-days_since_working_day(@last_day))
}

// When the period's work is delivered: on its last Monday to Friday, or today if that's later.
pub fn Period.delivery_day(self, today: Date) -> Date {
  claim today <= result <= max(@last_day, today)
  claim result == today or result.weekday() <= 5
  claim every day: Date {
    if result < day <= @last_day { day.weekday() > 5 }
  }

  max(@last_working_day() else today, today)
}

// Whether the period's last Monday to Friday is on or after this date.
pub fn Period.works_until(self, date: Date) -> Bool {
  claim result == any day: Date { date <= day <= @last_day and day.weekday() <= 5 }

  // The first test is much quicker, and rules out most periods.
  @last_day >= date and @last_working_day() is some(last) and last >= date
}

pub type Calendar { pub readonly start: Date, pub readonly periods: List<Period> = [] }
  // Each period lasts fourteen days, and the next begins on the day after it ends.
  claim every at, period in @periods {
    days_between(@start, period.first_day) == 14 * at
      and days_between(@start, period.last_day) == 14 * at + 13
  }

// No day is in two periods, and none between the first period and the last is left out. So work
// that's done on any of those days is charged exactly once.
pub proof fn each_day_is_in_one_period(calendar: Calendar, day: Date) {
  claim every at, period in calendar.periods {
    (period.first_day <= day <= period.last_day)
      == (calendar.start <= day and days_between(calendar.start, day) / 14 == at)
  }
}

// The position of the period that holds this day, if any does.
pub fn Calendar.period_of(self, day: Date) -> Size? {
  claim if result is some(at) { at < @periods.size }
  claim every at, period in @periods {
    (result == at) == (period.first_day <= day <= period.last_day)
  }

  if day < @start { return none }
  at = days_between(@start, day) / period_length
  if at < @periods.size { at } else { none }
}

pub data OutOfRange {}

pub OutOfRange is Shown {
  fn text(self) -> Text { "The periods would fall outside the years 0 to 9999." }
}

pub fn Calendar.new(start: Date) -> Calendar { Calendar { start } }

// Whether so many periods from this day on would end by the year 9999.
pub spec fn has_dates_for(start: Date, count: Int) -> Bool {
  14 * count - 1 <= days_between(start, Date { year: 9999, month: 12, day: 31 })
}

pub fn Calendar.of(start: Date, days: [Effort]) -> Calendar {
  claim succeeds == has_dates_for(start, days.size)
  claim if succeeds {
    result.start == start and result.periods.map(period => period.days) == days
  }

  var calendar = Calendar { start }
  for each in days { calendar.add_period(each) }
  calendar
}

fn Calendar.add_period(edit self, days: Effort) {
  first_day = @start.plus_days(@periods.size * period_length) else fail OutOfRange {}
  last_day = first_day.plus_days(period_length - 1) else fail OutOfRange {}
  @periods.push(Period { first_day, last_day, days })
}

// Sets the days of the period at this position. Any periods that are missing before it are added,
// with no days. If `first_day` isn't when it starts, all the periods move.
pub fn Calendar.set_period(edit self, at: Size, first_day: Date, days: Effort) {
  claim if fails { self == old self }
  claim if succeeds {
    @periods.size == max(old @periods.size, at + 1)
      and @periods[at].first_day == first_day
      and @periods[at].days == days
  }

  // The other periods keep their days.
  claim every other, period in @periods {
    if other != at {
      period.days == ((old @periods).get(other)?.days else Effort {})
    }
  }

  var all_days = @periods.map(period => period.days)
  all_days.grow_to(at + 1, Effort {})
  all_days[at] = days
  start = first_day.plus_days(-at * period_length) else fail OutOfRange {}
  self = Calendar.of(start, all_days)
}

pub fn Calendar.remove_last(edit self) {
  claim @start == old @start and @periods == (old @periods)[..max(old @periods.size - 1, 0)]

  _ = @periods.pop()
}

// Returns the position and first day of the next period to enter. That skips any that have already
// ended. The very first starts on this week's Monday.
pub fn Calendar.next_period(self, today: Date) -> (Size, Date) {
  // It isn't one that has been entered or has ended, and entering it moves no other period.
  claim if succeeds {
    result.0 >= @periods.size and days_between(result.1, today) <= 13
  }

  claim if succeeds and not @periods.is_empty() { days_between(@start, result.1) == 14 * result.0 }

  // Only periods that have ended are skipped.
  claim if succeeds { result.0 == @periods.size or result.1 <= today }

  if @periods.is_empty() {
    return (0, today.plus_days(1 - today.weekday()) else fail OutOfRange {})
  }

  at = max(@periods.size, days_between(@start, today) / period_length)
  (at, @start.plus_days(at * period_length) else fail OutOfRange {})
}
