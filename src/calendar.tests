test "periods last fourteen days, and follow each other" {
  calendar = Calendar.of(Date { year: 2028, month: 2, day: 14 }, [Effort {}, Effort {}])
  expect calendar.periods.map(period => "{period.first_day} {period.last_day}")
    == ["2028-02-14 2028-02-27", "2028-02-28 2028-03-12"]
}

expect Calendar.of(Date { year: 9999, month: 12, day: 19 }, [Effort {}]) fails OutOfRange {}

fn in_january(day: time.Day) -> Date { Date { year: 2027, month: 1, day } }

test "the next period follows the last, unless that one would be over" {
  expect Calendar.new(in_january(1)).next_period(in_january(10)) == (0, in_january(4))

  var calendar = Calendar.of(in_january(1), [Effort { design: 1 }])
  expect calendar.next_period(in_january(28)) == (1, in_january(15))
  expect calendar.next_period(in_january(29)) == (2, in_january(29))

  calendar.set_period(2, in_january(30), Effort { design: 3 })
  expect calendar.start == in_january(2)
  expect calendar.periods.map(period => period.days.design) == [1, 0, 3]
}

test "a calendar may reach either end of the years 0 to 9999, but not pass it" {
  (first, last) = (Date { year: 0, month: 1, day: 1 }, Date { year: 9999, month: 12, day: 31 })
  full = Calendar.of(Date { year: 9999, month: 12, day: 18 }, [Effort {}])
  expect full.periods[0].last_day == last and full.next_period(last) fails OutOfRange {}
  expect Calendar.of(full.start, [Effort {}, Effort {}]) fails OutOfRange {}

  // That day was a Saturday.
  expect Calendar.new(first).next_period(first) fails OutOfRange {}
  var calendar = Calendar.of(first, [Effort {}, Effort {}])
  expect calendar.set_period(1, Date { ..first, day: 14 }, Effort {}) fails OutOfRange {}
}

test "the first period starts on the Monday of this week" {
  today = in_january(each(4..=10))
  expect Calendar.new(today).next_period(today) == (0, in_january(4))
}

test "work is delivered on its period's last Monday to Friday, or today if that's later" {
  period = Calendar.of(in_january(each(1..=7)), [Effort {}]).periods[0]
  working = period.first_day.through(period.last_day).filter(day => day.weekday() is 1..=5)
  for today in in_january(1).through(period.last_day) {
    expect period.delivery_day(today) == (working + [today]).max()
  }
}

test "a period works until its last Monday to Friday, whichever day of the week it ends on" {
  period = Calendar.of(in_january(each(1..=7)), [Effort {}]).periods[0]
  working = period.first_day.through(period.last_day).filter(day => day.weekday() is 1..=5)
  for date in in_january(1).through(in_january(31)) {
    expect period.works_until(date) == working.any(day => day >= date)
  }
}
