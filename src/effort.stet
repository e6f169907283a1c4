// Amounts of work, and of time to do it in, for each of the team's specialties.

// Person-days, to a hundredth.
pub type Amount = Decimal(2)
pub type Days = Amount where it >= 0, "can't be negative"

// Hundredths of a day. Spent days have no limit, so they may add up to more than Days can hold.
pub type Total = i128 where it >= 0

pub table Specialty | title: Str | word: Str {
  design            | "Design"   | "design"
  building          | "Build"    | "build"
  testing           | "Test"     | "test"
}

// An item's estimate, or the days that a period has.
pub data Effort { design: Days = 0, building: Days = 0, testing: Days = 0 }

pub fn Effort.days(self, specialty: Specialty) -> Days {
  match specialty {
    :design => @design
    :building => @building
    :testing => @testing
  }
}

pub fn Effort.fits_in(self, room: Effort) -> Bool {
  claim result == every specialty: Specialty { @days(specialty) <= room.days(specialty) }

  // `s` can ask this a billion times, and one branch is predicted far better than three.
  min(min(room.design - @design, room.building - @building), room.testing - @testing) >= 0
}

// What's left of these days after some work. A specialty that the work overruns has none left.
pub fn Effort.less(self, work: Effort) -> Effort {
  claim every specialty: Specialty {
    result.days(specialty).units == max(@days(specialty).units - work.days(specialty).units, 0)
  }

  Effort {
    design: max(@design - work.design, 0),
    building: max(@building - work.building, 0),
    testing: max(@testing - work.testing, 0),
  }
}

// Each specialty is rounded down to a hundredth.
pub fn Effort.half(self) -> Effort {
  claim every specialty: Specialty { result.days(specialty).units == @days(specialty).units / 2 }

  Effort {
    design: @design.div(2, :floor),
    building: @building.div(2, :floor),
    testing: @testing.div(2, :floor),
  }
}

pub fn format_days(days: Days) -> Text { Text(days.text().without_trailing_zeros()) }

expect format_days(10) == "10" and format_days(2.5) == "2.5" and format_days(0) == "0"

pub fn format_total(total: Total) -> Text {
  Text("{total / 100}.{Int(total % 100).zero_pad(2)}".without_trailing_zeros())
}

test "a total is written as days are" (days: Days) {
  expect format_total(days.units) == format_days(days)
}
