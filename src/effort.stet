// Amounts of work, and of time to do it in, for each of the team's specialties.

// Person-days, to a hundredth.
pub type Amount = Decimal(2)
pub type Days = Amount where it >= 0, "can't be negative"

pub table Specialty | title: Str {
  design            | "Design"
  building          | "Build"
  testing           | "Test"
}

// An item's estimate, or the days that a period has.
pub data Effort { design: Days = 0, building: Days = 0, testing: Days = 0 }

pub fn Effort.days(self, specialty: Specialty) -> Days {
  match specialty {
    :design => @design
    :building => @building
    :testing => @testing
  }
}

pub fn format_days(days: Days) -> Text { Text(days.text().without_trailing_zeros()) }

expect format_days(10) == "10" and format_days(2.5) == "2.5" and format_days(0) == "0"
