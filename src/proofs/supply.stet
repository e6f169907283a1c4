// Why an item's charges to the periods add up.
part of supply

proof fn charges_add_up(calendar: Calendar, count: Int, item: Item, specialty: Specialty) {
  spec periods = calendar.periods

  require 1 <= count <= periods.size

  claim charged_to(periods[..count], item, specialty)
    == charged(item, calendar.start, periods[count - 1].last_day, specialty)

  if count > 1 {
    charges_add_up(calendar, count - 1, item, specialty)
    records_add_up(
      item.records,
      calendar.start,
      periods[count - 2].last_day,
      periods[count - 1],
      specialty,
    )
  }
}

proof fn records_add_up(
  records: [Record],
  first: Date,
  last: Date,
  next: Period,
  specialty: Specialty,
) {
  require first <= last
    and time.days_between(last, next.first_day) == 1
    and next.first_day <= next.last_day
  claim recorded(records, first, last, specialty)
      + recorded(records, next.first_day, next.last_day, specialty)
    == recorded(records, first, next.last_day, specialty)
}
