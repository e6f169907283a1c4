// What's typed into a form, and how that changes the backlog.
import time { Date }
import unicode
import ./backlog { Backlog }
import ./calendar { Calendar, Period }
import ./effort { Amount, Days, Effort, format_days }
import ./item { Id, Item, Promise, Record, days_on }
import ./words

pub table Field | label: Str    | hint: Str {
  title         | "Title"       | ""
  design        | "Design days" | "0"
  building      | "Build days"  | "0"
  testing       | "Test days"   | "0"
  needs         | "Needs"       | "item numbers, such as 3, 7"
  not_before    | "Not before"  | "a period or a date: P2 or 2027-01-18"
  promised_by   | "Promised by" | "a period or a date: P2 or 2027-01-31"
  promised_to   | "Promised to" | "a customer"
  finished_on   | "Finished on" | "blank reopens it"
  worked_on     | "Worked on"   | "a period or a date: P1 or 2027-01-06"
  first_day     | "First day"   | "a date; changing it moves every period"
}

pub data Entry { field: Field, text: Text }

// What a form is about, as the backlog had it when the form opened or last caught up.
pub type Subject =
  | new_item
  | item(Item)
  // The days worked on this item, on the day that's typed in the form.
  | record(Item)
  | new_period(Offer)
  | period(at: Size, period: Period)

// The period that was next on the day when the form opened, and the days that it's offered.
pub data Offer { at: Size, opened_on: Date, first_day: Date, days: Effort }

pub data Form { subject: Subject, title: Text, entries: List<Entry>, problem: Text = "" }

pub data Invalid { field: Field? = none, message: Text }

// What a form did. `lifted` are the prerequisites that had to move up.
pub data Applied { summary: Text, item: Id? = none, period: Size? = none, lifted: List<Item> = [] }

fn entry(field: Field, text: Str) -> Entry { Entry { field, text } }

fn effort_entries(effort: Effort) -> List<Entry> {
  [
    (Field.design, effort.design),
    (Field.building, effort.building),
    (Field.testing, effort.testing),
  ].map(((field, days)) => entry(field, if days == 0 { "" } else { format_days(days) }))
}

fn date_entry(field: Field, date: Date?) -> Entry { entry(field, date.map(day => "{day}") else "") }

fn item_entries(item: Item) -> List<Entry> {
  var entries: List<Entry> = [entry(:title, item.title)]
  entries += effort_entries(item.estimate)
  entries.push(entry(:needs, words.id_list(item.needs)))
  entries.push(date_entry(:not_before, item.not_before))
  entries.push(date_entry(:promised_by, item.promise?.by))
  entries.push(entry(:promised_to, item.promise?.to else ""))
  if item.finished_on is not none { entries.push(date_entry(:finished_on, item.finished_on)) }
  entries
}

fn period_entries(first_day: Date, days: Effort) -> List<Entry> {
  effort_entries(days) + [date_entry(:first_day, first_day)]
}

// A field that isn't there counts as blank, like the "Finished on" of an item that was reopened.
fn text_of(entries: [Entry], field: Field) -> Str {
  entries.first_where(each => each.field == field)?.text else ""
}

fn blank_item(id: Id = 1) -> Item { Item { id, title: "" } }

pub fn Form.for_new_item() -> Form {
  Form { subject: :new_item, title: "New item", entries: item_entries(blank_item()) }
}

pub fn Form.for_item(item: Item) -> Form {
  Form { subject: :item(item), title: "Item #{item.id}", entries: item_entries(item) }
}

// It opens with no days, so that today's aren't carried over to another day that's typed.
pub fn Form.for_record(item: Item, today: Date) -> Form {
  Form {
    subject: :record(item),
    title: "Days worked on #{item.id}",
    entries: [date_entry(:worked_on, today)] + effort_entries(Effort {}),
  }
}

// A new period is offered the same days as the last one.
pub fn Form.for_new_period(calendar: Calendar, today: Date) -> Form {
  (at, first_day) = calendar.next_period(today)
  days = calendar.periods.last()?.days else Effort {}
  Form {
    subject: :new_period(Offer { at, opened_on: today, first_day, days }),
    title: "Days available in the new period {words.period_name(at)}",
    entries: period_entries(first_day, days),
  }
}

pub fn Form.for_period(at: Size, period: Period) -> Form {
  Form {
    subject: :period(at, period),
    title: "Days available in {words.period_name(at)}",
    entries: period_entries(period.first_day, period.days),
  }
}

// The same subject as the backlog has it now. This fails if someone else has taken it away.
fn Subject.latest(self, backlog: Backlog) -> Subject {
  match self {
    :new_item => :new_item
    :item(item) => :item(backlog.items[backlog.find(item.id)])
    :record(item) => :record(backlog.items[backlog.find(item.id)])
    :new_period(offer) => {
      (next, first_day) = backlog.calendar.next_period(offer.opened_on) catch e {
        fail Invalid { message: "{e}" }
      }

      if next != offer.at {
        fail Invalid { message: "{words.period_name(offer.at)} is no longer the next period." }
      }

      :new_period(Offer { ..offer, first_day })
    }
    :period(at, _) => {
      period = backlog.calendar.periods.get(at)
        else fail Invalid { message: "Someone else has removed {words.period_name(at)}." }
      :period(at, period)
    }
  }
}

// What the subject has in each field, and so what the form would overwrite.
fn Form.stored(self, calendar: Calendar, today: Date) -> List<Entry> {
  match @subject {
    :new_item => item_entries(blank_item())
    :item(item) => item_entries(item)
    :record(item) => {
      day = @worked_on(calendar, today) catch _ { return [] }
      effort_entries(days_on(item.records, day))
    }
    :new_period(offer) => period_entries(offer.first_day, offer.days)
    :period(_, period) => period_entries(period.first_day, period.days)
  }
}

fn Form.worked_on(self, calendar: Calendar, today: Date) -> Date {
  read_past_date(:worked_on, unicode.trim(text_of(@entries, :worked_on)), calendar, today, "worked")
    else fail Invalid { field: :worked_on, message: "A record needs a day." }
}

// Shows someone else's changes, after the backlog has been reloaded. Where a field was also typed
// in here, theirs wins, and this returns the entry as it had been typed.
pub fn Form.catch_up(edit self, backlog: Backlog, today: Date) -> List<Entry> {
  earlier = @stored(backlog.calendar, today)

  // If the subject has gone, `apply` will say so.
  @subject = @subject.latest(backlog) catch _ { return [] }
  latest = @stored(backlog.calendar, today)

  var dropped = List<Entry>()
  for edit each in @entries {
    (was, theirs) = (text_of(earlier, each.field), text_of(latest, each.field))
    if theirs == was { continue }

    if each.text != was and each.text != theirs { dropped.push(each) }
    each.text = theirs
  }

  dropped
}

// The entries whose text differs from what's stored. Only those are applied.
data Edits { entries: List<Entry> }

fn Form.edits(self, calendar: Calendar, today: Date) -> Edits {
  stored = @stored(calendar, today)
  Edits { entries: @entries.filter(each => each.text != text_of(stored, each.field)) }
}

fn Edits.changed(self, field: Field) -> Str? {
  unicode.trim(try @entries.first_where(each => each.field == field)?.text)
}

// A refusal may leave the backlog half changed, so pass a copy.
pub fn Form.apply(self, edit backlog: Backlog, today: Date) -> Applied {
  edits = @edits(backlog.calendar, today)
  match @subject.latest(backlog) {
    :new_item => edits.add_item(edit backlog, today)
    :item(item) => edits.edit_item(edit backlog, item.id, today)
    :record(item) => {
      if item.finished_on is not none {
        fail Invalid { message: "Someone else has finished #{item.id}." }
      }

      day = @worked_on(backlog.calendar, today)
      edits.record(edit backlog, item.id, day)
    }
    :new_period(offer) => {
      edits.set_period(edit backlog, offer.at, offer.first_day, offer.days)
      Applied { summary: "Added {words.period_name(offer.at)}", period: offer.at }
    }
    :period(at, period) => {
      edits.set_period(edit backlog, at, period.first_day, period.days)
      Applied { summary: "Edited {words.period_name(at)}", period: at }
    }
  }
}

// The item goes in blank and is then edited, so that a wrong prerequisite is refused in an edit's
// words. `append` would say that it isn't ranked above the item, which only suits a file.
fn Edits.add_item(self, edit backlog: Backlog, today: Date) -> Applied {
  var item = blank_item(backlog.next_id())
  backlog.append(item)
  @fill_item(edit item, backlog.calendar, today)
  Applied { summary: "Added #{item.id}", item: item.id, lifted: backlog.update(item) }
}

fn Edits.edit_item(self, edit backlog: Backlog, id: Id, today: Date) -> Applied {
  at = backlog.find(id)
  var item = copy backlog.items[at]
  @fill_item(edit item, backlog.calendar, today)
  if item.finished_on is none and backlog.items[at].finished_on is not none { backlog.requeue(at) }
  Applied { summary: "Edited #{id}", item: id, lifted: backlog.update(item) }
}

fn Edits.record(self, edit backlog: Backlog, id: Id, day: Date) -> Applied {
  var item = copy backlog.items[backlog.find(id)]
  var days = days_on(item.records, day)
  @fill_effort(edit days)

  // Replacing a record with itself would reorder the records, and so count as a change.
  if days != days_on(item.records, day) { item.record(day, days) }
  action = if days == Effort {} { "Removed" } else { "Recorded" }
  Applied {
    summary: "{action} #{id}'s days for {words.date(day)}",
    item: id,
    lifted: backlog.update(item),
  }
}

fn Edits.set_period(self, edit backlog: Backlog, at: Size, old_first_day: Date, old_days: Effort) {
  var first_day = old_first_day, days = old_days
  @fill_effort(edit days)
  if @changed(:first_day) is some(text) {
    first_day = Date.parse(text)
      else fail Invalid { field: :first_day, message: "Give a date such as 2027-01-18." }
  }

  backlog.set_period(at, first_day, days) catch e {
    fail Invalid { field: :first_day, message: "{e}" }
  }
}

fn Edits.fill_item(self, edit item: Item, calendar: Calendar, today: Date) {
  if @changed(:title) is some(text) { item.title = text }
  if item.title.is_empty() {
    fail Invalid { field: :title, message: "An item needs a title." }
  }

  @fill_effort(edit item.estimate)
  if @changed(:needs) is some(text) { item.needs = read_ids(text) }
  if @changed(:not_before) is some(text) {
    item.not_before = read_date(:not_before, text, calendar, period => period.first_day)
  }

  if @changed(:finished_on) is some(text) {
    // With a later date, work that needs this item could be planned ahead of it.
    item.finished_on = read_past_date(:finished_on, text, calendar, today, "finished")
    if item.finished_on is not none { item.under_way = false }
  }

  item.promise = @promise(item.promise, calendar)
}

// Clearing the date withdraws the promise.
fn Edits.promise(self, current: Promise?, calendar: Calendar) -> Promise? {
  var by = current?.by
  if @changed(:promised_by) is some(text) {
    by = read_date(:promised_by, text, calendar, period => period.last_day)
  }

  to = @changed(:promised_to)
  if by is some(date) { return Promise { by: date, to: to else current?.to else "" } }
  if (to else "").is_empty() { return none }
  fail Invalid { field: :promised_by, message: "A promise needs a date." }
}

fn Edits.fill_effort(self, edit effort: Effort) {
  if @changed(:design) is some(text) { effort.design = read_days(:design, text) }
  if @changed(:building) is some(text) { effort.building = read_days(:building, text) }
  if @changed(:testing) is some(text) { effort.testing = read_days(:testing, text) }
}

fn read_days(field: Field, text: Str) -> Days {
  if text.is_empty() { return 0 }
  if Amount.read(text) is some(amount) and amount >= 0 { return amount }
  fail Invalid { field, message: "Give a number of days such as 3 or 0.25." }
}

const id_separators = ascii_set(", #")

fn read_ids(text: Str) -> List<Id> {
  var ids = List<Id>()
  for word in text.split_in(id_separators) {
    if word.is_empty() { continue }
    if word.parse_digits(10) is some(number) and number >= 1 {
      ids.push_unique(Id(number))
    } else {
      fail Invalid { field: :needs, message: "\"{word}\" isn't an item's number." }
    }
  }

  ids
}

// Reads a date, or a period's name, which stands for the day that `day_of` chooses. A blank is
// none.
fn read_date(field: Field, text: Str, calendar: Calendar, day_of: fn(Period) -> Date) -> Date? {
  if text.is_empty() { return none }
  if Date.parse(text) is some(date) { return date }

  number = text.upper_ascii().strip_prefix("P")?.parse_digits(10)
    else fail Invalid { field, message: "Give a period such as P2, or a date such as 2027-01-18." }
  day_of(calendar.periods.get(number - 1)
    else fail Invalid { field, message: "There's no P{number}." })
}

// Reads the day on which something was `done`. A period stands for its last day, or for today if
// it's the present one.
fn read_past_date(field: Field, text: Str, calendar: Calendar, today: Date, done: Str) -> Date? {
  day = try read_date(field, text, calendar, period => {
    if period.has_begun(today) { min(period.last_day, today) } else { period.last_day }
  })

  if day > today {
    fail Invalid { field, message: "The day it was {done} can't be after today." }
  }

  day
}
