// How the plan is put into words.
import time { Date }
import zone
import ./board { Board }
import ./effort { Effort, Specialty, format_days, format_total }
import ./impact { Impact }
import ./item { Id, Item, Promise }
import ./plan { Placement, Slot }
import ./promises

pub fn date(day: Date) -> Text { zone.format("%-d %b %Y", day.start_of_day()) }

pub fn id_list(ids: [Id]) -> Text { ids.map(id => "#{id}").join(", ") }

pub fn period_name(at: Size) -> Text { "P{at + 1}" }

pub fn period_title(board: Board, at: Size) -> Text {
  period = board.period(at)
  first_day = zone.format("%-d %b", period.first_day.start_of_day())
  "{period_name(at)}  {first_day} – {date(period.last_day)}"
}

// The days that are taken and the days that there are, as in 7.5/10.
pub fn usage(board: Board, at: Size, specialty: Specialty) -> Text {
  days = board.period(at).days.days(specialty)
  "{format_total(board.taken(at, specialty))}/{format_days(days)}"
}

pub fn slot_name(slot: Slot) -> Text {
  match slot {
    :period(at) => period_name(at)
    :too_large => "TOO LARGE"
    :waiting(_) => "waiting"
    :no_room => "no room"
  }
}

// A slot, after the one that the item had before the latest change if that differs.
pub fn slot_change(impact: Impact, each: Placement) -> Text {
  if impact.was.get(each.item.id) is some(was)
      and was != each.slot
      and each.slot is not :too_large {
    "{short_slot_name(was)}→{short_slot_name(each.slot)}"
  } else {
    slot_name(each.slot)
  }
}

fn short_slot_name(slot: Slot) -> Text {
  if slot is :period(at) { period_name(at) } else { "out" }
}

pub const under_way = "Under way."

// Says where an item goes, or why it goes nowhere.
pub fn explain_slot(board: Board, each: Placement) -> Text {
  match each.slot {
    :period(at) => "In {period_name(at)}, ready by {date(board.delivery_day(at))}."
    :too_large => "Too large for any coming period. Split it, or add days."
    :waiting(need) => "Waiting for #{need}, which isn't in any period."
    :no_room => "No period that it's allowed in has room."
  }
}

// Such as "2 design, 6 build, 0 test".
pub fn days_by_specialty(work: Effort) -> Text {
  Specialty.all.map(each => "{format_days(work.days(each))} {each.word}").join(", ")
}

// None if the item has no records.
pub fn worked_so_far(item: Item) -> Text? {
  if item.records.is_empty() { return none }
  "Worked so far: {days_by_specialty(item.estimate.less(item.days_left()))}."
}

// Such as "to Northwind by 17 Jan 2027".
fn terms(promise: Promise) -> Text {
  customer = if promise.to.is_empty() { "" } else { "to {promise.to} " }
  "{customer}by {date(promise.by)}"
}

// Says what was promised and how the plan compares, or none if nothing was.
pub fn explain_promise(board: Board, each: Placement) -> Text? {
  promise = try each.item.promise
  promised = "Promised {terms(promise)}"
  ready = promises.ready_on(board, each) else return "{promised}, but not in any period."
  if not promises.has_slipped(board, each) { return "{promised}." }

  "{promised}, but {time.days_between(promise.by, ready).with_noun("day", "days")} late."
}

// The same for a finished item.
pub fn explain_finished_promise(item: Item) -> Text? {
  promised = "Promised {terms(try item.promise)}"
  late = promises.days_finished_late(item) else return "{promised}."
  "{promised}, but finished {late.with_noun("day", "days")} late."
}

// What to say when `s` gives up.
pub fn no_sooner_rank(board: Board, id: Id) -> Text {
  items = board.backlog.items
  var message = "No higher rank would deliver #{id} sooner."
  if items.any(item => item.under_way) and items.any(item => item.id == id and item.is_queued()) {
    message += "\nWork under way stays first; b pauses it."
  }

  message
}

// What to say when an item is deleted, which may be nothing.
pub fn deletion_warning(item: Item) -> Text {
  var lines = List<Text>()
  if item.finished_on is none and item.promise is some(promise) {
    lines.push("Its promise {terms(promise)} is dropped.")
  }

  if not item.spent_days().is_empty() { lines.push("Its spent days stay charged.") }
  lines.join("\n")
}
