// Why a change is refused, how that's worded, and the checks that find it.
part of backlog

pub type Refusal =
  | id_taken(Id)
  | not_above(item: Id, need: Id)
  | unknown(Id)
  | circular(item: Id, need: Id)
  | finished_first(item: Id, need: Id)
  | begun_first(item: Id, need: Id)
  | below_queued(item: Id, queued: Id)
  | finished_and_under_way(Id)
  | still_needed(item: Id, by: Id)
  | too_small(Id)
  | out_of_ids
  | overworked(Id, Specialty)
  | recorded_twice(Id, Date)
  | empty_record(Id, Date)

pub Refusal is Shown {
  fn text(self) -> Text {
    match self {
      :id_taken(id) => "There are two items numbered #{id}."
      :not_above(item, need) => "#{item} needs #{need}, which isn't ranked above it."
      :unknown(id) => "There's no item #{id}."
      :circular(item, need) if item == need => "An item can't need itself."
      :circular(item, need) => "#{need} already depends on #{item}."
      :finished_first(item, need) =>
        "#{item} can't be finished while #{need}, which it needs, isn't."
      :begun_first(item, need) =>
        "#{item} can't be under way unless #{need}, which it needs, is under way or finished."
      :below_queued(item, queued) => "#{item} is under way, but ranks below #{queued}, which isn't."
      :finished_and_under_way(id) => "#{id} can't be both finished and under way."
      :still_needed(item, by) => "#{item} can't be deleted while #{by} needs it."
      :too_small(id) => "#{id} is too small to split."
      :out_of_ids => "There are no item numbers left."
      :overworked(id, specialty) =>
        "#{id} can't have more {specialty.word} days worked than estimated."
      :recorded_twice(id, day) => "#{id} has two records for {day}."
      :empty_record(id, day) => "#{id} has a record of no days for {day}."
    }
  }
}

fn check_item(item: Item) {
  claim succeeds == is_valid_item(item)

  if item.under_way and item.finished_on is not none {
    fail Refusal.finished_and_under_way(item.id)
  }

  var left = item.estimate, seen = Set<Date>()
  for at, record in item.records {
    invariant every specialty: Specialty {
      worked(item.records[..at], specialty) + left.days(specialty).units
        == item.estimate.days(specialty).units
    }

    invariant every day: Date {
      seen.has(day) == any other in item.records[..at] { other.day == day }
    }

    if record.days == Effort {} { fail Refusal.empty_record(item.id, record.day) }
    if seen.has(record.day) { fail Refusal.recorded_twice(item.id, record.day) }
    for specialty in Specialty.all {
      if record.days.days(specialty) > left.days(specialty) {
        proof excess_stays(item, at, specialty)
        fail Refusal.overworked(item.id, specialty)
      }
    }

    seen.add(record.day)
    left = left.less(record.days)
  }
}

fn check_work_order(item: Item, need: Item) {
  if item.finished_on is not none and need.finished_on is none {
    fail Refusal.finished_first(item.id, need.id)
  }

  if item.under_way and need.is_queued() { fail Refusal.begun_first(item.id, need.id) }
}

// Refuses a new version of an item that would break a rule wherever it was ranked.
fn Backlog.check_edit(self, item: Item) {
  claim succeeds == is_valid_edit(item, @items)

  check_item(item)
  if item.needs.has(item.id) { fail Refusal.circular(item.id, item.id) }
  for seen, need in item.needs {
    // Each prerequisite so far is in the backlog, and is at least as far along as the item.
    invariant every id in item.needs[..seen] {
      any other in @items { other.id == id and keeps_work_order(item, other) }
    }

    check_work_order(item, @items[@find(need)])
  }

  for other in @items {
    if other.needs.has(item.id) { check_work_order(other, item) }
  }
}

// Which of an item's new prerequisites closes a circle, so that the refusal can name it.
fn Backlog.need_that_depends_on(self, start: Size, item: Item) -> Id {
  others = ranking.independent_of_first(@items[start..])
  @items[start..].first_where(other => item.needs.has(other.id) and not others.has(other.id))?.id
    else panic("there's a circle")
}
