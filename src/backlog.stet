// Everything that the product lead has entered, and the changes that she can make to it.
import time { Date }
import ./calendar { Calendar }
import ./effort { Effort, Specialty }
import ./item { Id, Item, has_valid_records }
import ./ranking { is_needed_by, is_well_ranked }

pub type ItemCount = Int where it >= 0

pub type Backlog {
  pub readonly items: List<Item> = [],
  pub calendar: Calendar,
  // The highest number that an item has ever had, or 0.
  pub readonly last_id: ItemCount = 0,
}
  // An item never ranks above something it depends on.
  claim is_well_ranked(@items)
  // Everything that an item depends on is in the backlog.
  claim every item in @items {
    every need in item.needs {
      any other in @items { other.id == need }
    }
  }
  // No item is finished while something that it depends on isn't.
  claim every item in @items {
    every other in @items { keeps_finishing_order(item, other) }
  }
  claim every item in @items { is_valid_item(item) }
  // The next item's number is one that no item has ever had, not even a deleted one.
  claim every item in @items { Int(item.id) <= @last_id }
  claim every method { @last_id >= old @last_id }

// The rules that an item has to keep whatever the others are.
pub spec fn is_valid_item(item: Item) -> Bool { has_valid_records(item) }

pub spec fn keeps_finishing_order(item: Item, other: Item) -> Bool {
  if item.finished_on is not none and item.needs.has(other.id) { other.finished_on is not none }
}

pub type Refusal =
  | id_taken(Id)
  | not_above(item: Id, need: Id)
  | unknown(Id)
  | circular(item: Id, need: Id)
  | finished_first(item: Id, need: Id)
  | still_needed(item: Id, by: Id)
  | out_of_ids
  | overworked(Id, Specialty)
  | recorded_twice(Id, Date)
  | empty_record(Id, Date)

pub Refusal is Shown {
  fn text(self) -> Text {
    match self {
      :id_taken(id) => "There are two items numbered #{id}."
      :not_above(item, need) => "#{item} needs #{need}, which isn't ranked above it."
      :unknown(id) => "There's no item #{id}."
      :circular(item, need) if item == need => "An item can't need itself."
      :circular(item, need) => "#{need} already depends on #{item}."
      :finished_first(item, need) =>
        "#{item} can't be finished while #{need}, which it needs, isn't."
      :still_needed(item, by) => "#{item} can't be deleted while #{by} needs it."
      :out_of_ids => "There are no item numbers left."
      :overworked(id, specialty) =>
        "#{id} can't have more {specialty.word} days worked than estimated."
      :recorded_twice(id, day) => "#{id} has two records for {day}."
      :empty_record(id, day) => "#{id} has a record of no days for {day}."
    }
  }
}

pub fn Backlog.new(take calendar: Calendar, last_id: ItemCount = 0) -> Backlog {
  Backlog { calendar, last_id }
}

pub fn Backlog.position(self, id: Id) -> Size? { @items.find_where(item => item.id == id) }

pub fn Backlog.next_id(self) -> Id {
  claim if @last_id < Int.max_value() { succeeds and Int(result) > @last_id } else { fails }

  Id(@last_id.checked_add(1) else fail Refusal.out_of_ids)
}

// Keeps every number up to this one from being given to a new item.
pub fn Backlog.retire_ids(edit self, last_id: ItemCount) { @last_id = max(@last_id, last_id) }

// Whether an item can go below these without breaking a rule of the backlog.
pub spec fn can_follow(item: Item, above: [Item]) -> Bool {
  is_valid_item(item)
    and (every other in above { other.id != item.id and keeps_finishing_order(item, other) })
    and every need in item.needs {
      any other in above { other.id == need }
    }
}

// Puts an item at the bottom of the ranking.
pub fn Backlog.append(edit self, take item: Item) {
  claim succeeds == can_follow(old item, old @items)
  claim if succeeds {
    @items == old @items + [old item]
      and @calendar == old @calendar
      and @last_id == max(old @last_id, Int(old item.id))
  } else {
    self == old self
  }

  check_item(item)
  if @position(item.id) is not none { fail Refusal.id_taken(item.id) }
  for need in item.needs {
    at = @position(need) else fail Refusal.not_above(item.id, need)
    check_finishing_order(item, @items[at])
  }

  @last_id = max(@last_id, Int(item.id))
  @items.push(item)
}

// Moves the item at `from` up or down, past everything as far as `to`. Returns the other items that
// had to go with it, in rank order: prerequisites on the way up, and dependents on the way down.
pub fn Backlog.move(edit self, from: Size, to: Size) -> List<Item> {
  require from < @items.size and to < @items.size
  claim is_permutation(@items, old @items)
  claim ranking.is_move(old @items, from, to, @items, result)
  claim every item in result { item.id != (old @items)[from].id }
  claim @calendar == old @calendar and @last_id == old @last_id

  spec before = @items
  if to <= from {
    span = copy @items[to..from]
    lifted = ranking.lift(edit @items, from, to)
    proof ranking.lift_carries_prerequisites(before[to..from + 1], span, before[from], lifted)
    carried = span.filter(item => lifted.has(item.id))
    spec rest = span.filter(item => not is_needed_by(item, before[from], carried))
    prove @items == before[..to] + (carried + [before[from]]) + rest + before[from + 1..]
    prove ranking.is_lift(before[..to], span, before[from], before[from + 1..], @items, carried)
    carried
  } else {
    span = copy @items[from + 1..to + 1]
    passed = ranking.lower(edit @items, from, to)
    proof ranking.lowering_carries_dependents(before[from..to + 1], before[from], span, passed)
    span.filter(item => not passed.has(item.id))
  }
}

// Replaces the item that has the same id. New prerequisites that rank below it are lifted to just
// above it. Returns the items that were lifted. If it's refused, nothing changes.
pub fn Backlog.update(edit self, item: Item) -> List<Item> {
  claim if succeeds {
    is_update(old @items, item, @items, result)
      and @calendar == old @calendar
      and @last_id == old @last_id
  } else {
    self == old self
  }

  // It's refused only for an unknown item, its records, the order of finishing or a circle.
  claim if fails {
    (every other in @items { other.id != item.id })
      or not is_valid_edit(item, @items)
      or makes_circle(item, @items)
  }

  @check_edit(item)
  start = @find(item.id)
  lifted = @lift_needs(start, item)
  @put(start + lifted.size, item)
  lifted
}

// Refuses a new version of an item that would break a rule wherever it was ranked.
fn Backlog.check_edit(self, item: Item) {
  claim succeeds == is_valid_edit(item, @items)

  check_item(item)
  if item.needs.has(item.id) { fail Refusal.circular(item.id, item.id) }
  for seen, need in item.needs {
    // Each prerequisite so far is in the backlog, and is finished if the item is.
    invariant every id in item.needs[..seen] {
      any other in @items { other.id == id and keeps_finishing_order(item, other) }
    }

    check_finishing_order(item, @items[@find(need)])
  }

  for other in @items {
    if other.needs.has(item.id) { check_finishing_order(other, item) }
  }
}

// `item` is the new version of the one at `start`. Lifts all that it needs from below, directly or
// not, to just above it, and returns them. A circle is refused.
fn Backlog.lift_needs(edit self, start: Size, item: Item) -> List<Item> {
  require start < @items.size and @items[start].id == item.id
  spec first = old @items
  spec below = first[start + 1..]

  claim is_permutation(@items, first) and @calendar == old @calendar and @last_id == old @last_id
  claim if succeeds {
    result == below.filter(other => is_needed_by(other, item, result))
      and @items
        == first[..start]
          + result
          + [first[start]]
          + below.filter(other => not is_needed_by(other, item, result))
  } else {
    self == old self and makes_circle(item, first)
  }

  lifted = ranking.prerequisites_among(@items[start + 1..], item)
  if lifted.any(other => other.needs.has(item.id)) {
    fail Refusal.circular(item.id, @need_that_depends_on(start, item))
  }

  ids = Set.of(lifted.map(other => other.id))
  prove not ids.has(item.id)
  proof filter_same(below, other => ids.has(other.id), other => is_needed_by(other, item, lifted))
  @items = @items[..start] + ranking.partition(@items[start..], ids)
  lifted
}

// Which of an item's new prerequisites closes a circle, so that the refusal can name it.
fn Backlog.need_that_depends_on(self, start: Size, item: Item) -> Id {
  var draft = copy self
  dependents = draft.move(start, @items.size - 1)
  dependents.first_where(other => item.needs.has(other.id))?.id else panic("there's a circle")
}

pub fn Backlog.remove(edit self, id: Id) {
  claim succeeds
    == ((any item in old @items { item.id == id })
      and every item in old @items { not item.needs.has(id) })
  claim if succeeds {
    @items == (old @items).filter(item => item.id != id)
      and @calendar == old @calendar
      and @last_id == old @last_id
  } else {
    self == old self
  }

  if @items.first_where(other => other.needs.has(id)) is some(dependent) {
    fail Refusal.still_needed(id, dependent.id)
  }

  @items.remove(@find(id))
}

fn check_item(item: Item) {
  claim succeeds == is_valid_item(item)

  var left = item.estimate, seen = Set<Date>()
  for record in item.records {
    if record.days == Effort {} { fail Refusal.empty_record(item.id, record.day) }
    if seen.has(record.day) { fail Refusal.recorded_twice(item.id, record.day) }
    for specialty in Specialty.all {
      if record.days.days(specialty) > left.days(specialty) {
        fail Refusal.overworked(item.id, specialty)
      }
    }

    seen.add(record.day)
    left = left.less(record.days)
  }
}

fn check_finishing_order(item: Item, need: Item) {
  if item.finished_on is not none and need.finished_on is none {
    fail Refusal.finished_first(item.id, need.id)
  }
}

pub fn Backlog.find(self, id: Id) -> Size { @position(id) else fail Refusal.unknown(id) }

fn Backlog.put(edit self, at: Size, take item: Item) {
  require at < @items.size and @items[at].id == item.id
  proved require is_valid_item(item)
  proved require every need in item.needs {
    any other in @items[..at] { other.id == need }
  }

  proved require every other in @items {
    other.id == item.id
      or (keeps_finishing_order(item, other) and keeps_finishing_order(other, item))
  }

  claim @items == (old @items).with_item_at(at, old item)
  claim @calendar == old @calendar and @last_id == old @last_id

  @items[at] = item
}

// `item` has replaced the one with its id, as if it had been lifted there from the bottom. So it
// has carried just those below that it needs, directly or not, and both groups keep their order.
pub spec fn is_update(before: [Item], item: Item, after: [Item], lifted: [Item]) -> Bool {
  any at in 0..before.size { is_update_at(at, before, item, after, lifted) }
}

spec fn is_update_at(at: Int, before: [Item], item: Item, after: [Item], lifted: [Item]) -> Bool {
  0 <= at < before.size
    and before[at].id == item.id
    and ranking.is_lift(before[..at], before[at + 1..], item, [], after, lifted)
}

spec fn are_needed(lifted: [Item], item: Item, below: [Item]) -> Bool {
  every each in lifted { below.has(each) and is_needed_by(each, item, lifted) }
}

pub spec fn is_valid_edit(item: Item, items: [Item]) -> Bool {
  is_valid_item(item)
    and not item.needs.has(item.id)
    and (every need in item.needs {
      any other in items { other.id == need }
    })
    and every other in items {
      other.id == item.id
        or (keeps_finishing_order(item, other) and keeps_finishing_order(other, item))
    }
}

// Whether the item would need itself, by way of some of these well-ranked items.
pub spec fn makes_circle(item: Item, items: [Item]) -> Bool {
  any chain: List<Item> {
    are_needed(chain, item, items) and any each in chain { each.needs.has(item.id) }
  }
}
