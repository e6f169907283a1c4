// Pours the days that are left of ranked items into periods.
import time { Date }
import ./calendar { Period }
import ./effort { Effort, Specialty }
import ./item { Id, Item, remaining }
import ./ranking { is_well_ranked }
import ./supply { Supply }

// Where an item goes, or why it goes nowhere.
pub type Slot =
  // A position in the calendar's periods.
  | period(Size)
  // It wouldn't fit in any coming period, even alone.
  | too_large
  // This prerequisite isn't in a period.
  | waiting(Id)
  // No period that it's allowed in has enough days left.
  | no_room

pub spec fn is_same_period(a: Slot, b: Slot) -> Bool {
  a == b or (a is not :period(_) and b is not :period(_))
}

pub data Placement { item: Item, slot: Slot }

pub data Plan {
  // In rank order.
  placements: List<Placement>,
  // The days that each period has left.
  room: List<Effort>,
}

// `ranks` are those of the placements that pass the test, each once and in order.
pub spec fn are_ranks(ranks: [Size], placements: [Placement], test: fn(Placement) -> Bool) -> Bool {
  (every at, rank in ranks { rank < placements.size and (at == 0 or ranks[at - 1] < rank) })
    and every rank, each in placements { ranks.has(rank) == test(each) }
}

// The work that these placements give a period, in hundredths of a day.
pub spec fn load(placements: [Placement], period: Int, specialty: Specialty) -> Int {
  placements.sum(each => {
    if each.slot is :period(at) and at == period { remaining(each.item, specialty) } else { 0 }
  })
}

// Whether an item could go in a period, given where the items above it went.
pub spec fn could_go(item: Item, at: Int, above: [Placement], supply: Supply) -> Bool {
  0 <= at < supply.periods.size
    and supply.periods[at].last_day >= supply.today
    and (if item.not_before is some(date) { supply.periods[at].works_until(date) })
    and (every other in above {
      if item.needs.has(other.item.id) { other.slot is :period(before) and before <= at }
    })
    and every specialty: Specialty {
      load(above, at, specialty) + remaining(item, specialty)
        <= supply.free[at].days(specialty).units
    }
}

pub spec fn fits_nowhere(item: Item, supply: Supply) -> Bool {
  (any period in supply.periods { period.last_day >= supply.today })
    and every period in supply.periods {
      period.last_day < supply.today or not item.days_left().fits_in(period.days)
    }
}

// Whether `need` is a prerequisite of the item, and has been left out of every period.
pub spec fn is_held_up_by(item: Item, need: Id, above: [Placement]) -> Bool {
  item.needs.has(need)
    and any other in above { other.item.id == need and other.slot is not :period(_) }
}

// An item that's left out is given its true reason. Being too large comes before waiting, and
// waiting before a lack of room.
pub spec fn is_right_reason(item: Item, slot: Slot, above: [Placement], supply: Supply) -> Bool {
  (slot is :too_large) == fits_nowhere(item, supply)
    and (if slot is :waiting(need) { is_held_up_by(item, need, above) })
    and if slot is :no_room {
      every need in item.needs { not is_held_up_by(item, need, above) }
    }
}

pub spec fn is_right_slot(item: Item, slot: Slot, above: [Placement], supply: Supply) -> Bool {
  is_right_reason(item, slot, above, supply) and is_earliest(item, slot, above, supply)
}

pub spec fn is_earliest(item: Item, slot: Slot, above: [Placement], supply: Supply) -> Bool {
  if slot is :period(at) {
    could_go(item, at, above, supply)
      and every earlier in 0..at { not could_go(item, earlier, above, supply) }
  } else {
    every at in 0..supply.periods.size { not could_go(item, at, above, supply) }
  }
}

// `items` are the unfinished ones, so a prerequisite that isn't among them holds nothing up.
pub fn pour(take items: List<Item>, supply: Supply) -> Plan {
  proved require is_well_ranked(items)

  // Every item is in the plan once, whole.
  claim result.placements.map(each => each.item) == old items

  // Each goes in the earliest allowed period with room, and is left out only if there is none.
  claim every rank, each in result.placements {
    is_right_slot(each.item, each.slot, result.placements[..rank], supply)
  }

  // Nothing is planned ahead of a prerequisite, or without it.
  claim every each in result.placements {
    every other in result.placements {
      if each.slot is :period(at) and each.item.needs.has(other.item.id) {
        other.slot is :period(before) and before <= at
      }
    }
  }

  // No period is given more work than it has days for.
  claim every at, period in supply.periods {
    every specialty: Specialty {
      load(result.placements, at, specialty) <= period.days.days(specialty).units
    }
  }

  claim is_room_left(result.room, result.placements, supply)

  var placements = List<Placement>(), slots = Map<Id, Slot>()
  var room = copy supply.free
  for rank, item in take items {
    invariant placements.map(each => each.item) == (old items)[..rank]

    // An item's slot depends only on the items above it, so later ones can't make it wrong.
    invariant every r, each in placements {
      is_right_slot(each.item, each.slot, placements[..r], supply)
    }

    invariant is_room_left(room, placements, supply)
    invariant is_index_of(slots, placements)

    slot = choose_slot(item, supply, room, slots)
    prove is_right_slot(item, slot, placements, supply)
    if slot is :period(at) { room[at] = room[at].less(item.days_left()) }
    slots[item.id] = slot
    placements.push(Placement { item, slot })
  }

  Plan { placements, room }
}

pub spec fn is_room_left(room: [Effort], placements: [Placement], supply: Supply) -> Bool {
  room.size == supply.periods.size and every at in 0..supply.periods.size {
    every specialty: Specialty {
      load(placements, at, specialty) + room[at].days(specialty).units
        == supply.free[at].days(specialty).units
    }
  }
}

spec fn is_index_of(slots: Map<Id, Slot>, placements: [Placement]) -> Bool {
  (every each in placements { slots.get(each.item.id) == each.slot }) and every id, _ in slots {
    any each in placements { each.item.id == id }
  }
}

// `slots` says where the items above this one went.
fn choose_slot(item: Item, supply: Supply, room: [Effort], slots: Map<Id, Slot>) -> Slot {
  require room.size == supply.periods.size
  claim every above: List<Placement> {
    if is_room_left(room, above, supply) and is_index_of(slots, above) {
      is_right_slot(item, result, above, supply)
    }
  }

  if is_too_large(item, supply) { return :too_large }

  left = item.days_left()
  var earliest = 0
  for seen, need in item.needs {
    invariant every id in item.needs[..seen] {
      if slots.get(id) is some(found) { found is :period(p) and p <= earliest }
    }

    invariant earliest == 0
      or any id in item.needs { slots.get(id) is some(:period(p)) and p == earliest }

    slot = slots.get(need) else continue
    :period(at) = slot else return :waiting(need)
    earliest = max(earliest, at)
  }

  for at in earliest..supply.periods.size {
    invariant every p in earliest..at {
      not (left.fits_in(room[p]) and is_open(supply.periods[p], item, supply.today))
    }

    if left.fits_in(room[at]) and is_open(supply.periods[at], item, supply.today) {
      return :period(at)
    }
  }

  :no_room
}

// With no coming periods, there's nothing to measure an item against.
fn is_too_large(item: Item, supply: Supply) -> Bool {
  claim result == fits_nowhere(item, supply)

  left = item.days_left()
  supply.periods.any(period => period.is_coming(supply.today))
    and not supply.periods.any(
      period => period.is_coming(supply.today) and left.fits_in(period.days)
    )
}

pub fn is_open(period: Period, item: Item, today: Date) -> Bool {
  period.is_coming(today) and (item.not_before.map(date => period.works_until(date)) else true)
}
