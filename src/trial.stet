// Works out which period an item would go in at each rank, without making a plan for each. A lift
// changes nothing above the new rank, and the items that it passes can no longer affect the lifted
// one. So only that item and the prerequisites that it carries have to be poured again.
import ./effort { Effort }
import ./item { Id, Item }
import ./plan
import ./ranking
import ./supply { Supply }

// What's known of an item before any lift. The period after the last stands for none.
data Entry {
  estimate: Effort,
  // The first period that today's date and its own "not before" allow.
  first_open: Size,
  // The ranks of its prerequisites.
  needs: List<Size>,
  period: Size,
  is_lifted: Bool,
}

pub type Trial { entries: List<Entry>, free: List<Effort> }

// `items` are unfinished, and the last of them is the one to lift.
pub fn Trial.new(items: [Item], supply: Supply) -> Trial {
  proved require ranking.is_well_ranked(items)

  placements = plan.pour(items, supply).placements
  lifted = ranking.last_and_prerequisites(items)
  nowhere = supply.periods.size
  var entries = List<Entry>(), ranks = Map<Id, Size>()
  for rank, item in items {
    entries.push(Entry {
      estimate: item.estimate,
      first_open: supply.periods.find_where(period => plan.is_open(period, item, supply.today))
        else nowhere,
      needs: item.needs.filter_map(need => ranks.get(need)),
      period: if placements[rank].slot is :period(at) { at } else { nowhere },
      is_lifted: lifted.has(item.id),
    })

    ranks[item.id] = rank
  }

  Trial { entries, free: supply.free }
}

// The period that the last item would go in, if it were lifted to rank `to`.
pub fn Trial.period_at(self, to: Size) -> Size? {
  var room = copy @free, periods = List<Size>()
  for rank, entry in @entries {
    at = if rank < to {
      entry.period
    } else if entry.is_lifted {
      entry.earliest(periods, room)
    } else {
      room.size
    }

    if at < room.size { room[at] = room[at].less(entry.estimate) }
    periods.push(at)
  }

  last = try periods.last()
  if last < room.size { last } else { none }
}

// `periods` are those of the items above this one.
fn Entry.earliest(self, periods: [Size], room: [Effort]) -> Size {
  var at = @first_open
  for need in @needs { at = max(at, periods[need]) }
  while at < room.size and not @estimate.fits_in(room[at]) { at += 1 }
  at
}
