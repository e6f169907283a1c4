// The steps of the proof of `Backlog.update`.
part of backlog

// The items in `lifted` have come up to just above the one that was at `start`.
spec fn is_lifted_above(start: Int, before: [Item], after: [Item], lifted: [Item]) -> Bool {
  at = start + lifted.size
  0 <= start < before.size
    and at < after.size
    and after[..at] == before[..start] + lifted
    and after[at] == before[start]
    and after[at + 1..] == without(before[start + 1..], lifted)
}

proof fn without_both(items: [Item], first: [Item], second: [Item]) {
  claim without(without(items, first), second) == without(items, first + second)
}

// A lift that doesn't carry the item at `to` puts all that it lifts just above that item.
proof fn lift_leaves_the_rest(before: [Item], from: Int, to: Int, after: [Item], carried: [Item]) {
  require 0 <= to < from < before.size and is_well_ranked(before)
  require ranking.is_move(before, from, to, after, carried) and not carried.has(before[to])

  spec moved = before[from]
  spec went = carried + [moved]
  spec at = to + went.size

  claim at < after.size and after[..at] == before[..to] + went and after[at] == before[to]
  claim after[at + 1..] == without(before[to + 1..], went)
  claim every each in went { before[to + 1..].has(each) }
  claim every each in carried { ranking.is_needed_by(each, moved, carried) }

  spec between = before[to + 1..from]
  spec below = before[from + 1..]
  prove before[to..from] == [before[to]] + between
  prove not ranking.is_needed_by(before[to], moved, carried)
  prove carried == between.filter(each => ranking.is_needed_by(each, moved, carried))
  filter_same(
    between,
    each => not went.has(each),
    each => not ranking.is_needed_by(each, moved, carried),
  )
  prove every each in below { not went.has(each) }
  filter_all(below, each => not went.has(each))
  prove before[to + 1..] == between + [moved] + below
  prove after == before[..to] + went + [before[to]] + without(between, went) + below
}
