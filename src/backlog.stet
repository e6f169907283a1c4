// Everything that the product lead has entered, and the changes that she can make to it.
import ./calendar { Calendar }
import ./item { Id, Item }
import ./ranking { is_well_ranked }

pub type Backlog { pub readonly items: List<Item> = [], pub calendar: Calendar }
  // An item never ranks above something it depends on.
  claim is_well_ranked(@items)
  // Everything that an item depends on is in the backlog.
  claim every item in @items {
    every need in item.needs {
      any other in @items { other.id == need }
    }
  }

pub type Refusal = id_taken(Id) | not_above(item: Id, need: Id)

pub Refusal is Shown {
  fn text(self) -> Text {
    match self {
      :id_taken(id) => "There are two items numbered #{id}."
      :not_above(item, need) => "#{item} needs #{need}, which isn't ranked above it."
    }
  }
}

pub fn Backlog.new(take calendar: Calendar) -> Backlog { Backlog { calendar } }

pub fn Backlog.position(self, id: Id) -> Size? { @items.find_where(item => item.id == id) }

// Puts an item at the bottom of the ranking.
pub fn Backlog.append(edit self, take item: Item) {
  if @position(item.id) is not none { fail Refusal.id_taken(item.id) }
  for need in item.needs {
    if @position(need) is none { fail Refusal.not_above(item.id, need) }
  }

  @items.push(item)
}

// Moves the item at `from` up or down, past everything as far as `to`. Returns the other items that
// had to go with it, in rank order: prerequisites on the way up, and dependents on the way down.
pub fn Backlog.move(edit self, from: Size, to: Size) -> List<Item> {
  require from < @items.size and to < @items.size
  claim is_permutation(@items, old @items)

  if to <= from {
    span = copy @items[to..from]
    lifted = ranking.lift(edit @items, from, to)
    span.filter(item => lifted.has(item.id))
  } else {
    span = copy @items[from + 1..to + 1]
    passed = ranking.lower(edit @items, from, to)
    span.filter(item => not passed.has(item.id))
  }
}
