// One piece of work.
import time { Date }
import ./effort { Effort }

// The number that an item is known by, as in #12. It stays the same when the item's rank changes.
pub type Id = distinct Int where it >= 1

// `to` names the customer, and may be empty.
pub data Promise { by: Date, to: Text = "" }

pub data Item {
  id: Id,
  title: Text,
  estimate: Effort = Effort {},
  // The item's prerequisites.
  needs: List<Id> = [],
  // The item can't go in a period that ends before this.
  not_before: Date? = none,
  promise: Promise? = none,
  finished_on: Date? = none,
}
