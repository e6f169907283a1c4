import io
import sim
import system { FakeDisk }
import tasks
import ./effort { Days }
import ./samples { Sketch, SmallEffort, day, ids, items_from, monday, shop, with_history }

with Fs, Disk = FakeDisk.new()

fn problem_with(items: Str) -> Text {
  _ = decode(`{"start": "2027-01-04", "items": ` + items + "}") catch e { return e.reason }
  "none"
}

test "items are read in rank order" {
  backlog = decode(`
    {"start": "2027-01-04", "periods": [{"design": 3}], "items": [
    {"id": 7, "title": "Sign-in", "estimate": {"building": 2.5}},
    {"id": 3, "title": "Export", "needs": [7]}]}
    `)
  expect backlog.items.map(item => item.title) == ["Sign-in", "Export"]
  expect backlog.items[0].estimate.building == 2.5
  expect backlog.calendar.periods[0].days.design == 3
}

test "a file that breaks the ranking is refused" {
  expect problem_with(`[{"id": 1, "title": "a", "needs": [2]}, {"id": 2, "title": "b"}]`)
    == "#1 needs #2, which isn't ranked above it."
  expect problem_with(`[{"id": 1, "title": "a", "needs": [1]}]`)
    == "#1 needs #1, which isn't ranked above it."
  expect problem_with(`[{"id": 1, "title": "a"}, {"id": 1, "title": "b"}]`)
    == "There are two items numbered #1."
  expect problem_with(
    `[{"id": 1, "title": "a"}, {"id": 2, "title": "b", "needs": [1], "finished_on": "2027-01-05"}]`
  ) == "#2 can't be finished while #1, which it needs, isn't."
}

test "a negative estimate or an unknown field is refused" {
  expect problem_with(`[{"id": 1, "title": "a", "estimate": {"design": -1}}]`)
    .contains("can't be negative")
  expect problem_with(`[], "owner": "Ann"`).contains("isn't known")
}

// The two items are given these further fields.
fn problem_with_pair(first: Str, second: Str) -> Text {
  problem_with(`[{"id": 1, "title": "a"` + first + `}, {"id": 2, "title": "b"` + second + "}]")
}

test "a file whose work under way breaks a rule is refused" {
  (begun, finished) = (`, "under_way": true`, `, "finished_on": "2027-01-05"`)
  expect problem_with_pair("", begun) == "#2 is under way, but ranks below #1, which isn't."
  expect problem_with_pair("", begun + `, "needs": [1]`).contains("unless #1, which it needs")
  expect problem_with_pair(begun + finished, "") == "#1 can't be both finished and under way."
  expect problem_with_pair(each(begun, finished), begun + `, "needs": [1]`) == "none"
}

// Each record is a day and its build days.
fn problem_with_records(estimate: Str, records: [(Str, Str)]) -> Text {
  listed = records.map(((on, days)) => `{"day": "` + on + `", "days": {"building": ` + days + "}}")
  problem_with(
    `[{"id": 1, "title": "a", "estimate": {"building": `
      + estimate
      + `}, "records": [`
      + listed.join(", ")
      + "]}]"
  )
}

test "a file whose records break a rule is refused" {
  expect problem_with_records("3", [("2027-01-05", "2"), ("2027-01-04", "1.01")])
    == "#1 can't have more build days worked than estimated."
  expect problem_with_records("3", [("2027-01-05", "1"), ("2027-01-04", "1"), ("2027-01-05", "1")])
    == "#1 has two records for 2027-01-05."
  expect problem_with_records("3", [("2027-01-05", "0")])
    == "#1 has a record of no days for 2027-01-05."
  expect problem_with_records("3", [("2027-01-05", "-1")]).contains("can't be negative")

  most = "92233720368547758.07"
  expect problem_with_records(most, [("2027-01-04", most), ("2027-01-05", most)])
    .contains("more build days")
}

test "a file's records may be in the future, and in any order" {
  expect problem_with_records("3", [("9999-12-31", "2"), ("0000-01-01", "1")]) == "none"
}

test "what's saved reads back the same" (
  sketches: List<Sketch>,
  sizes: List<SmallEffort>,
  title: Text,
  finished: u8,
  last_id: u8,
  history: List<(u8, SmallEffort)>,
) {
  var backlog = Backlog.new(Calendar.of(monday, sizes.map(size => size.below(30))), last_id)
  for at, item in items_from(sketches) {
    backlog.append(Item {
      ..with_history(item, history.first_items(at)),
      title,
      finished_on: if at < finished % 4 { day(at) } else { none },
      under_way: finished % 4 <= at < finished % 7,
    })
  }

  expect decode(encode(backlog)) == backlog
  while backlog.items.last()?.id is some(id) { backlog.remove(id) }
  expect decode(encode(backlog)) == backlog
}

test "the smallest and largest days and dates read back the same" {
  days = each(Days(0.01), Days(0.07), Days(92_233_720_368_547_758.07))
  date = each(Date { year: 0, month: 1, day: 1 }, Date { year: 9999, month: 12, day: 18 })
  var backlog = Backlog.new(Calendar.of(date, [Effort { testing: days }]), Int.max_value())
  backlog.append(Item { id: 1, title: "", estimate: Effort { design: days }, finished_on: date })
  expect decode(encode(backlog)) == backlog
}

fn opened() -> File {
  var file = File.new("backlog.json")
  _ = file.load(monday)
  file
}

test "a save doesn't overwrite someone else's" {
  var mine = opened(), theirs = opened()
  theirs.save(shop())
  empty = Backlog.new(Calendar.new(monday))
  expect mine.save(empty) fails :changed_elsewhere
  expect mine.load(monday) == shop()
  mine.save(empty)
  mine.save(shop())
}

test "a file that has become unreadable isn't overwritten" {
  var file = opened()
  Fs.files["backlog.json"] = copy "half an edit".bytes
  expect file.load(monday) fails Unreadable { .. }
  expect file.save(shop()) fails :changed_elsewhere
}

// Saves the shop over an empty backlog under these faults. Returns how that ended, and whether the
// file has the shop once the power has failed.
fn save_with_faults(replay: Str = "") -> (NotSaved?, Bool) {
  var file = opened()
  (empty, wanted) = (Backlog.new(Calendar.new(monday)), shop())
  file.save(empty)
  problem = simulate(replay: replay, () => {
    file.save(wanted) catch e { return some(e) }
    none
  })

  Disk.restart(Sim.below(9))
  found = file.load(monday)
  expect found == empty or found == wanted
  (problem, found == wanted)
}

test "whatever fails, a save that's accepted is in the file, and one that's refused isn't" {
  (problem, is_in_file) = save_with_faults()
  match problem {
    none => expect is_in_file
    some(:unwritable(_)) => expect not is_in_file
    some(other) => expect other is :in_doubt(_)
  }
}

// The second sync is the folder's, which comes after the new file has taken the old one's place.
test "a save whose last sync fails is tried again, and is in doubt only if that fails too" {
  if each(false, true) {
    expect save_with_faults("errors(Disk.sync_yielding, 2, failed(other))").0 is some(:in_doubt(_))
  } else {
    expect save_with_faults("error(Disk.sync_yielding, 2, failed(other))") == (none, true)
  }
}

// Returns whether the save was accepted.
fn try_adding(number: Int) -> Bool {
  var file = File.new("backlog.json")
  var backlog = file.load(monday) catch _ { return false }
  backlog.append(Item { id: item.Id(number), title: "new" })
  file.save(backlog) catch _ { return false }
  true
}

test "when several save at once and the disk fails, every accepted change is kept" {
  var file = opened()
  file.save(shop())
  numbers = [7, 8, 9]
  accepted = simulate(() => tasks.map(numbers, number => try_adding(number)))
  Disk.restart(Sim.below(9))

  backlog = file.load(monday)
  expect backlog.items[..6] == shop().items
  for at, number in numbers {
    if accepted[at] { expect backlog.position(item.Id(number)) is not none }
  }
}

// The numbers of the items that were added to the shop, in the file.
fn added() -> List<Int> { ids(decode(Fs.files["backlog.json"]).items[6..]) }

test "when several save at once and try again if they're refused, all get in, and each only once" {
  var file = opened()
  file.save(shop())

  // A writer is refused only because another got in, so three tries are enough.
  accepted = simulate(only: [], () => {
    tasks.map([7, 8, 9], number => try_adding(number) or try_adding(number) or try_adding(number))
  })

  expect accepted == [true, true, true] and added().sorted() == [7, 8, 9]
}

// A long search of the simulation above remarks on runs like this one, which wait far more often
// than the rest. The writers that are held up poll for their turn, and sleep in between.
test "while one writer is stalled in the middle of a save, the others wait for it without spinning" {
  var file = opened()
  file.save(shop())
  start = Clock.monotonic()
  accepted = simulate(replay: "slow(Fs.read, 6, 10s)", () => {
    tasks.map([7, 8, 9], number => try_adding(number))
  })

  // The two that wait each ask about every 5 ms.
  expect 10s <= Clock.monotonic() - start < 11s and 1000 < Disk.draft_in_turn.calls.size < 5000
  expect accepted == [true, false, false] and added() == [7]
}

test "a save gives up while another copy is stuck in the middle of one, and works afterward" {
  var file = opened()
  file.save(shop())
  wanted = Backlog.new(Calendar.new(monday))
  _ = tasks.all(
    () => io.update("backlog.json", had => {
      _ = tasks.sleep(10m)
      copy (had else panic("the file was saved"))
    }),
    () => {
      _ = tasks.sleep(1s)
      var mine = opened()
      start = Clock.monotonic()
      expect mine.save(wanted) fails :unwritable(_)
      expect 15s <= Clock.monotonic() - start < 16s
    },
  )

  expect file.load(monday) == shop()
  file.save(wanted)
}
