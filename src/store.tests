fn problem_with(items: Str) -> Text {
  _ = decode(`{"start": "2027-01-04", "items": ` + items + "}") catch e { return e.reason }
  "none"
}

test "items are read in rank order" {
  backlog = decode(`
    {"start": "2027-01-04", "periods": [{"design": 3}], "items": [
    {"id": 7, "title": "Sign-in", "estimate": {"building": 2.5}},
    {"id": 3, "title": "Export", "needs": [7]}]}
    `)
  expect backlog.items.map(item => item.title) == ["Sign-in", "Export"]
  expect backlog.items[0].estimate.building == 2.5
  expect backlog.calendar.periods[0].days.design == 3
}

test "a file that breaks the ranking is refused" {
  expect problem_with(`[{"id": 1, "title": "a", "needs": [2]}, {"id": 2, "title": "b"}]`)
    == "#1 needs #2, which isn't ranked above it."
  expect problem_with(`[{"id": 1, "title": "a", "needs": [1]}]`)
    == "#1 needs #1, which isn't ranked above it."
  expect problem_with(`[{"id": 1, "title": "a"}, {"id": 1, "title": "b"}]`)
    == "There are two items numbered #1."
}

test "a negative estimate or an unknown field is refused" {
  expect problem_with(`[{"id": 1, "title": "a", "estimate": {"design": -1}}]`)
    .contains("can't be negative")
  expect problem_with(`[], "owner": "Ann"`).contains("isn't known")
}
