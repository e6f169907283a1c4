fn problem_with(text: Str) -> Text {
  _ = decode(text) catch e { return e.reason }
  "none"
}

test "items are read in rank order" {
  backlog = decode(`
    {"items": [
    {"id": 7, "title": "Sign-in", "estimate": {"building": 2.5}},
    {"id": 3, "title": "Export", "needs": [7]}]}
    `)
  expect backlog.items.map(item => item.title) == ["Sign-in", "Export"]
  expect backlog.items[0].estimate.building == 2.5
}

test "a file that breaks the ranking is refused" {
  expect problem_with(`{"items": [{"id": 1, "title": "a", "needs": [2]}, {"id": 2, "title": "b"}]}`)
    == "#1 needs #2, which isn't ranked above it."
  expect problem_with(`{"items": [{"id": 1, "title": "a", "needs": [1]}]}`)
    == "#1 needs #1, which isn't ranked above it."
  expect problem_with(`{"items": [{"id": 1, "title": "a"}, {"id": 1, "title": "b"}]}`)
    == "There are two items numbered #1."
}

test "a negative estimate or an unknown field is refused" {
  expect problem_with(`{"items": [{"id": 1, "title": "a", "estimate": {"design": -1}}]}`)
    .contains("can't be negative")
  expect problem_with(`{"items": [], "owner": "Ann"}`).contains("isn't known")
}
