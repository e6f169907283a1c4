import ./samples { day, effort, ids, monday, shop }

fn filled(take form: Form, texts: [(Field, Str)]) -> Form {
  for (field, text) in texts {
    for edit each in form.entries {
      if each.field == field { each.text = text }
    }
  }

  form
}

fn added(texts: [(Field, Str)]) -> Item {
  var backlog = shop()
  _ = filled(Form.for_new_item(), [(Field.title, "New")] + texts).apply(edit backlog, monday)
  backlog.items[6]
}

test "a new item goes to the bottom, with all that was typed" {
  expect added([(:design, " 1.25 "), (:testing, "2"), (:needs, "#2, 5 2"), (:not_before, "p2")])
    == Item {
      id: 7,
      title: "New",
      estimate: effort(1.25, 0, 2),
      needs: [2, 5],
      not_before: day(14),
    }

  expect added([(:not_before, "2027-01-05")]).not_before == day(1)
}

test "a mistake names its field" {
  expect added([(:title, " \u{3000}")]) fails Invalid { field: :title, .. }
  for text in ["-1", "two", "0.125", "1,5", "99999999999999999999"] {
    expect added([(:building, text)]) fails Invalid { field: :building, .. }
  }

  for text in ["0", "x", "-3", "99999999999999999999"] {
    expect added([(:needs, text)]) fails Invalid { field: :needs, .. }
  }

  for text in ["P0", "P4", "P", "2027-02-30", "soon"] {
    expect added([(:not_before, text)]) fails Invalid { field: :not_before, .. }
  }
}

test "a new item's wrong prerequisite is refused as it is in an edit" {
  expect added([(:needs, "9")]) fails :unknown(9)
  expect added([(:needs, "7")]) fails :circular(7, 7)
}

test "fields that weren't touched keep what the backlog has now" {
  var backlog = shop()
  form = filled(Form.for_item(backlog.items[0]), [(:design, ""), (:needs, "3")])
  _ = backlog.update(Item { ..backlog.items[0], title: "Renamed elsewhere" })
  expect ids(form.apply(edit backlog, monday).lifted) == [3]
  expect backlog.items[1]
    == Item { id: 1, title: "Renamed elsewhere", estimate: effort(0, 5, 2), needs: [3] }
}

test "no text in any field causes a panic" (field: Field, text: Text) {
  _ = added([(field, text)]) catch _ { return }
}

test "a promise needs a date, and is withdrawn with it" {
  promised = added([(:promised_by, "P2"), (:promised_to, "Acme")])
  expect promised.promise == Promise { by: day(27), to: "Acme" }
  expect added([(:promised_to, "Acme")]) fails Invalid { field: :promised_by, .. }

  form = filled(Form.for_item(promised), [(:promised_by, "")])
  calendar = shop().calendar
  expect form.edits(calendar, monday).promise(promised.promise, calendar) is none
}
