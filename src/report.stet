// The plan and the promises that slipped, as plain text to pass on.
import printf
import ./board { Board }
import ./effort { Specialty, format_days }
import ./item { Item }
import ./lists
import ./promises
import ./words

pub fn text(board: Board) -> Text {
  var lines: List<Text> = ["Plan as of {words.date(board.today)}"]
  for row in lists.plan_rows(board) {
    match row {
      :period(at) => {
        usage = Specialty.all.map(each => "{each.title} {words.usage(board, at, each)}")
        lines += ["", "{words.period_title(board, at)}  ({usage.join(", ")})"]
      }
      :heading(heading) => lines += ["", heading.title]
      :ranked(rank) => {
        each = board.plan.placements[rank]
        days = Specialty.all.map(specialty => format_days(each.item.days_left().days(specialty)))
        lines.push("  {rank + 1}. {name(each.item)} ({days.join(", ")})")
        if each.item.under_way { lines.push("     {words.under_way}") }
        if each.slot is not :period(_) { lines.push("     {words.explain_slot(board, each)}") }
        if words.worked_so_far(each.item) is some(line) { lines.push("     {line}") }
      }
      :finished(_) => panic("the plan has no finished items")
    }
  }

  slipped = promises.slipped(board)
  lines += ["", if slipped.is_empty() { "No promises slipped." } else { "Promises that slipped" }]
  for rank in slipped {
    each = board.plan.placements[rank]
    lines.push("  {name(each.item)}")
    lines.push("     {words.explain_promise(board, each) else panic("only a promise can slip")}")
  }

  // A file that was edited by hand may have anything in its titles.
  lines.map(line => printf.replace_control_chars(line)).join("\n")
}

fn name(item: Item) -> Text { "#{item.id} {item.title}" }
