# Notes

## Open questions about the spec
None.

## Rules that must always hold
1. An item never ranks above something it depends on.
2. Lifting an item brings its unfinished prerequisites along, and nothing else. No item is lost,
   doubled or altered by a move.
3. No period is given more work than it has days for, in any specialty. Nothing is planned into days
   that recorded or finished work has used up.
4. Each item's days left, in rank order, go whole into the earliest allowed period with room. It's
   never planned ahead of a prerequisite.
5. Anything whose days left are too large for every period is flagged. Only `h` splits an item.
6. An unfinished item's promise is listed as slipped exactly when the item has no delivery day, or
   one after the promised day. A promise whose day has passed is never on track, even in a preview.
7. A change that I see accepted is in my file, and it never overwrites someone else's. This can't
   cover another program's write in the instant of a save.
8. A change reports every item that it pushes out and every promise that it breaks or mends, and no
   other.
9. Periods last fourteen days and follow each other, so no work is charged twice.
10. No item is finished while one of its prerequisites isn't.
11. Adding, editing or deleting an item alters no other.
12. If any lift among its own kind, under way or not, would deliver my item sooner, `s` finds it,
    and lifts no further than it has to.
13. A cut line shows exactly the days that were worked, finished or planned in its period.
14. Every day of an item's estimate is counted once: as worked, or else as finished or left. Its
    days left are its estimate less its records, and are never negative.
15. Items under way rank above all other unfinished items, and need only items that are finished or
    under way. A finished item isn't under way.
16. Moving an item that isn't under way never changes the period of one that is.
17. Splitting an item alters no other, and leaves the others in their order.
18. Whatever needed an item that's split, or was promised of it, still waits for both halves.
19. Days that were spent stay spent: deleting an item never frees them for other work.
20. No unfinished item is shown as ready before its "not before" date.

## Other rules
- An item's allowed periods are those that haven't ended, whose last Monday to Friday is on or after
  its "not before" date, whatever today is, and that aren't earlier than any of its prerequisites.
  So it may share a period with a prerequisite.
- A period has its entered days, less the days recorded in it and the days that were left of the
  items finished in it. Days that merely pass aren't taken off. A record for a day that's in no
  period is charged to none.
- An item has one record for a day. A new one replaces it, and all zeros removes it. Recording
  neither begins, moves nor finishes an item. Pausing and reopening keep its records.
- The form for `w` opens with today's date and no days, even if today has a record, so Enter alone
  removes that record, and says so. It lists the five latest records. A blank day is refused, and so
  is a future one, even to remove a record.
- A split's first half is a new item, ranked just above the original. It takes half of the days
  left in each specialty, rounded down to a hundredth, and the same prerequisites and "not before"
  date, but no promise. The original keeps the rest, and needs the first half. Their titles gain
  " (1)" and " (2)". If the first half would have no days at all, the split is refused.
- The original keeps all its records, so its estimate falls by just the first half's days. If it's
  under way, so is the first half, as rule 15 requires.
- The original stays selected after a split. If the Changes tab no longer lists it, the Plan tab
  opens.
- An unfinished item's row shows its days left, on the screen and in the report. The edit form and
  the Finished tab show the whole estimate.
- Beginning or pausing moves an item to just below the other items under way. Like a move, it passes
  a finished item's old place only on its way past an unfinished item.
- Work is delivered on the last day of its period that's a Monday to Friday, or today if that's
  later. Holidays aren't known. That day serves for "ready by", promises, days late, pushed out and
  sooner, so on a period's closing weekend each new day pushes out its unfinished work.
- Recorded or finished work can overrun a period. The cut line then shows the true total, such as
  27/18, in the color of a slipped promise. The excess isn't taken from the next period.
- Only the periods that were entered exist. Work that doesn't fit in them is listed below the last
  line, as is anything that needs such work. With no coming periods, nothing is called too large.
- A small item may fill a gap in an earlier period than a higher-ranked item that didn't fit there.
- Days are given to a hundredth, and a blank is 0.
- The first period starts on the Monday of the week it's entered. Changing any period's first day
  moves them all. Periods that ended without being entered are added with no days.
- When a period ends, its line disappears and its unfinished work flows into the next ones. Today is
  the local date. `--today` replaces it, also as the day on which `x` finishes an item. A key is
  ignored if the date has just changed and that takes away the selected line.
- When the date changes, an open preview is canceled, unsaved, within a minute or at the next key,
  and the screen says to pick the item up again. That key does nothing else, unless it's Ctrl-C.
  Once the message is showing, keys work as usual.
- Lowering an item takes along the items that depend on it.
- Giving an item a prerequisite that ranks below it lifts that prerequisite, and its own, to just
  above it. They keep their order. A circle is refused.
- `s` goes by the places that Space can reach, which are among the item's own kind, under way or
  not. In a preview it starts from the previewed place, even a lowered one, and if it gives up the
  preview stays.
- An item has at most one promise. In a form, a period's name stands for its last day, or in "Not
  before" for its first. Clearing a promise there brings no message.
- The lists of promises are about unfinished work alone. The Finished tab marks an item LATE if it
  was finished after its promised day, and shows the selected item's promise.
- A deleted item's records, and its days left if it was finished, stay charged to their dates, even
  dates that are in no period. Only undo takes them back.
- Deleting an item asks for no confirmation. Until the next key, it says that an unfinished item's
  promise is dropped, and that any spent days stay charged. Redoing the deletion says so again.
  Undoing an item's addition doesn't. A long message takes the lines that it needs from the list.
- A change breaks a promise if it has slipped now and hadn't before, even if it was only just made.
  It mends one that had slipped if the plan now meets its date, even a new date. Withdrawing a
  promise, or finishing or deleting its item, does neither.
- An item can't be deleted while another needs it. A reopened item returns to its old place, or to
  just below the work under way if that's lower, whether by `x` or by its form. A number isn't used
  again, whether its item was deleted or its addition was undone.
- The day on which an item was finished can be changed to any day up to today, and there the name of
  the period that's under way stands for today. Finishing dates needn't follow prerequisites. A file
  with a future finishing date or record is still read.
- A change that can't be saved isn't made. If a failing disk leaves it unclear whether the file has
  the change, the screen says so and keeps the old plan. If the file has it, that counts as someone
  else's change.
- A save waits while another copy of the program is in the middle of one, and gives up after 15 s.
- Someone else's change to the file is noticed at the next save: the file is reloaded, undo is
  forgotten, and the change has to be made again. An open form stays open, and shows their changes.
  Where both changed one field, it takes theirs and says what had been typed there. If the file
  already has just the same change, or the selected line has gone, the screen says that instead. A
  move is dropped, so its item has to be picked up again. The form for `w` goes by their record for
  the day that's typed in it. If they've already begun or paused the item, `b` says that.
- Enter in a form notices such a change even if the form changes nothing or has a mistake in it, and
  so does keeping a move that goes nowhere. If neither side has changed anything, the form closes
  with nothing to undo. Otherwise a form that changes nothing is treated as a save, also if the file
  is missing or can't be read. In the form for `w`, retyping the old days doesn't count as changing
  them, so theirs are filled in.
- `s` and Space look at the file before they start a preview. If it has changed, they reload it as a
  save does, and preview nothing until they're pressed again. If it's missing or can't be read, they
  go by the screen's plan, and leave that for the next save to notice. Looking never writes the
  file.
- If the file has been moved or deleted, the next change is refused and the plan stays on the
  screen. The change after that saves the whole plan under the old name.
- Undo goes back to the start of the session. A move that's only being previewed is never saved.
- A new file can be read only by its owner. A save keeps a file's permissions.
- A file that's damaged, has unknown fields or breaks a rule is refused with exit code 1, and left
  alone. That includes two records of an item for one day, and an item's record of no days. Records
  may be in any order. Deleted items' days are in `deleted_work`, which a file may leave out.
