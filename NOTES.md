# Notes

## Open questions about the spec
None.

## Rules that must always hold
1. An item never ranks above something it depends on, and is never finished while that isn't.
2. Lifting an item brings its unfinished prerequisites along, and nothing else. No item is lost,
   doubled or altered by a move.
3. No period is given more work than it has days for, in any specialty. Nothing is planned into days
   that have been spent, and deleting an item never frees those.
4. Each item's days left, in rank order, go whole into the earliest allowed period with room. It's
   never planned ahead of a prerequisite, or shown as ready before its "not before" date.
5. Anything whose days left are too large for every period is flagged. Only `h` splits an item.
6. An unfinished item's promise is listed as slipped exactly when the item has no delivery day, or
   one after the promised day. A promise whose day has passed is never on track, even in a preview.
7. A change that I see accepted is in my file, and it never overwrites someone else's. This can't
   cover another program's write in the instant of a save.
8. A change reports every item that it pushes out and every promise that it breaks or mends, and no
   other.
9. Periods last fourteen days and follow each other, so no work is charged twice. A cut line shows
   exactly the days that were spent or planned in its period.
10. Adding, editing, deleting or splitting an item alters no other. A split leaves the others in
    their order, and whatever needed the item, or was promised of it, still waits for both halves.
11. If any lift among its own kind, under way or not, would deliver my item sooner, `s` finds it,
    and lifts no further than it has to.
12. Every day of an item's estimate is counted once: as worked, or else as finished or left. Its
    days left are its estimate less its records, and are never negative.
13. Items under way are unfinished, rank above all other unfinished items, and need only items that
    are finished or under way. Moving other work never changes their periods.

## Other rules
### Periods and the plan
- An item's allowed periods are those that haven't ended, whose last Monday to Friday is on or after
  its "not before" date, and that aren't earlier than any of its prerequisites'.
- Only the periods that were entered exist. An item that's in none is listed below the last line: as
  too large, or else as waiting for a prerequisite that's in none, or else as having no room. With
  no coming periods, nothing is called too large.
- The first period starts on the Monday of the week it's entered. Changing any period's first day
  moves them all. Periods that ended without being entered are added with no days.
- When a period ends, its line disappears and its unfinished work flows into the next ones.
- Today is the local date. `--today` replaces it, also as the day on which `x` finishes an item.
- A new date cancels an open preview within a minute or at the next key, and the screen says to pick
  the item up again. If a key finds that the new date has taken away its preview or its selected
  line, it does nothing else, unless it's Ctrl-C.

### Promises
- An item has at most one promise. Its delivery day serves for "ready by", days late, pushed out and
  sooner, so on a period's closing weekend each new day pushes out its unfinished work. Holidays
  aren't known.
- A change breaks a promise if it has slipped now and hadn't before, even if it was only just made.
  It mends one that had slipped if the plan now meets its date, even a new date. Withdrawing a
  promise, or finishing or deleting its item, does neither.
- The lists of promises are about unfinished work alone. The Finished tab marks an item LATE if it
  was finished after its promised day, and shows the selected item's promise.

### Spent days
- Days that merely pass aren't spent. Days spent on a date that's in no period are charged to none,
  and a period's overrun isn't taken from the next.
- A record of all zeros removes the one for its day. The form for `w` opens with today's date and no
  days, so Enter alone removes today's record, and says so. It lists the five latest records. A
  blank day is refused, and so is a future one.
- An item keeps its records when it's paused or reopened. A deleted item's spent days stay charged
  to their dates, even dates that are in no period, and only undo takes them back.
- The report shows an item's days left, as its row does. The edit form and the Finished tab show the
  whole estimate.

### Changes
- In a form, days are given to a hundredth, and a blank is 0. A period's name stands for its last
  day, or in "Not before" for its first. As the day of a record or of finishing, the present
  period's name stands for today.
- The day on which an item was finished can be changed to any day up to today, even one before its
  prerequisites'.
- Giving an item a prerequisite that ranks below it lifts that prerequisite, and its own, to just
  above it. They keep their order. A circle is refused.
- Lowering an item takes along the items that depend on it.
- In a preview, `s` starts from the previewed place, even a lowered one, and if it gives up the
  preview stays.
- Beginning or pausing moves an item to just below the other items under way. Like a move, it passes
  a finished item's old place only on its way past an unfinished item. A reopened item returns to
  its old place, or to just below the work under way if that's lower.
- A split's first half ranks just above the original. It takes half of the days left in each
  specialty, rounded down to a hundredth, and the same prerequisites and "not before" date, and is
  under way if the original is. The original keeps the rest of its estimate, its records and its
  promise. Their titles gain " (1)" and " (2)". If the first half would have no days, the split is
  refused.
- The original stays selected after a split. If the Changes tab no longer lists it, the Plan tab
  opens.
- An item can't be deleted while another needs it. Deleting one, or redoing that, asks for no
  confirmation. Until the next key, it says that an unfinished item's promise is dropped, and that
  any spent days stay charged. A long message takes the lines that it needs from the list.
- A number isn't used again, whether its item was deleted or its addition was undone.
- Undo goes back to the start of the session. A form that changes nothing leaves nothing to undo.

### The file
- A change that can't be saved isn't made. If a failing disk leaves it unclear whether the file has
  the change, the screen says so and keeps the old plan. If the file has it, that counts as someone
  else's change.
- A save waits while another copy of the program is in the middle of one, and gives up after 15 s.
- Someone else's change is noticed at a save, at Enter in a form or a preview even with nothing to
  save, and when `s` or Space would start a preview. The file is then reloaded, undo and redo are
  forgotten, and the key has to be pressed again, or a moved item picked up again. The screen says
  so, unless it says instead that the file already has the same change, that the selected line has
  gone, or for `b` that they've already begun or paused the item.
- After a reload an open form stays open, and shows their changes. Where both changed one field, it
  takes theirs and says what had been typed there. Retyping the old value isn't a change. The form
  for `w` goes by their record for the day that's typed in it.
- If the file has been moved or deleted, the next save is refused and the plan stays on the screen.
  The one after that saves the whole plan under the old name. While the file can't be read, every
  save is refused. In both cases a form that changes nothing counts as a save, and a preview goes by
  the screen's plan.
- A new file can be read only by its owner. A save keeps a file's permissions.
- A file that's damaged, has unknown fields or breaks a rule is refused with exit code 1, and left
  alone. That includes two records of an item for one day, and an item's record of no days. Records
  may be in any order, and they and finishing dates may be in the future. Deleted items' spent days
  are in `deleted_work`, which a file may leave out.
