# Cut lines

A ranked backlog that pours work into coming two-week periods, by the days that the team has for
design, building and testing. When a customer asks for something sooner, lift it: its unfinished
prerequisites come along, the lines between periods are redrawn, and you see what's pushed out and
which promises slip before you commit to it.

```
Rank Item                              Design  Build   Test  Period
━━ P1  4 Jan – 17 Jan 2027 ━━━━━━━━━━━    2/5  17/18  8.5/9  now
   1 #7  Roles and permissions              1      6      3  P3→P1
   2 #8  Audit log                          ·      4      2  P4→P1
   3 #9  Bulk export                        1      5      2  P4→P1
   6 #3  Fix rounding on invoices           ·      2    1.5  P1
━━ P2  18 Jan – 31 Jan 2027 ━━━━━━━━━━    4/5  15/18    7/8
   4 #1  Faster checkout                    2      8      3  P1→P2      SLIPPED
```

## Running it

    stet build
    cp example.json tmp/demo.json
    tmp/main tmp/demo.json --today 2027-01-06

To get the screen above, press `/`, type `bulk` and Enter, and press `s` three times. Enter keeps
the move, and Esc drops it. Then print the plan and the promises that slipped:

    tmp/main tmp/demo.json --today 2027-01-06 --print

To start your own backlog, name a file that doesn't exist yet, and leave out `--today`. Each change
is saved as you make it. The screen is laid out for 80 columns or more.

| Key | What it does |
|-|-|
| ↑ ↓, Page Up, Page Down, Home, End | Select a line |
| `1` to `5` | Open a tab: the plan, the plain ranking, promises, all that the latest change or preview did, or finished items |
| `s` | Preview the lowest lift that delivers the item sooner. Press it again for sooner still |
| Space | Pick the item up. The selection keys then move it, Enter keeps the move and Esc cancels it |
| `a`, `n` | Add an item, or the next period |
| Enter | Edit an item's estimates, prerequisites and promise, or on a cut line, that period's days |
| `b` | Begin the item, or pause it. Work under way is marked ▸, and ranks above the rest |
| `w` | Record the days worked on the item on one day, in place of any record for that day |
| `h` | Split the item's days left into halves. The first is a new item, which the original needs |
| `x` | Mark the item as finished, or reopen it |
| `d` | Delete the item, or the last period. An item's spent days stay charged |
| `u`, `r` | Undo, redo |
| `/` | Find an item by its title, customer or number |
| `?`, `q` | List the keys, quit |

Work is delivered on the last Monday to Friday of its period, or today if that's later. A cut line
that recorded or finished work has overrun shows the true total, such as 27/18, in red.

Recorded days count against the period that they were worked in. An item's row shows its days left,
and only those are planned, or charged when it's finished. Space and `s` keep an item among its own
kind, under way or not, so lifting other work never pushes out what the team has begun.

Deleting an item frees only an unfinished item's days left. To take back days that were entered by
mistake, remove the record or reopen the item before you delete it.

Several copies can share a file. Each save, Enter in a form, and `s` or Space before a preview look
at it first, and reload it if it has changed. A new day cancels an open preview.

NOTES.md has the choices that were made where the brief is silent.

## Limits
- A record that's dated in the future, as after trying out a later `--today`, can't be removed until
  that day.
- If another copy has split an item and changed something else too, `h` on that item reloads and
  says "Try again." Doing so splits it a second time, which `u` takes back.
- If the file's folder is deleted, each change says that it may or may not have been saved. None is,
  until the folder is made again, and quitting gives no warning.

## What's proved
The proofs are about the backlog, its plan and the changes that can be made to it. The way there and
back is only tested: finding today's date, reading a key or a form, choosing the item and the change
that it asks for, and putting the answer on the screen or in the report. Other gaps are named below.

- **The ranking.** No item ranks above something it depends on, every prerequisite exists, and no
  item is finished while a prerequisite isn't. That holds after any change, and in any file that's
  accepted. The days on which they were finished aren't compared.
- **The plan.** Every unfinished item is in it once, with all its days left. In rank order, each
  goes in the earliest allowed period with room in every specialty, and is left out only if there's
  none.
  - A period is allowed if it hasn't ended, its last Monday to Friday is on or after the item's "not
    before" date, and it's no earlier than that of each unfinished prerequisite. If one of those is
    left out, so is the item.
  - A period's room is its days, less those worked, finished or already planned in it, even on items
    that have since been deleted. Days that merely pass aren't taken off.
- **Why an item is left out.** It's too large exactly when there are coming periods and its days
  left would fit in none of them, even an empty one. Otherwise it's waiting if a prerequisite is in
  no period, and it names such a prerequisite. Otherwise there's no room.
- **Periods.** Each lasts fourteen days, and the next begins the day after. Entering or editing one
  leaves the days available in the others alone, though a new first day moves all their dates. That
  the first starts on a Monday is only tested.
- **Cut lines.** The days taken are exactly those recorded in the period, and the days left of the
  items planned for it or finished in it. Deleted items' spent days are included. It's overrun
  exactly when the recorded and finished work is more than it has days for.
- **Delivery days.** A period delivers on its last Monday to Friday, or today if that's later. No
  unfinished item is delivered before its "not before" date.
- **Promises.** An unfinished item's promise has slipped exactly when the item is in no period, or
  in one that delivers after the promised day. Otherwise it's on track. One whose day has passed has
  always slipped. Each is listed once, in rank order. A finished item is late exactly when it was
  finished after its promised day. By how many days anything is late is only tested.
- **A new day.** When the program takes up a new date, the plan becomes that day's, no preview stays
  open, and no file is touched. That it does so within a minute, or at the next key, is only tested.
- **What a change does.** Take the items that are unfinished both before and after it. Exactly those
  that are now delivered later, or no longer at all, are listed as pushed out, and the reverse as
  sooner. A promise is listed as broken exactly when it has slipped and its item had no slipped
  promise before, and as mended exactly when the item had one and is now on track. That the right
  two plans are compared is only tested.
- **Moves.** A lift takes along exactly the prerequisites that it would have passed, direct or not.
  Those keep their order, and so do the items that it passes. Lowering does the same with
  dependents. No move or preview loses, doubles or alters an item, or misreports what it carried.
- **`s`.** Of the higher places that Space can reach, it stops at the lowest one that delivers the
  item sooner. It gives up, and moves nothing, exactly when there's none. There's a place at
  every item of the same kind, under way or not, except the item's own prerequisites and dependents.
- **Work under way.** It's unfinished, ranks above all other unfinished items, and needs only items
  that are finished or under way. A move stays among its own kind, and moving other work never
  changes the period of an item that's under way.
- **Beginning, pausing and reopening.** Each is refused exactly when it would break a rule about
  prerequisites. Otherwise the item goes just below the other work under way, except that a reopened
  item stays in its old place if that's lower. The other unfinished items keep their order.
- **Days worked.** A record replaces just the one for its day, and all zeros removes it. An item's
  records never exceed its estimate, and its days left are the rest. Each day of the estimate is
  counted once: as worked, or else as finished or left. Work dated outside every period is charged
  to none.
- **Spent days.** Deleting, moving, beginning or splitting an item leaves the days that were
  recorded or finished on each date exactly as they were. That undo and redo bring back the right
  backlog is only tested.
- **Adding, editing and deleting.** Each leaves the other items and the periods as they were, except
  that an edit lifts any prerequisites that ranked below the item, direct or not, in their order.
  Apart from a mistake in its form or a failed save, each is refused only for an unknown item, a
  circle of prerequisites or another of these rules, and then changes nothing. No number is used
  twice, even after an undo, unless the file is replaced from outside.
- **Splitting.** No day is lost or added, and the other items, their order and the periods stay as
  they were.
  - The first half has a new number, half of the days left, rounded down, and the same prerequisites
    and "not before" date. It ranks just above the original, and is under way if that is.
  - The original keeps the rest of the days, its promise and its records, and now needs the first
    half. Its promise, and whatever needed it, wait for both halves.
  - A split is refused exactly when the first half would have no days or there's no number left, and
    then changes nothing.
- **Saving.** Every save first checks that the file is as the program last read or wrote it. A
  backlog that's saved always passes the rules for reading one back. `s`, and picking an item up,
  never write to the file.
  - Only tested: that each key's change is saved, that the JSON reads back the same, and that the
    program notices when the file has gone. Once it has, a failed save never drops the plan.
  - Not covered: copies of this program take turns to save, but other programs don't. What an editor
    writes in the instant between the check and the save is lost.

## What's only tested
- The screen, the keys, the forms, undo and the printed report. After random keys, the Plan,
  Promises and Changes tabs are read back from the screen, and compared with the proved answers.
- What's said when deleting an item drops its promise, or leaves days charged.
- Noticing someone else's change before a preview, or at Enter with nothing to save. Reloading after
  such a change, and what that does to the selection and an open form.
- That a record or a finishing date isn't in the future. The plan takes every finished item as done,
  whatever its date, so a file with a later date can have work planned ahead of it.
- Saving, with a failing or full disk, power cuts, and three people on one file. The gate tries only
  some of the faults with three. For more, run `stet test src/store.tests --for 1m`.
- That the program doesn't panic. Some indexes and sums are checked at run time, as is that only an
  unfinished item is picked up, begun or split. None of the rules above rests on a check of its own
  answer.
- Size: with 5,000 items and ten years of periods, a key took about 0.05 s. `s` took 0.2 s to try
  every place and give up, and 0.5 s for an item with 2,500 prerequisites. That rose to 1.7 s when
  their estimates were chosen so that none was smaller than another in every specialty. With ten
  records on every item, a change took under 0.1 s.

## The code
| In src/ | What it has |
|-|-|
| effort, item, calendar | Days by specialty, items and their records, and periods |
| ranking, backlog | The order of items, and the changes that keep it |
| supply, plan, board | The days that are free, and pouring work into them |
| promises, impact, move | What slipped, what a change did, and a move that's being tried |
| trial | An item's period at each rank, worked out quickly for `s` |
| proofs/ | The longer proofs, such as why a trial agrees with the whole plan |
| store | The JSON file |
| app, form, lists | The state of the interface, and what the user can do to it |
| view, rows, dialogs, words, report | The screen and the printed report |
