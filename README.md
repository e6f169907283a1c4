# Cut lines

A ranked backlog that pours work into coming two-week periods, by the days that the team has for
design, building and testing. When a customer asks for something sooner, lift it: its unfinished
prerequisites come along, the lines between periods are redrawn, and you see what's pushed out and
which promises slip before you commit to it.

```
Rank Item                              Design  Build   Test  Period
━━ P1  4 Jan – 17 Jan 2027 ━━━━━━━━━━━    2/5  17/18  8.5/9  now
   1 #7  Roles and permissions              1      6      3  P3→P1
   2 #8  Audit log                          ·      4      2  P4→P1
   3 #9  Bulk export                        1      5      2  P4→P1
   6 #3  Fix rounding on invoices           ·      2    1.5  P1
━━ P2  18 Jan – 31 Jan 2027 ━━━━━━━━━━    4/5  15/18    7/8
   4 #1  Faster checkout                    2      8      3  P1→P2      SLIPPED
```

## Running it

    stet build
    cp example.json tmp/demo.json
    tmp/main tmp/demo.json --today 2027-01-06

To get the screen above, press `/`, type `bulk` and Enter, and press `s` three times. Enter keeps
the move, and Esc drops it. Then print the plan and the promises that slipped:

    tmp/main tmp/demo.json --today 2027-01-06 --print

To start your own backlog, name a file that doesn't exist yet, and leave out `--today`. Each change
is saved as you make it. The screen is laid out for 80 columns or more.

| Key | What it does |
|-|-|
| ↑ ↓, Page Up, Page Down, Home, End | Select a line |
| `1` to `5` | Open a tab: the plan, the plain ranking, promises, all that the latest change or preview did, or finished items |
| `s` | Preview the lowest lift that delivers the item sooner. Press it again for sooner still |
| Space | Pick the item up. The selection keys then move it, Enter keeps the move and Esc cancels it |
| `a`, `n` | Add an item, or the next period |
| Enter | Edit an item's estimates, prerequisites and promise, or on a cut line, that period's days |
| `b` | Begin the item, or pause it. Work under way is marked ▸, and ranks above the rest |
| `w` | Record the days worked on the item on one day, in place of any record for that day |
| `h` | Split the item's days left into halves. The first is a new item, which the original needs |
| `x` | Mark the item as finished, or reopen it |
| `d` | Delete the item, or the last period |
| `u`, `r` | Undo, redo |
| `/` | Find an item by its title, customer or number |
| `?`, `q` | List the keys, quit |

Work is delivered on the last Monday to Friday of its period, or today if that's later. A cut line
that recorded or finished work has overrun shows the true total, such as 27/18, in red.

Recorded days count against the period that they were worked in. An item's row shows its days left,
and only those are planned, or charged when it's finished. Space and `s` keep an item among its own
kind, under way or not, so lifting other work never pushes out what the team has begun.

NOTES.md has the choices that were made where the brief is silent.

## What's proved
Each point ends with where its proof stops.

- **The ranking.** After any change, and in any file that's accepted, no item ranks above something
  it depends on, every prerequisite exists, and no item is finished while a prerequisite isn't. The
  days on which they were finished aren't compared.
- **Work under way.** It's unfinished, ranks above all other unfinished items, and needs only items
  that are finished or under way. Beginning, pausing and reopening are refused exactly when they'd
  break a rule about prerequisites. Otherwise the item goes just below the other work under way, or
  if it's reopened, stays in its old place if that's lower. The other unfinished items keep their
  order. A move stays among its own kind, and moving an item that isn't under way changes the period
  of none that is. Which of these a key or a form asks for, and whom a refusal names, are only
  tested.
- **Days worked.** A record replaces just the one for its day, and all zeros removes it. An item's
  records never exceed its estimate, and its days left are the rest. What it's charged in all the
  periods, plus its days left if it's unfinished, is never more than its estimate, and is exactly
  that if every day it was worked or finished on is in a period. Reading the form is only tested.
- **Moves.** A lift takes along exactly the prerequisites that it would have passed, direct or not,
  and keeps the order within both groups. Lowering does the same with dependents. Neither loses,
  doubles or alters an item, and the items that it reports as carried are those. That holds for a
  preview too. Which place a key moves the item to is only tested.
- **Adding, editing and deleting.** Each leaves the other items and the periods as they were, except
  that an edit lifts the prerequisites that ranked below the item, and theirs, in their order. Each
  is refused only for an unknown item, a number that's taken, a circle or another of the rules
  above, and then changes nothing. The next number is above any that the backlog has had, even
  after an undo, unless the file is replaced from outside. Reading a form into an item, and the
  wording of a refusal, are only tested.
- **Splitting.** The first half has a new number and half of the days left, rounded down, and ranks
  just above the original, which keeps the rest and now needs it. No day is lost or added. Titles,
  prerequisites, dates, the promise, records and being under way go as NOTES.md says. The other
  items, their order and the periods stay as they were. It's refused exactly when the first half
  would have no days or there's no number left, and then changes nothing. In the plan that follows,
  neither the original nor an item that needed it is delivered before both halves are, so one half
  never meets a promise. Which item `h` splits, the selection and the messages are only tested.
- **Periods.** Each lasts fourteen days, and the next begins the day after, so no day is in two.
  Entering or editing one leaves the days available in the others alone. That the first starts on a
  Monday is only tested.
- **The plan.** Every unfinished item is in it once, with all its days left. In rank order, each
  goes in the earliest allowed period with room in every specialty, and is left out only if there's
  none. None is planned ahead of an unfinished prerequisite, or without it. The work planned for a
  period fits in its days, less those worked or finished in it. Finding today's date is only tested.
- **Why an item is left out.** It's too large exactly when there are coming periods and its days
  left would fit in none of them even alone. Otherwise it's waiting exactly when a prerequisite is
  in no period, and the one that it names is such a prerequisite. Otherwise there's no room. The
  words for each are only tested.
- **Cut lines.** The days taken are exactly those recorded in the period, and the days left of the
  items planned for it or finished in it. It's overrun exactly when the recorded and finished work
  is more than it has days for. Printing the numbers, and their color, are only tested.
- **Delivery days.** A period delivers on its last Monday to Friday, or today if that's later.
  Showing that day, and by how many days a promise is late, is only tested.
- **Promises.** The list of slipped promises has exactly the unfinished, promised items that are in
  no period, or in one that delivers after the promised day. That includes every one whose day has
  passed. The list of those on track has the other unfinished, promised items. Each is listed once,
  in rank order. A finished item is late exactly when it was finished after its promised day.
  Drawing the lists and the LATE mark is only tested.
- **What a change does.** Between two plans, the items listed as pushed out are exactly those that
  had a delivery day and now have a later one or none, and those listed as sooner are the reverse. A
  promise is listed as broken exactly when it has slipped and hadn't before, and as mended exactly
  when it had slipped and is now kept. That the screen compares the right two plans is only tested.
- **`s`.** It stops at the lowest place above the present or previewed one at which the whole plan
  delivers the item sooner, and gives up, moving nothing, exactly when there's none. Its places are
  in rank order, and leave out no item of its kind but its own prerequisites and dependents. The
  key, its message and its speed are only tested.
- **Saving.** A file is only written by a call that first compares it with what the program last saw
  or has just written, and a save succeeds only if such a call did, with the backlog's JSON. Every
  backlog that's saved passes the rules for reading one, and is rebuilt the same. A save that finds
  the file gone doesn't drop the plan. The JSON in between, the disk, and that each key's change is
  saved are only tested.

## What's only tested
- The screen, the keys, the forms, undo and the printed report. After random keys, the Plan,
  Promises and Changes tabs are read back from the screen, and compared with the proved answers.
- What's said when deleting an item drops its promise.
- Reloading after someone else's change, and what that does to the selection and an open form.
- That a record or a finishing date isn't in the future. The plan takes every finished item as done,
  whatever its date, so a file with a later date can have work planned ahead of it.
- Saving, with a failing or full disk, power cuts, and three people on one file. The gate tries only
  some of the faults with three. For more, run `stet test src/store.tests --for 1m`.
- That the program doesn't panic. Some indexes and sums are checked at run time, as is that only an
  unfinished item is picked up, begun or split. None of the rules above rests on a check of its own
  answer.
- Size: with 5,000 items and ten years of periods, a key took about 0.05 s. `s` took 0.2 s to try
  every place and give up, and 0.5 s for an item with 2,500 prerequisites. That rose to 1.7 s when
  their estimates were chosen so that none was smaller than another in every specialty. With ten
  records on every item, a change took under 0.1 s.

## The code
| In src/ | What it has |
|-|-|
| effort, item, calendar | Days by specialty, items and their records, and periods |
| ranking, backlog | The order of items, and the changes that keep it |
| supply, plan, board | The days that are free, and pouring work into them |
| promises, impact, move | What slipped, what a change did, and a move that's being tried |
| trial | An item's period at each rank, worked out quickly for `s` |
| proofs/ | The longer proofs, such as why a trial agrees with the whole plan |
| store | The JSON file |
| app, form, lists | The state of the interface, and what the user can do to it |
| view, rows, dialogs, words, report | The screen and the printed report |
