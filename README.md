# Cut lines

When a customer asks for something sooner, a product lead needs to know what that will push out.
This terminal program tells her. She keeps one ranked list of work, with estimates for design,
building and testing, and enters the days that the team has in each two-week period. The program
pours the work into those periods in rank order, and draws a cut line between one and the next.

When she lifts an item, its unfinished prerequisites come along and the lines are redrawn. She sees
what's pushed out, and which promises slip, before she keeps the move.

## Trying it
Build the program, and open a copy of the example:

    stet build
    cp example.json tmp/demo.json
    tmp/main tmp/demo.json --today 2027-01-06

Say that a customer wants "Bulk export" now. Press `/`, type `bulk` and press Enter to find it. Then
press `s` three times, to lift it by a period each time. The list now begins like this:

```
Rank Item                              Design  Build   Test  Period
━━ P1  4 Jan – 17 Jan 2027 ━━━━━━━━━━━    2/5  17/18  8.5/9  now
   1 #7  Roles and permissions              1      6      3  P3→P1
   2 #8  Audit log                          ·      4      2  P4→P1
   3 #9  Bulk export                        1      5      2  P4→P1
   6 #3  Fix rounding on invoices           ·      2    1.5  P1
━━ P2  18 Jan – 31 Jan 2027 ━━━━━━━━━━    4/5  15/18    7/8
   4 #1  Faster checkout                    2      8      3  P1→P2      SLIPPED
```

Bulk export has moved from P4 to P1, along with the two items that it needs. That takes Faster
checkout's place, so its promise has slipped. #3 ranks lower, but is small enough to fill the gap
that's left. Each cut line shows the days that are taken, out of those that the period has.

This is only a preview, which Esc would drop. Press Enter to keep it, and `q` to quit. Then print
the plan:

    tmp/main tmp/demo.json --today 2027-01-06 --print

The report ends with what she has to tell her other customers:

```
Promises that slipped
  #1 Faster checkout
     Promised to Northwind by 17 Jan 2027, but 12 days late.
  #4 Product search
     Promised to Fabrikam by 31 Jan 2027, but 12 days late.
  #5 Gift cards
     Promised to Northwind by 14 Feb 2027, but 12 days late.
```

## Using it
To start your own backlog, name a file that doesn't exist yet, and leave out `--today`. Each change
is saved as you make it. The screen is laid out for 80 columns or more.

| Key | What it does |
|-|-|
| ↑ ↓, Page Up, Page Down, Home, End | Select a line |
| `1` to `5` | Open a tab: the plan, the plain ranking, promises, all that the latest change or preview did, or finished items |
| `s` | Preview the lowest lift that delivers the item sooner. Press it again for sooner still |
| Space | Pick the item up. The selection keys then move it, Enter keeps the move and Esc cancels it |
| `a`, `n` | Add an item, or the next period |
| Enter | Edit an item's estimates, prerequisites and promise, or on a cut line, that period's days |
| `b` | Begin the item, or pause it. Work under way is marked ▸, and ranks above the rest |
| `w` | Record the days worked on the item on one day, in place of any record for that day |
| `h` | Split the item's days left into halves. The first is a new item, which the original needs |
| `x` | Mark the item as finished, or reopen it |
| `d` | Delete the item, or the last period. An item's spent days stay charged |
| `u`, `r` | Undo, redo |
| `/` | Find an item by its title, customer or number |
| `?`, `q` | List the keys, quit |

Work is delivered on the last Monday to Friday of its period, or today if that's later.

Days are *spent* when you record them, and an item's days left are spent when you finish it. They
count against the period that holds that date. An item's row shows its days left, and only those are
planned. If a period has spent more days than it has, its cut line shows the true total, such as
27/18, in red. Deleting an item doesn't free its spent days. To take back days that were entered by
mistake, remove the record or reopen the item before you delete it.

Space and `s` keep an item among its own kind, under way or not, so lifting other work never pushes
out what the team has begun.

Several copies of the program can share a file. If someone else has changed it, your copy reloads it
and tells you, instead of saving over their change.

NOTES.md has the finer rules.

## Limits
- A record that's dated in the future, as after trying out a later `--today`, can't be removed until
  that day. An item with a future finishing date counts as done, so work that needs it can be
  planned before then.
- If another copy has split an item and changed something else too, `h` on that item reloads and
  says "Try again." Doing so splits it a second time, which `u` takes back.
- If the file's folder is deleted, each change says that it may or may not have been saved. None is,
  until the folder is made again, and quitting gives no warning.
- Copies of this program take turns to save, but other programs don't. What an editor writes in the
  instant of a save is lost.
- A backlog that comes through a named pipe can be read but not edited. There, `x` or Enter in a
  form gives no answer, and Ctrl-C doesn't end the wait after `x`.

## What's proved
`stet prove` proves these for every backlog. They're about the plan that's worked out and the changes
that are made to it, and don't reach as far as the keys or the screen.

- No item ranks above something that it needs, or is finished while that isn't.
- In rank order, each unfinished item goes whole into the earliest allowed period with room. It's
  left out only if there's none, and is given the true reason. It's never planned ahead of an
  unfinished prerequisite, or ready before its "not before" date.
- Periods last fourteen days and follow each other. None is planned beyond the days that it has
  left, and the days that it counts as taken are exactly those spent or planned in it.
- No day of an estimate is counted twice. Moving, beginning, splitting or deleting an item frees no
  spent days.
- An unfinished item's promise has slipped exactly when the plan doesn't deliver it by that day.
- Comparing two plans finds exactly the items that are pushed out or sooner, and the promises that
  are broken or mended.
- A move takes along exactly the prerequisites or dependents that it has to, and loses or alters no
  item. Of the places that Space can reach, `s` finds the lowest that delivers the item sooner,
  whenever there is one.
- Work under way ranks above the other unfinished work, and moving that never changes its period.
- Adding, editing, deleting or splitting an item alters no other, though an edit may lift its
  prerequisites. A split loses no days, and whatever needed the item waits for both halves.
- Every save first checks that the file holds what the program last saw there. `s`, and picking an
  item up, never write it.

## What's only tested
`stet test --scripts` runs the tests.

- The keys, the forms, undo, the screen and the printed report are tested. That includes choosing
  the two plans to compare, and by how many days a promise is late. After random keys, the screen is
  read back and compared with the proved answers.
- Finding today's date is tested, as are noticing a new day and refusing a future date in a form.
- It's tested that each change is saved and reads back the same, with a failing or full disk and
  with power cuts. So are noticing someone else's change, reloading it, and three people on one
  file. For a longer search of those faults, run `stet test src/store.tests --for 1m`.
- That the program doesn't panic is only tested.
- Speed is measured with 5,000 items and ten years of periods. A key takes under 0.1 s, and `s` up
  to 0.5 s for an item with 2,500 prerequisites, or 1.7 s with the worst estimates that were found.

## The code
| In src/ | What it has |
|-|-|
| main | The command line, today's date and the terminal |
| effort, item, calendar | Days by specialty, an item and the days that it has spent, and periods |
| ranking, backlog | The order of items, and the changes that can be made to a backlog |
| backlog/ | The terms of the backlog's rules, and its refusals |
| supply, plan, board | Each period's spent and free days, and pouring work into them |
| promises, impact, move | What slipped, what a change did, and a move that's being tried |
| trial | An item's period at each rank, worked out quickly for `s` |
| proofs/ | The longer proofs, such as why a trial agrees with the whole plan |
| store | The JSON file |
| app | The state of the interface |
| app/ | Selecting, each key's change, previews and undo. app/file says when the file is looked at |
| form, lists | What a form does, and the lines that each tab lists |
| view, rows, dialogs, words, report | The screen, its keys and the printed report |
| screen_tests/ | Tests of the screen, by subject. keys names what they press, and harness runs it |

A module's own tests are in the .tests file beside it. samples.tests has the backlogs that they
share, and crashes.tests kills the program as it saves. The scripts in test/ run the built program.
