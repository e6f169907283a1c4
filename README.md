# Cut lines

A ranked backlog that pours work into coming two-week periods, by the days that the team has for
design, building and testing. When a customer asks for something sooner, lift it: its unfinished
prerequisites come along, the lines between periods are redrawn, and you see what's pushed out and
which promises slip before you commit to it.

```
Rank Item                              Design  Build   Test  Period
━━ P1  4 Jan – 17 Jan 2027 ━━━━━━━━━━━    2/5  17/18  8.5/9  now
   1 #7  Roles and permissions              1      6      3  P3→P1
   2 #8  Audit log                          ·      4      2  P4→P1
   3 #9  Bulk export                        1      5      2  P4→P1
   6 #3  Fix rounding on invoices           ·      2    1.5  P1
━━ P2  18 Jan – 31 Jan 2027 ━━━━━━━━━━    4/5  15/18    7/8
   4 #1  Faster checkout                    2      8      3  P1→P2      SLIPPED
```

## Running it

    stet build
    cp example.json tmp/demo.json
    tmp/main tmp/demo.json --today 2027-01-06

To get the screen above, press `/`, type `bulk` and Enter, and press `s` three times. Enter keeps
the move, and Esc drops it. Then print the plan and the promises that slipped:

    tmp/main tmp/demo.json --today 2027-01-06 --print

To start your own backlog, name a file that doesn't exist yet, and leave out `--today`. Each change
is saved as you make it. The screen is laid out for 80 columns or more.

| Key | What it does |
|-|-|
| ↑ ↓, Page Up, Page Down, Home, End | Select a line |
| `1` to `5` | Open a tab: the plan, the plain ranking, promises, all that the latest change or preview did, or finished items |
| `s` | Preview a lift that's just high enough to deliver the item sooner. Press it again for sooner still |
| Space | Pick the item up. The selection keys then move it, Enter keeps the move and Esc cancels it |
| `a`, `n` | Add an item, or the next period |
| Enter | Edit an item's estimates, prerequisites and promise, or on a cut line, that period's days |
| `x` | Mark the item as finished, or reopen it |
| `d` | Delete the item, or the last period |
| `u`, `r` | Undo, redo |
| `/` | Find an item by its title, customer or number |
| `?`, `q` | List the keys, quit |

NOTES.md has the choices that were made where the brief is silent.

## What's proved
- No item ranks above something it depends on, and every prerequisite exists, after any change and
  in any file that's accepted.
- A lift takes along exactly the prerequisites that it would have passed, direct or not, and keeps
  the order within both groups. Lowering does the same with dependents. Neither loses, doubles or
  alters an item. Turning keys into the place to move to is only tested.
- Every unfinished item is in the plan once, whole. In rank order, each goes in the earliest allowed
  period with room in every specialty, and is left out only if there's none. None is planned ahead
  of an unfinished prerequisite, or without it.
- The work planned for a period fits in its days, less those of the items finished in it.
- An item is flagged as too large exactly when there are coming periods and it would fit in none of
  them even alone.
- The list of slipped promises has exactly the unfinished, promised items that are in no period, or
  in one that ends after the promised day.

## What's only tested
- The screen, the keys, the forms and the printed report, including the dates of periods.
- The comparison that says what a change pushed out, and the search behind `s`.
- That an edit to prerequisites is refused only when it has to be, and that nothing is finished
  before its prerequisites. That the new prerequisites ended up above the item is checked on every
  edit.
- Saving, with a failing disk, power cuts and two people on one file.
- Size: with 5,000 items and ten years of periods, a key took about 0.05 s.

## The code
| In src/ | What it has |
|-|-|
| effort, item, calendar | Days by specialty, items and periods |
| ranking, backlog | The order of items, and the changes that keep it |
| supply, plan, board | The days that are free, and pouring work into them |
| promises, impact, move | What slipped, what a change did, and a move that's being tried |
| store | The JSON file |
| app, form, lists | The state of the interface, and what the user can do to it |
| view, rows, dialogs, words, report | The screen and the printed report |
