# Reviews

## 7 Jan 2027, at d652124
**No bug was found.** Five cases are left for the owner to decide.

### What was tried
All of it was on the built program, in a terminal or with `--print`.
- 3,600 random actions, on four dates. After each, the printed plan, cut lines and slipped promises
  agreed with a separate model. About 500 were splits, whose halves, selection, undo and redo were
  checked too.
- Odd numbers, dates, prerequisites and titles in the item form, pasted text, the mouse, and screens
  down to one cell.
- Files that were empty, cut short, doubled, not UTF-8, or had repeated or unknown fields. Files
  that were linked, piped in, or damaged, moved or replaced while open.
- Three copies adding 45 items at once, which were all kept, and 15 kills during a run of saves,
  which each left a readable file.
- 5,000 items, with 100 records or 100 prerequisites each: `h`, undo and a move took 0.6 s at most.
  50,000 items took 10 s to open, and about 0.2 s for a key.

### For the owner to decide
Each starts from example.json, on 6 Jan 2027. Those that could mislead a customer come first.

1. **Work can be "ready" before its "not before" date.** Give #3 a "not before" of Sunday 17 Jan,
   and promise it by 15 Jan. It reads "not before 17 Jan 2027" and "In P1, ready by 15 Jan 2027",
   and the promise is on track. Both rules are as you asked: P1 doesn't end before the 17th, and it
   delivers on its last Friday. Should a date on a period's closing weekend mean the next period?
2. **A preview can be of an old plan, with no warning.** Open two copies, and delete #4 in one. In
   the other, `s` on #6 says that it would push #5 out to P3. In the file, both are in P2 already.
   NOTES.md says that a change elsewhere is noticed only at the next save, but a preview is often
   read and then canceled. Should `s` and Space look at the file first?
3. **Trying out a later `--today` can leave work dated in the future.** With `--today 2027-02-10`,
   finish #1 and record a day on #2. Back on 6 Jan, #2 is "ready by 15 Jan", though it needs #1,
   which is finished on 10 Feb. `w` refuses to remove the record until that day. You've accepted
   that such a file is read. Should the screen point these dates out, or let the record be removed?
4. **"Try again" can split an item twice.** Open two copies. In one, split #8 and finish #3. In the
   other, `h` on #8 reloads, shows the halves and says "Try again." Doing so gives three parts:
   "Audit log (1)", "(2) (1)" and "(2) (2)". `u` takes it back. Should `h` say that the item has
   already been split, as `b` says that it's already under way?
5. **Another program's write can be lost if it lands in the instant of a save.** A script changed a
   title in the file within 6 ms of Enter being sent. Of 248 such writes, 7 were overwritten without
   a word. NOTES.md's rule 7 says "never". That held between copies of this program, which take
   turns, but an editor or a sync tool doesn't take turns. It needs very bad luck, and comparing
   before saving can't rule it out. Is it enough for rule 7 to say so?

Also seen: undo keeps every version, so 500 additions to 5,000 items took 750 MB of memory.

## 7 Jan 2027, a second look, at 520988e
**One small bug was found.** Three more cases are left for the owner to decide.

### The bug
**A preview that's left open overnight keeps yesterday's date, and shows a promise whose day has
passed as on track.** It needs the real clock, so leave out `--today`. A setting such as
`TZ=AAA4:59:30` brings midnight near, in that case to 04:59:30 UTC.
- **Input.** Take example.json, with `start` set to 2026-12-24, so that P1 ends today, 6 Jan. Promise
  #9 to Contoso by 6 Jan. Before midnight, pick #9 up with Space. Two minutes after midnight, press
  `s` three times, and then Enter.
- **The right answer.** It's 7 Jan, so P1 has ended, and no lift can keep the promise. NOTES.md's rule
  6 says that "a promise whose day has passed is never on track", and neither it nor README.md makes
  an exception for a preview. `--print` at that moment starts with P2.
- **What it did.** P1 is still marked "now". `s` lifts #9 into it, with "In P1, ready by 6 Jan 2027",
  and the Promises tab lists #9 under "On track". Nothing says that the date is old. Enter saves the
  lift, and the screen still reads the same. Only at the next key, or within a minute, does it change
  to "In P2" and "14 days late". So the lift was chosen on a wrong answer, though `u` takes it back.

### What was tried
All of it was on the built program, and is what the first review doesn't list.
- Midnight on a period's last day, by the real clock: while idle, in a preview, in three forms, and
  just before `x`. Sixteen settings of TZ each gave the date that `date` gives, or a refusal.
- 400 random runs of keys and clicks, about 200,000 in all, each sent in one burst. They included
  changing tabs in a preview, and typing on after a form's error. None panicked or left an unreadable
  file. Sixty were also typed a key at a time, and saved the same file.
- Ctrl and Alt keys, other terminals' sequences, five signals during a preview, and resuming.
- Files with a byte order mark, CRLF, exponents, a third decimal or impossible dates. Titles with
  control characters or 20,000 letters were unaltered by an edit of another field.
- A file's owner, group and extended attribute, which a save kept. A dangling link, two copies
  creating one file, and a folder that was missing, moved or deleted. All of this ran as root, so a
  refusal for lack of permission wasn't tried.

### For the owner to decide
Each starts from example.json, on 6 Jan 2027. The numbers go on from the first review's.

6. **Deleting an item hands out its worked days again.** Promise #5 by P2. Record (3, 10, 4) on #4,
   which breaks that promise, and then delete #4, as you would if it were canceled. P1 is planned with
   17 of its 18 build days, though 10 have been spent, and it says "Promises mended (1): #5". Deleting
   a finished item frees its days too. You asked that deleting remove the records, but also that
   nothing be planned into days that are used up. Should `d` warn of this, or keep the days charged?
7. **If the file's folder is deleted, nothing says that the plan is the last copy.** Each change says
   "The change may or may not have been saved: … no such file or folder". None is saved, and `q` quits
   without a word. NOTES.md says that the second change after a file is deleted saves the whole plan.
   That works only once you've made the folder again. Should the screen say so?
8. **A correction can look accepted and not be saved.** Record 1 build day on #3. Open a second copy,
   and change that record to 2. In the first, record 1 again. The form closes, and the screen still
   reads "Recorded #3's days" and "1 build", but the file has 2. A form that changes nothing on this
   screen doesn't look at the file, much as in case 2. Should it?

Also seen: a save parts the file from its other hard links, which keep the old plan.

## What the owner decided
The bug and cases 1, 2, 6 and 8 have been fixed. The rest are accepted: README.md gives cases 3, 4
and 7 as limits, and rule 7 in NOTES.md allows for case 5.
