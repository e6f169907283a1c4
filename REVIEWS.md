# Reviews

## 7 Jan 2027, at d652124
**No bug was found.** Five cases are left for the owner to decide.

### What was tried
All of it was on the built program, in a terminal or with `--print`.
- 3,600 random actions, on four dates. After each, the printed plan, cut lines and slipped promises
  agreed with a separate model. About 500 were splits, whose halves, selection, undo and redo were
  checked too.
- Odd numbers, dates, prerequisites and titles in the item form, pasted text, the mouse, and screens
  down to one cell.
- Files that were empty, cut short, doubled, not UTF-8, or had repeated or unknown fields. Files
  that were linked, piped in, or damaged, moved or replaced while open.
- Three copies adding 45 items at once, which were all kept, and 15 kills during a run of saves,
  which each left a readable file.
- 5,000 items, with 100 records or 100 prerequisites each: `h`, undo and a move took 0.6 s at most.
  50,000 items took 10 s to open, and about 0.2 s for a key.

### For the owner to decide
Each starts from example.json, on 6 Jan 2027. Those that could mislead a customer come first.

1. **Work can be "ready" before its "not before" date.** Give #3 a "not before" of Sunday 17 Jan,
   and promise it by 15 Jan. It reads "not before 17 Jan 2027" and "In P1, ready by 15 Jan 2027",
   and the promise is on track. Both rules are as you asked: P1 doesn't end before the 17th, and it
   delivers on its last Friday. Should a date on a period's closing weekend mean the next period?
2. **A preview can be of an old plan, with no warning.** Open two copies, and delete #4 in one. In
   the other, `s` on #6 says that it would push #5 out to P3. In the file, both are in P2 already.
   NOTES.md says that a change elsewhere is noticed only at the next save, but a preview is often
   read and then canceled. Should `s` and Space look at the file first?
3. **Trying out a later `--today` can leave work dated in the future.** With `--today 2027-02-10`,
   finish #1 and record a day on #2. Back on 6 Jan, #2 is "ready by 15 Jan", though it needs #1,
   which is finished on 10 Feb. `w` refuses to remove the record until that day. You've accepted
   that such a file is read. Should the screen point these dates out, or let the record be removed?
4. **"Try again" can split an item twice.** Open two copies. In one, split #8 and finish #3. In the
   other, `h` on #8 reloads, shows the halves and says "Try again." Doing so gives three parts:
   "Audit log (1)", "(2) (1)" and "(2) (2)". `u` takes it back. Should `h` say that the item has
   already been split, as `b` says that it's already under way?
5. **Another program's write can be lost if it lands in the instant of a save.** A script changed a
   title in the file within 6 ms of Enter being sent. Of 248 such writes, 7 were overwritten without
   a word. NOTES.md's rule 7 says "never". That held between copies of this program, which take
   turns, but an editor or a sync tool doesn't take turns. It needs very bad luck, and comparing
   before saving can't rule it out. Is it enough for rule 7 to say so?

Also seen: undo keeps every version, so 500 additions to 5,000 items took 750 MB of memory.
