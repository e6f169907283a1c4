# Notes

## Open questions about the spec
- **Which periods are "allowed"?** Taken to be those that haven't ended, don't end before the item's
  own "not before" date, and aren't earlier than any of its prerequisites. So an item may share a
  period with a prerequisite. If it should wait for the next one, plans get longer.
- **How much of the period that's under way is left?** Taken to be the days entered for it, less the
  estimates of the items finished in it. Days that merely pass aren't taken off, so late in a period
  the lead has to lower its days herself.
- **When is a promise kept?** Work counts as delivered on the last of its period's fourteen days. So
  a promise for a date in the middle of that period, even its last Friday, counts as slipped.

## Rules that must always hold
1. An item never ranks above something it depends on.
2. Lifting an item brings its unfinished prerequisites along, and nothing else. No item is lost,
   doubled or altered by a move.
3. No period is given more work than it has days for, in any specialty.
4. Each item, in rank order, goes whole into the earliest allowed period with room. It's never
   planned ahead of a prerequisite.
5. Anything too large for every period is flagged, and never split.
6. Every promise that the plan doesn't keep is listed as slipped, and no other.
7. A change that I see accepted is in my file, and it never overwrites someone else's.
