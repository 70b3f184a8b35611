# Notes

## Rules that must always hold
With `--if`, a finishing order is one that agrees with the results that were given.

1. If I'm told that something guarantees me a medal, and I do it, no finishing order takes it away.
   If my result is given and a medal is in doubt, I win it exactly when its sentence is met.
2. If any finishing order puts me on the podium, even if none would without `--if`, I'm in the report,
   or there's no report at all.
3. My counts of gold, silver, bronze and no medal are exact, and add up to all the finishing orders.
   So giving an open boat each place left in turn, and adding up the counts, gives the counts with her
   open.
4. I'm scored by the event's rules: only my worst scores are discarded, never one that has to count,
   and a tiebreak never puts me behind a boat with more points.
5. A share reads 100% only if it's certain, and 0% only if it's impossible.
6. I'm told that a medal is out of reach only if no finishing order gives it to me, and I'm never
   given a condition that no order meets.
7. If my file shows, by `entries`, that there are more boats than I listed, I get no report unless
   `finalists` says that only the listed ones sail the finale, and then the report says so too. That
   line never changes anyone's score, counts or conditions.
8. The brief report lists the same sailors as the full one, in the same order, with the same points,
   and with the same guarantees and threats, word for word.
9. A penalty never scores better than the place that I gave with it.
10. The heading shows every weight and `keep` that can change anyone's score.

## Other rules

### Scoring
- Boats that the tiebreaks leave level share the better medal, and the next one isn't awarded, as in
  gold, gold, bronze.
- A weighted score is judged after its weight, both for choosing the worst to discard and for
  tiebreaks.
- A boat with fewer discardable scores than `discards` discards those she has, so two boats may count
  different numbers of scores. If `best-scores` finds no difference before one of them runs out, which
  takes scores of 0, that boat is ahead.

### The report
- "Points" is a boat's total so far, with all of the event's discards taken from the races sailed.
  Sailors are listed by it, and in the file's order where it's equal.
- In the full report too, a share is rounded once, from its exact count, with a half going up. The ends
  are no exception, so with `--brief`, exactly 0.5% reads "1%", and exactly 99.5% reads ">99%".
- The number of other entries has commas from 1,000 on, as the counts of orders do.

### Conditions
- For each place, the report tries each rival who is enough to hold off alone, and one group of the
  easiest. A group of more than three isn't given, even where holding off two stronger rivals would do,
  unless the sailor has to watch that many even in the best place left.
- A condition is left out if it only tightens or adds to another's demands, taking two gaps as the same
  if only given places lie between them. One may still imply another, as "1st" does "ahead of Di", or
  state a place that its gaps already force.
- A condition's gap to a rival is the strictest that any of its places needs. A place needs only
  to keep the rival out of the places left from which she'd be ahead in the series. So if just 1st, 3rd
  and 5th are left, "within 1 place of" her may be said, and comes to the same as "ahead of" her.
- In a condition, a rival's name is put in quotes if it has a comma, an & or the word "and". Its own
  quotes are then doubled. Any other name is printed as it is.

### What's accepted
- Parentheses around a score in the file are ignored, since the finale may change what's discarded.
- In `--if`, a place is just digits, and a result can't have parentheses, or spaces inside it.
- `discards` can't be more than the races sailed, so at least one race counts.
- `entries` is from the number of boats listed to 99,999.
- Points that are written out are from 0 to 100,000, and a weight from 0.1 to 1,000, both in tenths.
- The scores of one race aren't checked against each other, since ties, redress and split fleets repeat
  them.
- A name is refused if, apart from case and invisible characters, it's a rule's word, or begins with #
  and any kind of space. Spaces do count for that, so `#12` and `Tie Breaks` are boats.
- Lines that have run together are refused. So a line that begins with a rule's word, in lower case,
  is that rule, and a colon in a name can't be followed by what begins like a score. A line ends
  with LF or CR LF, and any other line break inside it is refused, even in a comment.

### Which mistake is reported
- A mistake in the file comes before one in `--if`, and that before a regatta that's too large.
- In the file, a wrong or missing `finalists` comes after any mistake in the boats or the other rules,
  since mending those may change the count. A column of totals comes last. Its message gives the first
  such column, counting the first score's as column 1.
- Of two arguments that give the same boat or place, the later is named.
