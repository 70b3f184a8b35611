# Notes

## Open questions
- **Should a name that's nearly a rule's word be refused?** A mistyped `finalists` is caught as the
  other rules are: with a colon, in another case, or misspelled without a colon. But a word that's
  misspelled *and* has a colon, as in `finalist: 4` or `discard: 1`, reads as a boat if one race has
  been sailed. Refusing it would also refuse a boat that's really called Finalist.

## Rules that must always hold
1. If I'm told that something guarantees me a medal, and I do it, no finishing order takes it away.
2. If any finishing order puts me on the podium, I'm in the report, or there's no report at all.
3. My counts of gold, silver, bronze and no medal are exact, and add up to all the finishing orders.
4. I'm scored by the event's rules: only my worst scores are discarded, never one that has to count,
   and a tiebreak never puts me behind a boat with more points.
5. A share reads 100% only if it's certain, and 0% only if it's impossible.
6. I'm told that a medal is out of reach only if no finishing order gives it to me, and I'm never
   given a condition that no order meets.
7. If my file shows, by `entries`, that there are more boats than I listed, I get no report unless it
   says that only the listed ones sail the finale, and then the report says so too.
8. `finalists` never changes anyone's score, counts or conditions.

## Other rules
- In a counted order every listed boat finishes, in a place of her own. A sailor who retires or stays
  ashore can still lose, so a medal that every order gives her is "guaranteed by finishing, in any
  place".
- Boats that the tiebreaks leave level share the better medal, and the next one isn't awarded, as in
  gold, gold, bronze. A shared medal counts as won, in guarantees too.
- A weighted score is judged after its weight, both for choosing the worst to discard and for
  tiebreaks.
- "Points" is a boat's total so far, with all of the event's discards taken from the races sailed.
  Sailors are listed by it, and in the file's order where it's equal.
- A condition names at most three rivals, unless the sailor has to watch more even when she wins.
- For each place, the report tries each rival who is enough to hold off alone, and one group of the
  easiest. If that has too many boats to name, no group is given, even where holding off two stronger
  ones would do. So every report says that there may be other ways.
- A condition is left out if it only tightens or adds to another's demands. One may still imply
  another, as "1st" does "ahead of Di", or state a place that its gaps already force.
- A condition's gap to a rival is the strictest that any of its places needs.
- In a condition, a rival's name is put in quotes if it has a comma, an & or the word "and".
- Parentheses around a score are ignored, since the finale may change what's discarded.
- A boat with fewer discardable scores than `discards` discards those she has. `discards` can't be
  more than the races sailed, so at least one race counts.
- So two boats may count different numbers of scores. If `best-scores` finds no difference before one
  of them runs out, which takes scores of 0, that boat is ahead.
- A score is from 0 to 100,000 and a weight from 0.1 to 1,000, both in tenths. The scores of one race
  aren't checked against each other, since ties, redress and split fleets repeat them.
- A wrong or missing `finalists` is reported only once the boats and the other rules have no mistake,
  since mending those may change the count.
- The number of other entries has commas from 1,000 on, as the counts of orders do.
- Two names that differ only in case, spacing or invisible characters are the same boat, and the file
  is refused. So is a name that, compared in that way, is a rule's word or begins like a comment.
- Lines that have run together are refused. So a line that begins with a rule's word, in lower case,
  is that rule, and a colon in a name can't be followed by what begins like a score. A line ends
  with LF or CR LF, and any other line break inside it is refused, even in a comment.
