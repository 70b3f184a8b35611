# medals

Before a regatta's last race, the *finale*, this command tells you who needs what. You give it the
results so far and the event's rules. It counts the finishing orders that give each sailor gold,
silver, bronze or nothing, and says what guarantees her a medal. A boat scores her place in each race,
her worst scores may be discarded, and the lowest total wins.

## A first report

The file examples/small.txt has one rule, and the scores of four boats:

    # Three races have been sailed, and each boat will discard her worst score.
    discards 1

    Ann: 1 1 3
    Bo:  2 2 1
    Cy:  3 3 2
    Di:  4 4 4

Build the command, and run it on that file. If you name no file, it reads standard input.

    stet build -o tmp/medals
    tmp/medals examples/small.txt

It prints this report:

    Boats: 4. Finishing orders: 24.
    Races sailed: 3. Discards: 1. The finale counts x1 and can be discarded.
    Ties: best-scores, then latest-scores, then the medal is shared.
    Every boat is taken to finish, with no penalty, redress or dead heat.
    A share is a fraction of the orders, and not a forecast.
    Each condition is enough by itself, and there may be other ways.
    "Within 2 places of" a rival means at most 2 behind, or anywhere ahead.

    Sailor  Points   Gold  Silver  Bronze  No medal
    Ann          2  75.0%   25.0%      0%        0%
    Bo           3  25.0%   75.0%      0%        0%
    Cy           5     0%      0%    100%        0%
    1 other boat can't reach the podium.

    Ann
      Gold        18
      Silver       6
      Bronze       0
      No medal     0
      All orders  24
      Gold is guaranteed by:
           finishing 1st
        or finishing ahead of Bo
      Silver or better is guaranteed by finishing, in any place.

    Bo
      Gold         6
      Silver      18
      Bronze       0
      No medal     0
      All orders  24
      Gold is guaranteed by:
           finishing 1st
      Silver or better is guaranteed by finishing, in any place.

    Cy
      Gold         0
      Silver       0
      Bronze      24
      No medal     0
      All orders  24
      Gold is out of reach.
      Silver or better is out of reach.
      A medal is guaranteed by finishing, in any place.

The heading repeats the rules, so that you can check them. The table has a row for each *contender*,
who is a sailor that some order puts on the podium, with her points so far and the share of the orders
that give her each result. A share counts every order once, so it isn't a forecast.

Below the table are each contender's exact counts and her *conditions*. Each line under "guaranteed
by" is enough by itself, whatever the other boats do. There may be other ways too.

**Only orders in which every listed boat finishes are counted,** with no penalty, redress or dead
heat, except as `--if` says. So a sailor whose medal is "guaranteed by finishing, in any place" can
still lose it by staying ashore.

## The results file

The file has a line for each of the event's rules, and one for each boat that sails the finale. A
boat's line has her name, a colon, and her score in each race so far.

    # A comment is a line that begins with # and a space.
    entries 24
    finalists 3
    discards 1
    weights 1 1 1 2
    keep finale
    tiebreaks finale

    Ana:   1  3    2
    Bruno: 4  DNF  1
    Chloé: 2  1    RDG=2.5

The later sections use examples/medal-race.txt, in which the top ten of 24 entries sail the finale.

### Scores

A score is a number with at most one decimal, or a code. Any code can give its own points, as in
`DNF=21`. Give scores before their weights.

| Codes | Meaning | Without its own points |
|-|-|-|
| DNC, DNS, OCS, UFD, BFD, NSC, DNF, RET, DSQ | She has no place in the race | It scores `entries` + 1 |
| DNE, DGM | She has no place, and the score can't be discarded | It scores `entries` + 1 |
| SCP, ZFP, DPI, STP | She has a *penalty* | It's refused |
| RDG | She has *redress* | It's refused |

### Rules

| Rule | Meaning | If it's left out |
|-|-|-|
| `discards N` | How many scores each boat discards, once the finale has been sailed | It's required |
| `weights W…` | Each race's multiplier, with the finale's last | All are 1 |
| `keep R…` | Races that can't be discarded, by number or as `finale` | Any race can be |
| `tiebreaks T…` | How equal totals are split, in order, or `none` | `best-scores latest-scores` |
| `entries N` | Boats entered in the series | Each code needs its points |
| `finalists N` | Boats that sail the finale, which has to be the number listed | It's required if `entries` is more than the boats listed |

The tiebreaks are `finale` (the better place in it), `best-scores` (rule A8.1 of the Racing Rules of
Sailing) and `latest-scores` (A8.2). Boats that are still level share the medal.

Just after "Races sailed", every report's heading lists the races sailed whose weight isn't 1, and
those that `keep` names:

    Weighted races: 1 (x0.5), 3 (x2).
    Races that can't be discarded: 2, 3.

A line that would list none is left out, and so is the second with `discards 0`.

### Boats

List every boat that sails the finale. A boat that isn't listed takes no place and no medal, as with
those who miss a medal race. So if `entries` is more than the boats listed, the file is refused unless
`finalists` says that only these sail. The report then says how many don't.

Case, spaces and invisible characters never tell two names apart. So `GBR 1` and `gbr1` are one boat,
and a file that lists both is refused. Reports keep the file's spelling.

### Mistakes that can make a report false

**A file with neither `entries` nor `finalists` is taken to list the whole fleet,** whatever its
scores suggest. If it has only the leaders, nothing warns you, and its guarantees may be false.

**Leave out any column of totals or net points.** A file with three or more boats and no `weights`
line is refused if a column of scores, from the third on, is every boat's sum of her earlier ones,
taking codes at their points. If that column really is a race, add a `weights` line. A column of net
points alone isn't caught. It's read as a race, and the guarantees may then be false.

**A stray line with a colon and scores can add a boat.** That goes for a heading like `Race: 1 2`, and
for `#Ed: 1 1`, which has no space after the #. A name that's only nearly a rule's word is a boat too.
So if one race has been sailed, a rule that's both misspelled and given a colon, as in `discard: 1`,
adds a boat.

## What if?

To ask whether the leader may stay ashore, or who needs what once she's OCS, give her result in the
finale:

    tmp/medals --if Ana:OCS examples/medal-race.txt

Write `--if NAME:RESULT` once for each *given* boat. The others are *open*. NAME ends at the last
colon, and its case and spacing needn't match the file's.

| RESULT | Meaning |
|-|-|
| `3` | She finishes in that place |
| `OCS`, `dnf=21`, `RDG=2.5` | She takes no place. Without its own points, a code scores the boats listed plus one, whatever `entries` says. RDG needs its own |
| `3/SCP=5` | She keeps that place, with other points. SCP, ZFP, DPI and STP need this form, RDG may use it, and no other code may |

The points are her whole score, place included, so 9th with a 2-point penalty is `9/SCP=11`. SCP, ZFP,
DPI and STP can't have fewer points than their place. RDG can.

Places run from 1 to the number of boats that take one. The report lists what it supposes, and counts
every order of the open boats in the places left, or 1 order if none is open. Its contenders, shares
and guarantees are about those orders alone. "Points" is still the total before the finale.

The finale's weight, `keep` and the discards apply to given results, and DNE and DGM can't be
discarded. The `finale` tiebreak goes by place: any place beats none, and two boats without one stay
level. The other tiebreaks go by points.

An open boat's conditions name only open rivals and places left. A gap is the difference between two
places, even with given boats between them. A given boat's medal is "out of reach", "guaranteed by
this result" or in doubt. With the command above, Ana's are all in doubt:

      These may yet beat her:
        Bruno, by finishing 8th or better
        Chloé, by finishing 5th or better
        Dev, by finishing 3rd or better
      Gold is guaranteed if none of them does.
      Silver or better is guaranteed if at most 1 of them does.
      A medal is guaranteed if at most 2 of them do.

She wins a medal in doubt exactly when its sentence is met. Boats that always beat her aren't listed,
but the sentences allow for them.

An unknown boat, a boat or place given twice, a place out of range, a penalty with fewer points than
its place or any other RESULT is a wrong argument, and gets no report.

## A brief report

For the press or the notice board, add `--brief`:

    tmp/medals --brief examples/medal-race.txt

That leaves out the number of finishing orders and each sailor's five lines of counts, and the table
is in whole percents:

    Sailor  Points  Gold  Silver  Bronze  Any medal
    Ana         12   64%     27%      8%        99%
    Bruno       17   29%     40%     23%        92%
    Chloé       24    5%     21%     32%        58%
    Dev         27    1%     12%     29%        42%
    Elin        34    0%     <1%      8%         8%

"Any medal" is the share of the orders that give her gold, silver or bronze. Each share is rounded
once, from its exact count, with a half going up, so the three medals needn't add up to "Any medal".
As in the full report, 0% means impossible and 100% means certain. A share that would only round to
one of those reads `<1%` or `>99%`.

The sailors, their order and points, and their guarantees and threats are those of the full report,
word for word. So are the refusals. `--brief` works with `--if`, in either order.

## Size and exit codes

Each contender's places are tried one at a time, and the other boats' arrangements are counted in
bulk. That handles 316 boats that are all in contention, or 1,000 boats and 25 races with ten in
contention, in about ten seconds. A regatta is refused, and never trimmed, if it has over 1,000
boats, if boats² × races is over 25 million, or if boats³ × contenders is over 10 billion. The finale
counts as one of the races. With `--if`, the boats are still all those listed, and the contenders are
those, given or open, that a counted order puts on the podium.

The exit code is 1 for a mistake in the results, 2 for a wrong argument or a file that can't be read,
3 if output was lost, and 4 if the regatta is too large. A closed pipe ends it quietly, with 141.

## What's proved, and what's tested

The calculation is proved (src/outlook.stet), against a separate, plain statement of the scoring rules
(src/racing_rules.stet). Reading the input before it, and wording the report after it, are only tested,
apart from the few rules that are listed as proved. To check all of it, run `stet prove --thorough` and
then `stet test --thorough --scripts`.

### Proved

Here a *finishing order* is one in which the given boats have their results and every other listed
boat finishes, with no penalty, redress or dead heat. A shared medal counts as won. These hold for
every regatta that gets a report, of any size, with or without `--if`:

- Every finishing order is counted once, and nothing else is (src/counted_orders.stet).
- In every finishing order, the boats are ranked by the event's weights, discards and tiebreaks. A
  boat gets every discard that she can use, on her worst scores and never on one that has to count.
  A boat with fewer points always ranks higher.
- The contenders are exactly the boats that some order puts on the podium. Each is listed once, with
  her own name and points.
- A sailor's four counts are exactly what scoring every finishing order, one by one, would give, and
  they add up to all the orders.
- A medal is out of reach exactly when no order gives it or a better one.
- Each condition is met by some finishing order.
- A sailor who meets a medal's condition, even "by finishing, in any place", wins that medal or a
  better one in every such order. This is checked on every run, by a check that's proved right. A
  guarantee that failed it would stop the program.
- If a given boat's medal is "guaranteed by this result", every order gives her that or a better one.
- If her medal is in doubt, she can still win or lose it. She wins it, or a better one, exactly when
  its sentence is met, as in "if at most 1 of them does".
- A share reads 100% exactly when it's every order, and 0% exactly when it's none. That holds with
  `--brief` too, and for its "Any medal".

These are proved about what's refused:

- A regatta is refused as too large exactly when it's over one of the three limits above, and so never
  with up to 316 boats and 250 races, counting the finale.
- Once a file has been split into rules and boats, it's accepted only if it lists as many boats as
  `finalists` gives or, without that line, as `entries` does. The number that don't sail is `entries`
  less the boats listed.
- A file with three or more boats and no `weights` line is accepted only if no column, from the third
  on, is every boat's sum of her earlier scores, as those were read.
- No result that's accepted from `--if`, other than RDG, has fewer points than its place, as those two
  numbers were read.
- Reading `--if` never panics, however many boats there are.

It isn't proved that the rest of the program never stops with a panic. It would stop, with no report,
if one of three more checks failed on a run: that a later place never improves a boat's standing, that
there are as many places left as open boats, and that each open contender really has a way to a medal.

### Only tested

These are tested about reading the input:

- A right file is accepted, and read as it was meant. Generated regattas are written out and read back.
- A file with a damaged line break is refused, and a rule, comment or duplicate with odd case, spacing
  or invisible characters adds no boat. Both are tried on generated files.
- Spaces never tell two names apart. Names are generated with spaces anywhere.
- The message about totals gives the first such column.
- Each `--if` is read as it was meant, including its place and points, and a wrong one is refused.
- A code such as DNF scores the right points, and DNE and DGM can't be discarded, both in the file and
  in `--if`. The proofs take those as they were read.

These are tested about the calculation:

- A given boat's list of threats has just the open boats that beat her from some places left but not
  all, in the file's order. A condition names only open rivals and places left.
- Giving an open boat each place left in turn adds up to the counts with her open, on generated fleets
  of up to 24 boats. That follows from the exact counts, but has no proof of its own.
- The advice is useful, on generated fleets of up to six boats and of ten. A medal that's certain is
  called so, a place that's enough by itself is the worst one that is, and no condition just adds
  demands to another. A condition that names rivals may still ask for more than is needed.

These are tested about wording, laying out and printing the report:

- The report says what was calculated. Generated regattas of up to eleven boats, including ten-boat
  medal races and ones with given results, are run through the command. The printed names, points,
  shares, counts, conditions and threats are read back, and checked against a separate, slow scorer
  over all the orders.
- The brief report says the same as the full one. Each of those regattas is also run with `--brief`.
  Its lines are compared with the full report's, and its percents with the counts there.
- The heading shows every weight and `keep` that can change a score. They're read back from the
  headings of generated rules and regattas.
- The report says how many entries don't sail, and `finalists` changes nothing else in it. Generated
  regattas are run with right, wrong and missing `entries` and `finalists` lines.
