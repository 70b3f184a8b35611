# Reviews

## 2027-01-07, of 417fd09: no bug found

### What I tried
- **About 24,000 drawn regattas, against a scorer written afresh** that lists every order. They had up
  to 7 open boats among 20, many ties, weights, `keep`, codes, any order of tiebreaks and every form of
  `--if`. The full and brief reports agreed with it on contenders, points, counts, shares, conditions
  and threats.
- **About 64,000 more of up to 60 boats,** with no panic. In 52,000 of them I looked for a condition
  that only tightens another, and found none.
- **Odd text:** a byte order mark, CR LF, UTF-16, an empty file, the same file twice, a report piped
  back in, odd numbers, names with colons, joiners or other scripts, and malformed `--if` results.
  Also one boat, no races sailed, no boat with a place, a folder and a full disk.
- **The limits:** 316 boats and 250 races, 1,000 boats and 25 races, 10 boats and 250,000 races, and up
  to 1,000 given results. The slowest took 7 s, and the largest 504 MB.

### For the owner to decide
These follow README.md and NOTES.md, so they aren't bugs. But each can put a false statement on the
notice board, with exit code 0. The worst is first. A `/` stands for a line break, and *the four boats*
are `discards 0 / Ann: 1 1 / Bo: 2 2 / Cy: 3 3 / Di: 4 4`, where Ann has gold in 92% of the orders.

1. **A file of just the leaders, or one cut short, is taken for the whole fleet** if it has neither
   `entries` nor `finalists`. `discards 0 / Ann: 1 1 2 / Bo: 2 5 1 / Cy: 6 2 3` guarantees each of them
   a medal, though the 6 shows that more boats sail. With `Di: 3 3 6 / Ed: 4 4 5 / Fay: 5 6 4` added,
   Cy has one in only 49%. Should one of those two lines be required?
2. **In `--if`, a code scores the boats listed plus one, even where the finale isn't a medal race.**
   With `entries 8 / finalists 4 / discards 0 / Ann: 1 1 1 / Bo: 2 3 3 / Cy: 3 2 4 / Di: 4 4 2`,
   `--if Ann:DNC` says "Gold is guaranteed by this result". If the event scores it 9, as a DNC in the
   file would be, gold is out of reach and she may get no medal. The heading does show `DNC=5`. Should a
   code need its points when `entries` is more than the boats listed?
3. **A column of totals is read as one more race.** The four boats with their totals, as in
   `Ann: 1 1 2`, give "Gold is guaranteed by finishing, in any place". Only "Races sailed: 3" shows it.
   Should a last column that's every boat's sum be refused?
4. **A heading, or a boat that's commented out without a space, sails the finale,** unless `entries` or
   `finalists` catches it. Adding `Race: 1 2` to the four boats cuts Ann's gold to 58%, and `#Ed: 1 1`
   cuts it to 48%. `## Ed:` and `// Ed:` are boats too. The owner has accepted this for a misspelled
   rule such as `discard: 1`.
5. **A rival's redress can take away a guaranteed medal.** With the four boats, Ann's gold is
   guaranteed by "finishing 3rd or better", but `--if Ann:3 --if Bo:RDG=0.5` gives her silver. The
   heading says that redress isn't counted, but a guarantee that's quoted alone doesn't.
6. **"Points" takes all the discards before the finale has been sailed,** so it may differ from the
   published standings. `discards 1 / Ann: 4 / Bo: 3 / Cy: 2 / Di: 1` shows everyone on 0, with the
   leader listed last. The shares and guarantees aren't affected.

## 2027-01-08, of 6376019: two small bugs

### Bugs
The worst is first. A `/` between spaces stands for a line break.

1. **Names that differ only by a missing space are taken for two boats.**
   - Input: `discards 0 / GBR 1: 1 1 / FRA 2: 2 2 / NZL 3: 3 3 / USA 4: 4 4 / GBR1: 1 1`.
   - Right answer: exit code 1 and no report. NOTES.md says that two names that differ only in spacing
     are the same boat, and that the file is refused.
   - What it did: a report of five boats, with exit code 0. GBR 1 has gold in 48% of the orders in
     place of 92%, and NZL 3 a medal in 20% in place of 75%. An `entries 4` line would catch it.
   - Without that last line, `--if GBR1:1` gets "no boat has that name" and exit code 2, though
     README.md says that a name's spacing needn't match the file's.
   - Both also happen with `山田 太郎` and `山田太郎`, and with spaces around the slash in a crew's name.
   - A test in src/results_file.tests expects `Ann Lee` and `AnnLee` to be two boats. So that test and
     the two pages disagree, and no page gives the narrower rule.
2. **100,000 boats or more end in a panic.** No real regatta is this large.
   - Input: `{ echo discards 0; seq -f 'B%.0f: 1' 100000; } | tmp/main`.
   - Right answer: "too large to count" and exit code 4, as README.md says for over 1,000 boats, and as
     99,999 boats get.
   - What it did: "stopped: Where at src/results_file.stet:218 (not a valid RacePoints)", and exit
     code 101.

### What I tried
- **Fleets too large to list every order,** whose answers the last review didn't check. About 7,300
  drawn regattas of 4 to 160 boats, half with `--if`, agreed on contenders and exact counts with a fresh
  count by inclusion and exclusion. An exact search for a losing order broke none of their 318,000
  printed conditions.
- **The advice in those reports.** No condition named a needless rival. No rival who's enough alone was
  left out, a place that's enough alone was the worst such, and a certain medal was always called so.
- **Files and arguments:** links, dangling and looping links, a slow named pipe, /dev/stdin, odd file
  names, closed input and output, odd forms and orders of the options, and the example file cut at
  every byte. Also near-duplicate names, and scores with commas, exponents or a million digits.
- **Other shapes at the limits:** 316 boats one point apart, a finale weighted 1,000, all three
  tiebreaks on a level fleet, and lifelike fleets of up to 1,000. The slowest took 7.4 s, and the
  largest 566 MB.

### For the owner to decide
These follow README.md and NOTES.md, but each can print a false guarantee with exit code 0.

1. **A penalty can improve a score.** With examples/medal-race.txt, someone who means "9th, with a
   2-point penalty" may write `--if Ana:9/SCP=2`. That scores 2, and says "Gold is guaranteed by this
   result". With the `9/SCP=11` that was meant, Ana has gold in 2% of the orders, and may get no medal.
   Should SCP, ZFP, DPI and STP be refused with fewer points than the place?
2. **The report doesn't show `keep` or `weights` for the races sailed,** so a reader can't see that one
   is wrong or missing. `discards 1 / Ann: 1 1 DSQ=5 / Bo: 2 2 1 / Cy: 3 3 2 / Di: 4 4 3` gives Bo gold
   in 42%. Adding `keep 3`, perhaps meant as "keep the best three", guarantees it, under the very same
   heading. Should the heading name such races?
3. **A file that's cut inside its last score is accepted,** even with `entries` and `finalists`. Move
   Chloé's line to the end of examples/medal-race.txt and drop the last two bytes, so that her 10 reads
   as 1. She's told that 6th guarantees a medal, where it takes 2nd. A slip in typing does the same,
   since a race's scores aren't checked against each other. Should two 1sts in a race get a warning?
