# Reviews

## 2027-01-07, of 417fd09: no bug found

### What I tried
- **About 24,000 drawn regattas, against a scorer written afresh** that lists every order. They had up
  to 7 open boats among 20, many ties, weights, `keep`, codes, any order of tiebreaks and every form of
  `--if`. The full and brief reports agreed with it on contenders, points, counts, shares, conditions
  and threats.
- **About 64,000 more of up to 60 boats,** with no panic. In 52,000 of them I looked for a condition
  that only tightens another, and found none.
- **Odd text:** a byte order mark, CR LF, UTF-16, an empty file, the same file twice, a report piped
  back in, odd numbers, names with colons, joiners or other scripts, and malformed `--if` results.
  Also one boat, no races sailed, no boat with a place, a folder and a full disk.
- **The limits:** 316 boats and 250 races, 1,000 boats and 25 races, 10 boats and 250,000 races, and up
  to 1,000 given results. The slowest took 7 s, and the largest 504 MB.

### For the owner to decide
These follow README.md and NOTES.md, so they aren't bugs. But each can put a false statement on the
notice board, with exit code 0. The worst is first. A `/` stands for a line break, and *the four boats*
are `discards 0 / Ann: 1 1 / Bo: 2 2 / Cy: 3 3 / Di: 4 4`, where Ann has gold in 92% of the orders.

1. **A file of just the leaders, or one cut short, is taken for the whole fleet** if it has neither
   `entries` nor `finalists`. `discards 0 / Ann: 1 1 2 / Bo: 2 5 1 / Cy: 6 2 3` guarantees each of them
   a medal, though the 6 shows that more boats sail. With `Di: 3 3 6 / Ed: 4 4 5 / Fay: 5 6 4` added,
   Cy has one in only 49%. Should one of those two lines be required?
2. **In `--if`, a code scores the boats listed plus one, even where the finale isn't a medal race.**
   With `entries 8 / finalists 4 / discards 0 / Ann: 1 1 1 / Bo: 2 3 3 / Cy: 3 2 4 / Di: 4 4 2`,
   `--if Ann:DNC` says "Gold is guaranteed by this result". If the event scores it 9, as a DNC in the
   file would be, gold is out of reach and she may get no medal. The heading does show `DNC=5`. Should a
   code need its points when `entries` is more than the boats listed?
3. **A column of totals is read as one more race.** The four boats with their totals, as in
   `Ann: 1 1 2`, give "Gold is guaranteed by finishing, in any place". Only "Races sailed: 3" shows it.
   Should a last column that's every boat's sum be refused?
4. **A heading, or a boat that's commented out without a space, sails the finale,** unless `entries` or
   `finalists` catches it. Adding `Race: 1 2` to the four boats cuts Ann's gold to 58%, and `#Ed: 1 1`
   cuts it to 48%. `## Ed:` and `// Ed:` are boats too. The owner has accepted this for a misspelled
   rule such as `discard: 1`.
5. **A rival's redress can take away a guaranteed medal.** With the four boats, Ann's gold is
   guaranteed by "finishing 3rd or better", but `--if Ann:3 --if Bo:RDG=0.5` gives her silver. The
   heading says that redress isn't counted, but a guarantee that's quoted alone doesn't.
6. **"Points" takes all the discards before the finale has been sailed,** so it may differ from the
   published standings. `discards 1 / Ann: 4 / Bo: 3 / Cy: 2 / Di: 1` shows everyone on 0, with the
   leader listed last. The shares and guarantees aren't affected.
