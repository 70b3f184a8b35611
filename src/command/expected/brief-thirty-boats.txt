Boats: 30.
Races sailed: 6. Discards: 1. The finale counts x1 and can be discarded.
Ties: best-scores, then latest-scores, then the medal is shared.
Every boat is taken to finish, with no penalty, redress or dead heat.
A share is a fraction of the finishing orders, and not a forecast.
Each condition is enough by itself, and there may be other ways.
"Within 2 places of" a rival means at most 2 behind, or anywhere ahead.

Sailor  Points  Gold  Silver  Bronze  Any medal
B1           9   88%     12%      0%       100%
B0          10   12%     88%      0%       100%
B3          18    0%      0%     87%        87%
B2          22    0%      0%     11%        11%
B4          26    0%      0%      2%         2%
25 other boats can't reach the podium.

B1
  Gold is guaranteed by:
       finishing 1st
    or finishing ahead of B0
  Silver or better is guaranteed by finishing, in any place.

B0
  Gold is guaranteed by:
       finishing 1st
    or finishing 4th or better and at least 2 places ahead of B1
  Silver or better is guaranteed by finishing, in any place.

B3
  Gold is out of reach.
  Silver or better is out of reach.
  A medal is guaranteed by:
       finishing 5th or better
    or finishing 8th or better and within 4 places of B2
    or finishing within 4 places of B2 and within 7 places of B4

B2
  Gold is out of reach.
  Silver or better is out of reach.
  A medal is guaranteed by:
       finishing 4th or better and at least 5 places ahead of B3

B4
  Gold is out of reach.
  Silver or better is out of reach.
  A medal is guaranteed by:
       finishing 1st, at least 8 places ahead of B3 and at least 4 places ahead of B2
