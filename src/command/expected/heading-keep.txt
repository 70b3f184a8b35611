Boats: 4. Finishing orders: 24.
Races sailed: 3. Discards: 1. The finale counts x1 and can be discarded.
Races that can't be discarded: 3.
Ties: best-scores, then latest-scores, then the medal is shared.
Every boat is taken to finish, with no penalty, redress or dead heat.
A share is a fraction of the orders, and not a forecast.
Each condition is enough by itself, and there may be other ways.
"Within 2 places of" a rival means at most 2 behind, or anywhere ahead.

Sailor  Points  Gold  Silver  Bronze  No medal
Bo           3  100%      0%      0%        0%
Cy           5    0%   25.0%   58.3%     16.7%
Ann          6    0%   75.0%   25.0%        0%
Di           7    0%      0%   16.7%     83.3%

Bo
  Gold        24
  Silver       0
  Bronze       0
  No medal     0
  All orders  24
  Gold is guaranteed by finishing, in any place.

Cy
  Gold         0
  Silver       6
  Bronze      14
  No medal     4
  All orders  24
  Gold is out of reach.
  Silver or better is guaranteed by:
       finishing 1st
  A medal is guaranteed by:
       finishing 2nd or better
    or finishing within 1 place of Di

Ann
  Gold         0
  Silver      18
  Bronze       6
  No medal     0
  All orders  24
  Gold is out of reach.
  Silver or better is guaranteed by:
       finishing 1st
    or finishing ahead of Cy
  A medal is guaranteed by finishing, in any place.

Di
  Gold         0
  Silver       0
  Bronze       4
  No medal    20
  All orders  24
  Gold is out of reach.
  Silver or better is out of reach.
  A medal is guaranteed by:
       finishing 1st and at least 2 places ahead of Cy
