Boats: 4. Finishing orders: 24.
20 other entries don't sail the finale, and can't win a medal.
Races sailed: 1. Discards: 0. The finale counts x1 and can't be discarded.
Ties: best-scores, then latest-scores, then the medal is shared.
Every boat is taken to finish, with no penalty, redress or dead heat.
A share is a fraction of the orders, and not a forecast.
Each condition is enough by itself, and there may be other ways.
"Within 2 places of" a rival means at most 2 behind, or anywhere ahead.

Sailor  Points  Gold  Silver  Bronze  No medal
Ana          1  100%      0%      0%        0%
Bo           5    0%   45.8%   33.3%     20.8%
Cy           6    0%   33.3%   33.3%     33.3%
Di           7    0%   20.8%   33.3%     45.8%

Ana
  Gold        24
  Silver       0
  Bronze       0
  No medal     0
  All orders  24
  Gold is guaranteed by finishing, in any place.

Bo
  Gold         0
  Silver      11
  Bronze       8
  No medal     5
  All orders  24
  Gold is out of reach.
  Silver or better is guaranteed by:
       finishing 1st
    or finishing 2nd or better and ahead of Cy
    or finishing ahead of Cy and within 1 place of Di
  A medal is guaranteed by:
       finishing 2nd or better
    or finishing ahead of Cy
    or finishing within 1 place of Di

Cy
  Gold         0
  Silver       8
  Bronze       8
  No medal     8
  All orders  24
  Gold is out of reach.
  Silver or better is guaranteed by:
       finishing 1st
    or finishing ahead of Bo and ahead of Di
  A medal is guaranteed by:
       finishing 2nd or better
    or finishing ahead of Bo
    or finishing ahead of Di

Di
  Gold         0
  Silver       5
  Bronze       8
  No medal    11
  All orders  24
  Gold is out of reach.
  Silver or better is guaranteed by:
       finishing 1st and at least 2 places ahead of Bo
    or finishing at least 2 places ahead of Bo and ahead of Cy
  A medal is guaranteed by:
       finishing 1st
    or finishing at least 2 places ahead of Bo
    or finishing ahead of Cy
