Boats: 4. Finishing orders: 24.
5 other entries don't sail the finale, and can't win a medal.
Races sailed: 3. Discards: 1. The finale counts x2 and can't be discarded.
Weighted races: 2 (x1.5).
Ties: finale, then the medal is shared.
Every boat is taken to finish, with no penalty, redress or dead heat.
A share is a fraction of the orders, and not a forecast.
Each condition is enough by itself, and there may be other ways.
"Within 2 places of" a rival means at most 2 behind, or anywhere ahead.

Sailor  Points   Gold  Silver  Bronze  No medal
Ann          4  75.0%   25.0%      0%        0%
Bo           7  25.0%   33.3%   33.3%      8.3%
Cy          11     0%   20.8%   33.3%     45.8%
Di          11     0%   20.8%   33.3%     45.8%

Ann
  Gold        18
  Silver       6
  Bronze       0
  No medal     0
  All orders  24
  Gold is guaranteed by:
       finishing 2nd or better
    or finishing within 1 place of Bo
  Silver or better is guaranteed by finishing, in any place.

Bo
  Gold         6
  Silver       8
  Bronze       8
  No medal     2
  All orders  24
  Gold is guaranteed by:
       finishing 2nd or better and at least 2 places ahead of Ann
  Silver or better is guaranteed by:
       finishing 2nd or better
    or finishing within 1 place of Cy and within 1 place of Di
  A medal is guaranteed by:
       finishing 3rd or better
    or finishing within 1 place of Cy
    or finishing within 1 place of Di

Cy
  Gold         0
  Silver       5
  Bronze       8
  No medal    11
  All orders  24
  Gold is out of reach.
  Silver or better is guaranteed by:
       finishing 1st and at least 2 places ahead of Bo
    or finishing at least 2 places ahead of Bo and ahead of Di
  A medal is guaranteed by:
       finishing 1st
    or finishing at least 2 places ahead of Bo
    or finishing ahead of Di

Di
  Gold         0
  Silver       5
  Bronze       8
  No medal    11
  All orders  24
  Gold is out of reach.
  Silver or better is guaranteed by:
       finishing 1st and at least 2 places ahead of Bo
    or finishing at least 2 places ahead of Bo and ahead of Cy
  A medal is guaranteed by:
       finishing 1st
    or finishing at least 2 places ahead of Bo
    or finishing ahead of Cy
