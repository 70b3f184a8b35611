Boats: 4. Finishing orders: 24.
Races sailed: 3. Discards: 1. The finale counts x1 and can be discarded.
Ties: best-scores, then latest-scores, then the medal is shared.
Every boat is taken to finish, with no penalty, redress or dead heat.
A share is a fraction of the orders, and not a forecast.
Each condition is enough by itself, and there may be other ways.
"Within 2 places of" a rival means at most 2 behind, or anywhere ahead.

Sailor  Points   Gold  Silver  Bronze  No medal
Bo           3  58.3%   16.7%   25.0%        0%
Cy           4  41.7%   58.3%      0%        0%
Ann          6     0%   25.0%   75.0%        0%
1 other boat can't reach the podium.

Bo
  Gold        14
  Silver       4
  Bronze       6
  No medal     0
  All orders  24
  Gold is guaranteed by:
       finishing 1st
    or finishing 3rd or better and ahead of Cy
  Silver or better is guaranteed by:
       finishing 3rd or better
  A medal is guaranteed by finishing, in any place.

Cy
  Gold        10
  Silver      14
  Bronze       0
  No medal     0
  All orders  24
  Gold is guaranteed by:
       finishing 1st
    or finishing at least 2 places ahead of Bo
  Silver or better is guaranteed by finishing, in any place.

Ann
  Gold         0
  Silver       6
  Bronze      18
  No medal     0
  All orders  24
  Gold is out of reach.
  Silver or better is guaranteed by:
       finishing at least 3 places ahead of Bo
  A medal is guaranteed by finishing, in any place.
