Boats: 5. Finishing orders: 120.
Races sailed: 1. Discards: 0. The finale counts x1 and can't be discarded.
Ties: finale, then the medal is shared.
Every boat is taken to finish, with no penalty, redress or dead heat.
A share is a fraction of the orders, and not a forecast.
Each condition is enough by itself, and there may be other ways.
"Within 2 places of" a rival means at most 2 behind, or anywhere ahead.

Sailor  Points   Gold  Silver  Bronze  No medal
Ann          1  85.0%   15.0%      0%        0%
Bo           4  15.0%   85.0%      0%        0%
Cy          10     0%      0%   50.0%     50.0%
Di          10     0%      0%   50.0%     50.0%
1 other boat can't reach the podium.

Ann
  Gold        102
  Silver       18
  Bronze        0
  No medal      0
  All orders  120
  Gold is guaranteed by:
       finishing 3rd or better
    or finishing within 2 places of Bo
  Silver or better is guaranteed by finishing, in any place.

Bo
  Gold         18
  Silver      102
  Bronze        0
  No medal      0
  All orders  120
  Gold is guaranteed by:
       finishing at least 3 places ahead of Ann
  Silver or better is guaranteed by finishing, in any place.

Cy
  Gold          0
  Silver        0
  Bronze       60
  No medal     60
  All orders  120
  Gold is out of reach.
  Silver or better is out of reach.
  A medal is guaranteed by:
       finishing 1st
    or finishing ahead of Di

Di
  Gold          0
  Silver        0
  Bronze       60
  No medal     60
  All orders  120
  Gold is out of reach.
  Silver or better is out of reach.
  A medal is guaranteed by:
       finishing 1st
    or finishing ahead of Cy
