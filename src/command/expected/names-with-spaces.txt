Boats: 4. Finishing orders: 2.
Races sailed: 2. Discards: 0. The finale counts x1 and can't be discarded.
Ties: best-scores, then latest-scores, then the medal is shared.
All of this report supposes these results in the finale:
  GBR 1: 4/DPI=4
  NZL 3: 2/RDG=1
Every other boat is taken to finish, with no penalty, redress or dead heat.
A share is a fraction of the orders, and not a forecast.
Each condition is enough by itself, and there may be other ways.
"Within 2 places of" a rival means at most 2 behind, or anywhere ahead.

Sailor  Points   Gold  Silver  Bronze  No medal
GBR 1        2  50.0%   50.0%      0%        0%
FRA 2        4  50.0%      0%   50.0%        0%
NZL 3        6     0%   50.0%   50.0%        0%
1 other boat can't reach the podium.

GBR 1
  Gold        1
  Silver      1
  Bronze      0
  No medal    0
  All orders  2
  These may yet beat her:
    FRA 2, by finishing 1st
  Gold is guaranteed if none of them does.
  Silver or better is guaranteed by this result.

FRA 2
  Gold        1
  Silver      0
  Bronze      1
  No medal    0
  All orders  2
  Gold is guaranteed by:
       finishing 1st
  Silver or better is guaranteed by:
       finishing 1st
  A medal is guaranteed by finishing, in any place.

NZL 3
  Gold        0
  Silver      1
  Bronze      1
  No medal    0
  All orders  2
  These may yet beat her:
    FRA 2, by finishing 1st
  Gold is out of reach.
  Silver or better is guaranteed if none of them does.
  A medal is guaranteed by this result.
