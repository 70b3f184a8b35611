Boats: 3. Finishing orders: 2.
Races sailed: 3. Discards: 1. The finale counts x1 and can be discarded.
Ties: best-scores, then latest-scores, then the medal is shared.
All of this report supposes these results in the finale:
  Ana: DNC=4
Every other boat is taken to finish, with no penalty, redress or dead heat.
A share is a fraction of the orders, and not a forecast.
Each condition is enough by itself, and there may be other ways.
"Within 2 places of" a rival means at most 2 behind, or anywhere ahead.

Sailor  Points  Gold  Silver  Bronze  No medal
Ana          2  100%      0%      0%        0%
Bo           4    0%   50.0%   50.0%        0%
Cy           5    0%   50.0%   50.0%        0%

Ana
  Gold        2
  Silver      0
  Bronze      0
  No medal    0
  All orders  2
  Gold is guaranteed by this result.

Bo
  Gold        0
  Silver      1
  Bronze      1
  No medal    0
  All orders  2
  Gold is out of reach.
  Silver or better is guaranteed by:
       finishing 1st
  A medal is guaranteed by finishing, in any place.

Cy
  Gold        0
  Silver      1
  Bronze      1
  No medal    0
  All orders  2
  Gold is out of reach.
  Silver or better is guaranteed by:
       finishing 1st
  A medal is guaranteed by finishing, in any place.
