Boats: 2. Finishing orders: 2.
Races sailed: 1. Discards: 0. The finale counts x1 and can't be discarded.
Ties: best-scores, then latest-scores, then the medal is shared.
Every boat is taken to finish, with no penalty, redress or dead heat.
A share is a fraction of the orders, and not a forecast.
Each condition is enough by itself, and there may be other ways.
"Within 2 places of" a rival means at most 2 behind, or anywhere ahead.

Sailor  Points   Gold  Silver  Bronze  No medal
Ana          1  50.0%   50.0%      0%        0%
Bo           2  50.0%   50.0%      0%        0%

Ana
  Gold        1
  Silver      1
  Bronze      0
  No medal    0
  All orders  2
  Gold is guaranteed by:
       finishing 1st
  Silver or better is guaranteed by finishing, in any place.

Bo
  Gold        1
  Silver      1
  Bronze      0
  No medal    0
  All orders  2
  Gold is guaranteed by:
       finishing 1st
  Silver or better is guaranteed by finishing, in any place.
