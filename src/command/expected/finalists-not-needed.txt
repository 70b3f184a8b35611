Boats: 3. Finishing orders: 6.
Races sailed: 2. Discards: 0. The finale counts x1 and can't be discarded.
Ties: best-scores, then latest-scores, then the medal is shared.
Every boat is taken to finish, with no penalty, redress or dead heat.
A share is a fraction of the orders, and not a forecast.
Each condition is enough by itself, and there may be other ways.
"Within 2 places of" a rival means at most 2 behind, or anywhere ahead.

Sailor  Points   Gold  Silver  Bronze  No medal
Ana          3  50.0%   50.0%      0%        0%
Bo           3  50.0%   50.0%      0%        0%
Cy           7     0%      0%    100%        0%

Ana
  Gold        3
  Silver      3
  Bronze      0
  No medal    0
  All orders  6
  Gold is guaranteed by:
       finishing 1st
    or finishing ahead of Bo
  Silver or better is guaranteed by finishing, in any place.

Bo
  Gold        3
  Silver      3
  Bronze      0
  No medal    0
  All orders  6
  Gold is guaranteed by:
       finishing 1st
    or finishing ahead of Ana
  Silver or better is guaranteed by finishing, in any place.

Cy
  Gold        0
  Silver      0
  Bronze      6
  No medal    0
  All orders  6
  Gold is out of reach.
  Silver or better is out of reach.
  A medal is guaranteed by finishing, in any place.
