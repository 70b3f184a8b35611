Boats: 3. Finishing orders: 6.
Races sailed: 1. Discards: 0. The finale counts x1 and can't be discarded.
Ties: the medal is shared.
Every boat is taken to finish, with no penalty, redress or dead heat.
A share is a fraction of the orders, and not a forecast.
Each condition is enough by itself, and there may be other ways.
"Within 2 places of" a rival means at most 2 behind, or anywhere ahead.

Sailor  Points   Gold  Silver  Bronze  No medal
Ann          1  83.3%   16.7%      0%        0%
Bo           2  50.0%   33.3%   16.7%        0%
Cy           3  16.7%   33.3%   50.0%        0%

Ann
  Gold        5
  Silver      1
  Bronze      0
  No medal    0
  All orders  6
  Gold is guaranteed by:
       finishing 2nd or better
    or finishing within 1 place of Bo
  Silver or better is guaranteed by finishing, in any place.

Bo
  Gold        3
  Silver      2
  Bronze      1
  No medal    0
  All orders  6
  Gold is guaranteed by:
       finishing 1st
    or finishing 2nd or better and ahead of Ann
  Silver or better is guaranteed by:
       finishing 2nd or better
    or finishing within 1 place of Cy
  A medal is guaranteed by finishing, in any place.

Cy
  Gold        1
  Silver      2
  Bronze      3
  No medal    0
  All orders  6
  Gold is guaranteed by:
       finishing 1st and at least 2 places ahead of Ann
  Silver or better is guaranteed by:
       finishing 1st
    or finishing ahead of Bo
  A medal is guaranteed by finishing, in any place.
