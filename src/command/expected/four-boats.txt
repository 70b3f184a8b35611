Boats: 4. Finishing orders: 24.
Races sailed: 3. Discards: 1. The finale counts x1 and can be discarded.
Ties: best-scores, then latest-scores, then the medal is shared.
Every boat is taken to finish, with no penalty, redress or dead heat.
A share is a fraction of the orders, and not a forecast.
Each condition is enough by itself, and there may be other ways.
"Within 2 places of" a rival means at most 2 behind, or anywhere ahead.

Sailor  Points   Gold  Silver  Bronze  No medal
Bo           2  62.5%   33.3%    4.2%        0%
Cy           3  29.2%   50.0%   20.8%        0%
Di           4   8.3%   16.7%   75.0%        0%
1 other boat can't reach the podium.

Bo
  Gold        15
  Silver       8
  Bronze       1
  No medal     0
  All orders  24
  Gold is guaranteed by:
       finishing 1st
    or finishing 3rd or better and ahead of Cy
  Silver or better is guaranteed by:
       finishing 3rd or better
    or finishing within 1 place of Cy
    or finishing within 2 places of Di
  A medal is guaranteed by finishing, in any place.

Cy
  Gold         7
  Silver      12
  Bronze       5
  No medal     0
  All orders  24
  Gold is guaranteed by:
       finishing 1st
    or finishing at least 2 places ahead of Bo and ahead of Di
  Silver or better is guaranteed by:
       finishing 1st
    or finishing at least 2 places ahead of Bo
    or finishing ahead of Di
  A medal is guaranteed by finishing, in any place.

Di
  Gold         2
  Silver       4
  Bronze      18
  No medal     0
  All orders  24
  Gold is guaranteed by:
       finishing 1st and at least 3 places ahead of Bo
  Silver or better is guaranteed by:
       finishing 1st
  A medal is guaranteed by finishing, in any place.
