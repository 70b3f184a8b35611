Boats: 4.
Races sailed: 3. Discards: 1. The finale counts x1 and can be discarded.
Ties: best-scores, then latest-scores, then the medal is shared.
Every boat is taken to finish, with no penalty, redress or dead heat.
A share is a fraction of the finishing orders, and not a forecast.
Each condition is enough by itself, and there may be other ways.
"Within 2 places of" a rival means at most 2 behind, or anywhere ahead.

Sailor  Points  Gold  Silver  Bronze  Any medal
Bo           2   63%     33%      4%       100%
Cy           3   29%     50%     21%       100%
Di           4    8%     17%     75%       100%
1 other boat can't reach the podium.

Bo
  Gold is guaranteed by:
       finishing 1st
    or finishing 3rd or better and ahead of Cy
  Silver or better is guaranteed by:
       finishing 3rd or better
    or finishing within 1 place of Cy
    or finishing within 2 places of Di
  A medal is guaranteed by finishing, in any place.

Cy
  Gold is guaranteed by:
       finishing 1st
    or finishing at least 2 places ahead of Bo and ahead of Di
  Silver or better is guaranteed by:
       finishing 1st
    or finishing at least 2 places ahead of Bo
    or finishing ahead of Di
  A medal is guaranteed by finishing, in any place.

Di
  Gold is guaranteed by:
       finishing 1st and at least 3 places ahead of Bo
  Silver or better is guaranteed by:
       finishing 1st
  A medal is guaranteed by finishing, in any place.
