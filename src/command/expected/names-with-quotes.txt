Boats: 3.
Races sailed: 2. Discards: 0. The finale counts x1 and can't be discarded.
Ties: best-scores, then latest-scores, then the medal is shared.
Every boat is taken to finish, with no penalty, redress or dead heat.
A share is a fraction of the finishing orders, and not a forecast.
Each condition is enough by itself, and there may be other ways.
"Within 2 places of" a rival means at most 2 behind, or anywhere ahead.

Sailor          Points  Gold  Silver  Bronze  Any medal
Ann "A" and Bo       3   50%     50%      0%       100%
Cy                   3   50%     50%      0%       100%
Di                   6    0%      0%    100%       100%

Ann "A" and Bo
  Gold is guaranteed by:
       finishing 1st
    or finishing ahead of Cy
  Silver or better is guaranteed by finishing, in any place.

Cy
  Gold is guaranteed by:
       finishing 1st
    or finishing ahead of "Ann ""A"" and Bo"
  Silver or better is guaranteed by finishing, in any place.

Di
  Gold is out of reach.
  Silver or better is out of reach.
  A medal is guaranteed by finishing, in any place.
