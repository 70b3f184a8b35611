Boats: 2.
Races sailed: 3. Discards: 1. The finale counts x2 and can't be discarded.
Weighted races: 1 (x0.5), 3 (x2).
Races that can't be discarded: 2, 3.
Ties: best-scores, then latest-scores, then the medal is shared.
Every boat is taken to finish, with no penalty, redress or dead heat.
A share is a fraction of the finishing orders, and not a forecast.
Each condition is enough by itself, and there may be other ways.
"Within 2 places of" a rival means at most 2 behind, or anywhere ahead.

Sailor  Points  Gold  Silver  Bronze  Any medal
Bo           4   50%     50%      0%       100%
Ann          5   50%     50%      0%       100%

Bo
  Gold is guaranteed by:
       finishing 1st
  Silver or better is guaranteed by finishing, in any place.

Ann
  Gold is guaranteed by:
       finishing 1st
  Silver or better is guaranteed by finishing, in any place.
