Boats: 4.
Races sailed: 3. Discards: 0. The finale counts x1 and can't be discarded.
Ties: best-scores, then latest-scores, then the medal is shared.
Every boat is taken to finish, with no penalty, redress or dead heat.
A share is a fraction of the finishing orders, and not a forecast.
Each condition is enough by itself, and there may be other ways.
"Within 2 places of" a rival means at most 2 behind, or anywhere ahead.

Sailor  Points  Gold  Silver  Bronze  Any medal
Ann          4  100%      0%      0%       100%
Bo           8    0%    100%      0%       100%
Cy          12    0%      0%    100%       100%
1 other boat can't reach the podium.

Ann
  Gold is guaranteed by finishing, in any place.

Bo
  Gold is out of reach.
  Silver or better is guaranteed by finishing, in any place.

Cy
  Gold is out of reach.
  Silver or better is out of reach.
  A medal is guaranteed by finishing, in any place.
