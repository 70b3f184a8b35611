Boats: 4.
Races sailed: 1. Discards: 0. The finale counts x1 and can't be discarded.
Ties: finale, then the medal is shared.
All of this report supposes these results in the finale:
  Ann: DNF=5
  Bo: OCS=5
  Cy: 1
  Di: 2
Every other boat is taken to finish, with no penalty, redress or dead heat.
A share is a fraction of the finishing orders, and not a forecast.
Each condition is enough by itself, and there may be other ways.
"Within 2 places of" a rival means at most 2 behind, or anywhere ahead.

Sailor  Points  Gold  Silver  Bronze  Any medal
Ann          1    0%    100%      0%       100%
Bo           1    0%    100%      0%       100%
Cy           5  100%      0%      0%       100%
1 other boat can't reach the podium.

Ann
  Gold is out of reach.
  Silver or better is guaranteed by this result.

Bo
  Gold is out of reach.
  Silver or better is guaranteed by this result.

Cy
  Gold is guaranteed by this result.
