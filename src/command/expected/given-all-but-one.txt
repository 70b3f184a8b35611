Boats: 5. Finishing orders: 1.
Races sailed: 2. Discards: 1. The finale counts x1 and can be discarded.
Ties: finale, then the medal is shared.
All of this report supposes these results in the finale:
  Ana: DNE=6
  Bo: DNF=6
  Cy: 1/SCP=4
  Di: 2/RDG=2.5
Every other boat is taken to finish, with no penalty, redress or dead heat.
A share is a fraction of the orders, and not a forecast.
Each condition is enough by itself, and there may be other ways.
"Within 2 places of" a rival means at most 2 behind, or anywhere ahead.

Sailor  Points  Gold  Silver  Bronze  No medal
Bo           2    0%      0%    100%        0%
Cy           2    0%    100%      0%        0%
Di           3  100%      0%      0%        0%
2 other boats can't reach the podium.

Bo
  Gold        0
  Silver      0
  Bronze      1
  No medal    0
  All orders  1
  Gold is out of reach.
  Silver or better is out of reach.
  A medal is guaranteed by this result.

Cy
  Gold        0
  Silver      1
  Bronze      0
  No medal    0
  All orders  1
  Gold is out of reach.
  Silver or better is guaranteed by this result.

Di
  Gold        1
  Silver      0
  Bronze      0
  No medal    0
  All orders  1
  Gold is guaranteed by this result.
