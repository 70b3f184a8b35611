Boats: 5. Finishing orders: 2.
7 other entries don't sail the finale, and can't win a medal.
Races sailed: 1. Discards: 0. The finale counts x1 and can't be discarded.
Ties: best-scores, then latest-scores, then the medal is shared.
All of this report supposes these results in the finale:
  Ana: 1
  Bo: 3
  Cy: DSQ=13
Every other boat is taken to finish, with no penalty, redress or dead heat.
A share is a fraction of the orders, and not a forecast.
Each condition is enough by itself, and there may be other ways.
"Within 2 places of" a rival means at most 2 behind, or anywhere ahead.

Sailor  Points  Gold  Silver  Bronze  No medal
Ana          1  100%      0%      0%        0%
Bo           2    0%    100%      0%        0%
Di           9    0%      0%   50.0%     50.0%
Ed           9    0%      0%   50.0%     50.0%
1 other boat can't reach the podium.

Ana
  Gold        2
  Silver      0
  Bronze      0
  No medal    0
  All orders  2
  Gold is guaranteed by this result.

Bo
  Gold        0
  Silver      2
  Bronze      0
  No medal    0
  All orders  2
  Gold is out of reach.
  Silver or better is guaranteed by this result.

Di
  Gold        0
  Silver      0
  Bronze      1
  No medal    1
  All orders  2
  Gold is out of reach.
  Silver or better is out of reach.
  A medal is guaranteed by:
       finishing 2nd or better

Ed
  Gold        0
  Silver      0
  Bronze      1
  No medal    1
  All orders  2
  Gold is out of reach.
  Silver or better is out of reach.
  A medal is guaranteed by:
       finishing 2nd or better
