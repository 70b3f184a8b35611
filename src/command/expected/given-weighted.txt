Boats: 4. Finishing orders: 2.
20 other entries don't sail the finale, and can't win a medal.
Races sailed: 2. Discards: 0. The finale counts x2 and can't be discarded.
Ties: finale, then the medal is shared.
All of this report supposes these results in the finale:
  Ana: OCS=5
  Di: 2
Every other boat is taken to finish, with no penalty, redress or dead heat.
A share is a fraction of the orders, and not a forecast.
Each condition is enough by itself, and there may be other ways.
"Within 2 places of" a rival means at most 2 behind, or anywhere ahead.

Sailor  Points   Gold  Silver  Bronze  No medal
Ana          2     0%   50.0%   50.0%        0%
Bo           6  50.0%   50.0%      0%        0%
Cy          10  50.0%      0%   50.0%        0%
1 other boat can't reach the podium.

Ana
  Gold        0
  Silver      1
  Bronze      1
  No medal    0
  All orders  2
  These may yet beat her:
    Cy, by finishing 1st
  Gold is out of reach.
  Silver or better is guaranteed if none of them does.
  A medal is guaranteed by this result.

Bo
  Gold        1
  Silver      1
  Bronze      0
  No medal    0
  All orders  2
  Gold is guaranteed by:
       finishing 1st
  Silver or better is guaranteed by finishing, in any place.

Cy
  Gold        1
  Silver      0
  Bronze      1
  No medal    0
  All orders  2
  Gold is guaranteed by:
       finishing 1st
  Silver or better is guaranteed by:
       finishing 1st
  A medal is guaranteed by finishing, in any place.
