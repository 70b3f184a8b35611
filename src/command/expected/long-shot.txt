Boats: 7. Finishing orders: 5,040.
Races sailed: 1. Discards: 0. The finale counts x1 and can't be discarded.
Ties: finale, then the medal is shared.
Every boat is taken to finish, with no penalty, redress or dead heat.
A share is a fraction of the orders, and not a forecast.
Each condition is enough by itself, and there may be other ways.
"Within 2 places of" a rival means at most 2 behind, or anywhere ahead.

Sailor  Points   Gold  Silver  Bronze  No medal
Ann          1  38.1%   26.1%   22.7%     13.1%
Bo           2  29.8%   24.8%   22.9%     22.6%
Cy           3  20.2%   24.5%   22.1%     33.1%
Di           4  11.9%   22.9%   22.0%     43.2%
Ed           7  <0.1%    1.7%   10.2%     88.0%
2 other boats can't reach the podium.

Ann
  Gold        1,920
  Silver      1,314
  Bronze      1,146
  No medal      660
  All orders  5,040
  Gold is guaranteed by:
       finishing 1st
    or finishing 2nd or better and ahead of Bo
    or finishing 3rd or better, ahead of Bo and within 1 place of Cy
    or finishing 6th or better, ahead of Bo, within 1 place of Cy and within 2 places of Di
  Silver or better is guaranteed by:
       finishing 2nd or better
    or finishing 3rd or better and ahead of Bo
    or finishing 3rd or better and within 1 place of Cy
    or finishing 6th or better, within 1 place of Cy and within 2 places of Di
    or finishing within 1 place of Cy, within 2 places of Di and within 5 places of Ed
  A medal is guaranteed by:
       finishing 3rd or better
    or finishing 6th or better and ahead of Bo
    or finishing 6th or better and within 1 place of Cy
    or finishing 6th or better and within 2 places of Di
    or finishing within 2 places of Di and within 5 places of Ed

Bo
  Gold        1,500
  Silver      1,248
  Bronze      1,152
  No medal    1,140
  All orders  5,040
  Gold is guaranteed by:
       finishing 1st
    or finishing 2nd or better, ahead of Ann and ahead of Cy
    or finishing 5th or better, ahead of Ann, ahead of Cy and within 1 place of Di
  Silver or better is guaranteed by:
       finishing 2nd or better
    or finishing 5th or better, ahead of Cy and within 1 place of Di
    or finishing ahead of Cy, within 1 place of Di and within 4 places of Ed
  A medal is guaranteed by:
       finishing 3rd or better
    or finishing 5th or better and ahead of Ann
    or finishing 5th or better and ahead of Cy
    or finishing 5th or better and within 1 place of Di
    or finishing within 1 place of Di and within 4 places of Ed

Cy
  Gold        1,020
  Silver      1,236
  Bronze      1,116
  No medal    1,668
  All orders  5,040
  Gold is guaranteed by:
       finishing 1st and at least 2 places ahead of Ann
    or finishing 4th or better, at least 2 places ahead of Ann, ahead of Bo and ahead of Di
  Silver or better is guaranteed by:
       finishing 1st
    or finishing 2nd or better and at least 2 places ahead of Ann
    or finishing 4th or better, ahead of Bo and ahead of Di
    or finishing ahead of Bo, ahead of Di and within 3 places of Ed
  A medal is guaranteed by:
       finishing 2nd or better
    or finishing 4th or better and at least 2 places ahead of Ann
    or finishing 4th or better and ahead of Bo
    or finishing 4th or better and ahead of Di
    or finishing ahead of Di and within 3 places of Ed

Di
  Gold          598
  Silver      1,154
  Bronze      1,110
  No medal    2,178
  All orders  5,040
  Gold is guaranteed by:
       finishing 1st, at least 3 places ahead of Ann and at least 2 places ahead of Bo
    or finishing 3rd or better, at least 3 places ahead of Ann, at least 2 places ahead of Bo and ahead of Cy
  Silver or better is guaranteed by:
       finishing 1st and at least 3 places ahead of Ann
    or finishing 1st and at least 2 places ahead of Bo
    or finishing 3rd or better, at least 2 places ahead of Bo and ahead of Cy
    or finishing at least 2 places ahead of Bo, ahead of Cy and within 2 places of Ed
  A medal is guaranteed by:
       finishing 1st
    or finishing 3rd or better and at least 3 places ahead of Ann
    or finishing 3rd or better and at least 2 places ahead of Bo
    or finishing 3rd or better and ahead of Cy
    or finishing ahead of Cy and within 2 places of Ed

Ed
  Gold            2
  Silver         88
  Bronze        516
  No medal    4,434
  All orders  5,040
  Gold is guaranteed by:
       finishing at least 6 places ahead of Ann, at least 5 places ahead of Bo, at least 4 places ahead of Cy and at least 3 places ahead of Di
  Silver or better is guaranteed by:
       finishing at least 5 places ahead of Bo, at least 4 places ahead of Cy and at least 3 places ahead of Di
  A medal is guaranteed by:
       finishing at least 4 places ahead of Cy and at least 3 places ahead of Di
