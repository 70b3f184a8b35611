Boats: 6.
Races sailed: 5. Discards: 1. The finale counts x1 and can be discarded.
Ties: best-scores, then latest-scores, then the medal is shared.
Every boat is taken to finish, with no penalty, redress or dead heat.
A share is a fraction of the finishing orders, and not a forecast.
Each condition is enough by itself, and there may be other ways.
"Within 2 places of" a rival means at most 2 behind, or anywhere ahead.

Sailor  Points  Gold  Silver  Bronze  Any medal
Cy           9   49%     27%     19%        95%
Di          11   23%     26%     21%        70%
Ed          11   22%     22%     23%        67%
Bo          13    2%     10%     12%        24%
Flo         13    3%     14%     16%        33%
Ann         14    0%      1%      9%        11%

Cy
  Gold is guaranteed by:
       finishing 2nd or better
    or finishing 4th or better, within 1 place of Di and within 1 place of Ed
  Silver or better is guaranteed by:
       finishing 3rd or better
    or finishing 4th or better and within 1 place of Di
    or finishing 4th or better and within 1 place of Ed
    or finishing within 1 place of Ed, within 3 places of Flo and within 3 places of Bo
  A medal is guaranteed by:
       finishing 4th or better
    or finishing 5th or better and within 1 place of Di
    or finishing 5th or better and within 1 place of Ed
    or finishing within 3 places of Flo and within 3 places of Bo

Di
  Gold is guaranteed by:
       finishing 1st and at least 2 places ahead of Cy
    or finishing 2nd or better, at least 2 places ahead of Cy and ahead of Ed
    or finishing 3rd or better, at least 2 places ahead of Cy, ahead of Ed and within 1 place of Flo
  Silver or better is guaranteed by:
       finishing 1st
    or finishing 2nd or better and at least 2 places ahead of Cy
    or finishing 2nd or better and ahead of Ed
    or finishing 3rd or better, ahead of Ed and within 1 place of Flo
    or finishing 4th or better, ahead of Ed, within 2 places of Bo and within 1 place of Flo
  A medal is guaranteed by:
       finishing 2nd or better
    or finishing 3rd or better and within 1 place of Flo
    or finishing 4th or better and at least 2 places ahead of Cy
    or finishing 4th or better and ahead of Ed
    or finishing 4th or better, within 2 places of Bo and within 1 place of Flo
    or finishing within 2 places of Bo, within 1 place of Flo and within 3 places of Ann

Ed
  Gold is guaranteed by:
       finishing 1st and at least 2 places ahead of Cy
    or finishing 2nd or better, at least 2 places ahead of Cy and ahead of Di
  Silver or better is guaranteed by:
       finishing 1st
    or finishing 2nd or better and at least 2 places ahead of Cy
    or finishing 2nd or better and ahead of Di
    or finishing 4th or better, ahead of Di, within 1 place of Flo and within 1 place of Bo
  A medal is guaranteed by:
       finishing 2nd or better
    or finishing 3rd or better and at least 2 places ahead of Cy
    or finishing 3rd or better and ahead of Di
    or finishing 4th or better, within 1 place of Flo and within 1 place of Bo
    or finishing within 1 place of Flo, within 1 place of Bo and within 3 places of Ann

Bo
  Gold is guaranteed by:
       finishing 1st, at least 4 places ahead of Cy, at least 3 places ahead of Di and at least 2 places ahead of Ed
  Silver or better is guaranteed by:
       finishing 1st, at least 3 places ahead of Di and at least 2 places ahead of Ed
  A medal is guaranteed by:
       finishing 1st and at least 4 places ahead of Cy
    or finishing 1st and at least 3 places ahead of Di
    or finishing 1st and at least 2 places ahead of Ed
    or finishing 2nd or better, at least 3 places ahead of Ed, ahead of Flo and ahead of Ann
    or finishing at least 3 places ahead of Di, ahead of Flo and ahead of Ann

Flo
  Gold is guaranteed by:
       finishing 1st, at least 4 places ahead of Cy, at least 2 places ahead of Di and at least 2 places ahead of Ed
  Silver or better is guaranteed by:
       finishing 1st and at least 4 places ahead of Cy
    or finishing 1st, at least 2 places ahead of Di and at least 2 places ahead of Ed
    or finishing 2nd or better, at least 3 places ahead of Di, at least 2 places ahead of Ed and ahead of Bo
  A medal is guaranteed by:
       finishing 1st
    or finishing 2nd or better, at least 2 places ahead of Ed and ahead of Bo
    or finishing 3rd or better, at least 2 places ahead of Ed, ahead of Bo and within 1 place of Ann

Ann
  Gold is out of reach.
  Silver or better is guaranteed by:
       finishing 1st, at least 4 places ahead of Di, at least 4 places ahead of Ed and at least 2 places ahead of Flo
  A medal is guaranteed by:
       finishing 1st, at least 4 places ahead of Ed and at least 2 places ahead of Flo
    or finishing 2nd or better, at least 4 places ahead of Di, at least 2 places ahead of Flo and ahead of Bo
