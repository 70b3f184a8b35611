Boats: 10.
14 other entries don't sail the finale, and can't win a medal.
Races sailed: 6. Discards: 1. The finale counts x2 and can't be discarded.
Ties: finale, then the medal is shared.
All of this report supposes these results in the finale:
  Ana: OCS=11
Every other boat is taken to finish, with no penalty, redress or dead heat.
A share is a fraction of the finishing orders, and not a forecast.
Each condition is enough by itself, and there may be other ways.
"Within 2 places of" a rival means at most 2 behind, or anywhere ahead.

Sailor  Points  Gold  Silver  Bronze  Any medal
Ana         12    2%     32%     52%        86%
Bruno       17   69%     18%      9%        97%
Chloé       24   19%     30%     16%        65%
Dev         27    9%     19%     17%        46%
Elin        34    0%      0%      6%         6%
5 other boats can't reach the podium.

Ana
  These may yet beat her:
    Bruno, by finishing 8th or better
    Chloé, by finishing 5th or better
    Dev, by finishing 3rd or better
  Gold is guaranteed if none of them does.
  Silver or better is guaranteed if at most 1 of them does.
  A medal is guaranteed if at most 2 of them do.

Bruno
  Gold is guaranteed by:
       finishing 4th or better
    or finishing 5th or better and within 3 places of Chloé
    or finishing 8th or better, within 3 places of Chloé and within 4 places of Dev
  Silver or better is guaranteed by:
       finishing 5th or better
    or finishing 8th or better and within 3 places of Chloé
    or finishing 8th or better and within 4 places of Dev
    or finishing within 3 places of Chloé and within 4 places of Dev
  A medal is guaranteed by:
       finishing 8th or better
    or finishing within 3 places of Chloé
    or finishing within 4 places of Dev

Chloé
  Gold is guaranteed by:
       finishing 2nd or better and at least 4 places ahead of Bruno
    or finishing 5th or better, at least 4 places ahead of Bruno and within 1 place of Dev
  Silver or better is guaranteed by:
       finishing 2nd or better
    or finishing 5th or better and at least 4 places ahead of Bruno
    or finishing 5th or better and within 1 place of Dev
  A medal is guaranteed by:
       finishing 5th or better
    or finishing within 1 place of Dev and within 4 places of Elin

Dev
  Gold is guaranteed by:
       finishing 3rd or better, at least 5 places ahead of Bruno and at least 2 places ahead of Chloé
  Silver or better is guaranteed by:
       finishing 3rd or better and at least 5 places ahead of Bruno
    or finishing 3rd or better and at least 2 places ahead of Chloé
    or finishing 4th or better, at least 5 places ahead of Bruno and at least 2 places ahead of Chloé
  A medal is guaranteed by:
       finishing 3rd or better
    or finishing 4th or better and at least 5 places ahead of Bruno
    or finishing 4th or better and at least 2 places ahead of Chloé
    or finishing 7th or better, at least 2 places ahead of Chloé and within 3 places of Elin

Elin
  Gold is out of reach.
  Silver or better is out of reach.
  A medal is guaranteed by:
       finishing 4th or better, at least 5 places ahead of Chloé and at least 4 places ahead of Dev
