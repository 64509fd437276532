Fair chart as of 2027-01-04, giving readers 14 days to continue

Ranked by a cautious estimate of the share who reach episode 4:
Rank  Series  Genre    Score  Expected  Episodes  Readers
   1  Elm     comedy   45.5%     47.7%    3 of 3    1,400
   2  Dew     comedy   39.8%     40.6%    3 of 3   12,000
   3  Cedar   fantasy  36.2%     37.9%    3 of 3    2,200
   4  Birch   fantasy  32.2%     33.1%    3 of 3    9,000
   5  Fern    comedy   31.0%     33.7%    3 of 3      800
   6  Ash     fantasy  30.1%     30.7%    3 of 3   20,000

Not ranked, as no reader's wait has ended on episodes 1 to 9: none

Episodes after which unusually many readers leave:
Series  Episode  Readers   Left  Typical
Ash           3   10,416  41.0%    17.9%
Birch         3    5,049  41.0%    17.9%

Typical share who continue, by episode:
Genre        1      2      3    4-5    6-9  10-19    20+
comedy   52.2%  83.7%  91.0%  82.1%  82.1%  82.1%  82.1%
fantasy  60.3%  82.3%  72.3%  82.1%  82.1%  82.1%  82.1%
