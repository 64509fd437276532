Fair chart as of 2027-01-04, giving readers 14 days to continue

Ranked by a cautious estimate of the share who reach episode 6:
Rank  Series  Genre    Score  Expected  Episodes  Readers
   1  Cedar   drama    48.6%     51.9%    4 of 5      900
  =2  Dew     romance  45.7%     60.8%    1 of 5       20
  =2  Fern    romance  45.7%     60.8%    1 of 5       20
   4  Elm     romance  43.5%     58.5%    1 of 5       20
   5  Ash     drama    39.0%     42.0%    4 of 5    1,000
   6  Birch   drama    29.3%     32.1%    4 of 5      800

Not ranked, as no reader's wait has ended on episodes 1 to 9: none

Episodes after which unusually many readers leave:
Series  Episode  Readers   Left  Typical
Birch         1      800  50.0%    27.3%

Typical share who continue, by episode:
Genre        1      2      3    4-5    6-9  10-19    20+
drama    60.7%  83.5%  91.6%  94.4%  94.3%  94.3%  94.3%
romance  87.2%  81.6%  90.5%  94.3%  94.3%  94.3%  94.3%
