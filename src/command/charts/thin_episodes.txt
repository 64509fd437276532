Fair chart as of 2027-01-04, giving readers 14 days to continue

Ranked by a cautious estimate of the share who reach episode 10:
Rank  Series  Genre  Score  Expected  Episodes  Readers
   1  Cedar   drama  35.3%     39.5%    4 of 9      900
   2  Ash     drama  28.5%     32.0%    4 of 9    1,000
   3  Birch   drama  21.5%     24.5%    4 of 9      800
   4  Holly   drama  20.2%     30.9%    1 of 9       15
   5  Gorse   drama   0.2%      2.9%    1 of 9       19

Not ranked, as no reader's wait has ended on episodes 1 to 9: none

Episodes after which unusually many readers leave:
Series  Episode  Readers    Left  Typical
Gorse         1       19  100.0%    41.7%

Typical share who continue, by episode:
Genre      1      2      3    4-5    6-9  10-19    20+
drama  59.5%  83.4%  91.6%  94.4%  93.5%  93.5%  93.5%
