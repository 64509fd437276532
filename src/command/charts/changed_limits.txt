Fair chart as of 2027-01-04, giving readers 14 days to continue

Front page, with 2 of 3 seats kept for newcomers:
Rank  Series   Genre  Score  Newcomer
   1  Ash      drama  39.5%  no
   5  Resting  drama  28.0%  yes
   6  Twenty   drama  27.9%  yes

Ranked by a cautious estimate of the share who reach episode 10:
Rank  Series    Genre  Score  Expected  Episodes  Readers
   1  Ash       drama  39.5%     41.3%    9 of 9    2,000
   2  Cedar     drama  36.6%     38.4%    9 of 9    1,800
   3  Birch     drama  35.7%     37.7%    9 of 9    1,500
   4  Nineteen  drama  31.7%     38.6%    1 of 9       19
   5  Resting   drama  28.0%     32.8%    2 of 9      200
   6  Twenty    drama  27.9%     34.5%    1 of 9       20

Not ranked, as no reader's wait has ended on episodes 1 to 9: none

Stalled before episode 10, so given no seat: none

Episodes after which unusually many readers leave: none

Typical share who continue, by episode:
Genre      1      2      3    4-5    6-9  10-19    20+
drama  65.2%  84.4%  91.5%  94.5%  94.5%  94.5%  94.5%
