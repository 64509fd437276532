Fair chart as of 2027-01-04, giving readers 14 days to continue

Front page, with 2 of 4 seats kept for newcomers:
Rank  Series  Genre  Score  Newcomer
   1  Dawn    drama  46.1%  yes
   2  Ash     drama  39.6%  no
   3  Birch   drama  35.8%  no
  =5  Echo    drama  28.2%  yes
  =5  Fable   drama  28.2%  yes

Ranked by a cautious estimate of the share who reach episode 10:
Rank  Series  Genre  Score  Expected  Episodes  Readers
   1  Dawn    drama  46.1%     51.4%    3 of 9      900
   2  Ash     drama  39.6%     41.4%    9 of 9    2,000
   3  Birch   drama  35.8%     37.8%    9 of 9    1,500
   4  Cedar   drama  33.4%     35.2%    9 of 9    1,800
  =5  Echo    drama  28.2%     34.6%    2 of 9       60
  =5  Fable   drama  28.2%     34.6%    2 of 9       60
  =5  Gorse   drama  28.2%     34.6%    2 of 9       60
   8  Haze    drama  24.3%     30.7%    2 of 9       50

Not ranked, as no reader's wait has ended on episodes 1 to 9: none

Stalled before episode 10, so given no seat: none

Episodes after which unusually many readers leave: none

Typical share who continue, by episode:
Genre      1      2      3    4-5    6-9  10-19    20+
drama  64.7%  86.0%  92.7%  94.5%  94.6%  94.6%  94.6%
