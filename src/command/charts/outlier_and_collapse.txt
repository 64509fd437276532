Fair chart as of 2027-01-04, giving readers 14 days to continue

Ranked by a cautious estimate of the share who reach episode 2:
Rank  Series  Genre   Score  Expected  Episodes  Readers
   1  C7      comedy  86.6%     87.9%    1 of 1    2,000
   2  C6      comedy  85.6%     86.9%    1 of 1    2,000
   3  C5      comedy  84.6%     85.9%    1 of 1    2,000
   4  C4      comedy  83.6%     85.0%    1 of 1    2,000
   5  C3      comedy  82.6%     84.0%    1 of 1    2,000
   6  C2      comedy  81.7%     83.1%    1 of 1    2,000
   7  C1      comedy  80.7%     82.1%    1 of 1    2,000
   8  H2      horror  53.1%     55.0%    1 of 1    2,000
   9  H1      horror  48.1%     50.0%    1 of 1    2,000
  10  H3      horror  25.8%     37.2%    1 of 1       30
  11  Thin    comedy  15.2%     31.6%    1 of 1       16

Not ranked, as no reader's wait has ended on episodes 1 to 9: none

Episodes after which unusually many readers leave:
Series  Episode  Readers   Left  Typical
H1            1    2,000  50.0%    24.2%
H2            1    2,000  45.0%    24.2%
H3            1       30  70.0%    24.2%
Thin          1       16  75.0%    15.4%

Typical share who continue, by episode:
Genre       1      2      3    4-5    6-9  10-19    20+
comedy  84.6%  75.8%  75.8%  75.8%  75.8%  75.8%  75.8%
horror  51.3%  75.8%  75.8%  75.8%  75.8%  75.8%  75.8%
