Fair chart as of 2027-01-04, giving readers 14 days to continue

Ranked by a cautious estimate of the share who reach episode 4:
Rank  Series           Genre   Score  Expected  Episodes  Readers
   1  C3               comedy  70.0%     71.7%    3 of 3    2,000
   2  C1               comedy  68.9%     70.6%    3 of 3    2,000
   3  C2               comedy  65.6%     67.3%    3 of 3    2,000
   4  Five Comics      comedy  52.8%     70.6%    3 of 3        5
   5  D2               drama   34.7%     36.5%    3 of 3    2,000
   6  D1               drama   34.2%     36.0%    3 of 3    2,000
   7  D3               drama   33.6%     35.4%    3 of 3    2,000
   8  Late Six         drama   31.4%     42.9%    2 of 3        6
   9  Five Ghosts      horror  24.8%     64.8%    3 of 3        5
 =10  Five Dramatists  drama   24.7%     43.6%    3 of 3        5
 =10  Late Crowd       drama   24.7%     42.6%    1 of 3        5

Not ranked, as no reader's wait has ended on episodes 1 to 9: none

Episodes after which unusually many readers leave: none

Typical share who continue, by episode:
Genre       1      2      3    4-5    6-9  10-19    20+
comedy  78.0%  90.4%  94.2%  91.8%  91.8%  95.0%  95.0%
drama   51.0%  80.3%  89.7%  91.8%  91.8%  95.0%  95.0%
horror  63.8%  84.2%  91.8%  91.8%  91.8%  95.0%  95.0%
