Fair chart as of 2027-01-04, giving readers 14 days to continue

Front page, with 0 of 1 seat kept for newcomers:
Rank  Series  Genre  Score  Newcomer
   2  Ash     drama  44.2%  no

Ranked by a cautious estimate of the share who reach episode 4:
Rank  Series  Genre  Score  Expected  Episodes  Readers
   1  Birch   drama  50.0%     58.0%    2 of 3    1,000
   2  Ash     drama  44.2%     46.8%    3 of 3    1,000
   3  Cedar   drama  32.4%     38.5%    2 of 3      400

Not ranked, as no reader's wait has ended on episodes 1 to 9: none

Stalled before episode 4, so given no seat:
Rank  Series  Last release
   1  Birch   2026-09-16

Episodes after which unusually many readers leave: none

Typical share who continue, by episode:
Genre      1      2      3    4-5    6-9  10-19    20+
drama  63.4%  83.8%  86.4%  86.4%  86.4%  86.4%  86.4%
