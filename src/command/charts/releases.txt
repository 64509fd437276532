Fair chart as of 2027-01-04, giving readers 14 days to continue

Front page, with 10 of 20 seats kept for newcomers:
Rank  Series      Genre  Score  Newcomer
   3  Ninety-One  drama  34.5%  no
   4  Ninety      drama  33.7%  yes
   5  Ash         drama  33.5%  no
   7  Sixty       drama  31.7%  yes
   8  Back Today  drama  30.7%  no
   9  No First    drama  29.9%  no
  10  Reposted    drama  28.8%  no

Ranked by a cautious estimate of the share who reach episode 10:
Rank  Series      Genre  Score  Expected  Episodes  Readers
   1  Nine Out    drama  40.9%     44.4%    8 of 9      500
   2  Promised    drama  35.8%     41.0%    2 of 9      300
   3  Ninety-One  drama  34.5%     39.6%    2 of 9      300
   4  Ninety      drama  33.7%     38.7%    2 of 9      300
   5  Ash         drama  33.5%     35.2%    9 of 9    2,000
   6  Sixty-One   drama  32.5%     37.4%    2 of 9      300
   7  Sixty       drama  31.7%     36.5%    2 of 9      300
   8  Back Today  drama  30.7%     35.3%    2 of 9      300
   9  No First    drama  29.9%     36.1%    2 of 9      300
  10  Reposted    drama  28.8%     33.3%    2 of 9      300

Not ranked, as no reader's wait has ended on episodes 1 to 9: none

Stalled before episode 10, so given no seat:
Rank  Series     Last release
   1  Nine Out   2026-04-28
   2  Promised   2026-10-26
   6  Sixty-One  2026-11-04

Episodes after which unusually many readers leave: none

Typical share who continue, by episode:
Genre      1      2      3    4-5    6-9  10-19    20+
drama  67.9%  85.0%  91.0%  94.4%  94.5%  94.5%  94.5%
