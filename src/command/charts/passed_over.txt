Fair chart as of 2027-01-04, giving readers 14 days to continue

Front page, with 2 of 4 seats kept for newcomers and a genre limit of 1:
Rank  Series         Genre    Score  Newcomer
   2  Moth & Mortar  fantasy  76.3%  yes
   3  Glass Harbor   fantasy  74.9%  yes
   6  Desk Goblins   comedy   63.6%  no
   7  Tea, Again     comedy   56.8%  yes

Ranked by a cautious estimate of the share who reach episode 3:
Rank  Series         Genre    Score  Expected  Episodes  Readers
   1  Iron Orchard   fantasy  82.5%     87.8%    1 of 2    5,000
   2  Moth & Mortar  fantasy  76.3%     78.7%    2 of 2      800
   3  Glass Harbor   fantasy  74.9%     77.3%    2 of 2      800
   4  The Salt Road  fantasy  72.7%     73.8%    2 of 2    5,000
   5  Ninth Lantern  fantasy  70.0%     71.1%    2 of 2    5,000
   6  Desk Goblins   comedy   63.6%     64.8%    2 of 2    5,000
   7  Tea, Again     comedy   56.8%     59.7%    2 of 2      800

Not ranked, as no reader's wait has ended on episodes 1 to 9: none

Stalled before episode 3, so given no seat:
Rank  Series        Last release
   1  Iron Orchard  2026-06-08

Episodes after which unusually many readers leave: none

Typical share who continue, by episode:
Genre        1      2      3    4-5    6-9  10-19    20+
comedy   79.3%  89.5%  89.5%  89.5%  89.5%  89.5%  89.5%
fantasy  85.4%  89.6%  89.5%  89.5%  89.5%  89.5%  89.5%
