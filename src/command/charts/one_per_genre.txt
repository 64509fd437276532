Fair chart as of 2027-01-04, giving readers 14 days to continue

Front page, with 2 of 4 seats kept for newcomers and a genre limit of 1:
Rank  Series         Genre    Score  Newcomer
   1  Iron Orchard   fantasy  84.0%  no
   4  Moth & Mortar  fantasy  75.2%  yes
   6  Desk Goblins   comedy   70.9%  no
   8  Tea, Again     comedy   63.7%  yes

Ranked by a cautious estimate of the share who reach episode 2:
Rank  Series         Genre    Score  Expected  Episodes  Readers
   1  Iron Orchard   fantasy  84.0%     84.9%    1 of 1    5,000
   2  The Salt Road  fantasy  81.0%     82.0%    1 of 1    5,000
   3  Ninth Lantern  fantasy  78.0%     79.0%    1 of 1    5,000
   4  Moth & Mortar  fantasy  75.2%     77.6%    1 of 1      800
   5  Glass Harbor   fantasy  72.8%     75.3%    1 of 1      800
   6  Desk Goblins   comedy   70.9%     72.0%    1 of 1    5,000
   7  Pigeon Court   comedy   66.9%     68.0%    1 of 1    5,000
   8  Tea, Again     comedy   63.7%     66.4%    1 of 1      800
   9  Cellar Door    horror   60.9%     62.0%    1 of 1    5,000
  10  Night Shift    horror   54.9%     57.8%    1 of 1      800

Not ranked, as no reader's wait has ended on episodes 1 to 9: none

Stalled before episode 2, so given no seat: none

Episodes after which unusually many readers leave: none

Typical share who continue, by episode:
Genre        1      2      3    4-5    6-9  10-19    20+
comedy   68.8%  71.6%  71.6%  71.6%  71.6%  71.6%  71.6%
fantasy  79.1%  71.6%  71.6%  71.6%  71.6%  71.6%  71.6%
horror   71.6%  71.6%  71.6%  71.6%  71.6%  71.6%  71.6%
