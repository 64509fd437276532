Fair chart as of 2027-01-04, giving readers 14 days to continue

Front page, with 0 of 4 seats kept for newcomers and a genre limit of 2:
Rank  Series         Genre    Score  Newcomer
   1  Iron Orchard   fantasy  84.1%  no
  =2  Ninth Lantern  fantasy  81.0%  no
  =2  The Salt Road  fantasy  81.0%  no
   5  Desk Goblins   comedy   70.9%  no

Ranked by a cautious estimate of the share who reach episode 2:
Rank  Series         Genre    Score  Expected  Episodes  Readers
   1  Iron Orchard   fantasy  84.1%     85.0%    1 of 1    5,000
  =2  Ninth Lantern  fantasy  81.0%     82.0%    1 of 1    5,000
  =2  The Salt Road  fantasy  81.0%     82.0%    1 of 1    5,000
   4  Paper Crown    fantasy  78.0%     79.0%    1 of 1    5,000
   5  Desk Goblins   comedy   70.9%     72.0%    1 of 1    5,000
   6  Pigeon Court   comedy   66.9%     68.0%    1 of 1    5,000
   7  Cellar Door    horror   60.9%     62.0%    1 of 1    5,000

Not ranked, as no reader's wait has ended on episodes 1 to 9: none

Stalled before episode 2, so given no seat: none

Episodes after which unusually many readers leave: none

Typical share who continue, by episode:
Genre        1      2      3    4-5    6-9  10-19    20+
comedy   74.2%  74.2%  74.2%  74.2%  74.2%  74.2%  74.2%
fantasy  81.2%  74.2%  74.2%  74.2%  74.2%  74.2%  74.2%
horror   74.2%  74.2%  74.2%  74.2%  74.2%  74.2%  74.2%
