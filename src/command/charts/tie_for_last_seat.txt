Fair chart as of 2027-01-04, giving readers 14 days to continue

Front page, with 0 of 2 seats kept for newcomers and a genre limit of 1:
Rank  Series        Genre    Score  Newcomer
   1  Iron Orchard  fantasy  84.1%  no
  =2  Cellar Door   horror   70.9%  no
  =2  Desk Goblins  comedy   70.9%  no

Ranked by a cautious estimate of the share who reach episode 2:
Rank  Series         Genre    Score  Expected  Episodes  Readers
   1  Iron Orchard   fantasy  84.1%     85.0%    1 of 1    5,000
  =2  Cellar Door    horror   70.9%     72.0%    1 of 1    5,000
  =2  Desk Goblins   comedy   70.9%     72.0%    1 of 1    5,000
  =2  The Salt Road  fantasy  70.9%     72.0%    1 of 1    5,000
   5  Long Division  drama    60.8%     62.0%    1 of 1    5,000

Not ranked, as no reader's wait has ended on episodes 1 to 9: none

Stalled before episode 2, so given no seat: none

Episodes after which unusually many readers leave: none

Typical share who continue, by episode:
Genre        1      2      3    4-5    6-9  10-19    20+
comedy   70.7%  70.7%  70.7%  70.7%  70.7%  70.7%  70.7%
drama    70.7%  70.7%  70.7%  70.7%  70.7%  70.7%  70.7%
fantasy  70.7%  70.7%  70.7%  70.7%  70.7%  70.7%  70.7%
horror   70.7%  70.7%  70.7%  70.7%  70.7%  70.7%  70.7%
