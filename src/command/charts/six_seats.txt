Fair chart as of 2027-01-04, giving readers 14 days to continue

Front page, with 3 of 6 seats kept for newcomers:
Rank  Series           Genre    Score  Newcomer
   1  Iron Orchard     fantasy  36.2%  no
   2  Desk Goblins     comedy   32.5%  no
   3  Tea, Again       comedy   30.5%  yes
   4  Moth & Mortar    fantasy  28.1%  yes
   5  The Salt Road    fantasy  24.8%  no
  =7  Small Talk       comedy   19.8%  yes
  =7  Two Left Hooves  comedy   19.8%  yes

Ranked by a cautious estimate of the share who reach episode 10:
Rank  Series           Genre    Score  Expected  Episodes  Readers
   1  Iron Orchard     fantasy  36.2%     36.6%    9 of 9   48,000
   2  Desk Goblins     comedy   32.5%     33.0%    9 of 9   31,000
   3  Tea, Again       comedy   30.5%     35.9%    6 of 9    1,400
   4  Moth & Mortar    fantasy  28.1%     37.5%    2 of 9      180
   5  The Salt Road    fantasy  24.8%     25.6%    9 of 9    9,000
   6  Ninth Lantern    fantasy  20.7%     24.8%    7 of 9    2,200
  =7  Small Talk       comedy   19.8%     31.3%    1 of 9        4
  =7  Two Left Hooves  comedy   19.8%     31.3%    1 of 9        4
   9  Pigeon Court     comedy   19.2%     23.5%    4 of 9      800

Not ranked, as no reader's wait has ended on episodes 1 to 9:
Series       Genre
Cellar Door  horror

Stalled before episode 10, so given no seat:
Rank  Series         Last release
   6  Ninth Lantern  2026-10-26
   9  Pigeon Court   2026-10-12

Episodes after which unusually many readers leave:
Series         Episode  Readers   Left  Typical
The Salt Road        6    4,155  38.5%     5.9%

Typical share who continue, by episode:
Genre        1      2      3    4-5    6-9  10-19    20+
comedy   52.2%  83.7%  92.3%  95.4%  94.1%  97.0%  97.0%
fantasy  64.0%  83.2%  90.3%  93.3%  92.7%  97.0%  97.0%
horror   58.7%  82.7%  91.2%  94.3%  94.1%  97.0%  97.0%
