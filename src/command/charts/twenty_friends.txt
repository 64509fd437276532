Fair chart as of 2027-01-04, giving readers 14 days to continue

Ranked by a cautious estimate of the share who reach episode 10:
Rank  Series           Genre    Score  Expected  Episodes  Readers
   1  Twenty           comedy   57.6%     66.7%    9 of 9       20
   2  Tea, Again       comedy   36.6%     39.4%    6 of 9    1,400
   3  Iron Orchard     fantasy  36.2%     36.6%    9 of 9   48,000
   4  Desk Goblins     comedy   32.5%     33.0%    9 of 9   31,000
   5  Moth & Mortar    fantasy  28.6%     38.1%    2 of 9      180
   6  The Salt Road    fantasy  24.8%     25.6%    9 of 9    9,000
   7  Pigeon Court     comedy   23.6%     26.4%    4 of 9      800
   8  Ninth Lantern    fantasy  20.7%     24.8%    7 of 9    2,200
  =9  Five             comedy   19.3%     55.4%    9 of 9        5
  =9  Small Talk       comedy   19.3%     52.2%    1 of 9        4
  =9  Two Left Hooves  comedy   19.3%     52.2%    1 of 9        4

Not ranked, as no reader's wait has ended on episodes 1 to 9:
Series       Genre
Cellar Door  horror

Episodes after which unusually many readers leave:
Series         Episode  Readers   Left  Typical
The Salt Road        6    4,155  38.5%     5.3%

Typical share who continue, by episode:
Genre        1      2      3    4-5    6-9  10-19    20+
comedy   64.8%  85.3%  92.7%  95.7%  96.9%  97.0%  97.0%
fantasy  64.4%  83.3%  90.4%  93.4%  92.7%  97.0%  97.0%
horror   63.1%  83.6%  91.5%  94.5%  94.7%  97.0%  97.0%
