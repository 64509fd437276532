Fair chart as of 2027-01-04, giving readers 14 days to continue

Ranked by a cautious estimate of the share who reach episode 10:
Rank  Series  Genre   Score  Expected  Episodes  Readers
   1  Big     comedy  15.6%     15.9%    9 of 9  100,000
   2  Five    comedy   1.0%     38.2%    9 of 9        5

Not ranked, as no reader's wait has ended on episodes 1 to 9: none

Episodes after which unusually many readers leave: none

Typical share who continue, by episode:
Genre       1      2      3    4-5    6-9  10-19    20+
comedy  39.5%  61.7%  76.4%  89.0%  94.1%  94.1%  94.1%
