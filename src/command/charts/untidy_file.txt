Fair chart as of 2027-01-04, giving readers 14 days to continue

Ranked by a cautious estimate of the share who reach episode 3:
Rank  Series      Genre    Score  Expected  Episodes  Readers
   1  Moth, "II"  fantasy  56.9%     59.3%    2 of 2    1,200
  =2  Moth        fantasy  30.7%     44.2%    1 of 2      900
  =2  moth        fantasy  30.7%     44.2%    1 of 2      900

Not ranked, as no reader's wait has ended on episodes 1 to 9: none

Episodes after which unusually many readers leave: none

Typical share who continue, by episode:
Genre        1      2      3    4-5    6-9  10-19    20+
fantasy  62.8%  73.6%  73.6%  73.6%  73.6%  73.6%  73.6%
