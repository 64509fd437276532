Fair chart as of 2027-01-04, giving readers 14 days to continue

Ranked by a cautious estimate of the share who reach episode 6:
Rank  Series  Genre    Score  Expected  Episodes  Readers
   1  Cedar   drama    34.9%     51.9%    4 of 5       12
   2  Ash     drama    33.7%     48.6%    4 of 5       19
   3  Birch   drama    26.7%     41.9%    4 of 5       15
   4  Dew     romance  21.2%     35.4%    4 of 5       16

Not ranked, as no reader's wait has ended on episodes 1 to 9: none

Episodes after which unusually many readers leave: none

Typical share who continue, by episode:
Genre        1      2      3    4-5    6-9  10-19    20+
drama    60.8%  81.5%  90.0%  94.5%  94.5%  94.5%  94.5%
romance  60.8%  81.5%  90.0%  94.5%  94.5%  94.5%  94.5%
