Fair chart as of 2027-01-04, giving readers 14 days to continue

Ranked by a cautious estimate of the share who reach episode 2:
Rank  Series  Genre  Score  Expected  Episodes  Readers
   1  Ash     drama  69.6%     70.0%    1 of 1   50,000
   2  Birch   drama  29.6%     30.0%    1 of 1   50,000

Not ranked, as no reader's wait has ended on episodes 1 to 9:
Series  Genre
Cedar   drama

Episodes after which unusually many readers leave:
Series  Episode  Readers   Left  Typical
Birch         1   50,000  70.0%    50.0%

Typical share who continue, by episode:
Genre      1      2      3    4-5    6-9  10-19    20+
drama  50.0%  50.0%  50.0%  50.0%  50.0%  73.6%  73.6%
