Fair chart as of 2027-01-04, giving readers 1 day to continue

Ranked by a cautious estimate of the share who reach episode 2:
Rank  Series  Genre  Score  Expected  Episodes  Readers
   1  Cedar   drama  65.2%     69.5%    1 of 1      300
   2  Birch   drama  61.4%     64.9%    1 of 1      500
   3  Ash     drama  55.5%     58.1%    1 of 1    1,000

Not ranked, as no reader's wait has ended on episodes 1 to 9:
Series  Genre
Dawn    drama

Episodes after which unusually many readers leave: none

Typical share who continue, by episode:
Genre      1      2      3    4-5    6-9  10-19    20+
drama  63.6%  61.9%  61.9%  61.9%  61.9%  61.9%  61.9%
