Fair chart as of 2027-01-04, giving readers 14 days to continue

Front page, with 4 of 4 seats kept for newcomers and a genre limit of 1:
Rank  Series  Genre    Score  Newcomer
   1  Ash     comedy   93.7%  no
   4  Dawn    fantasy  77.8%  yes
   5  Echo    fantasy  76.8%  yes
   6  Fable   fantasy  75.8%  yes

Ranked by a cautious estimate of the share who reach episode 2:
Rank  Series  Genre    Score  Expected  Episodes  Readers
   1  Ash     comedy   93.7%     94.9%    1 of 1    1,000
   2  Birch   drama    92.6%     93.9%    1 of 1    1,000
   3  Cedar   horror   91.5%     92.9%    1 of 1    1,000
   4  Dawn    fantasy  77.8%     80.0%    1 of 1    1,000
   5  Echo    fantasy  76.8%     79.0%    1 of 1    1,000
   6  Fable   fantasy  75.8%     78.0%    1 of 1    1,000

Not ranked, as no reader's wait has ended on episodes 1 to 9: none

Stalled before episode 2, so given no seat: none

Episodes after which unusually many readers leave: none

Typical share who continue, by episode:
Genre        1      2      3    4-5    6-9  10-19    20+
comedy   83.4%  83.4%  83.4%  83.4%  83.4%  83.4%  83.4%
drama    83.4%  83.4%  83.4%  83.4%  83.4%  83.4%  83.4%
fantasy  78.6%  83.4%  83.4%  83.4%  83.4%  83.4%  83.4%
horror   83.4%  83.4%  83.4%  83.4%  83.4%  83.4%  83.4%
