Fair chart as of 2027-01-04, giving readers 14 days to continue

Front page, with 3 of 5 seats kept for newcomers and a genre limit of 1:
Rank  Series  Genre    Score  Newcomer
   1  Ash     comedy   88.2%  no
   3  Cedar   drama    84.0%  no
   5  Echo    fantasy  77.7%  yes
  =6  Fable   fantasy  75.9%  yes
  =6  Gorse   fantasy  75.9%  yes
   9  Iris    drama    67.8%  yes

Ranked by a cautious estimate of the share who reach episode 2:
Rank  Series  Genre    Score  Expected  Episodes  Readers
   1  Ash     comedy   88.2%     89.8%    1 of 1    1,000
   2  Birch   comedy   86.1%     87.8%    1 of 1    1,000
   3  Cedar   drama    84.0%     85.9%    1 of 1    1,000
   4  Dawn    horror   81.9%     83.9%    1 of 1    1,000
   5  Echo    fantasy  77.7%     79.8%    1 of 1    1,000
  =6  Fable   fantasy  75.9%     78.0%    1 of 1    1,000
  =6  Gorse   fantasy  75.9%     78.0%    1 of 1    1,000
   8  Haze    fantasy  74.0%     76.2%    1 of 1    1,000
   9  Iris    drama    67.8%     70.2%    1 of 1    1,000

Not ranked, as no reader's wait has ended on episodes 1 to 9: none

Stalled before episode 2, so given no seat: none

Episodes after which unusually many readers leave: none

Typical share who continue, by episode:
Genre        1      2      3    4-5    6-9  10-19    20+
comedy   80.0%  80.0%  80.0%  80.0%  80.0%  80.0%  80.0%
drama    80.0%  80.0%  80.0%  80.0%  80.0%  80.0%  80.0%
fantasy  77.9%  80.0%  80.0%  80.0%  80.0%  80.0%  80.0%
horror   80.0%  80.0%  80.0%  80.0%  80.0%  80.0%  80.0%
