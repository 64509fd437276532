Fair chart as of 2027-01-04, giving readers 14 days to continue

Ranked by a cautious estimate of the share who reach episode 2:
Rank  Series  Genre   Score  Expected  Episodes  Readers
   1  Fable   drama   88.3%     89.9%    1 of 1    1,000
   2  Echo    drama   83.0%     85.0%    1 of 1    1,000
   3  Cedar   comedy  77.8%     79.9%    1 of 1    1,000
   4  Birch   comedy  67.6%     70.0%    1 of 1    1,000
   5  Haze    horror  57.4%     60.0%    1 of 1    1,000
   6  Gorse   horror  52.4%     55.0%    1 of 1    1,000
   7  Ash     comedy  27.7%     30.1%    1 of 1    1,000
   8  Dawn    drama   27.6%     30.0%    1 of 1    1,000

Not ranked, as no reader's wait has ended on episodes 1 to 9: none

Episodes after which unusually many readers leave:
Series  Episode  Readers   Left  Typical
Ash           1    1,000  70.0%    34.8%
Dawn          1    1,000  70.1%    34.8%

Typical share who continue, by episode:
Genre       1      2      3    4-5    6-9  10-19    20+
comedy  71.8%  65.2%  65.2%  65.2%  65.2%  65.2%  65.2%
drama   81.2%  65.2%  65.2%  65.2%  65.2%  65.2%  65.2%
horror  65.2%  65.2%  65.2%  65.2%  65.2%  65.2%  65.2%
