Fair chart as of 2027-01-04, giving readers 14 days to continue

Ranked by a cautious estimate of the share who reach episode 10:
Rank  Series  Genre   Score  Expected  Episodes  Readers
  =1  Ash     comedy  14.1%     14.3%    9 of 9  100,000
  =1  Birch   comedy  14.1%     14.3%    9 of 9  100,000
  =1  Cedar   comedy  14.1%     14.3%    9 of 9  100,000

Not ranked, as no reader's wait has ended on episodes 1 to 9:
Series  Genre
Dawn    comedy
Echo    comedy
Fable   comedy

Episodes after which unusually many readers leave:
Series  Episode  Readers   Left  Typical
Cedar       120    1,245  10.0%     1.5%
Dawn         50    1,000  10.0%     1.5%
Echo         45    2,100   4.8%     1.5%
Fable        45    2,100   4.8%     1.5%
Fable        50    1,101   9.2%     1.5%

Typical share who continue, by episode:
Genre       1      2      3    4-5    6-9  10-19    20+
comedy  59.7%  71.1%  77.4%  82.9%  88.4%  93.2%  98.5%
