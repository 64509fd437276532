Fair chart as of 2027-01-04, giving readers 14 days to continue

Ranked by a cautious estimate of the share who reach episode 10:
Rank  Series  Genre   Score  Expected  Episodes  Readers
  =1  C0      comedy  31.4%     31.7%    9 of 9   50,000
  =1  C1      comedy  31.4%     31.7%    9 of 9   50,000
  =1  C2      comedy  31.4%     31.7%    9 of 9   50,000
   4  Big     drama   30.7%     32.9%    9 of 9    1,000
   5  Five    comedy  23.2%     30.9%    9 of 9        5
  =6  D0      drama   17.7%     18.0%    9 of 9   50,000
  =6  D1      drama   17.7%     18.0%    9 of 9   50,000
  =6  D2      drama   17.7%     18.0%    9 of 9   50,000
  =6  D3      drama   17.7%     18.0%    9 of 9   50,000
  =6  D4      drama   17.7%     18.0%    9 of 9   50,000
  =6  D5      drama   17.7%     18.0%    9 of 9   50,000
  =6  D6      drama   17.7%     18.0%    9 of 9   50,000
  =6  D7      drama   17.7%     18.0%    9 of 9   50,000
  =6  D8      drama   17.7%     18.0%    9 of 9   50,000
  =6  D9      drama   17.7%     18.0%    9 of 9   50,000

Not ranked, as no reader's wait has ended on episodes 1 to 9: none

Episodes after which unusually many readers leave: none

Typical share who continue, by episode:
Genre       1      2      3    4-5    6-9  10-19    20+
comedy  58.8%  78.3%  88.8%  94.3%  94.4%  92.6%  92.6%
drama   51.1%  71.0%  85.3%  92.0%  92.0%  92.6%  92.6%
