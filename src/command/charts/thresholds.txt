Fair chart as of 2027-01-04, giving readers 14 days to continue

Ranked by a cautious estimate of the share who reach episode 2:
Rank  Series       Genre   Score  Expected  Episodes  Readers
   1  C9           comedy  63.7%     64.9%    1 of 1    5,000
   2  C8           comedy  62.8%     63.9%    1 of 1    5,000
   3  C7           comedy  61.8%     62.9%    1 of 1    5,000
   4  C6           comedy  60.8%     62.0%    1 of 1    5,000
   5  C5           comedy  59.8%     61.0%    1 of 1    5,000
   6  C4           comedy  58.8%     60.0%    1 of 1    5,000
   7  C3           comedy  57.8%     59.0%    1 of 1    5,000
   8  C2           comedy  56.8%     58.0%    1 of 1    5,000
   9  C1           comedy  55.9%     57.1%    1 of 1    5,000
  10  C0           comedy  54.9%     56.1%    1 of 1    5,000
  11  Six          comedy  54.0%     61.9%    1 of 1        6
 =12  Five         comedy  51.4%     61.5%    1 of 1        5
 =12  Five of Six  comedy  51.4%     60.9%    1 of 1        6
  14  One of Five  comedy  49.7%     57.7%    1 of 1        5
  15  Nine         comedy  46.7%     54.7%    1 of 1        9
  16  Over         comedy  44.1%     51.1%    1 of 1       40
  17  Under        comedy  18.2%     29.0%    1 of 1       40
  18  Ten          comedy   0.8%      9.9%    1 of 1       10

Not ranked, as no reader's wait has ended on episodes 1 to 9: none

Episodes after which unusually many readers leave:
Series  Episode  Readers    Left  Typical
Ten           1       10  100.0%    40.4%

Typical share who continue, by episode:
Genre       1      2      3    4-5    6-9  10-19    20+
comedy  59.6%  58.7%  58.7%  58.7%  58.7%  58.7%  58.7%
