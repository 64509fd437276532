Fair chart as of 2027-01-04, giving readers 14 days to continue

Ranked by a cautious estimate of the share who reach episode 2:
Rank  Series  Genre   Score  Expected  Episodes  Readers
   1  D10     drama   86.6%     87.8%    1 of 1    2,000
   2  D9      drama   84.5%     85.9%    1 of 1    2,000
   3  D8      drama   82.5%     83.9%    1 of 1    2,000
   4  D7      drama   80.5%     81.9%    1 of 1    2,000
   5  D6      drama   78.4%     80.0%    1 of 1    2,000
   6  D5      drama   76.4%     78.0%    1 of 1    2,000
   7  D4      drama   74.4%     76.0%    1 of 1    2,000
   8  D3      drama   72.4%     74.1%    1 of 1    2,000
   9  D2      drama   70.4%     72.1%    1 of 1    2,000
  10  D1      drama   68.4%     70.1%    1 of 1    2,000
  11  H5      horror  54.0%     55.9%    1 of 1    2,000
  12  H4      horror  50.1%     51.9%    1 of 1    2,000
  13  H3      horror  46.1%     48.0%    1 of 1    2,000
  14  H2      horror  42.2%     44.1%    1 of 1    2,000
 =15  H1      horror  38.3%     40.2%    1 of 1    2,000
 =15  H6      horror  38.3%     49.3%    1 of 1       20

Not ranked, as no reader's wait has ended on episodes 1 to 9: none

Episodes after which unusually many readers leave: none

Typical share who continue, by episode:
Genre       1      2      3    4-5    6-9  10-19    20+
drama   78.5%  67.1%  67.1%  67.1%  67.1%  67.1%  67.1%
horror  48.9%  67.1%  67.1%  67.1%  67.1%  67.1%  67.1%
