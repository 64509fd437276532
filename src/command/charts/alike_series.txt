Fair chart as of 2027-01-04, giving readers 14 days to continue

Ranked by a cautious estimate of the share who reach episode 3:
Rank  Series  Genre  Score  Expected  Episodes  Readers
  =1  S01     g0     48.0%     49.2%    2 of 2    5,000
  =1  S02     g1     48.0%     49.2%    2 of 2    5,000
  =1  S03     g2     48.0%     49.2%    2 of 2    5,000
  =1  S04     g3     48.0%     49.2%    2 of 2    5,000
  =1  S05     g4     48.0%     49.2%    2 of 2    5,000
  =1  S06     g5     48.0%     49.2%    2 of 2    5,000
  =1  S07     g6     48.0%     49.2%    2 of 2    5,000
  =1  S08     g7     48.0%     49.2%    2 of 2    5,000
  =1  S09     g8     48.0%     49.2%    2 of 2    5,000
  =1  S10     g9     48.0%     49.2%    2 of 2    5,000
  =1  S11     g0     48.0%     49.2%    2 of 2    5,000
  =1  S12     g1     48.0%     49.2%    2 of 2    5,000
  =1  S13     g2     48.0%     49.2%    2 of 2    5,000
  =1  S14     g3     48.0%     49.2%    2 of 2    5,000
  =1  S15     g4     48.0%     49.2%    2 of 2    5,000
  =1  S16     g5     48.0%     49.2%    2 of 2    5,000
  =1  S17     g6     48.0%     49.2%    2 of 2    5,000
  =1  S18     g7     48.0%     49.2%    2 of 2    5,000
  =1  S19     g8     48.0%     49.2%    2 of 2    5,000
  =1  S20     g9     48.0%     49.2%    2 of 2    5,000
  21  New     g0     44.2%     48.9%    1 of 2      500

Not ranked, as no reader's wait has ended on episodes 1 to 9: none

Episodes after which unusually many readers leave: none

Typical share who continue, by episode:
Genre      1      2      3    4-5    6-9  10-19    20+
g0     59.9%  81.6%  81.6%  81.6%  81.6%  81.6%  81.6%
g1     59.9%  81.6%  81.6%  81.6%  81.6%  81.6%  81.6%
g2     59.9%  81.6%  81.6%  81.6%  81.6%  81.6%  81.6%
g3     59.9%  81.6%  81.6%  81.6%  81.6%  81.6%  81.6%
g4     59.9%  81.6%  81.6%  81.6%  81.6%  81.6%  81.6%
g5     59.9%  81.6%  81.6%  81.6%  81.6%  81.6%  81.6%
g6     59.9%  81.6%  81.6%  81.6%  81.6%  81.6%  81.6%
g7     59.9%  81.6%  81.6%  81.6%  81.6%  81.6%  81.6%
g8     59.9%  81.6%  81.6%  81.6%  81.6%  81.6%  81.6%
g9     59.9%  81.6%  81.6%  81.6%  81.6%  81.6%  81.6%
