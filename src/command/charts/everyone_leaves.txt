Fair chart as of 2027-01-04, giving readers 14 days to continue

Ranked by a cautious estimate of the share who reach episode 2:
Rank  Series  Genre   Score  Expected  Episodes  Readers
   1  C99     comedy  62.7%     63.8%    1 of 1    5,000
   2  C98     comedy  62.6%     63.8%    1 of 1    5,000
   3  C97     comedy  62.5%     63.7%    1 of 1    5,000
  =4  C95     comedy  62.4%     63.5%    1 of 1    5,000
  =4  C96     comedy  62.4%     63.6%    1 of 1    5,000
   6  C94     comedy  62.3%     63.4%    1 of 1    5,000
   7  C93     comedy  62.2%     63.4%    1 of 1    5,000
   8  C92     comedy  62.1%     63.3%    1 of 1    5,000
  =9  C90     comedy  62.0%     63.1%    1 of 1    5,000
  =9  C91     comedy  62.0%     63.2%    1 of 1    5,000
  11  C89     comedy  61.9%     63.1%    1 of 1    5,000
  12  C88     comedy  61.8%     63.0%    1 of 1    5,000
 =13  C86     comedy  61.7%     62.8%    1 of 1    5,000
 =13  C87     comedy  61.7%     62.9%    1 of 1    5,000
  15  C85     comedy  61.6%     62.7%    1 of 1    5,000
  16  C84     comedy  61.5%     62.7%    1 of 1    5,000
  17  C83     comedy  61.4%     62.6%    1 of 1    5,000
 =18  C81     comedy  61.3%     62.4%    1 of 1    5,000
 =18  C82     comedy  61.3%     62.5%    1 of 1    5,000
  20  C80     comedy  61.2%     62.4%    1 of 1    5,000
  21  C79     comedy  61.1%     62.3%    1 of 1    5,000
  22  C78     comedy  61.0%     62.2%    1 of 1    5,000
 =23  C76     comedy  60.9%     62.0%    1 of 1    5,000
 =23  C77     comedy  60.9%     62.1%    1 of 1    5,000
  25  C75     comedy  60.8%     62.0%    1 of 1    5,000
  26  C74     comedy  60.7%     61.9%    1 of 1    5,000
 =27  C72     comedy  60.6%     61.7%    1 of 1    5,000
 =27  C73     comedy  60.6%     61.8%    1 of 1    5,000
  29  C71     comedy  60.5%     61.6%    1 of 1    5,000
  30  C70     comedy  60.4%     61.6%    1 of 1    5,000
  31  C69     comedy  60.3%     61.5%    1 of 1    5,000
 =32  C67     comedy  60.2%     61.3%    1 of 1    5,000
 =32  C68     comedy  60.2%     61.4%    1 of 1    5,000
  34  C66     comedy  60.1%     61.3%    1 of 1    5,000
  35  C65     comedy  60.0%     61.2%    1 of 1    5,000
  36  C64     comedy  59.9%     61.1%    1 of 1    5,000
 =37  C62     comedy  59.8%     60.9%    1 of 1    5,000
 =37  C63     comedy  59.8%     61.0%    1 of 1    5,000
  39  C61     comedy  59.7%     60.9%    1 of 1    5,000
  40  C60     comedy  59.6%     60.8%    1 of 1    5,000
  41  C59     comedy  59.5%     60.7%    1 of 1    5,000
 =42  C57     comedy  59.4%     60.5%    1 of 1    5,000
 =42  C58     comedy  59.4%     60.6%    1 of 1    5,000
  44  C56     comedy  59.3%     60.5%    1 of 1    5,000
  45  C55     comedy  59.2%     60.4%    1 of 1    5,000
 =46  C53     comedy  59.1%     60.2%    1 of 1    5,000
 =46  C54     comedy  59.1%     60.3%    1 of 1    5,000
  48  C52     comedy  59.0%     60.2%    1 of 1    5,000
  49  C51     comedy  58.9%     60.1%    1 of 1    5,000
  50  C50     comedy  58.8%     60.0%    1 of 1    5,000
 =51  C48     comedy  58.7%     59.8%    1 of 1    5,000
 =51  C49     comedy  58.7%     59.9%    1 of 1    5,000
  53  C47     comedy  58.6%     59.8%    1 of 1    5,000
  54  C46     comedy  58.5%     59.7%    1 of 1    5,000
  55  C45     comedy  58.4%     59.6%    1 of 1    5,000
 =56  C43     comedy  58.3%     59.4%    1 of 1    5,000
 =56  C44     comedy  58.3%     59.5%    1 of 1    5,000
  58  C42     comedy  58.2%     59.4%    1 of 1    5,000
  59  C41     comedy  58.1%     59.3%    1 of 1    5,000
 =60  C39     comedy  58.0%     59.1%    1 of 1    5,000
 =60  C40     comedy  58.0%     59.2%    1 of 1    5,000
  62  C38     comedy  57.9%     59.1%    1 of 1    5,000
  63  C37     comedy  57.8%     59.0%    1 of 1    5,000
  64  C36     comedy  57.7%     58.9%    1 of 1    5,000
 =65  C34     comedy  57.6%     58.7%    1 of 1    5,000
 =65  C35     comedy  57.6%     58.8%    1 of 1    5,000
  67  C33     comedy  57.5%     58.7%    1 of 1    5,000
  68  C32     comedy  57.4%     58.6%    1 of 1    5,000
  69  C31     comedy  57.3%     58.5%    1 of 1    5,000
 =70  C29     comedy  57.2%     58.4%    1 of 1    5,000
 =70  C30     comedy  57.2%     58.4%    1 of 1    5,000
  72  C28     comedy  57.1%     58.3%    1 of 1    5,000
  73  C27     comedy  57.0%     58.2%    1 of 1    5,000
  74  C26     comedy  56.9%     58.1%    1 of 1    5,000
 =75  C24     comedy  56.8%     58.0%    1 of 1    5,000
 =75  C25     comedy  56.8%     58.0%    1 of 1    5,000
  77  C23     comedy  56.7%     57.9%    1 of 1    5,000
  78  C22     comedy  56.6%     57.8%    1 of 1    5,000
 =79  C20     comedy  56.5%     57.6%    1 of 1    5,000
 =79  C21     comedy  56.5%     57.7%    1 of 1    5,000
  81  C19     comedy  56.4%     57.6%    1 of 1    5,000
  82  C18     comedy  56.3%     57.5%    1 of 1    5,000
  83  C17     comedy  56.2%     57.4%    1 of 1    5,000
 =84  C15     comedy  56.1%     57.3%    1 of 1    5,000
 =84  C16     comedy  56.1%     57.3%    1 of 1    5,000
  86  C14     comedy  56.0%     57.2%    1 of 1    5,000
  87  C13     comedy  55.9%     57.1%    1 of 1    5,000
  88  C12     comedy  55.8%     57.0%    1 of 1    5,000
 =89  C10     comedy  55.7%     56.9%    1 of 1    5,000
 =89  C11     comedy  55.7%     56.9%    1 of 1    5,000
  91  C9      comedy  55.6%     56.8%    1 of 1    5,000
  92  C8      comedy  55.5%     56.7%    1 of 1    5,000
 =93  C6      comedy  55.4%     56.5%    1 of 1    5,000
 =93  C7      comedy  55.4%     56.6%    1 of 1    5,000
  95  C5      comedy  55.3%     56.5%    1 of 1    5,000
  96  C4      comedy  55.2%     56.4%    1 of 1    5,000
  97  C3      comedy  55.1%     56.3%    1 of 1    5,000
 =98  C1      comedy  55.0%     56.2%    1 of 1    5,000
 =98  C2      comedy  55.0%     56.2%    1 of 1    5,000
 100  C0      comedy  54.9%     56.1%    1 of 1    5,000
 101  Dead    comedy   0.0%      1.2%    1 of 1      100

Not ranked, as no reader's wait has ended on episodes 1 to 9: none

Episodes after which unusually many readers leave:
Series  Episode  Readers    Left  Typical
Dead          1      100  100.0%    40.1%

Typical share who continue, by episode:
Genre       1      2      3    4-5    6-9  10-19    20+
comedy  59.9%  59.9%  59.9%  59.9%  59.9%  59.9%  59.9%
