# Fair Chart for New Comics

Ranks webcomics by how well they keep readers, allowing for small audiences and for episodes that
readers haven't had time to reach. It also finds the episodes where unusually many readers leave.

## Running it
It needs a C compiler and the GNU C library. Keep the folder main.foreign beside the program.

    stet build
    tmp/main --as-of 2027-01-04 examples/counts.csv
    tmp/main --as-of 2027-01-04 --wait 7 --json < examples/counts.csv

`--as-of` is the day on which the counts were taken, and `--wait` is how many days a reader has to
continue (14 by default). The first run prints [examples/chart.txt](examples/chart.txt):

    Rank  Series           Genre    Score  Expected  Episodes  Readers
       1  Iron Orchard     fantasy  36.2%     36.6%    9 of 9   48,000
       2  Desk Goblins     comedy   32.5%     33.0%    9 of 9   31,000
       3  Tea, Again       comedy   30.5%     35.9%    6 of 9    1,400
       4  Moth & Mortar    fantasy  28.1%     37.5%    2 of 9      180
       5  The Salt Road    fantasy  24.8%     25.6%    9 of 9    9,000
       6  Ninth Lantern    fantasy  20.7%     24.8%    7 of 9    2,200
      =7  Small Talk       comedy   19.8%     31.3%    1 of 9        4
      =7  Two Left Hooves  comedy   19.8%     31.3%    1 of 9        4

**Score** is a cautious estimate of the share of new readers who reach the *goal*, and **Expected**
is the best guess. `=` marks a tie. **Episodes** says how many of the episodes before the goal have
evidence, and **Readers** is the largest number behind any one of them.

The goal is episode 10, unless the platform is young. Of the groups 1, 2, 3, 4-5 and 6-9, take the
last in which the wait has ended for any reader of any series. The goal is the episode after it: 2,
3, 4, 6 or 10. If there's no such group, it's 10. The ranking's heading names it, and the JSON has
it as `goal_episode`. One settled reader in a later group moves the goal for everyone, so scores
from charts with different goals can't be compared.

It exits with 1 if the counts are rejected, 2 for a wrong option or an unreadable file, and 3 if the
output couldn't be written.

## A front page
Newcomers hardly reach the top of the chart, so `--front SEATS` adds a front page that keeps seats
for them. With `--front 2`, the example gains a section before the ranking, and one after the
unranked series:

    Front page, with 1 of 2 seats kept for newcomers:
    Rank  Series        Genre    Score  Newcomer
       1  Iron Orchard  fantasy  36.2%  no
       3  Tea, Again    comedy   30.5%  yes

    Stalled before episode 10, so given no seat:
    Rank  Series         Last release
       6  Ninth Lantern  2026-10-26
       9  Pigeon Court   2026-10-12

| With `--front` | Default | Meaning |
|-|-|-|
| `--new-seats N` | half, rounded down | How many of the seats are kept for newcomers |
| `--per-genre N` | no limit | How many kept seats, and how many open ones, a genre may have |
| `--new-days DAYS` | 90 | A *newcomer* has released episode 2, and has no release older than this |
| `--stall-days DAYS` | 60 | A series has *stalled* if it has released neither the goal nor a later episode, and all its releases are older than this |

A release is a `next_released` that isn't after `--as-of`. Stalled and unranked series get no seat.
The kept seats go, by Score, to the best newcomers with a well-read episode among episodes 1 to 9.
The other seats, and kept ones that nobody took, go to the best of the rest. Ties are seated
together, so the page can run over. The rest of the chart is the same with or without a front page.

With `--per-genre N`, each of those two steps passes over a series if it has already seated N of
that genre with higher scores. A newcomer that's passed over for a kept seat still competes for an
open one. If too few series are left for the open seats, the page is short. The limit gives way in
one case: the page would have fewer qualified newcomers than kept seats, and one of them is left
off. The kept seats that were left then go to the best of those that were passed over.

The JSON has it as `front_page`, with `seats`, `new_seats`, `per_genre` (only if it was given),
`seated` (each with `rank`, `tied`, `series`, `genre`, `score` and `newcomer`) and `stalled`
(`rank`, `tied`, `series` and `last_release`).

The front page has limits:
- The counts can't tell a short, finished story from an abandoned one. Both stall.
- Nor can they tell a relaunch under a new title from a newcomer.
- A series that has released the goal never stalls, however long ago it was abandoned. When a young
  platform's goal moves on, a series that had reached the old one can stall.
- A series with no row for episode 1 is never a newcomer.
- Twenty friends are enough to qualify a newcomer for a kept seat.
- With `--per-genre N`, a genre can have N seats in each step, and more if its series tie or the
  limit gives way. The heading still says N.
- With a limit, newcomers can win more seats than were kept, and keeping one more can cost them one
  of those extra seats.

## The counts
A CSV file, with a row for each series, episode and starting week:

| Column | Meaning |
|-|-|
| `series`, `genre` | The title or id, and its one genre |
| `episode` | Its position in the series, from 1 |
| `week` | The first day of the week in which these readers started **this episode**, as 2026-11-02 |
| `started` | How many started it that week |
| `continued` | How many of those went on to the next episode |
| `next_released` | The day on which the next episode came out, or blank if it hasn't |

An episode's weeks are added up, so they mustn't overlap. A rolling seven-day export is rejected.

## How it works
1. A week's readers are set aside until the wait has passed since both the end of that week and the
   next episode's release.
2. Each genre's typical retention, and how much its series vary, is learned by fitting a
   beta-binomial model to the episodes described below. That uses the C library's `lgamma` and
   `log1p`, which run in a sandbox.
3. Each episode's counts are pulled toward its genre's pattern, and more so the thinner they are. An
   episode with no evidence keeps the pattern, with all of its uncertainty. A pattern counts for at
   most 100 readers. It counts for only 2 in an episode that has *collapsed*, which at least ten
   settled readers left, and which kept under half of the typical share. That goes for drops too.
4. The score is the share reaching the goal that the model is 95% sure of. The model treats
   episodes as independent. In simulations, 95% of series were at least as good as their score when
   that was so. When a series' episodes were alike, it was 88%, and 99% in the chart's top tenth.
   The bound is approximate, and on a platform of a few series it can be several points too high.
   If none of a series' episodes 1 to 9 has more than five settled readers who continued, its Score
   is at most what a series of its genre with no evidence would get. Its Expected isn't held down.
5. An episode is flagged if at least ten readers left, and the model is 99% sure that the odds of
   leaving there are over twice what's typical. That's the genre's own pattern where at least six of
   its series have a well-read episode in the group, and otherwise the platform's. **Typical** shows
   the one that was used. So a small genre's habit can be flagged as a drop. From episode 20 on, a
   drop must also have over twice the odds of leaving of its own series' five episodes just before
   it, taken together, unless they have no settled readers.

## Which episodes shape a pattern
An episode is *well read* if the wait has ended for at least 20 of its readers, over all its weeks.
Episodes share a pattern in groups: 1, 2, 3, 4-5, 6-9, 10-19 and 20 on. For each group:

- The platform's pattern is learned from the well-read episodes alone. Only where the group has none
  is it learned from all the episodes with evidence.
- A genre has its own pattern only where at least three of its series have a well-read episode in
  the group, and learns it from well-read episodes alone. Otherwise it takes the platform's. Scores
  and the table of patterns go by this rule, and drops by the rule of six above.
- Each of those fits from well-read episodes leaves out the *outliers*, which kept under half of
  its middle share (the lower, if there are two). They still count toward the three and the six.

A thinner episode still counts toward its own series' eligibility, score, Episodes and Readers, and
can still be flagged. The rule has limits:

- Thin episodes still shape a group in which nothing is well read. Each group's fit starts from the
  group before, which pulls on its share with the weight of at most 10 readers, so they have some
  say in the later ones too. If the only large series has just one episode, three with six readers
  each can shape the later groups, and pass it.
- The program can't tell friends from strangers. Twenty friends make an episode well read, and three
  such series give a genre its own pattern. Fewer can still lift their own series: added to the
  example in a new genre, one whose 12 readers all reach episode 10 comes first.
- A well-read series lifts the thin ones that share its pattern. Add a comedy with twenty such
  friends to the example, and one with six passes Iron Orchard. Three such comedies get the first
  episodes of the ordinary ones flagged. Three such romances lift the platform's pattern, and get
  two of those flagged.

## Where the simple rules go wrong
- **A milder drop still shapes a pattern.** Add a fantasy that keeps 500 of 1,000 readers at episode
  3 to the example, and Moth & Mortar falls from 28.1% to 21.9%. Such drops can hide each other, and
  so can dead episodes that are half or more of a fit, since they then set its middle share.
- **A series helps to shape its own pattern.** So on a small platform, keeping more readers can
  lower its score. Under one pattern, it can't.
- **A slow decline late in a series isn't flagged.** Nor is a late drop just after a larger one, or
  after five episodes whose few readers happened to leave.
- **One reader can move a thin series' score a long way,** if it's the tenth to leave, or takes an
  episode under half of the typical share. Nine readers who all leave hardly move a strong pattern.
- **Six lucky readers can still lift a score.** Five can't, but on a small platform a series with no
  evidence scores very little, so the sixth can make a great difference.
- **Five lucky readers can still pass a large audience whose genre is far leakier than theirs.**
  Take 30 comedies that bring 30% of their readers to episode 10, and 30 dramas that lose about four
  times as many after episode 2. A drama that brings 322 of 1,000 is pulled down to 22.0%, and a
  comedy with five readers gets 23.4%.

## What's proved
The proofs begin once the options and the CSV's rows have been read, and end at what's printed. They
cover which counts the statistics are given, but not the statistics' arithmetic, nor that a run
finishes. So it isn't proved that a pattern or a score is right, or that the right episodes are
flagged.

- **Reading.** Past the header, a file is rejected exactly when a line or a cell can't be read, or a
  row is bad by the rules in NOTES.md. Nothing then goes to standard output, and it exits with 1. A
  row in which more continue than started is always bad. A bad row that's found gets a message with
  its series and episode, if its cells could be read. Finding the bad rows after the first is only
  tested. Of an accepted file, every row is kept once, under its own series and episode, and no row
  is added. No two weeks of one episode share a day.
- **Waiting.** An episode's settled readers are exactly those from the weeks in which nobody still
  has time, and its lost readers are those of them who didn't continue. Nobody is lost until the
  next episode has been out for the whole wait. The patterns, the scores and the drops are given
  those tallies. Only settled readers count toward Episodes, Readers and a well-read episode's 20.
- **Patterns.** The platform's fit for a group gets each of its well-read episodes once, but for the
  outliers, and no thinner one. If there are none, it gets each episode with evidence. A genre
  takes the platform's pattern for that group, unless three of its own series have a well-read
  episode there. Then it takes the fit of just its own well-read ones, but for the outliers. The
  ones left out are exactly those under half of that fit's middle share, and are always a minority.
- **The goal.** It's the episode after the last of the groups up to 6-9 that has a settled reader,
  or 10 if none has, so waiting readers never move it. Every series is scored against it, and each
  of episodes 1 to 9 that has a settled reader comes before it.
- **Ranking.** Each eligible series is ranked exactly once. Each of its episodes before the goal is
  scored from its own tally and its own genre's pattern for that episode. That pattern is weakened
  only if ten readers left. A series with no more than five who continued in any of episodes 1 to 9
  scores at most what no evidence would, and no other series is held down. Each series that isn't
  eligible is listed once as not ranked. The chart is in order of score, a rank is one more than the
  number of higher scores, and a series is marked as tied exactly when another has its score.
- **Drops.** Every episode of every series is judged, and all that's found is on the chart. It's
  judged against its own genre's pattern for that episode if six of the genre's series have a
  well-read episode in the group, and otherwise against the platform's. A drop has its episode's
  settled and lost readers, and at least ten were lost. From episode 20 on, one that's unusual for
  its pattern is found exactly if it also passes the test against the five episodes before it.
- **The front page.** It's made from the finished chart, with the options given or their defaults.
  - Newcomers and stalled series are exactly those defined above. Each ranked series that has
    stalled is listed with its last release, and isn't seated.
  - The other ranked series are seated by exactly the two steps above, and a genre limit gives way
    in just the case above. The page is in the chart's order, and has no series twice.
  - The page has at least as many qualified newcomers as kept seats, or all who qualify. With
    a genre limit, some of them may be in open seats.
  - A ranked series that hasn't stalled is left off for one of two reasons only. One is that the
    page is full, and every series on it scores higher or has a kept seat that this one doesn't
    qualify for. The other is that the limit is N, and N seated series of its genre score higher.
- **Printing.** The chart that's printed is that of the whole input, with the given `--as-of` and
  `--wait`.
  - Both the JSON and the text have a row for each ranked series, in order, with its rank, tie,
    title, genre and score. They also have a row for each unranked series.
  - The JSON has the goal, and the chart's drops.
  - If a front page was asked for, both have each seated and each stalled series, in order, with all
    of its columns. If none was, the JSON has none.

## What's only tested
- Reading the command line: which option sets which number, and that `--wait` is 14 by default.
- Which input is opened, its header, and turning CSV into rows. Also that a rejection's messages
  reach standard error, with the right line numbers and, for other kinds of bad row, reasons.
- Laying out the text's tables and printing each just once, the other columns and fields, the text's
  goal and drops, the patterns as printed, that `--json` chooses the JSON, and exit codes 2 and 3.
- Which front-page options are refused, and the messages. The headings of its two sections, where
  they, `front_page` and `per_genre` stand, and that the text has neither section without `--front`.
- That the rest of the output is the same with or without a front page, or a genre limit.
- Which episodes are in which group, that ties and drops are listed by title, and that no drop is
  listed twice.
- The statistics: the fit, the scores and which episodes are flagged, against reference values and
  simulated platforms of 10,000 series. So is the C code.
- That on a young platform a huge audience scores what was seen, that a group's pattern isn't
  dragged by the one before, and that a small genre's drops are all flagged. These are tried on
  drawn platforms.
- That a pattern counts for at most 100 readers, and is weakened where an episode kept under half of
  the typical share.
- That a few outliers change no other series' score or drops, that an episode which nearly
  all leave is flagged and gets little credit from its pattern, and that smoothly falling losses
  aren't flagged from episode 20 on. These are tried on drawn platforms.
- That up to five lucky readers rank below an audience of at least 1,000 that stays as well as any
  other over nine episodes, and that five unlucky ones among that audience get nothing flagged.
  These are tried on drawn platforms, with learned patterns. The first is known to fail where the
  audience's genre is far leakier, as said above.
- That under the same pattern, keeping more readers never lowers a score or a rank within a genre,
  even across the thresholds above, and that a score is never above its Expected. These are tried on
  drawn patterns and platforms.
- That beside a well-read episode, thinner ones in its group change no pattern on the finished
  chart, and no other series' score or drops.
- That the number of waiting readers, and the order of the rows, change nothing on the chart.

## What's checked as it runs
The C code has to return one answer for each number, and a belief's weights have to be above zero. A
stalled series has to have a release. A series' episodes have to be in order when its drops are
looked for, and a fit from well-read episodes has to have some, each with a settled reader. If one
of those fails, or an index or a sum is out of range, the program stops and prints no chart.
