# Fair Chart for New Comics

This command makes a discovery chart for a webcomic platform. It ranks series by how well they keep
their readers, and not by how many they have, so a newcomer gets a fair chance. It's cautious about
small audiences, and never counts a reader as lost who still has time to continue. It also finds the
episodes where unusually many readers leave.

## Making a chart
You need Stet, a C compiler and the GNU C library. Run these commands in the project's folder. If
you move the program, keep the folder main.foreign beside it.

    stet build
    tmp/main --as-of 2027-01-04 examples/counts.csv

That prints [examples/chart.txt](examples/chart.txt), whose ranking begins like this:

    Rank  Series           Genre    Score  Expected  Episodes  Readers
       1  Iron Orchard     fantasy  36.2%     36.6%    9 of 9   48,000
       2  Desk Goblins     comedy   32.5%     33.0%    9 of 9   31,000
       3  Tea, Again       comedy   30.5%     35.9%    6 of 9    1,400
       4  Moth & Mortar    fantasy  28.1%     37.5%    2 of 9      180

**Score** is a cautious estimate of the share of new readers who reach the *goal*, which is episode
10 unless the platform is young. **Expected** is the best guess. **Episodes** says how many of the
episodes before the goal have evidence, and **Readers** is the largest number behind any one of
them. A `=` before a rank marks a tie.

`--as-of` is the day on which the counts were taken. `--wait` is how many days a reader has to
continue, which is 14 by default. `--json` prints the chart for programs. If no file is named, the
counts come from standard input. The command exits with 1 if the counts are rejected, 2 for a wrong
option or an unreadable file, and 3 if the output couldn't be written.

## The counts
The counts are a CSV file, with a row for each series, episode and starting week.

| Column | Meaning |
|-|-|
| `series`, `genre` | The title or id, and its one genre |
| `episode` | Its position in the series, from 1 |
| `week` | The first day of the week in which these readers started **this episode**, as 2026-11-02 |
| `started` | How many started it that week |
| `continued` | How many of those went on to the next episode |
| `next_released` | The day on which the next episode came out, or blank if it hasn't |

An episode's weeks are added up, so they mustn't overlap. One bad row rejects the whole file.
[NOTES.md](NOTES.md) says which rows are bad, and has the finer points of the rules below.

## A front page
Newcomers seldom reach the top of the chart, so `--front SEATS` adds a front page that keeps seats
for them. `tmp/main --as-of 2027-01-04 --front 2 examples/counts.csv` adds this, and a list of the
series that have stalled:

    Front page, with 1 of 2 seats kept for newcomers:
    Rank  Series        Genre    Score  Newcomer
       1  Iron Orchard  fantasy  36.2%  no
       3  Tea, Again    comedy   30.5%  yes

| With `--front` | Default | Meaning |
|-|-|-|
| `--new-seats N` | half, rounded down | This many of the seats are kept for newcomers. |
| `--per-genre N` | no limit | A genre may have this many kept seats, and as many open ones. |
| `--new-days DAYS` | 90 | A *newcomer* has released episode 2, and has no release older than this. |
| `--stall-days DAYS` | 60 | A series has *stalled* if it has released neither the goal nor a later episode, and all its releases are older than this. |

Stalled and unranked series get no seat. The kept seats go to the best newcomers that *qualify*, by
having a well-read episode (see below) among episodes 1 to 9. The other seats, and kept ones that
nobody took, go to the best of the rest. Ties are seated together, so the page can run over. A genre
limit gives way if it would leave a qualified newcomer off, and the page with fewer of them than
it has kept seats.

## How it works
1. A week's readers are *settled* once the wait has passed since both the end of that week and the
   next episode's release. Only they count. An episode with 20 or more of them is *well read*.
2. Episodes fall into the groups 1, 2, 3, 4-5, 6-9, 10-19 and 20 on. The goal is the episode after
   the last group up to 6-9 in which any series has a settled reader, or 10 if there's none.
3. Each group gets a *pattern*, which says what share typically continue and how much that varies.
   It's a beta-binomial fit to the well-read episodes, using the C library's `lgamma` and `log1p`
   in a sandbox. The fit leaves out *outliers*, which kept under half of its middle share. A genre
   gets its own pattern if at least three of its series have a well-read episode in the group, and
   otherwise takes the platform's.
4. Each episode's counts are pulled toward its pattern, and more so the thinner they are. The pull
   is very weak if the episode has *collapsed*, which means that at least ten readers left and it
   kept under half of the typical share.
5. The Score is the share reaching the goal that the model is 95% sure of, taking the episodes as
   independent. If no more than five readers continued from any one of episodes 1 to 9, it's at most
   what a series with no evidence would get.
6. An episode is flagged as a *drop* if at least ten readers left, and the model is 99% sure that
   the odds of leaving are over twice what's typical. That's the genre's pattern if at least six of
   its series have a well-read episode in the group, and otherwise the platform's. From episode 20
   on, a drop also needs over twice the odds of leaving of its series' five episodes before it.

## Limits
**The counts are taken on trust.**
- An export with no rows for the first episodes can tie every series at 0.0%.
- A placeholder such as 1970-01-01 in `next_released` is taken as a real release, so readers who are
  waiting for the next episode count as lost.
- A file that's cut off in the middle of its last number can be accepted.
- Friends look like strangers. Added to the example in a new genre, a series whose 12 readers all
  reach episode 10 comes first. Twenty friends qualify a newcomer for a kept seat, and shape a
  pattern, which can lift thin series and get ordinary episodes flagged.

**A score is an estimate.**
- Its 95% is approximate, and on a platform of a few series it can be several points too high. In
  simulations it held for 95% of series whose episodes were independent. Where a series' episodes
  were alike, it held for 88%, and for 99% in the chart's top tenth.
- One settled reader can move the goal for everyone. Scores for different goals can't be compared.
- One reader can move a thin series' score a long way, by making an episode collapse or by being the
  sixth to stay. Nine readers who all leave hardly move a strong pattern.
- Five lucky readers can pass a large audience whose genre loses far more readers than theirs. Take
  30 comedies that bring 30% of their readers to episode 10, and 30 dramas that lose about four
  times as many after episode 2. A drama that brings 322 of 1,000 is pulled down to 22.0%, and a
  comedy with five readers gets 23.4%.
- With a billion or more readers an episode, rounding can move a score by a tenth of a point, or
  change a flag.

**Series affect each other through the patterns.**
- The platform pulls on a small genre. Beside 1,000 comedies that keep 60%, six horror series that
  keep 30% show a typical 34.3%.
- A drop that isn't an outlier still shapes a pattern. Add a fantasy to the example that keeps 1,200
  of 2,000, 1,000 of 1,200 and 500 of 1,000 at episodes 1 to 3, and Moth & Mortar falls from 28.1%
  to 21.9%. Such drops can hide each other, and so can worse ones that are half or more of a fit.
- A series helps to shape its own pattern, so on a small platform keeping more can lower its score.
- Thin episodes shape a group in which nothing is well read, and have some say in the later groups.
- A small genre's habit can be flagged as a drop. A slow decline late in a series isn't flagged, and
  nor is a late drop just after a larger one, or after a few readers who happened to leave.

**The front page's rules are simple.**
- A short, finished story stalls like an abandoned one, and a relaunch under a new title is new. A
  series with no row for episode 1 is never new.
- A series that has released the goal never stalls, however long ago it was abandoned. It can stall
  once a young platform's goal moves on.
- A genre can run over its limit if its series tie or the limit gives way. With a limit, newcomers
  can win more seats than were kept, and keeping one more can cost them one of those extra seats.

## What's proved
The proofs begin once the options and the CSV's rows have been read, and end at what's printed. They
cover which counts the statistics are given, but not their arithmetic, nor that a run finishes. So
it isn't proved that a pattern or a score is right, or that the right episodes are flagged.

- Past the header, a file is rejected exactly when it has a bad or unreadable row, and then no chart
  is printed. A row in which more continue than started is always bad, and a bad row that's found
  gets a message that names its episode. Otherwise every row is kept once, and none is added.
- Nobody who still has time to continue is counted as lost, or as settled, or moves the goal.
- Each fit, score and search for drops is given the episodes and the pattern that are described
  above. Only a series with no more than five who continued has its score held down.
- Every series with a settled reader in episodes 1 to 9 is ranked exactly once, against the same
  goal, and the others are listed as not ranked. Ranks and tie marks follow the scores exactly.
- The front page is seated exactly by its rules, with no series twice and no stalled one. It has at
  least as many qualified newcomers as kept seats, or all who qualify.
- The text and the JSON each have a row for every ranked, unranked, seated and stalled series. The
  ranked ones are in order, with their ranks, ties and scores.

## What's only tested
- The statistics and the C code are tested against reference values, and on simulated platforms of
  10,000 series. Which episodes are in which group, and where an episode collapses, are only tested.
- Drawn platforms test that five lucky readers don't beat a large audience, that five unlucky ones
  get nothing flagged, and that under one pattern a reader who stays never lowers a score.
- They also test that thin episodes and a few outliers leave other series alone, that the order of
  the rows changes nothing, and that a front page changes nothing else on the chart.
- Reading the options, the header and the CSV is only tested, and so is finding the bad rows after
  the first. So are the tables' layout and other columns, the printed drops and patterns, the order
  of ties and drops, the messages' other words, and exit codes 2 and 3.

The program also checks a few things as it runs, such as that the C code gives one answer for each
number, and that no sum or index is out of range. If one fails, it stops and prints no chart.

## Checking a change
Run `stet prove --thorough`, and then `stet test --thorough --scripts`. Each module in src/ has its
tests beside it. Those of the whole command are in src/command/, with a file for each subject, and
the exact output that they expect is in src/command/charts/.
