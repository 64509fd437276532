# Notes
README.md explains the terms that are used here.

## Rules that must always hold
1. A reader who still has time to continue is never counted as lost. Waiting readers never make an
   episode well read, and never move the goal.
2. Every eligible series is on the chart exactly once, however small its audience, and all of them
   are scored against the same goal.
3. Series with the same score share a rank and are shown as tied, and a higher score ranks higher.
4. Counts in which more people continue than started are rejected, with the episode named.
5. A handful of lucky readers doesn't beat a large audience that stays, except where that audience's
   genre loses far more readers than the lucky readers' genre does. A handful of unlucky readers
   doesn't get an episode flagged. A handful is up to five readers, and the rule covers the groups
   that have a well-read episode. A large audience that stays is at least 1,000 readers, over nine
   episodes, who stay as well as any other well-read series' do.
6. The order of the rows makes no difference to the chart.
7. Where the platform has a well-read episode in a group, no thinner episode in that group changes a
   pattern, or another series' score or drops.
8. Under the same pattern and goal, a reader who stays never lowers a series' score, and one who
   leaves never raises it, even across a threshold. A score is never above its Expected.
9. No accepted file has two weeks of one episode that share a day, whatever the order of its rows.
10. The front page has at least as many qualified newcomers as kept seats, or all who qualify, with
    or without a genre limit. No series is seated twice, and no stalled or unranked one at all.
11. A ranked series that hasn't stalled is never left off the front page while one with the same or
    a lower score is on, unless that one has a kept seat for which it doesn't qualify, or the genre
    limit is N and at least N of its own genre with higher scores are on the page.
12. Neither a front page nor its genre limit changes anything else on the chart. Stalled series keep
    their ranks, and still shape the patterns.

## Other rules
### The counts
- Titles and genres are compared exactly, apart from ASCII spaces and tabs at either end. So titles
  that differ by an invisible character are different series, though they print alike.
- Columns may come in any order, and extra ones are ignored. But no two may have the same name.
- A row is also bad if a count is negative, a name is blank, its episode is below 1, it takes its
  episode past ten billion readers, it contradicts an earlier row's genre or `next_released`, or
  readers continued though `next_released` is blank.
- A row is bad if its week begins within six days of an earlier row's for the same episode. An
  earlier row that was itself bad doesn't count, and different episodes may use different weekdays.
- Every bad row is reported, up to the first line that isn't CSV or has the wrong number of cells. A
  row with a cell that can't be read is named only by its line and column.
- A week or a release that's after `--as-of` isn't an error. Its readers are waiting, and a week
  that's waiting is set aside whole, with those who have already continued.
- More readers may start an episode than continued from the one before, and episodes may be missing.

### Patterns
- Where a group has no well-read episode, the platform's fit takes all of its episodes that have a
  settled reader, and leaves out no outliers. Where it has none of those either, the pattern is that
  of the group before, or an even chance if there's none at all.
- The platform's fit and each genre's have their own middle share, which is the lower if there are
  two. Outliers still count toward a genre's three and six series.
- In the platform's fit, the group before pulls on the typical share with the weight of at most 10
  readers. Its pull on strength has no such limit, and nor has the platform's on a genre.
- A pattern counts for between 2 and 100 readers. In an episode that has collapsed it counts for 2,
  with the same share. Scores and drops each go by their own pattern, so an episode may collapse for
  just one of them.
- The table of patterns shows those for scores. A drop's Typical is the one that judged it.

### Scores and drops
- Neither eligibility, the patterns nor the drops depend on the goal. A series is eligible if it has
  a settled reader in one of episodes 1 to 9.
- An episode that's missing or has no settled reader keeps its genre's pattern, with all of its
  uncertainty. That goes for a series that ends before the goal too.
- Scores are rounded down to a tenth of a percent, and tie if they're then equal. Tied series are
  listed by title, in byte order, and the next rank is skipped, as in 1, =2, =2, 4.
- The limit on five readers goes by the series' own genre, and doesn't hold down its Expected.
- Where patterns are weak, a score stops rising as its series nears perfect retention. So newcomers
  that keep 95% and 100% of their readers can tie.
- Drops are looked for in every episode, even a thin one, and are listed by title and then episode.
- The five episodes before a late drop go by number, and their settled readers are added together.
  If they have none, that test is skipped. If they have some and none continued, nothing passes it.

### The front page
- `--front` is at least 1, `--new-seats` is from 0 to that, `--new-days` and `--stall-days` are at
  least 0, and `--per-genre` is at least 1. Anything else is a wrong option, and so is one of those
  four without `--front`, even with its default value. The message names the option.
- A row's `next_released` is a release of the episode after that row's, unless it's later than
  `--as-of`. It counts even if nobody started in that row, or all who did are waiting.
- A series whose first release is exactly `--new-days` old is still new, and one whose last is
  exactly `--stall-days` old hasn't stalled. First and last go by the day, and not by the episode.
- Seating has two steps, for the kept seats and then the open ones. A newcomer that qualifies uses a
  kept seat even if it ranks first. A tie that runs over the kept seats takes no open seat away.
  With too few series left for the open seats, the page is short.
- With `--per-genre N`, each step passes over a series if that step has seated N of its genre with
  higher scores, even if it ties for the last seat. So a genre's tied series are never split, and
  stalled ones use none of its room. A newcomer that's passed over for a kept seat still competes
  for an open one, and if it wins, uses the second step's room.
- The limit gives way only if the page would have fewer qualified newcomers than kept seats,
  counting those in open seats, and one of them is left off. The kept seats that were left then go
  by Score to the newcomers that were passed over, ties together. The second step follows as usual.
- The front page comes before the ranking, and the stalled series, with their last releases, come
  after the unranked. Both are in the chart's order, with its ranks and tie marks. Newcomer says yes
  for any newcomer, whichever kind of seat it has.
- The heading gives the seats and the genre limit that were asked for, whatever was filled. Its
  numbers have commas, as in "500 of 1,000 seats".
- The JSON has the goal as `goal_episode`, and then `front_page`, with `seats`, `new_seats`,
  `per_genre` (only if it was given), `seated` (each with `rank`, `tied`, `series`, `genre`, `score`
  and `newcomer`) and `stalled` (`rank`, `tied`, `series` and `last_release`).
