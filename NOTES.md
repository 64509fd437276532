# Notes

## Open questions about the spec
- **Is a "starting week" the week in which readers started the episode, or the series?** We take it
  to be the episode. A series' starting week doesn't say when its readers reached a later episode,
  so it can't say when their wait ends. Counts grouped that way would make slow readers look lost.
- **How long is the waiting period, and when does it begin?** We take 14 days unless told otherwise,
  from the end of the week or from the next episode's release, whichever is later. So the counts
  have to give that release date, which the spec doesn't mention.
- **Which series are eligible?** We take any with at least one reader whose wait has ended on one of
  episodes 1 to 9, which are the ones that are scored.
- **Does a bad count reject its row, or the whole file?** We reject the file, since a chart that
  left the row out would still look complete.

## Rules that must always hold
1. A reader who still has time to continue is never counted as lost.
2. Every eligible series is on the chart exactly once.
3. Series with the same score share a rank and are shown as tied, and a higher score ranks higher.
4. Counts in which more people continue than started are rejected, with the episode named.
5. A handful of lucky readers doesn't beat a large audience that stays, and a handful of unlucky
   ones doesn't get an episode flagged.
6. The order of the rows makes no difference to the chart.

## Other rules
- Titles and genres are compared exactly, apart from spaces at either end.
- Columns may come in any order, and extra ones are ignored.
- Every bad row is reported, as far as the file can be read as CSV. A row is also bad if a count is
  negative, a name is blank, its episode is below 1, it repeats an episode's week, it contradicts an
  earlier row's genre or `next_released`, or readers continued though `next_released` is blank.
- An episode can have at most ten billion readers.
- A week or a release that's after `--as-of` isn't an error. Its readers are waiting.
- More readers may start an episode than continued from the one before, and episodes may be missing.
- Those who continue early in a week that's still waiting are set aside with the rest of that week.
- Scores are rounded down to a tenth of a percent, and tie if they're then equal. Tied series are
  listed by title, in byte order, and the next rank is skipped, as in 1, =2, =2, 4.
- A series that ends before episode 10 is given its genre's pattern for the rest.
- Patterns are learned for episodes 1, 2, 3, 4-5, 6-9, 10-19 and 20 on. Where fewer than three of a
  genre's series have evidence, it takes the whole platform's pattern. Where no series has any, the
  platform's is that of the episodes before, or an even chance if there's none at all.
- A pattern counts for between 2 and 1,000 readers.
- Drops are looked for in every episode, and are listed by title and then episode.
