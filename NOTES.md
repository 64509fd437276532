# Notes

## Open questions about the spec
- **Is a "starting week" the week in which readers started the episode, or the series?** We take it
  to be the episode. A series' starting week doesn't say when its readers reached a later episode,
  so it can't say when their wait ends. Counts grouped that way would make slow readers look lost.
- **How long is the waiting period, and when does it begin?** We take 14 days unless told otherwise,
  from the end of the week or from the next episode's release, whichever is later. So the counts
  have to give that release date, which the spec doesn't mention.
- **Which series are eligible?** We take any with at least one reader whose wait has ended on one of
  episodes 1 to 9, which are the ones that are scored.
- **Does a bad count reject its row, or the whole file?** We reject the file, since a chart that
  left the row out would still look complete.

## Rules that must always hold
1. A reader who still has time to continue is never counted as lost.
2. Every eligible series is on the chart exactly once.
3. Series with the same score share a rank and are shown as tied, and a higher score ranks higher.
4. Counts in which more people continue than started are rejected, with the episode named.
5. A handful of lucky readers doesn't beat a large audience that stays, and a handful of unlucky
   ones doesn't get an episode flagged.
6. The order of the rows makes no difference to the chart.
