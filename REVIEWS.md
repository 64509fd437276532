# Reviews

## 2027-01-07, at 5c3a46f
Three bugs, all in the statistics, which aren't proved. To see one, save the script at the end as
gen.py and run `python3 gen.py 1a | tmp/main --as-of 2027-01-04`.

### Bugs, worst first
**1. Five lucky readers beat the large audience that stays best.** Rule 5 in NOTES.md says that they
never do. In both cases, Five has five readers who all reach episode 10. Big has at least 1,000, is
well read in all nine episodes, and in each of them keeps a larger share than any other well-read
series. So Big should rank above Five.
- Case 1a has three comedies that bring 31.8% of their readers to episode 10, and ten dramas that
  bring 18.0%. Big is a drama that brings 362 of 1,000, and Five is a comedy. The program ranks Five
  4th with 28.2%, and Big 5th with 25.6%. It also happened with 30 series in each genre that varied
  a little at random (a standard deviation of 0.1 in log odds), but not at 0.2.
- Case 1b has just the two series. Big keeps 30% of 100,000 readers after episode 1, and then 80%,
  90% and 95% from there on. The program ranks Five first with 20.8%, and Big second with 15.6%.
  With `--front 1`, Five has the only seat. Five still won with a second large series beside Big,
  but not with three or four large series in all.

**2. An episode that every reader leaves isn't flagged, and its series gets a good score.** Both
cases have 100 comedies of 5,000 readers, which keep from 56% to 64% after episode 1.
- In case 2a, none of Dead's 100 readers continues, and their wait has ended. SPEC.md asks for the
  episodes where unusually many leave, and 100 of 100 where 40 are typical is as plain as that can
  be. It also asks for a cautious ranking, and 0 of 100 rules out a share much above 3%. The program
  lists no drop, and says that it's 95% sure that 42.6% of Dead's readers reach episode 2.
- In case 2b, none of Dead's 50 readers continues, and 2,400 of Fair's 5,000 do. Fair should rank
  higher. The program gives Dead 48.2% and Fair 47.6%, and lists no drop.
- The other series needn't be that alike. Among 300 that mostly keep from 51% to 70%, 0 of 50 wasn't
  flagged either, and scored 34.1%.

**3. On a large platform, a small genre's typical retention is far from that of any of its series.**
Case 3 has 1,000 comedies that keep from 56% to 64% after episode 1, and six horror series of 5,000
readers that keep from 29% to 31%. SPEC.md asks for a typical pattern for each genre, and README.md
says that six well-read series set their own standard for drops. So horror's typical share should be
near 30%, with no drop. The program prints 54.1%, and flags all six for losing about 70% where 45.9%
is "Typical". Beside 3,000 such comedies, twelve horror series got 52.0% and were all flagged.
NOTES.md does say that the platform's pull on a genre has no limit, but not that it can outweigh
30,000 readers who agree.

### For the owner to decide
README.md or NOTES.md names all of these gaps but the last. I tried them, and they could hurt a
user.
- **The genre limit gives way, which its ticket doesn't allow for.** With `--front 4 --per-genre 1`
  and just two newcomers, both fantasy, both get kept seats. With `--new-seats 3` added, only one is
  seated. These are the two open questions in NOTES.md.
- **One reader can move the goal for everyone.** On a platform that had reached episode 2, one row
  with one reader who left episode 6 cut ten series' scores from 39-55% to 6-8%, and that row's
  series passed two with 5,000 readers. On a smaller platform, it also stalled the only real series,
  and took the only seat with a score of 0.0%.
- **A few friends can buy the top place.** Added to the example, a comedy whose 20 readers all go on
  to episode 2 ranks first and is seated. In a new genre, 12 readers who all reach episode 10 are
  enough to rank first.
- **An abandoned series can keep its seat for ever.** One that released episode 10 in 2020, and
  nothing since, took the only seat. A three-episode story from four months ago got none.
- **A file that's cut short can be accepted.** If `continued` is the last column,
  and the file ends in the middle of a number, 70 is read as 7 with no warning. CSV doesn't
  need a last line break, so I don't count it as a bug.

### What else I tried, and found right
- The 22 given cases and the ticket's 8, which match exactly, and wrong and huge options.
- A byte-order mark, CR LF, quotes, control characters, odd numbers and dates, the same file twice,
  an empty file, a folder, a link, and the program's own output as its input.
- 4,000 drawn platforms with counts from 0 to ten billion: no panic, and no score above Expected.
- On 150 drawn platforms, that a reader who stays never lowers a score and one who leaves never
  raises it, that thin episodes change no pattern or other score, and that row order doesn't matter.
- Genres' fits against a grid search of the same model, which found no better peak.
- 50,000 series in a million rows (18 s), 3,000 genres with their own patterns (13 s), 100,000 tied
  series (5 s), and 200,000 episodes, 20 years of weeks or 500,000 bad rows (under 3 s each).

### The script
```python
import sys
def series(name, genre, readers):  # Those who start each episode, and then those who go on.
    for at in range(len(readers) - 1):
        print(f"{name},{genre},{at + 1},2026-11-02,{readers[at]},{readers[at + 1]},2026-11-09")
print("series,genre,episode,week,started,continued,next_released")
case = sys.argv[1]
if case == "1a":
    series("Five", "comedy", [5] * 10)
    series("Big", "drama", [1000, 620, 508, 462, 444, 426, 409, 393, 377, 362])
    for i in range(3):
        series(f"C{i}", "comedy", [50000, 30000, 24000, 21600, 20520, 19494, 18519, 17593, 16713, 15877])
    for i in range(10):
        series(f"D{i}", "drama", [50000, 25000, 17500, 14875, 13685, 12590, 11583, 10656, 9804, 9020])
if case == "1b":
    series("Five", "comedy", [5] * 10)
    series("Big", "comedy", [100000, 30000, 24000, 21600, 20520, 19494, 18519, 17593, 16713, 15877])
if case in ("2a", "2b"):
    for i in range(100): series(f"C{i}", "comedy", [5000, 2800 + 4 * i])
    series("Dead", "comedy", [100 if case == "2a" else 50, 0])
    if case == "2b": series("Fair", "comedy", [5000, 2400])
if case == "3":
    for i in range(1000): series(f"C{i}", "comedy", [5000, 2800 + 2 * (i % 200)])
    for i in range(6): series(f"H{i}", "horror", [5000, 1450 + 20 * i])
```

## 2027-01-07, at 098b63c
A second review of the same code, which looks where the one above didn't. It found three more bugs,
also in the statistics, and numbers them on from there. To see one, save the script at the end as
gen2.py and run `python3 gen2.py 4 5000 | tmp/main --as-of 2027-01-04`.

### Bugs, worst first
**4. One series' broken episode sends a good newcomer to the bottom, and hides another's drop.**
Case `4 0` has 50 comedies of 5,000 readers, which all keep from 88% to 92% after episode 3. Drop
keeps 70% there. New has 200 readers, and keeps more than any other series in both of its episodes.
Case `4 5000` adds Dead, whose readers all leave after episode 3, as they would at a broken link.

| | `4 0` | `4 5000` |
|-|-|-|
| Typical share who continue after episode 3 | 89.6% | 81.2% |
| New's score and rank | 33.5%, =9 of 52 | 22.1%, 52 of 53 |
| New is seated with `--front 10 --new-seats 0` | yes | no |
| Drop's episode 3 is flagged | yes | no |

The right answer is about the same in both cases. SPEC.md asks for a typical pattern, a fair chance
for newcomers, and the episodes where unusually many leave. But 81.2% is far below all 50 ordinary
series, New now ranks below even Drop, and losing 30% of 2,460 readers where they lose 10% isn't
flagged. README.md allows drops to hide each other only "on a platform of very few series".
- It happens on the example too. Add a fantasy whose episodes 1 to 3 keep 1,200 of 2,000, 1,000 of
  1,200 and 0 of 1,000. Moth & Mortar falls from 28.8% and 4th to 4.2% and 9th.
- The episode needn't lose everyone. On five drawn platforms of 100 series in five genres, a good
  newcomer ranked 5th to 13th. With one more series in its genre that kept 10% at episode 3, it
  ranked 65th to 87th, and a drop like Drop's was hidden every time.

**5. Ordinary episodes of long series are flagged in bulk, from episode 20 on.** Case `5 200` has ten
identical series of 200 episodes. Each episode loses a smaller share than the one before, as when
the readers who remain are the loyal ones. No episode is unusual, so there should be no drop. The
program lists 100: episodes 20 to 29 of every series. It says that episode 20 loses 4.6% where 1.3%
is "Typical", though every series loses 4.6% there. Episode 19 loses 4.9%, and isn't flagged.
README.md says that episodes from 20 on share a pattern, but gives no such limit.
- On a drawn platform of 100 series with 30 to 400 episodes and no planted drop, it listed 702
  drops. Episode 20 was flagged for 82 of the series, and episode 19 for none.
- One long series is enough. Beside one of 300 episodes that loses 0.5% at each from the 20th, ten
  that lose about 4% at episodes 20 to 22 gave 27 drops.

**6. On a small platform, a newcomer falls from first to last by keeping more readers.** Case 6 has
two established comedies, which keep 55% and 56% after episode 1, and New, which has only that
episode. If 900 of New's 1,000 readers continue (`6 900`), it scores 30.1% and ranks first. If 990
do (`6 990`), it scores 27.9% and ranks last. The other two scores don't move. It should rank no
lower, since the chart is of how well series keep readers, and README.md says "that keeping more
readers never lowers a score or a rank within a genre". Rule 9 in NOTES.md isn't broken, since it
holds only under the same pattern, and New's own counts help to shape that.
- On 400 drawn platforms with 1 to 20 other series, I raised a newcomer from 800 to 1,000 of 1,000
  in steps. Its score fell at some step on 309, by up to 11.5 points, and its rank on 38. It never
  happened with 20 others.

### For the owner to decide
NOTES.md gives the rules behind both of these, but not what follows from them.
- **An export without the first episodes gives a chart of zeros.** If no series has a row before
  episode 4, five series of 5,000 readers that keep from 80% to 99% at each of episodes 4 to 9 all
  tie at 0.0%, with no warning. With only episode 1 missing, 99% and 95% tie for first.
- **A placeholder date makes waiting readers lost.** If an export gives 1970-01-01 or 0001-01-01 for
  a `next_released` that should be blank, it's accepted, and all of that episode's readers from
  settled weeks count as lost. By bug 4, that can hurt other series too.

### What else I tried, and found right
- Running it through a link, from the PATH, from a folder with an odd name, with no environment, in
  another locale and time zone, without main.foreign, and 30 times at once.
- Input from a pipe that's named as a file, a file name that isn't UTF-8, closed standard streams,
  and a full disk.
- Column names that are the same once trimmed, blank columns and lines, lone CRs, stray quotes, line
  numbers after a cell of several lines, and the largest episode number.
- Titles such as `#1 Fan`, `null` and `series`, and ones with wide, right-to-left or joined letters.
- 629 scores on small platforms, against sampling from the printed patterns. They were from 1.7
  points too low to 4.9 too high, which README.md allows.
- Whether ties flood the front page where most series have a few readers. It ran over by at most 4.
- 3,000 series of 200 episodes with up to a million readers (10 s, about 200 MB), 30,000 genres with
  `--front 10000 --per-genre 1` (2 s), and 5,000 series with billions of readers (1 s).

### The script
```python
import sys
def series(name, shares, readers=5000):  # The share who go on after each episode.
    for episode, share in enumerate(shares, 1):
        stay = round(readers * share)
        print(f"{name},comedy,{episode},2026-11-02,{readers},{stay},2026-11-09")
        readers = stay
print("series,genre,episode,week,started,continued,next_released")
case, n = sys.argv[1], int(sys.argv[2])
later = [0.93, 0.94, 0.96, 0.96, 0.96, 0.96]
if case == "4":  # n readers start Dead.
    for i in range(50): series(f"C{i}", [0.55 + i / 500, 0.82, 0.88 + i % 5 / 100] + later)
    series("New", [0.75, 0.88], 200)
    series("Drop", [0.6, 0.82, 0.7] + later)
    if n: series("Dead", [0.6, 0.82, 0], n)
if case == "5":  # Each series has n episodes.
    for i in range(10): series(f"C{i}", [1 - 1 / (k + 1.5) for k in range(1, n)], 100000)
if case == "6":  # n of New's readers continue.
    for i in range(2): series(f"C{i}", [0.55 + i / 100, 0.82, 0.9] + later)
    series("New", [n / 1000], 1000)
```
