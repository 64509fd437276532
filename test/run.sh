#!/bin/sh
# Tests the output and exit codes of the built program, $PROGRAM. It runs in an empty folder.
set -e

cat > counts.csv <<'END'
series,genre,episode,week,started,continued,next_released
Moth,fantasy,1,2026-11-02,10,7,2026-11-09
END
"$PROGRAM" --as-of 2027-01-04 counts.csv > out
grep -q '^ *1  Moth  *fantasy' out

echo 'Moth,fantasy,2,2026-11-09,7,8,2026-11-16' >> counts.csv
code=0
"$PROGRAM" --as-of 2027-01-04 counts.csv > out 2> err || code=$?
test "$code" = 1
test ! -s out
grep -qF '"Moth", episode 2: more readers continued than started' err

# A chart that couldn't be written mustn't pass for a whole one.
code=0
head -n 2 counts.csv | "$PROGRAM" --as-of 2027-01-04 > /dev/full 2> err || code=$?
test "$code" = 3
grep -qF 'the output is incomplete' err
