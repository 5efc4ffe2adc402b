#!/bin/sh
# Runs each command on a reading as long as the whole Torah, with ten years to learn it. That
# isn't enough, which is the slowest case, since the search for advice plans it again and again.
set -eu
. "$(dirname "$0")/whole_torah.sh"

an_hour_a_day | write_whole_torah

expect_behind plan all --today 2027-01-10 > plan
grep -q 'Final rehearsals: Mon 5 Jan, Tue 6 Jan, Wed 7 Jan' plan

# The table's rows look like "30  p36 to p38  12  ...", or have a single phrase.
words=$(awk '$1 ~ /^[0-9]+$/ { total += ($3 == "to" ? $5 : $3) } END { print total }' plan)
[ "$words" = 80000 ]

expect_behind sheets all --today 2027-01-10 > sheets
[ "$(grep -c 'FINAL REHEARSAL of the whole reading, with marks for lessons' sheets)" = 3 ]

# She never starts the last lesson, so only the rehearsals' week lists it.
[ "$(grep -c '^Lesson .* to p20000 ' sheets)" = 1 ]

"$PROGRAM" done all --on 2027-01-10..2027-04-10 --today 2027-04-10 > report
[ "$(grep '^Ready' report)" = "$(grep '^Ready' plan)" ]
"$PROGRAM" shaky all 1 --today 2027-04-11 > /dev/null
"$PROGRAM" missed all --on 2027-04-12..2036-12-01 --today 2036-12-01 > report
grep -q WARNING report
