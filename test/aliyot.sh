#!/bin/sh
# Runs each command on a reading as long as the whole Torah, in its 378 aliyot, with ten years to
# learn it.
set -eu
. "$(dirname "$0")/whole_torah.sh"

an_hour_a_day | write_whole_torah 53

# The table's rows look like "A2  28-45  212  4  Sun 14 Mar".
expect_behind plan all --today 2027-01-10 > plan
[ "$(awk '$1 ~ /^A[0-9]+$/ { count++; words += $3 } END { print count, words }' plan)" = '378 80000' ]

expect_behind sheets all --today 2027-01-10 > sheets
grep -q ' 4 min  A1: Run through without marks$' sheets
grep -q '^A1  *p1 to p53  *212 words$' sheets

"$PROGRAM" done all --on 2027-01-10..2027-06-10 --today 2027-06-10 > report
[ "$(grep '^Ready' report)" = "$(grep '^Ready' plan)" ]

"$PROGRAM" done all a1 --today 2027-06-11 > report
grep -qx "Fri 11 Jun: lessons $(awk '$1 == "A1" { print $2 }' plan) done" report
