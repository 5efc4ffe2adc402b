#!/bin/sh
# Runs each command on a reading as long as the whole Torah, with 3,360 rehearsals booked over ten
# years.
set -eu
. "$(dirname "$0")/whole_torah.sh"

{
  printf 'start: 2027-01-01\npractice: Sun Mon Tue Wed Thu Fri Sat 1260\nrehearsals: 3362\n'
  awk 'BEGIN {
    for (year = 2036; year >= 2027; year--)
      for (month = 1; month <= 12; month++)
        for (day = 1; day <= 28; day++) printf "booked: %d-%02d-%02d\n", year, month, day
  }'
} | write_whole_torah

expect_behind plan all --today 2027-01-01 > plan
[ "$(grep -o '(booked)' plan | wc -l)" -eq 3360 ]
tr '\n' ' ' < plan | grep -q 'Sun 28 Dec (booked), Thu 8 Jan, Fri 9 Jan  WARNING'

expect_behind sheets all --weeks 5 --today 2027-01-01 > sheets
[ "$(grep -c 'FINAL REHEARSAL' sheets)" = 28 ]

"$PROGRAM" done all --on 2027-01-01..2027-01-31 --today 2027-01-31 > report
grep -q '^Final rehearsals: 28 done, Mon 1 Feb (booked)' report
"$PROGRAM" shaky all 1 --today 2027-02-01 > /dev/null
"$PROGRAM" missed all rehearsal --today 2027-02-01 > report
tr '\n' ' ' < report | grep -q 'Sun 28 Dec (booked), Wed 7 Jan, Thu 8 Jan, Fri 9 Jan  WARNING'
[ "$(grep -c 'no day left' report)" = 0 ]

# She loses all the other booked ones, and each of the last nine days makes one up.
"$PROGRAM" missed all --on 2027-02-02..2036-12-31 --today 2036-12-31 > report
grep -q 'no day left for 3,325 final rehearsals of the 3362 wanted' report
