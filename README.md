# leyn

Divides a bat mitzvah Torah reading into daily practice. It cuts the reading into lessons, brings in new melodies gradually, spaces out reviews, has her run through each aliyah once she knows it, and keeps the last days for rehearsals. It prints weekly sheets and the date she should be ready, and replans from what she reports.

## Running it

Build it with `stet release -o out/leyn`, and put out/ on your PATH. Each student has a folder, with the tutor's `reading.txt` in it. Her reports are saved beside that, in `progress.json`, and `sheets` remembers what it printed for each date in `printed.json`. If it can't save that, it prints no sheets.

    cp -r examples/maya /tmp/maya
    leyn plan /tmp/maya --today 2027-01-10                # the lessons and the ready date
    leyn sheets /tmp/maya --weeks 1 --today 2027-01-10    # leave out --weeks for all of them
    leyn done /tmp/maya --today 2027-01-10                # she did the day's sheet
    leyn done /tmp/maya --on 2027-01-11..2027-01-13 --today 2027-01-14
    leyn shaky /tmp/maya 2 --on 2027-01-13 --today 2027-01-14    # lesson 2 needs another try
    leyn missed /tmp/maya --today 2027-01-14

In real use, leave out `--today`, and today is the date in your time zone. `done` and `missed` can also name lessons, aliyot or `rehearsal`. To correct a report, give it again with its date alone. A range leaves out each day that already has a report, and the reply says how many. A day with no report counts as missed.

A lesson that's reported with its whole sheet counts only as the step on that sheet. If you correct an earlier day so that another step comes first, she goes back to that step, and the reply says which reports don't count. A lesson that you name counts as whichever step was next that day.

If you join or split lessons, each phrase goes by its own reports alone, and a lesson is only as far along as its weakest phrase. Shaky sends each phrase back from its own step. A report from a sheet or a run-through moves each phrase whose own next step has that title. The reply names a lesson just when a report doesn't count for the weakest of the phrases that they share.

**A lesson that you name as done counts as each phrase's own next step, even for one that's ahead of the rest.** So after a join, a phrase can be credited with a step without marks, or a review, for a day when the lesson had the marks. If you split the lesson again and that phrase isn't as far along as `plan` says, report it as shaky.

A run-through is recorded as its lessons, and counts only as a refresh, whether it's from a sheet or named, as in `leyn done dina Rishon 7`. Naming an aliyah leaves alone a lesson that's shaky that day, unless you name that lesson too. An aliyah that couldn't be run through that morning is refused, and so is `shaky` with an aliyah: name the shaky lessons.

`done` with no lessons is refused if a practice day's printed sheet is outdated, and then it records nothing, even for the rest of a range. Name the lessons that she did instead, by the numbers that `plan` shows now. A sheet is outdated if the day as now replanned has other lessons or run-throughs (going by their phrases) or other step titles, or has gained or lost a rehearsal, as can happen after a missed day or an edit to `reading.txt`. Order, minutes and an aliyah's name don't count, and a date that was never printed isn't checked.

The program can't know which paper she holds, so **the latest printing of each date counts**, even if it was only shown on the screen. Report what she has done before you reprint, and give her the new sheets. `plan` saves nothing.

`plan` and `sheets` exit with 1 if they print a warning that she's behind or short of a rehearsal. Any command exits with 2 for a mistake in its input or a file that it can't use, and with 3 if its output was lost.

## The tutor's file

    student: Maya
    reading: Bereshit, Genesis 1:1-2
    start: 2027-01-10
    ceremony: 2027-03-13
    practice: Sun 30
    practice: Mon Wed Thu 20

    # phrase | words | melody patterns | opening words (optional)
    1:1a | 3 | etnachta | Bereshit bara
    1:1b | 4 | sof pasuk
    break
    1:2a | 8 | revia, katon, etnachta

`practice` gives weekdays and her minutes on each. A lesson can end only at a `break` or an aliyah. Each phrase needs a name of its own, which her reports go by, so don't reuse a name for other words. These lines are optional:

| Line | Meaning |
|-|-|
| `aliyah: Sheni` | Begins an aliyah at the next phrase. A lesson always ends there. |
| `off: 2027-02-14..2027-02-20` | No practice on this date or range. |
| `on: 2027-03-12 45` | These minutes on this date or range, whatever the weekday. |
| `knows: sof pasuk, etnachta` | Melodies that aren't new to her. |
| `lesson words: 12` | The most words in a lesson, where the breaks allow. The default is 12. |
| `lesson melodies: 1` | The most new melodies in a lesson, where the breaks allow. The default is 1. |
| `rehearsals: 3` | The number of final rehearsals. The default is 3. |
| `booked: 2027-02-25` | One of the final rehearsals is on this date, as when the sanctuary is booked. Give a line for each date, in any order. |
| `pace: 150%` | Scales all the times below, by 10% to 1000%. |

If there are aliyot, the first has to come before the first phrase, and each needs a phrase and a name of its own, whatever its case. A name begins with a letter, has no spaces and isn't `rehearsal`. You can add aliyot at any time, and she keeps her progress. Print new sheets afterward.

A booked date has to be in the final weeks, not before the start, and a practice day that's long enough for the rehearsal. An `on` line can make it one. No date can be booked twice, nor more dates than `rehearsals`. She keeps her progress if you add or remove one, but print new sheets.

## How it plans

| Step | Days since the last, at least | Seconds a word | If it's shaky, she next does |
|-|-|-|-|
| 1. Learn with marks | | 40, and 3 minutes for each new melody | step 1 |
| 2. Repeat with marks | 1 | 25 | step 2 |
| 3. Learn without marks | 1 | 40 | step 2 |
| 4. Two reviews | 2, then 4 | 10 | step 3 |
| 5. Refresh | 7, then every 14 | 5 | step 3 |

She's ready when every lesson has had both reviews, and on track if that's before the first final rehearsal. A lesson with a new melody waits until the earlier such lessons are learned with marks.

Once all of an aliyah's lessons have had both reviews, she can **run through** it, at 3 seconds a word and never in parts. That's the day's refresh for each of its lessons. It's due 7 days after its least recently practiced lesson was practiced. Those that are due and fit come after the day's one new lesson and before refreshing, with the longest wait first. A day that would be empty gets the first that fits, due or not, and a rehearsal day gets none. `plan` shows each aliyah's next run-through.

The final rehearsals are of the whole reading, at 3 seconds a word. They belong in the **final weeks**, which are the 28 days before the ceremony, or 7 days for each rehearsal wanted if that's more. They're placed before anything else is planned. Each booked date gets one, and the others take the last practice days there that are long enough and not booked. Any that don't fit are missing, and she's warned. Until the final weeks begin, that warning gives their first day.

A booked rehearsal is marked "(booked)" in the list of final rehearsals. It may be the first, and so the one that she should be ready for. The days between rehearsals are ordinary days.

Once a booked date has passed without a rehearsal that counts, one more goes on the last free day, without "(booked)". That covers a day that's missed or unreported, and a ceremony that has moved. Any final rehearsal that she holds makes one up, so the extra ones are the booked dates that have passed, less the final rehearsals held, and never fewer than none. Print new sheets, since a printed day that gains or loses one is outdated. If no day is left for a rehearsal that she missed, booked or not, she's warned until she makes it up and reports `done FOLDER rehearsal`.

If she's behind, the rehearsals stay, and she uses the marks where she still needs them. Every sheet then has a warning, and says whether longer days would be enough.

## What's proved, and what's tested

The proofs hold for any reading, calendar and reports. They don't cover reading the command line, the tutor's file or the saved files. Nor do they rule out a crash: indexes and overflow are checked at run time, and stop the program.

**Lessons**
- Proved: every word is in exactly one lesson, and a lesson ends only at a break, at an aliyah or at the end of the reading. No two phrases share a name.
- Proved: no lesson goes past the beginning of an aliyah, and if there are aliyot, every lesson is in exactly one.
- Only tested: reading the phrases, breaks, aliyot, dates and settings from the tutor's file, and keeping lessons to their limits.

**Marks first**
- Proved: a phrase is planned without marks, alone, in a run-through or in a rehearsal, only after two days with marks, which she reported as done or the plan has. A lesson that was named as done is taken to have had the marks if it still needed them.
- Proved: each phrase's next step is worked out from all its own reports up to today, in order, and a lesson's is its weakest phrase's. For each step that a lesson has taken, each of its phrases has a day reported as done. A plan skips no step.
- Only tested: how far back a shaky lesson goes, the spacing of reviews, the pacing of new melodies, which work a day takes first, and that a day is given work at all.

**Run-throughs**
- Proved: a run-through is planned only when each of its lessons has had both reviews by that morning, going by her reports and the plan's earlier days. Each of its phrases has then had at least five days.
- Proved: a run-through, whether named or from a remembered sheet, is recorded as a refresh of its lessons. It never stands in for learning or for a review.
- Only tested: which run-throughs a day gets and in what order, that their lessons get no line of their own, the table of aliyot, and that nothing changes without `aliyah` lines.

**Her minutes**
- Proved: a plan has each practice day that's left, once, with the minutes that the calendar gives it. Today isn't one once it has a report.
- Proved: each step, run-through and rehearsal gets the time that its words and new melodies take at her pace, rounded up. A step or a rehearsal gets at least a minute. A day's times never add up to more than its minutes.
- Only tested: that the seconds for a word or a melody are those given above.

**Rehearsals and warnings**
- Proved: a tutor's file is accepted only if each booked date is a practice day in the final weeks that's long enough, and not before the start. However far behind she is, each such date that's left has a rehearsal.
- Proved: the other rehearsals take the last practice days in the final weeks that are long enough and not booked. They include one for each booked date that has passed, less the final rehearsals held. If too few such days are left, each gets one.
- Proved: she's short of a final rehearsal only if every day left that could have one does.
- Proved: no more rehearsals are planned than are wanted, though any that she has already held may be on top of those. Each is full length, and none is before the final weeks.
- Proved: the number that's missing is the number wanted, less those planned and those held. Any that she reported as done for this ceremony in its final weeks counts as held, so an extra one can hide a planned one that she misses.
- Proved: she's called late just when the plan doesn't finish every lesson's second review before the next rehearsal, or before the ceremony if there's none. If she isn't, no rehearsal needs the marks. A ready date before the ceremony is the first day that leaves her ready.
- Proved: the text for `plan` and `sheets` begins with a heading that has a warning if she's late and another if a rehearsal is missing, and their exit code is then 1.
- Only tested: the warnings' wording, that they're also on each later sheet and in the reply to a report, a ready date after the ceremony, the advice, and that `done rehearsal` is refused before the first final rehearsal.
- Only tested: reading the `booked` lines, that a good one is accepted, the line that a refusal names, the list of final rehearsals, and that nothing changes without `booked` lines.

**Her reports**
- Proved: a report changes nothing that's recorded for another date, though a correction can change what later reports count for. A range of two or more days changes no day that already has a report. `missed` with no lessons credits nothing.
- Proved: naming lessons records that outcome for their phrases and no others, and the day's other reports stay. Lessons can be named for any one day from the start until today.
- Proved: naming an aliyah does the same for each of its lessons that isn't shaky that day, even in part. It's refused if it couldn't be run through that morning, or with `shaky`, and then no report changes.
- Proved: naming lessons or aliyot never changes the step of a phrase outside them, on any day. Naming a lesson as done never sets a phrase back. Both hold however the lessons were cut when her other reports were saved.
- Proved: `done` with no lessons changes no outcome that she has already given for a lesson or a rehearsal.
- Proved: if the day has a remembered sheet, `done` with no lessons credits only the rehearsal, lessons and run-throughs on it. Each lesson's printed step has to be her next one, and it never counts later as a step with another title.
- Only tested: that `done` with no lessons credits the whole of the day's sheet, and just that if it was never printed. That it's refused just when a sheet is outdated, and then records nothing. That none is outdated while she follows them. What the reply says was recorded, left out of a range or not counted. That without `--today`, today is the date where the user is.

**Her files and her paper**
- Proved: remembering a printing gives each of its days just the lessons, steps, run-throughs and rehearsal that were planned, and changes no other date's sheet.
- Proved: `plan` writes nothing, and `sheets` writes only printed.json. A command locks the folder before it writes, and saves before it gives its sheets or confirms a report.
- Only tested: that the printed text matches the plan and what's remembered, that each sheet says where to find every aliyah and lesson that its days name, that the files hold what was recorded and read back the same, and that a report or a printing is saved whole or not at all, through a crash or beside another command.

src/tutor.tests checks the printed pages for drawn readings, calendars and reports against the rules on this page, and shares no code with the program.
