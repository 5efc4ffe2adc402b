# leyn

leyn is a command for a tutor who is preparing a student to chant from the Torah at her bat mitzvah. The scroll has no vowels or melody marks, so the student learns each phrase with the marks and then without them.

You list the phrases and the days that she can practice. leyn cuts the reading into lessons, brings in new melodies gradually, spaces out reviews and keeps the last days for rehearsals. It prints weekly sheets and the date she should be ready, and it replans from what she reports.

To build it, run `stet release -o out/leyn` in this folder, and put out/ on your PATH.

## An ordinary week

You can run this example as it's shown, in an empty folder. Each command has `--today`, so that you get the same dates. In real use, leave that out, and today is the date in your time zone.

### 1. Write the file

Each student has a folder of her own. Make one named `maya`, and save this in it as `reading.txt`:

```
student: Maya
reading: Bereshit, Genesis 1:1-2
start: 2027-01-10
ceremony: 2027-03-13
practice: Sun 30
practice: Mon Wed Thu 20
knows: sof pasuk

# phrase | words | melody patterns | opening words (optional)
1:1a | 3 | etnachta | Bereshit bara
1:1b | 4 | sof pasuk
break
1:2a | 8 | katon, etnachta | Veha'aretz hayetah
break
1:2b | 6 | katon, sof pasuk | veruach Elohim
```

A `practice` line gives weekdays and her minutes on each. A `break` line marks a place where a lesson may end. There's a longer file in examples/maya.

### 2. Plan

`plan` shows the lessons and the date she should be ready. It saves nothing, so run it as often as you like.

```
$ leyn plan maya --today 2027-01-10
Maya: Bereshit, Genesis 1:1-2
Ceremony: Sat 13 Mar 2027
Ready: Sun 24 Jan 2027
Final rehearsals: Mon 8 Mar, Wed 10 Mar, Thu 11 Mar

Lesson  Phrases       Words  New melodies  Next step
     1  1:1a to 1:1b      7  etnachta      Learn with marks
     2  1:2a              8  katon         Learn with marks
     3  1:2b              6                Learn with marks
```

### 3. Print

`sheets` gives a sheet for each week, for you to send to a printer. Leave out `--weeks` to get all of them.

```
$ leyn sheets maya --weeks 1 --today 2027-01-10
...
== Week ending Sat 16 Jan 2027 ==

Sun 10 Jan: 8 minutes
  [ ]  8 min  Lesson 1: Learn with marks
                New melody: etnachta

Mon 11 Jan: 3 minutes
  [ ]  3 min  Lesson 1: Repeat with marks

Wed 13 Jan: 18 minutes
  [ ]  5 min  Lesson 1: Learn without marks
  [ ]  9 min  Lesson 2: Learn with marks
                New melody: katon
  [ ]  4 min  Lesson 3: Learn with marks

Thu 14 Jan: 7 minutes
  [ ]  4 min  Lesson 2: Repeat with marks
  [ ]  3 min  Lesson 3: Repeat with marks

Lesson 1  1:1a to 1:1b  7 words  Bereshit bara
Lesson 2  1:2a          8 words  Veha'aretz hayetah
Lesson 3  1:2b          6 words  veruach Elohim
...
```

### 4. Report

On Thursday, Maya tells you that the first three days went as her sheet said. `done` records that.

```
$ leyn done maya --on 2027-01-10..2027-01-13 --today 2027-01-14
Sun 10 Jan: lesson 1 done
Mon 11 Jan: lesson 1 done
Wed 13 Jan: lessons 1-3 done
...
```

That day, lesson 2 needs another try, but the rest goes well. `shaky` records the lesson, and `done` then fills in the rest of the day. If she hadn't practiced at all, you would run `missed`.

```
$ leyn shaky maya 2 --today 2027-01-14
Thu 14 Jan: lesson 2 shaky
Unless all went as the sheet said, print new sheets.
...
$ leyn done maya --today 2027-01-14
Thu 14 Jan: lesson 3 done; lesson 2 shaky
...
```

### 5. Reprint

Always report what she has done before you reprint, and give her the new sheets. Lesson 2 now has another day with the marks.

```
$ leyn sheets maya --weeks 1 --today 2027-01-15
...
Sun 17 Jan: 10 minutes
  [ ]  2 min  Lesson 1: Review without marks
  [ ]  4 min  Lesson 2: Repeat with marks
  [ ]  4 min  Lesson 3: Learn without marks
...
```

## The tutor's file

Each phrase needs a name of its own. Her reports go by that name, so don't reuse it for other words. A lesson can end only at a `break`, at the beginning of an aliyah or at the end of the reading. These lines are optional:

| Line | Meaning |
|-|-|
| `aliyah: Sheni` | Begins an aliyah at the next phrase. A lesson always ends there. |
| `off: 2027-02-14..2027-02-20` | No practice on this date or range. |
| `on: 2027-03-12 45` | These minutes on this date or range, whatever the weekday. |
| `knows: sof pasuk, etnachta` | Melodies that aren't new to her. |
| `lesson words: 12` | The most words in a lesson, where the breaks allow. The default is 12. |
| `lesson melodies: 1` | The most new melodies in a lesson, where the breaks allow. The default is 1. |
| `rehearsals: 3` | The number of final rehearsals. The default is 3. |
| `booked: 2027-02-25` | One of the final rehearsals is on this date, as when the sanctuary is booked. Give a line for each date, in any order. |
| `pace: 150%` | Scales all the times below, by 10% to 1000%. |

If there are aliyot, the first has to come before the first phrase, and each needs a phrase and a name of its own, whatever its case. A name begins with a letter, has no spaces and isn't `rehearsal`. You can add aliyot at any time, and she keeps her progress. Print new sheets afterward.

A booked date has to be in the final weeks, not before the start, and a practice day that's long enough for the rehearsal. An `on` line can make it one. No date can be booked twice, nor more dates than `rehearsals`. She keeps her progress if you add or remove one, but print new sheets.

## How it plans

Each lesson goes through these steps, in order.

| Step | Days since the last, at least | Seconds a word | If it's shaky, she next does |
|-|-|-|-|
| 1. Learn with marks | | 40, and 3 minutes for each new melody | step 1 |
| 2. Repeat with marks | 1 | 25 | step 2 |
| 3. Learn without marks | 1 | 40 | step 2 |
| 4. Two reviews | 2, then 4 | 10 | step 3 |
| 5. Refresh | 7, then every 14 | 5 | step 3 |

She's ready when every lesson has had both reviews, and on track if that's before the next final rehearsal, or before the ceremony if none is left. A lesson with a new melody waits until the earlier such lessons are learned with marks.

### Run-throughs

Once all of an aliyah's lessons have had both reviews, she can **run through** it, at 3 seconds a word and never in parts. A lesson that was shaky needs both reviews again first.

A run-through is the day's refresh for each of its lessons. It's due 7 days after its least recently practiced lesson was practiced. Those that are due and fit come after the day's one new lesson and before refreshing, with the longest wait first. A day that would be empty gets the first that fits, due or not, and a rehearsal day gets none. `plan` shows each aliyah's next run-through.

### Final rehearsals

The final rehearsals are of the whole reading, at 3 seconds a word. They belong in the **final weeks**, which are the 28 days before the ceremony, or 7 days for each rehearsal wanted if that's more. They're placed before anything else is planned. Each booked date gets one, and the others take the last practice days there that are long enough and not booked. Any that don't fit are missing, and she's warned. Until the final weeks begin, that warning gives their first day.

A booked rehearsal is marked "(booked)" in the list of final rehearsals. It may be the first, and so the one that she should be ready for. The days between rehearsals are ordinary days.

Once a booked date has passed without a rehearsal that counts, one more goes on the last free day, without "(booked)". That covers a day that's missed or unreported, and a ceremony that has moved. Any final rehearsal that she holds makes one up, so the extra ones are the booked dates that have passed, less the final rehearsals held, and never fewer than none. Print new sheets, since a printed day that gains or loses one is outdated. If no day is left for a rehearsal that she missed, booked or not, she's warned until she makes it up and reports `done FOLDER rehearsal`.

If she's behind, the rehearsals stay, and she uses the marks where she still needs them. Every sheet then has a warning, and says whether longer days would be enough.

## Reporting

A report is for today, unless `--on` gives another date or a range. A day with no report counts as missed.

- `done` with no lessons records the day's sheet, as replanned from her earlier reports, apart from what she has already reported for that day. `missed` with no lessons records that she did nothing.
- `done` and `missed` can also name lessons, aliyot or `rehearsal`, as in `leyn done dina Rishon 7`. `shaky` always names lessons.
- To correct a report, give it again with its date alone. A range leaves out each day that already has a report, and the reply says how many.

A lesson that's reported with its whole sheet counts only as the step on that sheet. If you correct an earlier day so that another step comes first, she goes back to that step, and the reply says which reports don't count. A lesson that you name counts as whichever step was next that day.

A run-through is recorded as its lessons. It counts only as a refresh, whether it's from a sheet or you name its aliyah. Naming an aliyah leaves alone a lesson that's shaky that day, unless you name that lesson too. An aliyah that couldn't be run through that morning is refused. So is `shaky` with an aliyah, and you should name the shaky lessons instead.

### When a sheet is outdated

After a missed day or an edit to `reading.txt`, the plan may no longer match her paper. A day's printed sheet is outdated if the day as now replanned has other lessons or run-throughs (going by their phrases) or other step titles, or has gained or lost a rehearsal. Order, minutes and an aliyah's name don't count.

`done` with no lessons is refused for a practice day whose sheet is outdated, and then it records nothing, even for the rest of a range. Name the lessons that she did instead, by the numbers that `plan` shows now.

### When you join or split lessons

Each phrase goes by its own reports alone, and a lesson is only as far along as its weakest phrase. A shaky report sends each phrase back from its own step. A report from a sheet or a run-through moves each phrase whose own next step has that title. The reply names a lesson just when a report doesn't count for the weakest of the phrases that they share.

## Saved files and exit codes

Her reports are saved in her folder, in `progress.json`. `sheets` remembers what it printed for each date in `printed.json`, and prints nothing if it can't save that.

`plan` and `sheets` exit with 1 if they warn that she's behind or short of a rehearsal. Any command exits with 2 for a mistake in its input or a file that it can't use, and with 3 if its output was lost.

## Limits that you can run into

**In the tutor's file**
- A folder that's reused for another student keeps the first one's progress, so give each student a new folder.
- Any line that begins with `#` is a comment, even if you meant it as a phrase. A comment can't end a line, where it would be read as part of that line.
- A weekday that's added to `practice` is also one in the past, and a range credits it, though her paper didn't have that day. An `off` line for those past dates prevents that.
- An `off` line with the wrong year has no effect, and gets no message.

**In her reports**
- `missed` with no lessons erases that day's other reports, even a shaky one. A report can be corrected, but not withdrawn.
- leyn can't know which paper she holds, so the latest printing of each date counts, even if it was only shown on the screen. A date that was never printed isn't checked.
- A lesson that you name as done counts as each phrase's own next step, whatever her paper had, and even for a phrase that's ahead of the rest. So after a join, a phrase can be credited with a step without marks, or a review, for a day when the lesson had the marks. If you split the lesson again and that phrase isn't as far along as `plan` says, report it as shaky.
- If she missed a review and did it later, correcting the missed day to `done` counts as both reviews, however close the days are.
- The note on days with no report covers only those since her last report. Earlier ones still count as missed.
- If you give `--on` twice, only the last one is used.

**In the final rehearsals**
- A final rehearsal is never split, so a long reading can need an `on` line that gives it a longer day.
- A rehearsal that had the marks counts toward those wanted.
- So does an extra one that she reports in the final weeks, which can hide a planned one that she misses.
- A past booking is still checked, so changing her weekdays can need an `on` line for that date.
- After the ceremony moves, a reply can say "rehearsal done" of one that no longer counts. Naming it again, with `leyn done FOLDER rehearsal --on DATE`, counts it if it's on or after the first rehearsal of the calendar as it now stands.

## What's proved, and what's only tested

What's **proved** holds for any reading, calendar and reports, and the compiler checks it. What's **only tested** has been tried on examples, some of them drawn at random.

The proofs don't cover reading the command line, the tutor's file or the saved files. Nor do they rule out a crash: indexes and overflow are checked as the program runs, and stop it.

### Lessons

It's proved that:
- Every word is in exactly one lesson, and no two phrases share a name.
- A lesson ends only at a break, at an aliyah or at the end of the reading.
- No lesson goes past the beginning of an aliyah. If there are aliyot, every lesson is in exactly one.

Reading the phrases, breaks, aliyot, dates and settings from your file is only tested. So is keeping lessons to their limits.

### Marks first

It's proved that:
- A phrase is planned without marks only after two days with them, which she reported as done or the plan has. That covers run-throughs and rehearsals too. A lesson that you named as done is taken to have had the marks if it still needed them.
- A phrase's next step is worked out from all its own reports up to today, in order. A lesson's next step is its weakest phrase's.
- For each step that a lesson has taken, each of its phrases has a day reported as done.
- A plan skips no step.

How far back a shaky lesson goes is only tested. So are the spacing of reviews, the pacing of new melodies, which work a day takes first, and that a day is given work at all.

### Run-throughs

It's proved that:
- A run-through is planned only when each of its lessons has had both reviews by that morning, going by her reports and the plan's earlier days. Each of its phrases has then had at least five days.
- A run-through that you name, or that's on a remembered sheet, is recorded as a refresh of its lessons. It never stands in for learning or for a review.

Which run-throughs a day gets, and in what order, is only tested. So are the table of aliyot, that a run-through's lessons get no line of their own, and that a reading without `aliyah` lines is unaffected.

### Her minutes

It's proved that:
- A plan has each practice day that's left, once, with the minutes that the calendar gives it. Today is left out once it has a report.
- Each step, run-through and rehearsal gets the time that its words and new melodies take at her pace, rounded up. A step or a rehearsal gets at least a minute.
- A day's times never add up to more than its minutes.

That the seconds for a word or a melody are the ones on this page is only tested.

### Final rehearsals

It's proved that:
- Your file is accepted only if each booked date is a practice day in the final weeks that's long enough, and isn't before the start.
- Each booked date that's left has a rehearsal, however far behind she is.
- The other rehearsals take the last practice days in the final weeks that are long enough and not booked. They include one for each booked date that has passed, less the final rehearsals held. If too few such days are left, each gets one.
- She's short of a final rehearsal only if every day left that could have one does.
- Each planned rehearsal is full length, and none is before the final weeks.
- No more are planned than are wanted, though any that she has already held may be on top of those.
- The number that's missing is the number wanted, less those planned and those held. Any that she reported as done for this ceremony in its final weeks counts as held.

Reading the `booked` lines is only tested, including that a good one is accepted and which line a refusal names. So are the printed list of final rehearsals, that `done rehearsal` is refused before the first of them, and that a reading without `booked` lines is unaffected.

### Warnings and the ready date

It's proved that:
- She's called late just when the plan doesn't finish every lesson's second review before the next rehearsal, or before the ceremony if there's none.
- If she isn't called late, no rehearsal needs the marks.
- A ready date before the ceremony is the first day that leaves her ready.
- The text for `plan` and `sheets` begins with a heading that has a warning if she's late, and another if a rehearsal is missing. The exit code is then 1.

The warnings' wording is only tested. So are the advice, a ready date after the ceremony, and that the warnings are also on each later sheet and in the reply to a report.

### Her reports

For any report, it's proved that:
- It changes nothing that's recorded for another date, though a correction can change what later reports count for.
- A range of two or more days changes no day that already has a report.

When you name lessons or aliyot, it's proved that:
- Lessons can be named for any one day from the start until today.
- Naming lessons records that outcome for their phrases and no others, and the day's other reports stay.
- Naming an aliyah does the same for each of its lessons that isn't shaky that day, even in part.
- An aliyah is refused with `shaky`, or if it couldn't be run through that morning. No report then changes.
- The step of a phrase outside what you named never changes, on any day. Naming a lesson as done never sets a phrase back. Both hold however the lessons were cut when her other reports were saved.

When you name nothing, it's proved that:
- `missed` credits nothing.
- `done` changes no outcome that she has already given for a lesson or a rehearsal.
- If the day has a remembered sheet, `done` credits only the rehearsal, lessons and run-throughs on it. Each lesson's printed step has to be her next one, and it never counts later as a step with another title.

These are only tested:
- `done` with no lessons credits the whole of the day's sheet, and credits just that if it was never printed.
- It's refused just when a sheet is outdated, and then records nothing. No sheet is outdated while she follows them.
- The reply says what was recorded, what a range left out and what doesn't count.
- Without `--today`, today is the date where you are.

### Her files and her paper

It's proved that:
- Remembering a printing gives each of its days just the lessons, steps, run-throughs and rehearsal that were planned. It changes no other date's sheet.
- `plan` writes nothing, and `sheets` writes only printed.json.
- A command locks the folder before it writes, and saves before it gives its sheets or confirms a report.

These are only tested:
- The printed text matches the plan and what's remembered.
- Each sheet says where to find every aliyah and lesson that its days name.
- The files hold what was recorded, and read back the same.
- A report or a printing is saved whole or not at all, through a crash or beside another command.

## For the next programmer

NOTES.md has the rules that must always hold, and the smaller ones that this page leaves out. To check a change, run `stet prove --thorough`, and then `stet test --thorough --scripts`.

| Where | What's there |
|-|-|
| src/main.stet | The command line, and all reading and writing of files. |
| src/course_file.stet | Reads the tutor's file into a course, with its lessons and aliyot. |
| src/planning.stet | Makes the plan. rehearsals.stet reserves its rehearsals, and schedule.stet fills its days. |
| src/reporting.stet | Records a report. naming.stet reads what it names, and replies.stet words the reply. |
| src/progress.stet, src/printed.stet | What's saved, and where her reports leave her. |
| src/pages.stet, src/sheets.stet | The text of `plan` and `sheets`. |
| src/specs/, src/proofs/ | The terms that the claims on reports use, and the lemmas. |
| src/scenes/ | Tests that run the real command, with a file for each subject. Those named drawn_ try random cases. |
| src/tutor.tests | A model of the rules on this page, which the drawn plans and breaks are checked against. It shares no code with the program. |
| test/ | Scripts that run the built command, on readings up to the whole Torah. |
