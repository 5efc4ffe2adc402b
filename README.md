# leyn

Divides a bat mitzvah Torah reading into daily practice. It cuts the reading into lessons, brings in new melodies gradually, spaces out reviews and keeps the last days for rehearsals. It prints weekly sheets and the date she should be ready, and replans from what she reports.

## Running it

Build it with `stet release -o out/leyn`, and put out/ on your PATH. Each student has a folder, with the tutor's `reading.txt` in it. Her reports are saved beside that, in `progress.json`, and `sheets` remembers what it printed for each date in `printed.json`. If it can't save that, it prints no sheets.

    cp -r examples/maya /tmp/maya
    leyn plan /tmp/maya --today 2027-01-10                # the lessons and the ready date
    leyn sheets /tmp/maya --weeks 1 --today 2027-01-10    # leave out --weeks for all of them
    leyn done /tmp/maya --today 2027-01-10                # she did the day's sheet
    leyn done /tmp/maya --on 2027-01-11..2027-01-13 --today 2027-01-14
    leyn shaky /tmp/maya 2 --on 2027-01-13 --today 2027-01-14    # lesson 2 needs another try
    leyn missed /tmp/maya --today 2027-01-14

In real use, leave out `--today`. `done` and `missed` can also name lessons, or `rehearsal`. To correct a report, give it again. A day with no report counts as missed.

`done` with no lessons is refused if a practice day's printed sheet is outdated, and then it records nothing, even for the rest of a range. Name the lessons that she did instead, by the numbers that `plan` shows now. A sheet is outdated if the day as now replanned has other lessons (going by their phrases) or other step titles, or has gained or lost a rehearsal, as can happen after a missed day or an edit to `reading.txt`. Order and minutes don't count, and a date that was never printed isn't checked.

The program can't know which paper she holds, so **the latest printing of each date counts**, even if it was only shown on the screen. Report what she has done before you reprint, and give her the new sheets. `plan` saves nothing.

`plan` and `sheets` exit with 1 if they print a warning that she's behind or short of a rehearsal. Any command exits with 2 for a mistake in its input or a file that it can't use, and with 3 if its output was lost.

## The tutor's file

    student: Maya
    reading: Bereshit, Genesis 1:1-2
    start: 2027-01-10
    ceremony: 2027-03-13
    practice: Sun 30
    practice: Mon Wed Thu 20

    # phrase | words | melody patterns | opening words (optional)
    1:1a | 3 | etnachta | Bereshit bara
    1:1b | 4 | sof pasuk
    break
    1:2a | 8 | revia, katon, etnachta

`practice` gives weekdays and her minutes on each. A lesson can end only at a `break`. Each phrase needs a name of its own, which her reports go by, so don't reuse a name for other words. These lines are optional:

| Line | Meaning |
|-|-|
| `off: 2027-02-14..2027-02-20` | No practice on this date or range. |
| `on: 2027-03-12 45` | These minutes on this date or range, whatever the weekday. |
| `knows: sof pasuk, etnachta` | Melodies that aren't new to her. |
| `lesson words: 12` | The most words in a lesson, where the breaks allow. The default is 12. |
| `lesson melodies: 1` | The most new melodies in a lesson, where the breaks allow. The default is 1. |
| `rehearsals: 3` | The number of final rehearsals. The default is 3. |
| `pace: 150%` | Scales all the times below, by 10% to 1000%. |

## How it plans

| Step | Days since the last, at least | Seconds a word | If it's shaky, she next does |
|-|-|-|-|
| 1. Learn with marks | | 40, and 3 minutes for each new melody | step 1 |
| 2. Repeat with marks | 1 | 25 | step 2 |
| 3. Learn without marks | 1 | 40 | step 2 |
| 4. Two reviews | 2, then 4 | 10 | step 3 |
| 5. Refresh | 7, then every 14 | 5 | step 3 |

She's ready when every lesson has had both reviews, and on track if that's before the first final rehearsal. A lesson with a new melody waits until the earlier such lessons are learned with marks.

The final rehearsals are of the whole reading, at 3 seconds a word. They take the last practice days that are long enough, before anything else is planned. If she's behind, they stay, and she uses the marks where she still needs them. Every sheet then has a warning, and says whether longer days would be enough.

## What's proved, and what's tested

Proved, for any reading, calendar and progress, whenever a plan is made:
- Every word is in exactly one lesson, and a lesson ends only at a break or at the end of the reading.
- No date is planned twice, and the minutes planned for a day never add up to more than the calendar gives it.
- A lesson is planned without marks, alone or in a rehearsal, only if her progress shows it learned with marks or its repeat with marks is planned for an earlier day.
- However far behind she is, a plan has all the rehearsals wanted, or one on each of its days that's long enough. It isn't called on track unless those planned and those held add up to the number wanted.
- Recording a report changes no other date's report.
- `done` with no lessons credits no phrase or rehearsal that isn't on the sheet remembered for that day, if there is one.
- Remembering a printing changes no other date's sheet.

Only tested:
- Reading the tutor's file, finding all her practice days, and working out her progress and the rehearsals held from her reports.
- The times, the spacing of reviews, the pacing of new melodies, the ready date, the warning that she's late and the advice.
- That replanning changes nothing while she follows the sheets, so that none is outdated.
- That the printed text matches the plan, that what's remembered matches the text, and that it's saved before it's printed and read back by `done`.
- That `done` is refused just when a sheet is outdated, which includes another step of the same lesson, and that it then records nothing.
- That a report or a printing is saved whole or not at all, and that printing leaves her reports alone, through a crash or beside another command.
