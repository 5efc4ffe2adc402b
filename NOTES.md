# Notes

## Open questions about the spec
None.

## Rules that must always hold
1. Every word of my reading is in exactly one lesson. If there are aliyot, every lesson is in exactly one of those.
2. A lesson ends only where my tutor allows a break. The beginning of an aliyah is one.
3. I'm never asked to chant a phrase without marks before I've learned it with marks.
4. I'm never asked to run through an aliyah until all its lessons have had both reviews, and a run-through never counts as any step but a refresh.
5. No day asks for more minutes than I have that day.
6. Falling behind never takes away my final rehearsals. Every booked date that my plan covers has one, and none is planned or counted before the final weeks. I'm short of one only if every day left that could have one does. If I'm short, or won't be ready for one, I'm told.
7. What I've reported is never lost. Printing never changes a report, even through a crash or beside another command.
8. I'm never credited with a lesson that I didn't report. `done` with no lessons never credits work that wasn't on the day's last printed sheet, if it has one, even after an earlier day is corrected.
9. A report on one lesson never changes the step of a phrase outside it, and naming a lesson as done never sets a phrase back.
10. If I follow the sheets, my reports are in before each reprinting, and nothing is edited, no sheet is outdated. A rehearsal that was printed before there were final weeks, and falls before them, is outdated as after an edit.
11. My sheet says where to find every lesson that its days name.

## Other rules

### The tutor's file
- A lesson's number depends only on the phrases, the breaks, the aliyot, `knows` and the two lesson limits. Editing those can renumber lessons.
- Where `on` and `off` lines overlap, the later line applies. The day of the ceremony has no practice, and from that day on every command is refused.
- Melody names are compared without regard to case.
- An aliyah's name may begin with a letter of any alphabet, and is always shown as the tutor wrote it. A line with a `|` is a phrase, even if it begins with `aliyah:`.
- A `booked` line that isn't a date, or repeats one, is refused as it's read. The others are checked against the whole file, and the first that's at fault is named.

### The plan
- The plan assumes that the sessions it lists will go well, until she reports otherwise.
- A step is never split across days. One that fits no day gives a warning, but an aliyah that's too long for her days only shows "none" in `plan`.
- Lessons start in the reading's order. A day's time goes first to its rehearsal, then to lessons under way with the longest overdue first, then to one new lesson, then to run-throughs and refreshing, and then to more new lessons. Her sheet has them in that order. A rehearsal day has no refreshing.
- An aliyah's wait goes by its lessons' own sessions and run-throughs. A final rehearsal doesn't shorten it.
- If she won't be ready by the ceremony, the ready date assumes that she goes on with her usual week after it, and any `on` and `off` lines. There's no date if a step that's left fits none of her `practice` days, even if an `on` line would fit it.
- The advice tries 5, 10, 15, 20, 30, 45 and 60 more minutes on each practice day.

### Reports
- A phrase moves ahead by at most one step a day.
- Reports for the future, or for before the start, are refused. `--today` ignores the reports after that date.
- Once today has a report, whatever she didn't report for today counts as missed.
- A range of dates can't name lessons or aliyot. One from a date to itself is just that day, and not a range.
- `done` with no lessons is refused while a day with work since her last report has none. For any one day, that refusal and the others come before the one for an outdated sheet.
- The days that need a report go by the plan as it stood after her last one. So a day that gains a rehearsal only because a booked date since then is unreported isn't counted among them.
- An empty day since her last report needs one if added aliyot give it a run-through, and `missed` will do.
- `done` with no lessons has nothing to report for a printed day that has since become a day off, and credits nothing. Its lessons can still be named.
- `done` with no lessons leaves a partly reported lesson alone, as when the tutor has joined two lessons after one was reported for that day. The reply says "part of lesson 1 done", and naming the lesson records all of it.
- An aliyah that has had its reviews can be named as done or missed whatever that day's sheet or minutes. That replaces the day's reports on its lessons that aren't shaky, so one that had been named as done then counts only as a refresh. The order of the names in a command doesn't matter.
- Reports that name a phrase that has left the reading are kept, and a note names the phrase. It has no bearing on the note on reports that don't count.
- Reports that were saved without their step, by an earlier version, count as named lessons do.

### Final rehearsals
- A rehearsal can be reported as done on any day from the first final rehearsal on, booked or not. That's refused if her calendar has none.
- A rehearsal stays on record even if it doesn't count as a final one. The final weeks go by the tutor's file as it now stands, so changing `rehearsals` can change which ones count.
- A booked date has passed as soon as it has any report. If that names only a lesson, another rehearsal is planned until the booked one is reported too.
- Removing a `booked` line leaves a rehearsal that she held that day as done, and the plan then has one more on the last days.

### Sheets and files
- Weeks run from Sunday to Shabbat, and sheets are separated by form feeds. A week with no practice days has no sheet.
- A sheet lists each aliyah that's run through that week, and then each lesson that has a line of its own or that a rehearsal has with marks, once and in the reading's order. The "If you miss a step" paragraph follows the list, so a week whose days name no aliyah or lesson has neither. The list has no bearing on whether a sheet is outdated.
- On a printed sheet, a run-through isn't the same work as a refresh, even if the aliyah has only one lesson.
- A printing counts once it's saved, even if its output is then lost.
- A file in her folder that's a link to somewhere outside it is refused. The folder itself may be a link.
- A damaged progress.json or printed.json is refused and left as it is. Only `sheets`, and `done` with no lessons, read printed.json. Deleting it makes every date count as never printed.
