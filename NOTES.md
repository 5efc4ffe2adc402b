# Notes

## Open questions about the spec
None.

## Rules that must always hold
1. Every word of my reading is in exactly one lesson. If there are aliyot, every lesson is in exactly one of those.
2. A lesson ends only where my tutor allows a break. The beginning of an aliyah is one.
3. I'm never asked to chant a phrase without marks before I've learned it with marks.
4. I'm never asked to run through an aliyah until all its lessons have had both reviews, and a run-through never counts as any step but a refresh.
5. No day asks for more minutes than I have that day.
6. Falling behind never takes away my final rehearsals. Every booked date that my plan covers has one, and none is planned or counted before the final weeks. I'm short of one only if every day left that could have one does. If I'm short, or won't be ready for one, I'm told.
7. What I've reported is never lost. Printing never changes a report, even through a crash or beside another command.
8. I'm never credited with a lesson that I didn't report. `done` with no lessons never credits work that wasn't on the day's last printed sheet, if it has one, even after an earlier day is corrected.
9. A report on one lesson never changes the step of a phrase outside it, and naming a lesson as done never sets a phrase back.
10. If I follow the sheets, my reports are in before each reprinting, and nothing is edited, no sheet is outdated. A rehearsal that was printed before there were final weeks, and falls before them, is outdated as after an edit.
11. My sheet says where to find every lesson that its days name.

## Other rules
- A lesson's number depends only on the phrases, the breaks, the aliyot, `knows` and the two lesson limits. Editing those can renumber lessons, but her progress stays with each phrase.
- A lesson is learned with marks after two sessions with marks that went well, on different days. The plan assumes that the sessions it lists will go well, until she reports otherwise.
- Reports that name a phrase that has left the reading are kept, and a note names the phrase. It has no bearing on the note on reports that don't count.
- Where `on` and `off` lines overlap, the later line applies. The day of the ceremony has no practice.
- Melody names are compared without regard to case.
- An aliyah's name may begin with a letter of any alphabet, and is always shown as the tutor wrote it. A line with a `|` is a phrase, even if it begins with `aliyah:`.
- Each step is rounded up to whole minutes, and is never split across days. Nor is a rehearsal. One that fits no day gives a warning.
- A day's time goes first to its rehearsal, then to lessons under way with the longest overdue first, then to one new lesson, then to the run-throughs that are due, then to refreshing, and then to more new lessons. Her sheet has them in that order. A rehearsal day has no refreshing and no run-through.
- A lesson that was shaky needs both reviews again before its aliyah is run through.
- An aliyah that's too long for her days is never run through. It only shows "none" in `plan`, with no warning.
- An aliyah's wait goes by its lessons' own sessions and run-throughs. A final rehearsal doesn't shorten it.
- Lessons start in the reading's order, but she may report any lesson on any day. A phrase moves ahead by at most one step a day.
- Once today has a report, the plan starts tomorrow, and whatever she didn't report for today counts as missed.
- `done` with no lessons means the day's sheet as replanned from her earlier reports, apart from what she has already reported for that day. It's refused while a day with work since her last report has none. For any one day, that refusal and the others come before the one for an outdated sheet.
- `done` with no lessons has nothing to report for a printed day that has since become a day off, and credits nothing. Its lessons can still be named.
- `done` with no lessons leaves a partly reported lesson alone, as when the tutor has joined two lessons after one was reported for that day. The reply says "part of lesson 1 done", and naming the lesson records all of it.
- Adding aliyot is an edit like any other. An empty day since her last report that it gives a run-through then needs a report, and `missed` will do.
- A named lesson counts as whichever step is next for each phrase, whatever her sheet had. The tutor who names it vouches for it.
- An aliyah can be named for any day on whose morning its lessons had had both reviews, whatever that day's sheet or minutes. That holds for `missed` as for `done`.
- Naming an aliyah replaces what earlier commands said of its lessons for that day, apart from a lesson that's shaky, even in part. A lesson that had been named as done then counts only as a refresh. The order of the names in a command doesn't matter.
- A run-through on a printed sheet stays good if its aliyah is renamed or cut into other lessons. It isn't the same work as a refresh, even if the aliyah has only one lesson.
- Reports that were saved without their step, by an earlier version, count as named lessons do.
- A printing counts once it's saved, even if its output is then lost.
- `missed` with no lessons erases that day's other reports. A range of dates can't name lessons or aliyot. One from a date to itself is just that day, and not a range.
- Reports for the future, or for before the start, are refused. `--today` ignores the reports after that date.
- A booked date has passed as soon as it has any report. If that names only a lesson, another rehearsal is planned until the booked one is reported too.
- The days that need a report go by the plan as it stood after her last one. So a day that gains a rehearsal only because a booked date since then is unreported isn't counted among them.
- A `booked` line is checked against the whole file, even once its date has passed. A line that isn't a date, or repeats one, is refused as it's read. Of the others, the first in the file that's at fault is named.
- Removing a `booked` line leaves a rehearsal that she held that day as done, and the plan then has one more on the last days.
- A rehearsal can be reported as done on any day from the first final rehearsal on, booked or not, so a missed one can be made up. That's refused if her calendar has none. It stops counting if the ceremony is moved.
- A rehearsal that was reported for a day before the final weeks stays on record, but isn't a final one. That goes by the tutor's file as it now stands, so changing `rehearsals` can change which ones count.
- Once the rehearsals have begun, she's on track if she'll be ready before the next one, or before the ceremony if none is left.
- If she won't be ready by the ceremony, the ready date assumes that she goes on with her usual week after it, and any `on` and `off` lines. There's no date if a step that's left fits none of her `practice` days, even if an `on` line would fit it.
- The advice tries 5, 10, 15, 20, 30, 45 and 60 more minutes on each practice day.
- Weeks run from Sunday to Shabbat, and sheets are separated by form feeds. A week with no practice days has no sheet.
- A sheet lists each aliyah that's run through that week, and then each lesson that has a line of its own or that a rehearsal has with marks, once and in the reading's order. The "If you miss a step" paragraph follows the list, so a week whose days name no aliyah or lesson has neither. The list has no bearing on whether a sheet is outdated.
- From the day of the ceremony on, every command is refused.
- A file in her folder that's a link to somewhere outside it is refused. The folder itself may be a link.
- A damaged progress.json or printed.json is refused and left as it is. Only `sheets`, and `done` with no lessons, read printed.json. Deleting it makes every date count as never printed.
