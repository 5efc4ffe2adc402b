# Reviews

## 2027-01-07, at e18c067

Two bugs, both after the tutor changes where the lessons break.

**Tried, on the built program, with nothing else found:**
- 600 random readings and calendars, with aliyot and booked dates, followed day by day with missed days and shaky lessons. A separate model checked the steps, spacing, minutes, rehearsal dates and missing rehearsals, and each piece of advice was tried by editing the file.
- Bad `booked` lines and the edges of the final weeks, years 0 and 9999, huge settings, no practice days, CRLF, odd Unicode, and several time zones.
- Saved files that were empty, cut short, misspelled or links, a full output device, and 20 commands at once.
- A 2,000-word reading over two years. Reporting all of it as one range took under 2 s.
- Joining and splitting lessons, moving the ceremony and changing her weekdays after she had reported.

### Bugs

Both use this `reading.txt`, in a new folder `t`:

    student: Tali
    reading: Test
    start: 2027-01-10
    ceremony: 2027-03-13
    practice: Sun Mon Tue Wed Thu 30
    a | 8 | etnachta
    break
    b | 8 | katon

**1. A shaky report on a joined lesson is lost for some of its phrases, with no warning.**

    leyn done t --on 2027-01-10..2027-01-25 --today 2027-01-25    # both lessons are ready
    # The tutor removes the break, so a and b are lesson 1.
    leyn shaky t 1 --today 2027-01-26                             # "lesson 1 shaky"
    # The tutor puts the break back.
    leyn plan t --today 2027-01-27

- Right: both lessons are at "Learn without marks", as they are after `shaky t 1 2` with no edit. Both phrases were ready and both were reported shaky, which README.md's table sends back to step 3. NOTES.md says that her progress stays with each phrase, and that what she has reported is never lost (rule 6).
- Seen: b is at "Learn without marks", but a is still at "Refresh without marks", and is never relearned or reviewed.
- If the tutor splits them with `aliyah: Rishon` before a and `aliyah: Sheni` before b, `sheets` has "Rishon: Run through without marks" on 28 January. NOTES.md says that a shaky lesson needs both reviews again first.
- If the tutor drops b to shorten the reading, `plan` says "Ready: now", though the last report on her only phrase is shaky.

**2. After a lesson is split, correcting one half takes progress from the other.**

    # Begin without the break, so a and b are lesson 1.
    leyn done t --on 2027-01-10..2027-01-20 --today 2027-01-20
    # The tutor adds the break. `plan` has both lessons at "Refresh without marks".
    leyn shaky t 2 --on 2027-01-11 --today 2027-01-20    # "lesson 1 done; lesson 2 shaky"
    leyn plan t --today 2027-01-20

- Right: only lesson 2 goes back. Phrase a still has all five steps reported as done, in order, and her progress stays with each phrase (NOTES.md, and rule 6).
- Seen: lesson 1 goes back three steps, to "Learn without marks". The reply says that the sheets for "lessons 1-2" had steps that no longer come next, which isn't so for lesson 1.
- It also happens with no note at all. In place of the range, report `done t 1` on 10, 11, 12, 14 and 18 January. Add the break, and run `missed t 2 --on 2027-01-11 --today 2027-01-20`. Lesson 1 goes back to "Review without marks".

### For the owner to decide

These look deliberate, and most are in README.md or NOTES.md. I tried each, and each could hurt a user. The first four use examples/maya with `booked: 2027-02-25`.

1. **Extra rehearsals hide the loss of the last ones.** She holds the booked one, and reports `done rehearsal` on 26 and 27 February. She then misses both 10 and 11 March. It says "Final rehearsals: 3 done", with no warning, though she hasn't rehearsed for two weeks. SPEC.md says that falling behind never silently removes them.
2. **The warning for a missed booked rehearsal is untrue.** After `missed` on 25 February, it says "There's no day left" and that 60 more minutes a day wouldn't be enough. Six free practice days would do, and nothing printed tells her to make it up. This is the open question in NOTES.md.
3. **Moving the ceremony gives the same warning for a booked rehearsal that she held.** Move it to 20 March. That rehearsal stops counting, and no other is planned. `done --on 2027-02-25` then replies "rehearsal done", but it still doesn't count.
4. **A past booking can stop every command.** After 25 February, change her Thursdays to Tuesdays. Even `done` is refused until the tutor mends the file.
5. **A range passes over a day that has any report, and doesn't say so.** After `done` for 10 to 14 January, `missed --on 2027-01-13..2027-01-14` says "There was nothing to report", and she keeps the credit, though README.md says to correct a report by giving it again. And after `shaky 2` for the 14th, `done` for the week leaves that day's other lesson uncredited.
6. **`missed` with no lessons erases that day's shaky report.** She goes back to "Ready: now", and the reply doesn't say what was erased.
7. **Following the refusal for an outdated sheet can credit the wrong step.** She misses "Repeat with marks", and the next day does her paper's "Learn without marks". Naming that lesson, as the refusal asks, counts as her second day with marks. The reply doesn't name the step.
8. **A phrase whose name begins with `#` is dropped as a comment**, as in `#1 | 8 | etnachta`. README.md shows a comment only in its example.

## 2027-01-07, a second review, at 9296b47

One more bug with joined lessons. The two above are still there.

**Tried, on the built program, with nothing else found:**
- 800 random courses with aliyot, and about 52,000 reports in all: ranges, named lessons, aliyot and rehearsals, and corrections to any earlier day. Between them were printings, and edits to her days, pace, rehearsals and ceremony. A separate model agreed on the cut into lessons, each day's work, order and minutes, each refusal (outdated sheets included), and each lesson's next step. These had no booked dates, and no lesson was cut again.
- Killing `done` and `sheets` at 1,000 random moments, a limit on the size of files, a saved file's permissions, and a date that's in progress.json twice.
- Empty, repeated and misplaced arguments, odd folder names, time zones given as rules or paths, UTF-16, and phrase names that JSON has to escape.
- Mistyped years, up to a ceremony in 9027, and the gaps that README.md names and the first review didn't list.

### Bugs

**3. After lessons are joined, reporting an earlier day as done takes progress away.** Unlike bugs 1 and 2, this needs no split, and nothing shaky or missed. It uses the `reading.txt` above.

    leyn done t --on 2027-01-10..2027-01-25 --today 2027-01-25    # "Tue 12 Jan: lessons 1-2 done"
    # The tutor removes the break, so a and b are lesson 1. `plan` says "Ready: now".
    leyn done t 1 --on 2027-01-12 --today 2027-01-25              # "Tue 12 Jan: lesson 1 done"
    leyn plan t --today 2027-01-25

- Right: still "Ready: now". Both phrases were already done that day, so the report says nothing new, and `done t 1 2` with no edit changes nothing. NOTES.md says that her progress stays with each phrase, and that what she has reported is never lost (rule 6). It also offers naming a joined lesson as the way to record all of it.
- Seen: the lesson goes back three steps, to "Learn without marks", and the ready date is 1 February. The reply says that her reports from 14 January don't count.
- Giving the day again with `done`, or with `missed` and then `done`, doesn't bring them back. The tutor has to put the break back and name both lessons.
- No break has to be touched. In examples/maya, report 10 January to 10 February as done, and add `lesson words: 15` and `knows: revia, katon`. Then `done maya 1 --on 2027-01-13` turns "Ready: now" into 25 February.

### For the owner to decide

These are on top of the eight above. I tried each on examples/maya, apart from 13.

9. **A folder that's reused for another student gives her the first one's progress.** Report all of Maya's days, and then change `student`, `start` and `ceremony` for Dina in September. On her first day it says "Ready: now", and her sheet has "Refresh without marks" for lessons that she has never seen. Reports from before the start still count, no note mentions them, and correcting one is refused.
10. **She can be on track without ever chanting it all unmarked.** With `rehearsals: 1` and `booked: 2027-02-25`, she misses every day until 2 February and then follows the sheets. Her only rehearsal has the marks for lessons 7-10. She's warned beforehand, but once it's held, `plan` says "1 done", with no warning, and exits with 0. A rehearsal also still counts after the tutor adds phrases to the reading.
11. **A new practice day is also one in the past, and a range credits it.** Print the sheets, and report 10 to 14 January. On the 16th, add `practice: Fri 20` and run `done --on 2027-01-10..2027-01-16`. It records "Fri 15 Jan: lessons 1-3 done", though her paper had no Friday, and lesson 3 is then due without marks after one real day with them. A date that was never printed isn't checked, even in a week that was.
12. **Looking at `sheets` on the screen turns off the check on her paper.** Print the sheets, and report 10 January done and the 11th missed. `done --on 2027-01-13..2027-01-14` is rightly refused. After `sheets --today 2027-01-13`, the same command credits lesson 1 on both days, which is the fault in the ticket "She's credited with lessons that weren't on her sheet". README.md warns of it, but there's no way to see the sheets without printing them.
13. **A correction can make two reviews out of the first one.** With a single lesson, she's reported `missed` for its first review, and does it from the next day's sheet. Correct the first day to `done`, and it says "Ready: now", with the reviews one day apart and not four.
14. **Some slips get no message.** `missed --on 2027-01-13 --on 2027-01-14` corrects only the 14th. An `off` line with last year's date is ignored. A comment at the end of a line becomes part of a melody's name, so `knows: sof pasuk, etnachta  # from class` leaves etnachta new.
15. **Any later report ends the note on unreported days.** With no reports for her first seven days, run `shaky 1` on 21 January. From the 22nd, nothing says that those days still count as missed.
