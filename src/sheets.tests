import ./planning
import ./samples { course_with, date, unstarted }

fn sheets_from(from: Str, most_sheets: Int? = none) -> List<Text> {
  sample = course_with("""
    practice: Sun Sat 20
    off: 2027-01-17..2027-01-23
    1:1a | 3 | etnachta | Bereshit
    1:1b | 4 | etnachta
    break
    1:2 | 7 | etnachta | Veha'aretz
    """)
  weekly(sample, planning.make(sample, unstarted(sample, date(from))), most_sheets).text
    .split_text("\u{c}\n")
    .map(each => copy each)
}

test "a sheet has the dates, each day's steps and where to find the lessons" {
  expect sheets_from("2027-01-10", 1) == [
    """
      Maya: Genesis 1
      Ceremony: Sat 13 Mar 2027
      Ready: Sat 6 Feb 2027
      Final rehearsals: Sun 28 Feb, Sat 6 Mar, Sun 7 Mar

      == Week ending Sat 16 Jan 2027 ==

      Sun 10 Jan: 13 minutes
        [ ]  8 min  Lesson 1: Learn with marks
                      New melody: etnachta
        [ ]  5 min  Lesson 2: Learn with marks

      Sat 16 Jan: 6 minutes
        [ ]  3 min  Lesson 1: Repeat with marks
        [ ]  3 min  Lesson 2: Repeat with marks

      Lesson 1  1:1a to 1:1b  7 words  Bereshit
      Lesson 2  1:2           7 words  Veha'aretz

      If you miss a step, or it's still shaky, report it and print a new sheet.
      Don't go on to the lesson's next step from this one.

      """,
  ]
}

test "a week off has no sheet, and the last week has a rehearsal" {
  all = sheets_from("2027-01-10")
  expect all.size == 8 and all[1].contains("Week ending Sat 30 Jan")
  expect all[7].ends_with("  [ ]  1 min  FINAL REHEARSAL of the whole reading, without marks\n")
}

test "when she's behind, every sheet says so and she rehearses with marks" {
  late = sheets_from("2027-02-28")
  expect late.size == 2 and late.all(sheet => sheet.contains("WARNING: She won't be ready"))
  expect late[1].contains("FINAL REHEARSAL of the whole reading, with marks for lessons 1-2")
}

test "with no days left, the warnings are still printed" {
  last = sheets_from("2027-03-08")[0]
  expect last.contains("no day left for 3 final rehearsals")
    and last.ends_with("No practice days are left.\n")
}
