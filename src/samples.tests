// Helpers that the tests share.
import time { Date }
import ./course { Course }
import ./course_file
import ./planning { Status }
import ./steps { Standing }

pub fn date(text: Str) -> Date { Date.parse(text) else panic("the test's date is valid") }

// The four lines that every tutor's file needs. The start is a Sunday, and the ceremony a Saturday.
pub const heading: Str =
  "student: Maya\nreading: Genesis 1\nstart: 2027-01-10\nceremony: 2027-03-13\n"

// A course with the usual heading and these lines.
pub fn course_with(lines: Str) -> Course {
  course_file.parse(heading + lines) catch mistake { panic("{mistake.message}") }
}

// She has begun no lesson by this morning. Unlike `Progress.status`, it counts no day as
// unreported, and the day may be the ceremony's.
pub fn unstarted(sample: Course, today: Date) -> Status {
  Status { date: today, today, standings: List.filled(sample.lessons.size, Standing {}) }
}

// A lesson of twelve words for each of these melodies.
pub fn lessons_with(melodies: [Str]) -> Text {
  var lines = ""
  for index, melody in melodies { lines.add("p{index + 1} | 12 | {melody}\nbreak\n") }
  lines
}

// The refusal for an outdated sheet, on a day of 2027 such as "01-10".
pub fn outdated(day: Str) -> Text {
  "the printed sheet for 2027-{day} is outdated. Name the lessons that she did"
}

// She has three short lessons, and practices on three days a week.
pub const ruth: Str = """
  student: Ruth
  reading: Genesis 1
  start: 2027-01-10
  ceremony: 2027-03-13
  practice: Sun Tue Thu 20
  knows: sof pasuk
  1:1a | 3 | etnachta | Bereshit
  1:1b | 4 | sof pasuk
  break
  1:2a | 7 | katon, etnachta | Veha'aretz
  break
  1:2b | 7 | katon, sof pasuk
  """

// The tutor's file in examples/maya.
pub const maya: Str = """
  student: Maya
  reading: Bereshit, Genesis 1:1-8
  start: 2027-01-10
  ceremony: 2027-03-13

  practice: Sun 30
  practice: Mon Wed Thu 20
  off: 2027-02-14..2027-02-20
  knows: sof pasuk

  # phrase | words | melody patterns | opening words
  1:1a | 3 | etnachta                | Bereshit bara
  1:1b | 4 | sof pasuk               | et hashamayim
  break
  1:2a | 8 | revia, katon, etnachta  | Veha'aretz hayetah
  break
  1:2b | 6 | katon, sof pasuk        | veruach Elohim
  break
  1:3  | 6 | etnachta, sof pasuk     | Vayomer Elohim yehi or
  break
  1:4a | 6 | tevir, etnachta         | Vayar Elohim
  1:4b | 6 | katon, sof pasuk        | vayavdel Elohim
  break
  1:5a | 7 | katon, etnachta         | Vayikra Elohim la'or
  break
  1:5b | 6 | sof pasuk               | vayhi erev
  break
  1:6a | 6 | katon, etnachta         | Vayomer Elohim yehi rakia
  1:6b | 5 | katon, sof pasuk        | vihi mavdil
  break
  1:7a | 4 | segol                   | Vaya'as Elohim
  break
  1:7b | 6 | revia, katon            | vayavdel bein hamayim
  1:7c | 5 | katon, etnachta         | uvein hamayim
  1:7d | 2 | sof pasuk               | vayhi chen
  break
  1:8a | 4 | tevir, etnachta         | Vayikra Elohim larakia
  1:8b | 6 | sof pasuk               | vayhi erev

  """

// Her 420 words take 21 minutes to rehearse, and only one week in February has days that long.
pub fn noa(more_lines: Str = "") -> Text {
  "student: Noa\nreading: Noach\nstart: 2027-01-10\nceremony: 2027-10-30\n"
    + "practice: Sun Mon Tue Wed Thu 20\non: 2027-02-14..2027-02-18 45\n{more_lines}\n"
    + lessons_with(List.filled(35, "etnachta"))
}

// She has two short lessons, and practices on Sundays.
pub fn shira(more_lines: Str) -> Text {
  "student: Shira\nreading: Bereshit, Genesis 1:1-2\nstart: 2027-01-10\nceremony: 2027-10-30\n"
    + "practice: Sun 20\n{more_lines}\n"
    + "1:1a | 3 | etnachta | Bereshit bara\n1:1b | 4 | etnachta\nbreak\n"
    + "1:2a | 8 | etnachta | Veha'aretz\n"
}

// She has two aliyot, of lessons 1-3 and 4-7. If she follows the plan, only Rishon has had all its
// reviews by January 28.
pub const dina: Str = """
  student: Dina
  reading: Bereshit, Genesis 1:1-5
  start: 2027-01-10
  ceremony: 2027-02-27
  practice: Sun Mon Wed Thu 15
  knows: sof pasuk, etnachta, katon, revia

  aliyah: Rishon
  1:1 | 7 | etnachta, sof pasuk | Bereshit bara
  break
  1:2a | 8 | revia, katon, etnachta | Veha'aretz hayetah
  break
  1:2b | 6 | katon, sof pasuk | veruach Elohim
  aliyah: Sheni
  1:3 | 6 | etnachta, sof pasuk | Vayomer Elohim
  break
  1:4 | 12 | tevir, etnachta, katon, sof pasuk | Vayar Elohim
  break
  1:5a | 7 | katon, etnachta | Vayikra Elohim
  break
  1:5b | 6 | sof pasuk | vayhi erev

  """

// Her rehearsal takes 2 minutes, and her final weeks begin on February 13. `more_lines` begins at
// line 6.
pub fn leah(more_lines: Str, start: Str = "2027-02-07") -> Text {
  "student: Leah\nreading: Pekudei\nstart: {start}\nceremony: 2027-03-13\n"
    + "practice: Sun Mon Wed Thu 20\n{more_lines}\n"
    + """
      knows: etnachta, sof pasuk
      aliyah: Shevii
      40:28 | 6 | etnachta, sof pasuk | Vayasem
      break
      40:29a | 8 | etnachta
      break
      40:29b | 11 | sof pasuk
      aliyah: Maftir
      40:34 | 10 | etnachta, sof pasuk | Vayechas

      """
}

// Her phrases a and b are one lesson unless `between` has a break.
pub fn tali(between: Str) -> Text {
  "student: Tali\nreading: Test\nstart: 2027-01-10\nceremony: 2027-03-13\n"
    + "practice: Sun Mon Tue Wed Thu 30\na | 8 | etnachta\n{between}\nb | 8 | katon\n"
}

// Edits that the tutor might make. Most change some days' work, and some change only its minutes or
// its lessons' numbers.
pub table Edit    | lines: Str {
  as_at_first     | ""
  faster          | "pace: 90%"
  slower          | "pace: 150%"
  longer_lessons  | "lesson words: 24"
  shorter_lessons | "lesson words: 3"
  new_first       | "p0 | 12 | a\nbreak"
  days_off        | "off: 2027-01-13..2027-01-17"
  more_days       | "practice: Tue Fri 20"
  more_rehearsals | "rehearsals: 33"
  booking         | "booked: 2027-01-13\nrehearsals: 9"
}

pub fn edited_reading(edit_made: Edit) -> Text {
  heading
    + "{edit_made.lines}\npractice: Sun Mon Wed Thu 20\nknows: a\n"
    + "p1 | 3 | a\nbreak\np2 | 6 | a\nbreak\np3 | 12 | b\nbreak\np4 | 12 | a\n"
}
