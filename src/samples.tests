// Helpers that the tests share.
import time { Date }
import ./course { Course }
import ./course_file

pub fn date(text: Str) -> Date { Date.parse(text) else panic("the test's date is valid") }

// The four lines that every tutor's file needs. The start is a Sunday, and the ceremony a Saturday.
pub const heading: Str =
  "student: Maya\nreading: Genesis 1\nstart: 2027-01-10\nceremony: 2027-03-13\n"

// A course with the usual heading and these lines.
pub fn course_with(lines: Str) -> Course {
  course_file.parse(heading + lines) catch mistake { panic("{mistake.message}") }
}

// A lesson of twelve words for each of these melodies.
pub fn lessons_with(melodies: [Str]) -> Text {
  var lines = ""
  for index, melody in melodies { lines.add("p{index + 1} | 12 | {melody}\nbreak\n") }
  lines
}
