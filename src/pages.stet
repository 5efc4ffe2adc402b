// The text that's printed for the tutor and the student.
import unicode
import ./calendar { long_date }
import ./course { Course }
import ./lessons { Lesson }

pub fn overview(course: Course) -> Text {
  """
    {course.student}: {course.reading}
    Ceremony: {long_date(course.ceremony)}

    {lesson_table(course)}
    """
}

fn lesson_table(course: Course) -> Text {
  var rows: List<List<Text>> = [["Lesson", "Phrases", "Words", "New melodies"]]
  for index, lesson in course.lessons {
    rows.push([
      "{index + 1}",
      span(course, lesson),
      "{lesson.words}",
      lesson.new_melodies.join(", "),
    ])
  }

  unicode.format_table(rows, [:right, :left, :right])
}

// As in "1:1a to 1:2b".
fn span(course: Course, lesson: Lesson) -> Text {
  first = course.phrases[lesson.first].name
  last = course.phrases[lesson.end - 1].name
  if lesson.end - lesson.first == 1 { first } else { "{first} to {last}" }
}
