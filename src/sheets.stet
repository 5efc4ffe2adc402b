// The weekly sheets that she practices from.
import time { Date }
import unicode
import ./calendar { long_date, short_date }
import ./course { Course }
import ./pages { lesson_list, paragraph }
import ./planning { Plan }
import ./schedule { Day, Task }
import ./steps

const footer: Str = "If you miss a step, or it's still shaky, report it and print a new sheet. Don't go on to the lesson's next step from this one."

// `days` has the days that are in the text.
pub data Printing { text: Text, days: List<Day> }

// Returns a sheet for each week that has a practice day, with form feeds between them. Each has the
// warnings, since she may see only one.
pub fn weekly(course: Course, plan: Plan, most_sheets: Int?) -> Printing {
  claim result.text.starts_with(pages.heading(course, plan))

  // The days that it says were printed are the plan's first ones, or all of them.
  claim result.days.is_prefix_of(plan.days)
  claim most_sheets is not none or result.days.size == plan.days.size

  heading = pages.heading(course, plan)
  var sheets = List<Text>(), days = List<Day>()
  weeks = plan.days.chunks_by(day => sunday_number(day.date))
  prove weeks.flat_map(each => each) == plan.days
  for done, week in weeks {
    invariant days == weeks[..done].flat_map(each => each)

    if sheets.size == most_sheets { break }
    sheets.push("{heading}\n{week_text(course, week)}")
    days.extend(week)
  }

  if sheets.is_empty() { sheets.push("{heading}\nNo practice days are left.\n") }
  Printing { text: sheets.join("\u{c}\n"), days }
}

fn sunday_number(date: Date) -> Int { date.day_number() - calendar.days_since_sunday(date) }

fn week_text(course: Course, week: [Day]) -> Text {
  first = week[0].date
  shabbat = first.plus_days(6 - calendar.days_since_sunday(first)) else course.ceremony
  var parts: List<Text> = ["== Week ending {long_date(min(shabbat, course.ceremony))} ==\n"]
  for day in week { parts.push(day_text(course, day)) }

  rows = key_rows(course, week)
  if not rows.is_empty() {
    parts.push(unicode.format_table(rows, [:left, :left, :right]))
    parts.push(paragraph(footer))
  }

  parts.join("\n")
}

// The lessons that `day_text` names.
fn lessons_named(day: Day) -> List<Size> {
  day.tasks.filter_map(task => if task.work is :lesson(lesson, _) { lesson } else { none })
    + (day.rehearsal?.with_marks else [])
}

fn day_text(course: Course, day: Day) -> Text {
  if not day.has_work() { return "{short_date(day.date)}: nothing to practice\n" }

  var text = "{short_date(day.date)}: {day.minutes.with_noun("minute", "minutes")}\n"
  if day.rehearsal is some(rehearsal) {
    marks = if rehearsal.with_marks.is_empty() {
      "without marks"
    } else {
      "with marks for {lesson_list(rehearsal.with_marks)}"
    }

    text.add(checkbox(rehearsal.minutes, "FINAL REHEARSAL of the whole reading, {marks}"))
  }

  for task in day.tasks { text.add(task_text(course, task)) }
  text
}

fn task_text(course: Course, task: Task) -> Text {
  match task.work {
    :run_through(aliyah) => checkbox(task.minutes, "{aliyah.name}: {steps.run_through_title}")
    :lesson(lesson, step) => {
      var text = checkbox(task.minutes, "Lesson {lesson + 1}: {step.title}")
      if step is :learn {
        for melody in course.lessons[lesson].new_melodies {
          text.add("                New melody: {melody}\n")
        }
      }

      text
    }
  }
}

fn checkbox(minutes: Int, what: Str) -> Text { "  [ ] {"{minutes}".pad_start(2)} min  {what}\n" }

// Says where to find each aliyah that's run through this week, and then each lesson that's named.
fn key_rows(course: Course, week: [Day]) -> List<List<Text>> {
  var aliyot = week.flat_map(day => day.run_throughs()).sorted_by(aliyah => aliyah.first)
  aliyot.dedup()
  var lessons = week.flat_map(lessons_named).sorted()
  lessons.dedup()
  aliyot.map(aliyah => key_row(course, aliyah.name, aliyah.first, aliyah.end))
    + lessons.map(index => key_row(course, "Lesson {index + 1}", index, index + 1))
}

// The row for the lessons at the positions `first..end`, taken together.
fn key_row(course: Course, title: Str, first: Int, end: Int) -> List<Text> {
  phrases = course.phrases[course.lessons[first].first..course.lessons[end - 1].end]
  words = phrases.sum(phrase => phrase.words)
  [title, pages.span(phrases), words.with_noun("word", "words"), phrases[0].opening]
}
