// The tutor's overview of a plan, and the pieces of text that other output shares with it.
import time { Date }
import unicode
import unicode/wrapping
import ./advice
import ./calendar { long_date, short_date }
import ./course { Course }
import ./lessons { Phrase }
import ./planning { Plan, Status }
import ./steps

const page_width = 78.0

pub fn overview(course: Course, plan: Plan) -> Text {
  claim result.starts_with(heading(course, plan))

  "{heading(course, plan)}\n{aliyah_table(course, plan)}{lesson_table(course, plan)}"
}

pub fn heading(course: Course, plan: Plan) -> Text {
  claim result.ends_with(outlook(course, plan))

  "{course.student}: {course.reading}\n{outlook(course, plan)}"
}

// The dates that matter, and a warning for each thing that's wrong with the plan.
pub fn outlook(course: Course, plan: Plan) -> Text {
  claim every warning in warnings(course, plan) { result.contains(warning_text(warning)) }

  var text = "Ceremony: {long_date(course.ceremony)}\nReady: {ready_date(plan)}\n"
  text.add(paragraph("Final rehearsals: {rehearsal_dates(course, plan)}"))
  for warning in warnings(course, plan) { text.add(warning_text(warning)) }
  if not plan.is_on_track() { text.add("\n" + paragraph(remedy(course, plan.status))) }
  for note in notes(plan.status) { text.add("\n" + paragraph("Note: {note}")) }
  text
}

fn warning_text(warning: Str) -> Text { "\n" + paragraph("WARNING: {warning}") }

fn ready_date(plan: Plan) -> Text {
  match plan.ready {
    :already => "now"
    :on(date) => long_date(date)
    :stuck(_, _) | :after_year_9999 => "no date"
  }
}

fn rehearsal_dates(course: Course, plan: Plan) -> Text {
  var parts = plan.days
    .filter(day => day.rehearsal is not none)
    .map(day => short_date(day.date) + if course.booked.has(day.date) { " (booked)" } else { "" })
  if plan.status.rehearsals_held > 0 { parts.insert(0, "{plan.status.rehearsals_held} done") }
  if parts.is_empty() { "none" } else { parts.join(", ") }
}

fn warnings(course: Course, plan: Plan) -> List<Text> {
  claim result.is_empty() == plan.is_on_track()

  // One doesn't hide the other.
  claim result.size == Int(plan.is_late) + Int(plan.missing_rehearsals != 0)

  var found = List<Text>()
  if plan.is_late { found.push(lateness(course, plan)) }
  if plan.missing_rehearsals != 0 { found.push(shortfall(course, plan)) }
  found
}

fn shortfall(course: Course, plan: Plan) -> Text {
  missing = plan.missing_rehearsals.with_noun("final rehearsal", "final rehearsals")
  minutes = steps.rehearsal_minutes(course).with_noun("minute", "minutes")
  first = course.final_weeks_start()
  when = if first > plan.status.today { ", on or after {long_date(first)}" } else { "" }
  "There's no day left for {missing} of the {course.rehearsals} wanted. "
    + "Each needs a practice day of at least {minutes}{when}."
}

fn lateness(course: Course, plan: Plan) -> Text {
  has_rehearsals = plan.days.any(day => day.rehearsal is not none)
  var text = "She won't be ready before the {if has_rehearsals { "next final rehearsal" } else { "ceremony" }}."
  if not plan.unlearned.is_empty() {
    text.add(" At the ceremony she would still need the marks for {lesson_list(plan.unlearned)}.")
  }

  if plan.ready is :stuck(lesson, minutes) {
    text.add(" Lesson {lesson + 1} needs a session of {minutes.with_noun("minute", "minutes")},")
    text.add(" and no weekly practice day is that long. Lengthen a day")
    can_shorten = course.lessons[lesson].end - course.lessons[lesson].first > 1
    text.add(if can_shorten { ", or make the lesson shorter." } else { ", or split its phrase." })
  }

  text
}

fn remedy(course: Course, status: Status) -> Text {
  if advice.extra_minutes(course, status) is some(extra) {
    "Adding {extra} minutes to each practice day would put her on track."
  } else {
    "Adding {advice.most_extra_minutes} minutes to each practice day wouldn't be enough."
  }
}

fn notes(status: Status) -> List<Text> {
  var found = List<Text>()
  if status.unreported.first() is some(first) {
    count = status.unreported.size.with_noun("practice day", "practice days")
    found.push(
      "There's no report for {count}, starting {short_date(first)}. A day counts as missed until it's reported."
    )
  }

  if not status.unknown_phrases.is_empty() {
    found.push(
      "Her reports name phrases that aren't in the reading: {status.unknown_phrases.join(", ")}."
    )
  }

  found
}

// It ends with a blank line, and is left out if there are no aliyot.
fn aliyah_table(course: Course, plan: Plan) -> Text {
  if course.aliyot.is_empty() { return "" }

  var next_dates = Map<Text, Date>()
  for day in reverse plan.days {
    for aliyah in day.run_throughs() { next_dates[aliyah.name] = day.date }
  }

  var rows: List<List<Text>> = [["Aliyah", "Lessons", "Words", "Minutes", "Next run-through"]]
  for aliyah in course.aliyot {
    rows.push([
      aliyah.name,
      lesson_numbers(aliyah.positions()),
      "{aliyah.words(course.lessons)}",
      "{steps.run_through_minutes(aliyah, course)}",
      next_dates.get(aliyah.name).map(date => short_date(date)) else "none",
    ])
  }

  unicode.format_table(rows, [:left, :left, :right, :right]) + "\n"
}

fn lesson_table(course: Course, plan: Plan) -> Text {
  var rows: List<List<Text>> = [["Lesson", "Phrases", "Words", "New melodies", "Next step"]]
  var oversized = List<Size>()
  for index, lesson in course.lessons {
    if not lesson.is_within(course.limits) { oversized.push(index) }
    rows.push([
      "{index + 1}",
      span(course.phrases[lesson.first..lesson.end]),
      "{lesson.words}",
      lesson.new_melodies.join(", "),
      plan.status.standings[index].step.title,
    ])
  }

  table = unicode.format_table(rows, [:right, :left, :right])
  if oversized.is_empty() { return table }
  limits = "{course.limits.words.with_noun("word", "words")} and {course.limits.new_melodies.with_noun("new melody", "new melodies")}"
  table
    + "\n"
    + paragraph("The breaks don't allow {lesson_list(oversized)} to be kept to {limits}.")
}

// As in "1:1a to 1:2b".
pub fn span(phrases: [Phrase]) -> Text {
  first = phrases[0].name
  last = phrases[phrases.size - 1].name
  if phrases.size == 1 { first } else { "{first} to {last}" }
}

// As in "lessons 1, 4-6", for positions that are in order.
pub fn lesson_list(positions: [Size]) -> Text {
  "{if positions.size == 1 { "lesson" } else { "lessons" }} {lesson_numbers(positions)}"
}

fn lesson_numbers(positions: [Size]) -> Text {
  var runs = List<(Int, Int)>()
  for position in positions {
    if edit runs.last() is some(run) and run.1 == position {
      run.1 += 1
    } else {
      runs.push((position + 1, position + 1))
    }
  }

  runs.map(((first, last)) => if first == last { "{first}" } else { "{first}-{last}" }).join(", ")
}

expect lesson_list([0, 3, 4, 5]) == "lessons 1, 4-6"
expect lesson_list([1]) == "lesson 2"

pub fn paragraph(text: Str) -> Text {
  wrapping.at_spaces(text, page_width, word => F64(unicode.display_width(word))).join("\n") + "\n"
}
