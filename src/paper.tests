// Reads printed sheets as a tutor would, from their text alone.

pub const weekdays = ["Sun", "Mon", "Tue", "Wed", "Thu", "Fri", "Sat"]

pub fn number_in(text: Str) -> Int { text.trim().to_int() else panic("\"{text}\" is a number") }

// A line with a checkbox. `what` is all that follows its minutes.
pub data Line { minutes: Int, what: Text }

// Has each day's lines, under a name such as "Sun 10 Jan". It checks that no day is given twice,
// and that each one's heading has the total of its minutes.
pub fn work_on(sheets: Str) -> Map<Text, List<Line>> {
  var work = Map<Text, List<Line>>(), totals = Map<Text, Int>(), day = ""
  for line in sheets.lines() {
    if line.strip_prefix("  [ ] ") is some(task)
        and task.cut_text(" min  ") is (minutes, some(what)) {
      work.get_or_insert(day, []).push(Line { minutes: number_in(minutes), what })
    } else if line.cut_text(": ") is (name, some(total)) and weekdays.has(name.cut(' ').0) {
      day = copy name
      expect work.put(day, []) is none
      totals[day] = if total == "nothing to practice" { 0 } else { number_in(total.cut(' ').0) }
    }
  }

  for name, total in totals {
    expect work.get(name).map(lines => lines.sum(line => line.minutes)) == total
  }

  work
}

// The same days, without their order, minutes or lesson numbers. Each line is a lesson's first and
// last phrase with its step, or "rehearsal".
pub fn work_by_phrases(sheets: Str) -> Map<Text, Set<Text>> {
  var phrases = Map<Text, Text>()
  for line in sheets.lines() {
    match line.words().list() {
      ["Lesson", number, first, "to", last, ..] => phrases["Lesson {number}"] = "{first}..{last}"
      ["Lesson", number, only, ..] => phrases["Lesson {number}"] = "{only}..{only}"
      else => {}
    }
  }

  var days = Map<Text, Set<Text>>()
  for day, lines in work_on(sheets) {
    days[day] = Set.of(lines.map(line => entry(phrases, line.what)))
  }

  days
}

fn entry(phrases: Map<Text, Text>, task: Str) -> Text {
  if task.starts_with("FINAL REHEARSAL") { return "rehearsal" }
  (lesson, some(title)) = task.cut(':') else panic("a lesson's line has its step")
  "{phrases.get(lesson) else panic("a sheet says where to find its lessons")}:{title}"
}
