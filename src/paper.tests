// Reads printed sheets as a tutor would, from their text alone.

// Has an entry for each day, under a name such as "Sun 10 Jan". The entry holds the day's lines,
// each as a lesson's first and last phrase with its step, or as "rehearsal".
pub fn days_on(sheets: Str) -> Map<Text, Set<Text>> {
  var phrases = Map<Text, Text>()
  for line in sheets.lines() {
    match line.words().list() {
      ["Lesson", number, first, "to", last, ..] => phrases["Lesson {number}"] = "{first}..{last}"
      ["Lesson", number, only, ..] => phrases["Lesson {number}"] = "{only}..{only}"
      else => {}
    }
  }

  var days = Map<Text, Set<Text>>(), day = ""
  for line in sheets.lines() {
    if line.cut_text(" min  ").1 is some(task) {
      days.get_or_insert(day, Set()).add(entry(phrases, task))
    } else if line.cut(':') is (name, some(_))
        and name.words().list() is [_, number, _]
        and number.to_int() is not none {
      day = copy name
      days[day] = Set()
    }
  }

  days
}

fn entry(phrases: Map<Text, Text>, task: Str) -> Text {
  if task.starts_with("FINAL REHEARSAL") { return "rehearsal" }
  (lesson, some(title)) = task.cut(':') else panic("a lesson's line has its step")
  "{phrases.get(lesson) else panic("a sheet says where to find its lessons")}:{title}"
}
