import ./progress { DayReport, Session }
import ./samples { course_with }

// Any phrase may have any outcome or none, as if the tutor had moved the breaks since.
test "a reply gives a lesson an outcome just when all its phrases have it, and hides none" (
  said: [[Outcome?; 2]; 2],
) {
  sample = course_with("p00 | 6 | a\np01 | 6 | a\nbreak\np10 | 6 | a\np11 | 6 | a")
  var saved = Progress {}
  edit report = saved.days.get_or_insert(sample.start, DayReport {})
  for lesson, phrases in said {
    for at, word in phrases {
      if word is some(outcome) {
        report.sessions.push(Session { phrases: ["p{lesson}{at}"], outcome })
      }
    }
  }

  reply = describe(saved, sample, sample.start)
  parts = reply.trim_prefix("Sun 10 Jan: ").split_text("; ")
  for lesson, phrases in said {
    for outcome in Outcome.all {
      mention =
        parts.first_where(part => part.contains("{lesson + 1}") and part.ends_with(outcome.name))
      count = phrases.count(word => word == outcome)
      expect mention?.starts_with("part of") == if count == 0 { none } else { count < 2 }
    }
  }
}
