// The terms that the claims in reporting.stet use. `before` and `after` are one day's report, on
// either side of a change.
part of reporting

// ---- What a day's report has

// The day has some outcome for the phrase.
spec fn is_reported(report: DayReport?, phrase: Text) -> Bool {
  report is some(known) and any session in known.sessions { session.phrases.has(phrase) }
}

spec fn is_partly_shaky(report: DayReport?, phrases: [Text]) -> Bool {
  any phrase in phrases { has_outcome(report, phrase, :shaky) }
}

// Each session that has the phrase has this step, or each has none.
spec fn has_step(report: DayReport, phrase: Text, step: Step?) -> Bool {
  every session in report.sessions {
    if session.phrases.has(phrase) { session.step == step }
  }
}

// ---- Which phrases a report names

// The phrase is in a lesson that the items name by its number.
spec fn is_named_by_number(course: Course, items: [Item], phrase: Text) -> Bool {
  any item in items {
    item is :lesson(index)
      and course.lessons.get(index) is some(lesson)
      and course.has_phrase(lesson, phrase)
  }
}

// The lesson at `index` is in an aliyah that the items name, and `before` has no part of it as
// shaky.
spec fn is_covered_by_aliyah(
  course: Course,
  items: [Item],
  before: DayReport?,
  index: Int,
) -> Bool {
  course.lessons.get(index) is some(lesson)
    and any item in items { item is :aliyah(aliyah) and aliyah.has(index) }
    and not is_partly_shaky(before, course.names_in(lesson))
}

// The report is about the phrase: its lesson is named by its number, or covered by its aliyah.
spec fn is_named_by_number_or_aliyah(
  course: Course,
  items: [Item],
  before: DayReport?,
  phrase: Text,
) -> Bool {
  is_named_by_number(course, items, phrase) or any index, lesson in course.lessons {
    is_covered_by_aliyah(course, items, before, index) and course.has_phrase(lesson, phrase)
  }
}

// The phrase is in one of the lessons at these positions, however they were chosen.
spec fn is_in_lessons_at(course: Course, lessons: [Size], phrase: Text) -> Bool {
  any index in lessons {
    course.lessons.get(index) is some(lesson) and course.has_phrase(lesson, phrase)
  }
}

// ---- What naming them changes

// The items have this outcome and no other, and everything else has what it had.
spec fn changes_only(
  course: Course,
  items: [Item],
  outcome: Outcome,
  before: DayReport?,
  after: DayReport,
) -> Bool {
  rehearsal = RehearsalReport { ceremony: course.ceremony, was_held: outcome is :done }
  after.rehearsal == (if items.has(:rehearsal) { rehearsal } else { before?.rehearsal })
    and keeps_sessions(course, items, before, after)
    and every phrase: Text {
      every said: Outcome {
        has_outcome(after, phrase, said)
          == if is_named_by_number_or_aliyah(course, items, before, phrase) {
            said == outcome
          } else {
            has_outcome(before, phrase, said)
          }
      }
    }
}

// Each session that has none of the items' phrases is still there, whole.
spec fn keeps_sessions(
  course: Course,
  items: [Item],
  before: DayReport?,
  after: DayReport,
) -> Bool {
  if before is some(known) {
    every session in known.sessions {
      session.phrases.is_empty()
        or session.phrases.any(
          phrase => is_named_by_number_or_aliyah(course, items, before, phrase)
        )
        or after.sessions.has(session)
    }
  } else {
    true
  }
}

// A lesson that's named itself can count as any step, and one that's done only as part of its
// aliyah is kept as a refresh.
spec fn has_named_steps(
  course: Course,
  items: [Item],
  outcome: Outcome,
  before: DayReport?,
  after: DayReport,
) -> Bool {
  every phrase: Text {
    if is_named_by_number(course, items, phrase) {
      has_step(after, phrase, none)
    } else if outcome is :done and is_named_by_number_or_aliyah(course, items, before, phrase) {
      has_step(after, phrase, Step.refresh)
    } else {
      true
    }
  }
}

// The day says just what it did of each other phrase, and a lesson that's done is kept as named.
spec fn changes_own_reports(
  course: Course,
  items: [Item],
  outcome: Outcome,
  before: DayReport?,
  after: DayReport,
) -> Bool {
  every phrase: Text {
    is_named_by_number_or_aliyah(course, items, before, phrase)
      or own_report(after, phrase) == own_report(before, phrase)
  }
    and every phrase: Text {
      if outcome is :done and is_named_by_number(course, items, phrase) {
        is_named_done(own_report(after, phrase))
      }
    }
}

// The lessons have this outcome and this step, and the other phrases and sessions are as they were.
spec fn sets_only(
  course: Course,
  lessons: [Size],
  outcome: Outcome,
  step: Step?,
  before: DayReport,
  after: DayReport,
) -> Bool {
  every phrase: Text {
    every said: Outcome {
      has_outcome(after, phrase, said)
        == if is_in_lessons_at(course, lessons, phrase) {
          said == outcome
        } else {
          has_outcome(before, phrase, said)
        }
    }
  }
    and every phrase: Text {
      if is_in_lessons_at(course, lessons, phrase) {
        has_step(after, phrase, step)
      } else {
        not has_step(before, phrase, Step.refresh) or has_step(after, phrase, Step.refresh)
      }
    }
    and every session in before.sessions {
      session.phrases.is_empty()
        or session.phrases.any(phrase => is_in_lessons_at(course, lessons, phrase))
        or after.sessions.has(session)
    }
}

// ---- What `done` with no lessons changes

// Each phrase or rehearsal that `before` reports on has the same outcome `after`.
spec fn keeps_outcomes(before: DayReport?, after: DayReport) -> Bool {
  (before?.rehearsal is none or after.rehearsal == before?.rehearsal) and every phrase: Text {
    if is_reported(before, phrase) {
      every said: Outcome {
        has_outcome(after, phrase, said) == has_outcome(before, phrase, said)
      }
    }
  }
}

// The session is a lesson of one of these tasks, whole and done, and `before` says nothing of its
// phrases.
spec fn is_new_task(course: Course, tasks: [Task], before: DayReport, session: Session) -> Bool {
  session.outcome is :done
    and every phrase in session.phrases { not is_reported(before, phrase) }
    and any task in tasks {
      session.step == task.step() and any index, lesson in course.lessons {
        task.has(index) and session.phrases == course.names_in(lesson)
      }
    }
}

// Whatever `after` says of a phrase or a rehearsal, `before` said too, or else it's on the sheet.
spec fn adds_only_from(sheet: DaySheet, before: DayReport?, after: DayReport) -> Bool {
  (sheet.has_rehearsal or after.rehearsal == before?.rehearsal)
    and every session in after.sessions {
      every phrase in session.phrases {
        has_outcome(before, phrase, session.outcome) or printed.has_phrase(sheet, phrase)
      }
    }
}

// Each session that `after` adds keeps a step on the sheet, for phrases with no other report that
// day.
spec fn adds_only_steps_from(
  sheet: DaySheet,
  history: [(Date, Session)],
  before: DayReport?,
  after: DayReport,
) -> Bool {
  every session in after.sessions {
    (before is some(known) and known.sessions.has(session))
      or (session.step is some(step)
        and sheet_has_work(sheet, history, session.phrases, step)
        and every phrase in session.phrases { not is_reported(before, phrase) })
  }
}

spec fn sheet_has_work(
  sheet: DaySheet,
  history: [(Date, Session)],
  phrases: [Text],
  step: Step,
) -> Bool {
  sheet_has_step(sheet, history, phrases, step)
    or sheet_has_run_through(sheet, history, phrases, step)
}

// The sheet has a line with just these phrases and this step, which is the next one for them.
spec fn sheet_has_step(
  sheet: DaySheet,
  history: [(Date, Session)],
  phrases: [Text],
  step: Step,
) -> Bool {
  is_step_after(history, phrases, step)
    and any line in sheet.lines { printed.is_line_for(line, phrases, step) }
}

// The sheet has a run-through that takes in these phrases, and the step is a refresh, which is next
// for them.
spec fn sheet_has_run_through(
  sheet: DaySheet,
  history: [(Date, Session)],
  phrases: [Text],
  step: Step,
) -> Bool {
  step is :refresh
    and (is_step_after(history, phrases, :refresh)
      or is_step_after(history, phrases, :later_refresh))
    and any line in sheet.lines { printed.runs_through(line, phrases) }
}
