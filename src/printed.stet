// What was last printed for each date. Like her reports, it names phrases and not lessons, whose
// numbers can change.
import json { Json }
import time { Date }
import ./course { Course }
import ./schedule { Day }
import ./steps { Step }

// `phrases` is sorted, and `title` is the step's.
pub data SheetLesson { phrases: List<Text>, title: Text }

// A day's work without its order or its minutes, so two sheets agree if they're equal.
pub data DaySheet { lessons: Set<SheetLesson>, has_rehearsal: Bool }

pub data Printed { days: Map<Date, DaySheet> = Map() }

pub Printed is Json { is_saved = true }

pub spec fn has_phrase(sheet: DaySheet, phrase: Text) -> Bool {
  any lesson in sheet.lessons { lesson.phrases.has(phrase) }
}

// The line has just these phrases, in any order, and this step.
pub spec fn is_line_for(line: SheetLesson, phrases: [Text], step: Step) -> Bool {
  line.phrases == phrases.sorted() and line.title == step.title
}

pub fn sheet_for(course: Course, day: Day) -> DaySheet {
  // It has a line for each task, and no others.
  claim every task in day.tasks {
    any line in result.lessons {
      is_line_for(line, course.phrase_names(course.lessons[task.lesson]), task.step)
    }
  }

  claim every line in result.lessons {
    any task in day.tasks {
      is_line_for(line, course.phrase_names(course.lessons[task.lesson]), task.step)
    }
  }

  claim result.has_rehearsal == (day.rehearsal is not none)
  claim every task in day.tasks {
    every phrase in course.phrase_names(course.lessons[task.lesson]) { has_phrase(result, phrase) }
  }

  lessons = day.tasks.map(task => SheetLesson {
    phrases: course.phrase_names(course.lessons[task.lesson]).sorted(),
    title: task.step.title,
  })

  DaySheet { lessons: Set.of(lessons), has_rehearsal: day.rehearsal is not none }
}

pub fn Printed.remember(edit self, course: Course, days: [Day]) {
  // A printing replaces only the dates that it prints.
  claim every date: Date {
    days.any(day => day.date == date) or @days.get(date) == (old self).days.get(date)
  }

  // Each of those then has the sheet that was printed last.
  claim every at, day in days {
    days[at + 1..].any(later => later.date == day.date)
      or @days.get(day.date) == sheet_for(course, day)
  }

  for day in days { @days[day.date] = sheet_for(course, day) }
}
