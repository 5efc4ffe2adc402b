// What was last printed for each date. Like her reports, it names phrases and not lessons, whose
// numbers can change.
import json { Json }
import time { Date }
import ./course { Course }
import ./schedule { Day }

// `phrases` is sorted, and `title` is the step's.
pub data SheetLesson { phrases: List<Text>, title: Text }

// A day's work without its order or its minutes, so two sheets agree if they're equal.
pub data DaySheet { lessons: Set<SheetLesson>, has_rehearsal: Bool }

pub data Printed { days: Map<Date, DaySheet> = Map() }

pub Printed is Json { is_saved = true }

pub spec fn has_phrase(sheet: DaySheet, phrase: Text) -> Bool {
  any lesson in sheet.lessons { lesson.phrases.has(phrase) }
}

pub fn sheet_for(course: Course, day: Day) -> DaySheet {
  claim result.has_rehearsal == (day.rehearsal is not none)
  claim every task in day.tasks {
    every phrase in course.phrase_names(course.lessons[task.lesson]) { has_phrase(result, phrase) }
  }

  lessons = day.tasks.map(task => SheetLesson {
    phrases: course.phrase_names(course.lessons[task.lesson]).sorted(),
    title: task.step.title,
  })

  DaySheet { lessons: Set.of(lessons), has_rehearsal: day.rehearsal is not none }
}

pub fn Printed.remember(edit self, course: Course, days: [Day]) {
  // A printing replaces only the dates that it prints.
  claim every date: Date {
    days.any(day => day.date == date) or @days.get(date) == (old self).days.get(date)
  }

  for day in days { @days[day.date] = sheet_for(course, day) }
}
