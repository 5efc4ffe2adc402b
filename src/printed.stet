// What was last printed for each date. Like her reports, it names phrases and not lessons, whose
// numbers can change.
import json { Json }
import time { Date }
import ./course { Course }
import ./schedule { Day, Task }
import ./steps { Step }

// A lesson's step, or an aliyah's run-through. `phrases` is sorted, and `title` is the printed one.
pub data SheetLine { phrases: List<Text>, title: Text }

// A day's work without its order or its minutes, so two sheets agree if they're equal.
pub data DaySheet { lines: Set<SheetLine>, has_rehearsal: Bool }

pub data Printed { days: Map<Date, DaySheet> = Map() }

pub Printed is Json { is_saved = true }

// printed.json keeps the name that it had before there were run-throughs.
pub DaySheet is Json { lines as "lessons" }

pub spec fn has_phrase(sheet: DaySheet, phrase: Text) -> Bool {
  any line in sheet.lines { line.phrases.has(phrase) }
}

// The line has just these phrases, in any order, and this step.
pub spec fn is_line_for(line: SheetLine, phrases: [Text], step: Step) -> Bool {
  line.phrases == phrases.sorted() and line.title == step.title
}

// The line is a run-through that takes in all these phrases.
pub spec fn runs_through(line: SheetLine, phrases: [Text]) -> Bool {
  line.title == steps.run_through_title and every phrase in phrases { line.phrases.has(phrase) }
}

// The line has the task's title, and just the phrases of its lesson or its aliyah.
pub spec fn stands_for(line: SheetLine, course: Course, task: Task) -> Bool {
  match task.work {
    :lesson(index, step) =>
      course.lessons.get(index) is some(lesson) and is_line_for(line, course.names_in(lesson), step)
    :run_through(aliyah) => line.title == steps.run_through_title and every phrase: Text {
      line.phrases.has(phrase) == any index, lesson in course.lessons {
        aliyah.has(index) and course.names_in(lesson).has(phrase)
      }
    }
  }
}

// A run-through goes by its phrases alone, so its aliyah can be renamed or cut into other lessons.
fn line_for(course: Course, task: Task) -> SheetLine {
  claim stands_for(result, course, task)

  match task.work {
    :lesson(index, step) => SheetLine {
      phrases: course.phrase_names(course.lessons[index]).sorted(),
      title: step.title,
    }
    :run_through(aliyah) => SheetLine {
      phrases: course.lessons[aliyah.first..aliyah.end]
        .flat_map(lesson => course.phrase_names(lesson))
        .sorted(),
      title: steps.run_through_title,
    }
  }
}

pub fn sheet_for(course: Course, day: Day) -> DaySheet {
  // It has a line for each task, and no others.
  claim every task in day.tasks {
    any line in result.lines { stands_for(line, course, task) }
  }

  claim every line in result.lines {
    any task in day.tasks { stands_for(line, course, task) }
  }

  claim result.has_rehearsal == (day.rehearsal is not none)
  claim every task in day.tasks {
    every index, lesson in course.lessons {
      if task.has(index) {
        every phrase in course.names_in(lesson) { has_phrase(result, phrase) }
      }
    }
  }

  lines = day.tasks.map(task => line_for(course, task))
  DaySheet { lines: Set.of(lines), has_rehearsal: day.rehearsal is not none }
}

pub fn Printed.remember(edit self, course: Course, days: [Day]) {
  // A printing replaces only the dates that it prints.
  claim every date: Date {
    days.any(day => day.date == date) or @days.get(date) == (old self).days.get(date)
  }

  // Each of those then has the sheet that was printed last.
  claim every at, day in days {
    days[at + 1..].any(later => later.date == day.date)
      or @days.get(day.date) == sheet_for(course, day)
  }

  for day in days { @days[day.date] = sheet_for(course, day) }
}
