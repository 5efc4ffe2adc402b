// Lemmas for the claims in reporting.stet.
part of reporting

spec fn is_item_on(
  sheet: DaySheet,
  history: [(Date, Session)],
  course: Course,
  item: Item,
) -> Bool {
  match item {
    :rehearsal => sheet.has_rehearsal
    :lesson(index) => course.lessons.get(index) is some(lesson)
      and is_step_on(sheet, history, course.phrase_names(lesson))
  }
}

// If the items are all on the sheet, so is all that's added by marking them as done.
proof fn adds_only_items(
  paper: DaySheet?,
  history: [(Date, Session)],
  course: Course,
  items: [Item],
  before: DayReport?,
  after: DayReport,
) {
  require if paper is some(sheet) {
    every item in items { is_item_on(sheet, history, course, item) }
  }

  require items.has(:rehearsal) or after.rehearsal == before?.rehearsal
  require every session in after.sessions {
    (before else DayReport {}).sessions.has(session)
      or is_new_lesson(course, items, before else DayReport {}, session)
  }

  claim if paper is some(sheet) { adds_only_steps_from(sheet, history, before, after) }
  claim if paper is some(sheet) { adds_only_from(sheet, before, after) }
}
