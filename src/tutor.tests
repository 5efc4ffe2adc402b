// Checks what's printed against the tutor's file and what she has said, going by README.md alone.
// It shares no code with the program. A day is a number of days since the start, 10 January.
import ./paper { Line, number_in, weekdays, work_on }

const ceremony = 62

// A lesson's sessions, in order. The last one is repeated. `if_shaky` is a position in this table.
table Stage     | seconds: Int | if_shaky: Int | title: Str {
  learn         | 40           | 0             | "Learn with marks"
  repeat        | 25           | 1             | "Repeat with marks"
  unmarked      | 40           | 1             | "Learn without marks"
  first_review  | 10           | 2             | "Review without marks"
  second_review | 10           | 2             | "Review without marks"
  refresh       | 5            | 2             | "Refresh without marks"
  later_refresh | 5            | 2             | "Refresh without marks"
}

const run_through: Str = "Run through without marks"

fn Stage.is_reviewed(self) -> Bool { self is :refresh | :later_refresh }

fn Stage.next(self) -> Stage { Stage.all.get(Int(self) + 1) else self }

// Long days come first, since drawn values are mostly small and she should often be on track.
pub table Length | minutes: Int {
  long           | 45
  usual          | 20
  off            | 0
  short          | 6
  tiny           | 1
}

pub table Speed | percent: Int {
  usual         | 100
  quick         | 45
  slow          | 250
}

pub type DayNumber = Int where 0 <= it < ceremony
pub type EarlyDay = Int where 0 <= it <= 13
pub type DaysAgo = Int where 0 <= it <= 7
type Words = Int where 1 <= it <= 14
type Few = Int where 0 <= it <= 3
type Several = Int where 0 <= it <= 9
type Phrases = List<(Words, Few, Bool)> where 1 <= it.size <= 8
type Bookings = List<DayNumber> where it.size <= 4
type Exceptions = List<(DayNumber, Few, Length)> where it.size <= 4

pub data Reading {
  phrases: Phrases,  // Each has its words, its melody and whether a break follows.
  weekly: [Length; 7],
  // Each covers a day and a few before it, counting back from the ceremony.
  exceptions: Exceptions,
  speed: Speed,
  extra_rehearsals: Several,
  // The phrases that begin one. There are none unless the first does.
  aliyot: [Bool; 8] = [false; 8],
  // Each picks one of the days that could have a rehearsal. It's optional so that drawn readings
  // often have none.
  bookings: Bookings? = none,
}

fn Reading.aliyah_at(self, phrase: Int) -> Text? {
  if @aliyot[0] and @aliyot[phrase] { "A{phrase}" } else { none }
}

fn month_and_day(day: Int) -> (Int, Int) {
  if day <= 21 { (1, day + 10) } else if day <= 49 { (2, day - 21) } else { (3, day - 49) }
}

pub fn date_of(day: Int) -> Text {
  (month, number) = month_and_day(day)
  "2027-0{month}-{number.zero_pad(2)}"
}

pub fn name_of(day: Int) -> Text {
  (month, number) = month_and_day(day)
  "{weekdays[day % 7]} {number} {["Jan", "Feb", "Mar"][month - 1]}"
}

fn days_covered(back: Int, more: Int) -> (Int, Int) {
  (max(ceremony - 1 - back - more, 0), ceremony - 1 - back)
}

pub fn Reading.file(self) -> Text {
  var text = "student: Maya\nreading: Genesis\nstart: {date_of(0)}\nceremony: {date_of(ceremony)}\n"
  text.add("pace: {@speed.percent}%\nrehearsals: {@extra_rehearsals + 1}\nknows: m0\n")
  for day in @booked_days() { text.add("booked: {date_of(day)}\n") }
  for at, length in @weekly {
    if length is not :off { text.add("practice: {weekdays[at]} {length.minutes}\n") }
  }

  for (back, more, length) in @exceptions {
    (first, last) = days_covered(back, more)
    dates = "{date_of(first)}..{date_of(last)}"
    text.add(if length is :off { "off: {dates}\n" } else { "on: {dates} {length.minutes}\n" })
  }

  for at, (words, melody, has_break) in @phrases {
    if @aliyah_at(at) is some(name) { text.add("aliyah: {name}\n") }
    text.add("p{at} | {words} | m{melody}\n{if has_break { "break\n" } else { "" }}")
  }

  text
}

fn Reading.minutes_on(self, day: Int) -> Int {
  var length = @weekly[day % 7]
  for (back, more, instead) in @exceptions {
    (first, last) = days_covered(back, more)
    if first <= day <= last { length = instead }
  }

  length.minutes
}

fn Reading.minutes_for(self, seconds: Int) -> Int { (seconds * @speed.percent).ceil_div(6000) }

fn Reading.rehearsal_minutes(self) -> Int { @minutes_for(3 * @phrases.sum(phrase => phrase.0)) }

// This may be before the start.
fn Reading.first_final_day(self) -> Int { ceremony - max(28, 7 * (@extra_rehearsals + 1)) }

pub fn Reading.can_rehearse_on(self, day: Int) -> Bool {
  day >= @first_final_day() and @minutes_on(day) >= @rehearsal_minutes()
}

fn Reading.possible_days(self) -> List<Int> {
  List.filled_by(ceremony, day => Int(day)).filter(day => @can_rehearse_on(day))
}

// They're in the order that they were drawn.
pub fn Reading.booked_days(self) -> List<Int> {
  picks = @bookings else return []
  days = @possible_days()
  if days.is_empty() { return [] }
  copy Set.of(picks.map(pick => days[pick % days.size])).keys().first_items(@extra_rehearsals + 1)
}

// These go by the whole calendar, and so can't depend on how far behind she is. `lost` more are
// planned than are wanted.
fn Reading.rehearsal_days(self, lost: Int) -> List<Int> {
  var days = @booked_days()
  for day in reverse @possible_days() {
    if days.size <= @extra_rehearsals + lost { days.push_unique(day) }
  }

  days.sorted()
}

// The booked dates that have passed, less the final rehearsals held, and never fewer than none.
fn Reading.rehearsals_lost(self, diary: Diary, today: Int) -> Int {
  max(@booked_days().count(day => not diary.is_ahead(day, today)) - @rehearsals_held(diary), 0)
}

fn Reading.rehearsals_held(self, diary: Diary) -> Int {
  diary.rehearsals.count((day, said) => said is :done and day >= @first_final_day())
}

pub fn Reading.expect_rehearsal_list(self, page: Str, diary: Diary, today: Int) {
  held = @rehearsals_held(diary)
  var parts: List<Text> = if held > 0 { ["{held} done"] } else { [] }
  days = @rehearsal_days(@rehearsals_lost(diary, today))
  for day in days.filter(each => diary.is_ahead(each, today)) {
    parts.push(if @booked_days().has(day) { "{name_of(day)} (booked)" } else { name_of(day) })
  }

  list = page.cut_text("\nFinal rehearsals: ").1 else panic("it lists the rehearsals")
  expect list.cut_text("\n\n").0.trim().replace("\n", " ")
    == if parts.is_empty() { "none" } else { parts.join(", ") }
}

pub fn Reading.have_rehearsals_begun(self, day: Int) -> Bool {
  @rehearsal_days(lost: 0).any(each => each <= day)
}

// `phrases` has positions.
pub data Lesson { phrases: List<Int>, span: Text, words: Int, new_melodies: Int, aliyah: Text? }

// `lessons` has positions.
pub data Aliyah { name: Text, lessons: List<Int>, span: Text, words: Int }

pub fn aliyot_of(lessons: [Lesson]) -> List<Aliyah> {
  var aliyot = List<Aliyah>()
  for name in Set.of(lessons.filter_map(lesson => lesson.aliyah)) {
    inside = List.filled_by(lessons.size, at => Int(at)).filter(at => lessons[at].aliyah == name)
    ends = inside.flat_map(at => lessons[at].span.split_text(" to ").map(phrase => copy phrase))
    span = if ends.size == 1 { ends[0] } else { "{ends[0]} to {ends[ends.size - 1]}" }
    aliyot.push(Aliyah { name, lessons: inside, span, words: inside.sum(at => lessons[at].words) })
  }

  aliyot
}

// Reads the lessons from what `plan` prints, and checks that they divide the reading at its breaks.
pub fn Reading.lessons_in(self, overview: Str) -> List<Lesson> {
  var lessons = List<Lesson>(), next = 0, heard = Set.of([0])
  for row in (overview.cut_text("Next step\n").1 else panic("it has a table")).lines() {
    (number, first, last, words) = match row.words().list() {
      [number, first, "to", last, words, ..] => (number, first, last, words)
      [number, only, words, ..] => (number, only, only, words)
      else => break
    }

    end = number_in(last[1..]) + 1
    expect number_in(number) == lessons.size + 1 and first == "p{next}"
    expect number_in(words) == @phrases[next..end].sum(phrase => phrase.0)
    expect end == @phrases.size or @phrases[end - 1].2 or @aliyah_at(end) is not none
    for inner in next + 1..end { expect @aliyah_at(inner) is none }
    aliyah = @aliyah_at(next) else lessons.last()?.aliyah
    var new_melodies = 0
    for (_, melody, _) in @phrases[next..end] { new_melodies += Int(heard.add(melody)) }
    span = if first == last { "{first}" } else { "{first} to {last}" }
    phrases = List.filled_by(end - next, at => next + at)
    lessons.push(Lesson { phrases, span, words: number_in(words), new_melodies, aliyah })
    next = end
  }

  expect next == @phrases.size
  lessons
}

pub type Said = done | shaky | missed

// Her last word on a phrase for a day.
data Entry {
  said: Said,
  title: Text?,           // The step, if her word was for a sheet or an aliyah.
  lesson_begins_at: Int,  // The first phrase of its lesson, as the lessons were then cut.
}

// What she has said. It's kept by the phrase, so it stays true when the lessons are cut again.
pub type Diary {
  pub days: Set<Int> = Set(),
  pub rehearsals: Map<Int, Said> = Map(),
  entries: Map<(Int, Int), Entry> = Map(),  // By the day, and then the phrase.
}

pub fn Diary.new() -> Diary { Diary {} }

fn Diary.is_ahead(self, day: Int, today: Int) -> Bool {
  day > today or (day == today and not @days.has(day))
}

// Notes her word on each phrase of the lesson.
pub fn Diary.note(edit self, day: Int, lesson: Lesson, said: Said, title: Text? = none) {
  for phrase in lesson.phrases {
    @entries[(day, phrase)] = Entry { said, title, lesson_begins_at: lesson.phrases[0] }
  }
}

pub fn Diary.note_aliyah(edit self, day: Int, aliyah: Aliyah, lessons: [Lesson], said: Said) {
  for at in aliyah.lessons {
    if lessons[at].phrases.any(phrase => @entries.get((day, phrase))?.said == Said.shaky) {
      continue
    }

    @note(day, lessons[at], said, Stage.refresh.title)
  }
}

pub fn Diary.note_day_missed(edit self, day: Int) {
  @entries.retain((key, _) => key.0 != day)
  @rehearsals.retain((held, _) => held != day)
}

// Notes that she did all that these sheets have for the day.
pub fn Diary.follow(edit self, day: Int, sheets: Str, lessons: [Lesson]) {
  for line in work_on(sheets).get(name_of(day)) else [] {
    if aliyah_in_line(line.what, lessons) is some(aliyah) {
      @note_aliyah(day, aliyah, lessons, :done)
    } else if line.what.cut_text(": ") is (name, some(title)) {
      @note(day, lessons[number_in(name.trim_prefix("Lesson")) - 1], :done, title)
    } else {
      @rehearsals[day] = :done
    }
  }
}

pub fn Diary.can_run_through(self, day: Int, aliyah: Aliyah, lessons: [Lesson]) -> Bool {
  aliyah.lessons.all(at => @weakest_stage(lessons[at].phrases, day).is_reviewed())
}

// It's -1 if she never has.
fn Diary.last_practiced(self, lesson: Lesson) -> Int {
  days = @entries.filter_map((key, entry) => {
    if lesson.phrases.has(key.1) and entry.said is not :missed { key.0 } else { none }
  })

  days.max() else -1
}

fn Diary.stage_of(self, phrase: Int, morning: Int) -> Stage {
  var stage = Stage.learn
  for day in 0..morning {
    entry = @entries.get((day, phrase)) else continue
    if entry.title is some(title) and title != stage.title { continue }
    if entry.said is :done { stage = stage.next() }
    if entry.said is :shaky { stage = Stage.all[stage.if_shaky] }
  }

  stage
}

fn Diary.weakest_stage(self, phrases: [Int], morning: Int = ceremony) -> Stage {
  weakest =
    phrases.map(phrase => Int(@stage_of(phrase, morning))).min() else panic("there are some")
  Stage.all[weakest]
}

// In what `plan` prints, each lesson's next step is its weakest phrase's.
pub fn Diary.expect_next_steps(self, overview: Str, lessons: [Lesson]) {
  rows = overview.cut_text("Next step\n").1 else panic("it has a table")
  for at, lesson in lessons {
    expect rows.lines()[at].ends_with(@weakest_stage(lesson.phrases).title)
  }
}

// The note names just the lessons with a report from `first` on that doesn't count for the weakest
// of the phrases that they share, and gives the first such day.
pub fn Diary.expect_uncounted(self, note: Text?, lessons: [Lesson], first: Int) {
  var named = Set<Int>(), days = List<Int>()
  for (day, phrase), entry in @entries {
    title = entry.title else continue
    at = lessons.find_where(lesson => lesson.phrases.has(phrase)) else panic("it has a lesson")
    shared = lessons[at].phrases.filter(other => @entries.get((day, other)) == entry)
    if day >= first and @weakest_stage(shared, day).title != title {
      named.add(at)
      days.push(day)
    }
  }

  expect (note is none) == days.is_empty()
  (some(text), some(day)) = (note, days.min()) else return
  list = text.trim_prefix("Note: Some reports for ").cut_text(" don't").0
  expect Set.of(lessons_named(list)) == named and text.contains("starting {name_of(day)},")
}

// The positions of the lessons in a list such as "lessons 1, 4-6".
fn lessons_named(list: Str) -> List<Int> {
  var positions = List<Int>()
  for run in (list.cut(' ').1 else panic("it has numbers")).split(',') {
    (first, last) = run.cut('-')
    for number in number_in(first)..=number_in(last else first) { positions.push(number - 1) }
  }

  positions
}

// The positions of the lessons that a line of work names, for a step or for a rehearsal's marks.
fn lessons_in_line(what: Str) -> List<Int> {
  if what.starts_with("Lesson") { return lessons_named(what.cut(':').0) }
  what.cut_text("with marks for ").1.map(lessons_named) else []
}

fn aliyah_in_line(what: Str, lessons: [Lesson]) -> Aliyah? {
  name = try what.strip_suffix(": {run_through}")
  aliyot_of(lessons).first_where(each => each.name == name) else panic("{name} is an aliyah")
}

// One sheet ends with where to find just the aliyot and lessons that its days name, once each and
// in order, and then the closing paragraph. It has neither if they name none.
pub fn expect_lesson_list(sheet: Str, lessons: [Lesson]) {
  lines = work_on(sheet).values().flat_map(day => day)
  named = Set.of(lines.flat_map(line => lessons_in_line(line.what)))
  aliyot = aliyot_of(lessons).filter(each => sheet.contains("{each.name}: {run_through}"))
  var ending = ""
  for aliyah in aliyot {
    ending.add("{aliyah.name} {aliyah.span} {aliyah.words.with_noun("word", "words")} ")
  }

  for at, lesson in lessons {
    if named.has(at) {
      ending.add("Lesson {at + 1} {lesson.span} {lesson.words.with_noun("word", "words")} ")
    }
  }

  expect sheet.count("\nLesson ") == named.size
  expect sheet.lines().count(line => line.starts_with("A") and line.contains(" word"))
    == aliyot.size
  expect sheet.count("If you miss a step") == Int(not ending.is_empty())
  if not ending.is_empty() {
    expect sheet.words().list().join(" ").contains(ending + "If you miss a step")
  }
}

fn expect_marks_where_needed(rehearsal: Str, stages: [Stage]) {
  marked = lessons_in_line(rehearsal)
  for lesson, stage in stages {
    expect marked.has(lesson) == (Int(stage) <= Int(Stage.unmarked))
  }
}

// `plan` has a row for each aliyah, with the first day on which the sheets run through it.
pub fn Reading.expect_aliyah_table(self, overview: Str, lessons: [Lesson], sheets: Str) {
  var rows = ""
  for aliyah in aliyot_of(lessons) {
    (first, last) = (aliyah.lessons[0] + 1, aliyah.lessons[0] + aliyah.lessons.size)
    numbers = if first == last { "{first}" } else { "{first}-{last}" }
    days = work_on(sheets).filter_map((day, lines) => {
      if lines.any(line => line.what == "{aliyah.name}: {run_through}") { day } else { none }
    })

    rows.add(
      "{aliyah.name} {numbers} {aliyah.words} {@minutes_for(3 * aliyah.words)} {days.first() else "none"} "
    )
  }

  heading = "Aliyah Lessons Words Minutes Next run-through"
  words = overview.words().list().join(" ")
  expect if rows.is_empty() {
    not words.contains("Aliyah")
  } else {
    words.contains("{heading} {rows}Lesson Phrases")
  }
}

// What a day without a rehearsal should have, given its lines for learning and reviewing. `idle`
// has the days since each lesson was practiced.
fn Reading.with_upkeep(
  self,
  learning: [Line],
  minutes: Int,
  lessons: [Lesson],
  stages: [Stage],
  idle: [Int],
) -> List<Line> {
  first_new = learning.find_where(line => line.what.ends_with(Stage.learn.title))
  split = first_new.map(at => at + 1) else learning.size
  var lines = copy learning[..split], refreshed = Set<Int>()
  aliyot = aliyot_of(lessons)
    .filter(aliyah => aliyah.lessons.all(at => stages[at].is_reviewed()))
    .sorted_by(aliyah => (aliyah.lessons.map(at => -idle[at]).min() else 0, aliyah.lessons[0]))
  run_throughs = aliyot.map(each => Line {
    minutes: @minutes_for(3 * each.words),
    what: "{each.name}: {run_through}",
  })

  for at, aliyah in aliyot {
    is_due = aliyah.lessons.any(lesson => idle[lesson] >= 7)
    if is_due and lines.sum(line => line.minutes) + run_throughs[at].minutes <= minutes {
      lines.push(run_throughs[at])
      refreshed.extend(aliyah.lessons)
    }
  }

  early_by =
    List.filled_by(lessons.size, at => (if stages[at] is :refresh { 7 } else { 14 }) - idle[at])
  for at in List.filled_by(lessons.size, each => Int(each)).sorted_by(each => early_by[each]) {
    needed = @minutes_for(5 * lessons[at].words)
    is_due = stages[at].is_reviewed() and early_by[at] <= 0 and not refreshed.has(at)
    if is_due and lines.sum(line => line.minutes) + needed <= minutes {
      lines.push(Line { minutes: needed, what: "Lesson {at + 1}: {Stage.refresh.title}" })
    }
  }

  lines.extend(learning[split..])
  if lines.is_empty() and run_throughs.first_where(line => line.minutes <= minutes) is some(line) {
    lines.push(line)
  }

  lines
}

// Checks each day of these sheets, and returns the warnings that she's owed.
pub fn Reading.check_days(
  self,
  lessons: [Lesson],
  diary: Diary,
  today: Int,
  sheets: Str,
) -> List<Text> {
  work = work_on(sheets)
  var stages = lessons.map(lesson => diary.weakest_stage(lesson.phrases))
  var practiced = lessons.map(lesson => diary.last_practiced(lesson))
  rehearsal_days = @rehearsal_days(@rehearsals_lost(diary, today))
  var is_late: Bool? = none
  var rehearsals = @rehearsals_held(diary), spare_days = List<Text>()
  for day in 0..ceremony {
    expect work.has(name_of(day)) == (diary.is_ahead(day, today) and @minutes_on(day) > 0)
    lines = work.get(name_of(day)) else continue
    expect lines.sum(line => line.minutes) <= @minutes_on(day)
    expect lines.count(line => line.what.starts_with("FINAL REHEARSAL"))
      == Int(rehearsal_days.has(day))
    if @can_rehearse_on(day) and not lines.any(line => line.what.starts_with("FINAL REHEARSAL")) {
      spare_days.push(name_of(day))
    }

    learning = lines.filter(
      line => not line.what.ends_with(Stage.refresh.title) and not line.what.ends_with(run_through)
    )
    expect lines
      == if rehearsal_days.has(day) {
        learning
      } else {
        @with_upkeep(learning, @minutes_on(day), lessons, stages, practiced.map(last => day - last))
      }

    morning = copy stages
    for Line { minutes, what } in lines {
      if what.starts_with("FINAL REHEARSAL") {
        expect minutes == @rehearsal_minutes()
        expect_marks_where_needed(what, morning)
        is_late = is_late else morning.any(stage => not stage.is_reviewed())
        rehearsals += 1
        continue
      }

      if aliyah_in_line(what, lessons) is some(aliyah) {
        for at in aliyah.lessons { (stages[at], practiced[at]) = (Stage.later_refresh, day) }
        continue
      }

      at = number_in(what.cut(':').0.trim_prefix("Lesson")) - 1
      (lesson, stage) = (lessons[at], morning[at])
      for_melodies = if stage is :learn { 180 * lesson.new_melodies } else { 0 }
      expect what == "Lesson {at + 1}: {stage.title}" and stages[at] == stage
      expect minutes == @minutes_for(lesson.words * stage.seconds + for_melodies)
      (stages[at], practiced[at]) = (stage.next(), day)
    }
  }

  var warnings = List<Text>()
  if is_late else stages.any(stage => not stage.is_reviewed()) {
    warnings.push(
      "She won't be ready before the {if is_late is none { "ceremony" } else { "next final rehearsal" }}."
    )
  }

  missing = @extra_rehearsals + 1 - rehearsals
  if missing > 0 {
    expect spare_days == []
    first = @first_final_day()
    warnings.push(
      "There's no day left for {missing} final rehearsal{if missing == 1 { "" } else { "s" }} "
        + "of the {@extra_rehearsals + 1} wanted. Each needs a practice day of at least "
        + @rehearsal_minutes().with_noun("minute", "minutes")
        + if first > today { ", on or after {name_of(first)} 2027." } else { "." }
    )
  }

  warnings
}

pub fn expect_warnings(page: Str, warnings: [Text]) {
  expect page.count("WARNING") == warnings.size
  for warning in warnings {
    expect page.replace("\n", " ").contains("WARNING: {warning}")
  }
}
