// Reads the file that the tutor writes. README.md describes it.
import time { Date }
import unicode
import ./aliyot
import ./calendar { Calendar, Dates, Exception, Minutes }
import ./course { Course, Pace, RehearsalCount }
import ./lessons { Limits, Phrase, WordCount }
import ./steps

// The line is none for something that's missing from the whole file.
pub data Mistake { line: Int? = none, message: Text }

// An `aliyah` line that no phrase has followed yet.
data AliyahLine { name: Text, line: Int }

// A phrase as the tutor wrote it. Which of its melodies are new depends on the whole file.
data PhraseLine {
  name: Text,
  words: WordCount,
  melodies: List<Text>,
  opening: Text,
  may_break_after: Bool = false,
  begins_aliyah: Text?,
}

// What the lines so far have said.
type Draft {
  student: Text? = none,
  reading: Text? = none,
  start: Date? = none,
  ceremony: Date? = none,
  calendar: Calendar = Calendar {},
  known_melodies: List<Text> = [],
  phrases: List<PhraseLine> = [],
  phrase_names: Set<Text> = Set(),
  next_aliyah: AliyahLine? = none,
  aliyah_keys: Set<Text> = Set(),
  limits: Limits = Limits {},
  rehearsals: RehearsalCount = 3,
  booked_lines: Map<Date, Int> = Map(),  // In the file's order.
  pace: Pace = 100,
  settings_given: Set<Text> = Set(),
}
  claim every phrase in @phrases { @phrase_names.has(phrase.name) }
  claim every later, phrase in @phrases {
    every at in 0..later { @phrases[at].name != phrase.name }
  }

spec fn has_distinct_names(phrases: [Phrase]) -> Bool {
  every later, phrase in phrases {
    every at in 0..later { phrases[at].name != phrase.name }
  }
}

pub fn parse(text: Str) -> Course {
  claim if succeeds { result.lessons == lessons.cut(result.phrases, result.limits) }
  claim if succeeds {
    result.aliyot == aliyot.group(result.phrases, result.lessons)
  }

  // Reports go by these names, so a report on one lesson is never a report on another.
  claim if succeeds { has_distinct_names(result.phrases) }

  // Each booked date can have one of the rehearsals wanted.
  claim if succeeds { result.booked.size <= result.rehearsals }
  claim if succeeds {
    every day in result.booked {
      result.start <= day < result.ceremony
        and not result.is_before_final_weeks(day)
        and result.calendar.minutes_on(day) >= steps.rehearsal_minutes(result) > 0
    }
  }

  var draft = Draft {}
  for index, line in text.trim_prefix("\u{feff}").lines() {
    draft.add_line(unicode.trim(line.replace("\t", " ")), index + 1) catch mistake {
      fail Mistake { line: mistake.line else (index + 1), message: mistake.message }
    }
  }

  if draft.next_aliyah is some(empty) { fail without_phrases(empty) }
  student = draft.student else fail missing("student: NAME")
  reading = draft.reading else fail missing("reading: TITLE")
  start = draft.start else fail missing("start: DATE")
  ceremony = draft.ceremony else fail missing("ceremony: DATE")
  if draft.phrases.is_empty() { fail missing("PHRASE | WORDS | MELODIES") }
  if start >= ceremony {
    fail Mistake { message: "the start has to be before the ceremony" }
  }

  phrases = to_phrases(draft.phrases, draft.known_melodies)
  all_lessons = lessons.cut(phrases, draft.limits)
  parsed = Course {
    student,
    reading,
    start,
    ceremony,
    calendar: draft.calendar,
    aliyot: aliyot.group(phrases, all_lessons),
    lessons: all_lessons,
    phrases,
    limits: draft.limits,
    rehearsals: draft.rehearsals,
    booked: Set.of(draft.booked_lines.keys()),
    pace: draft.pace,
  }

  check_bookings(parsed, draft.booked_lines)
  parsed
}

// This waits for the whole file, since almost any line can bear on a booked date.
fn check_bookings(parsed: Course, booked_lines: Map<Date, Int>) {
  first = parsed.final_weeks_start()
  needed = steps.rehearsal_minutes(parsed)
  for earlier, booking in booked_lines.entry_list() {
    day = booking.key
    message = if day < parsed.start {
      "{day} is before the start, which is {parsed.start}"
    } else if day < first {
      "{day} is before the final weeks, which begin on {first}"
    } else if day >= parsed.ceremony {
      "{day} isn't before the ceremony, which is {parsed.ceremony}"
    } else if parsed.calendar.minutes_on(day) < needed {
      "{day} has to be a practice day of at least {needed.with_noun("minute", "minutes")} for the rehearsal"
    } else if earlier >= parsed.rehearsals {
      "more dates are booked than the {parsed.rehearsals.with_noun("rehearsal", "rehearsals")} wanted"
    } else {
      continue
    }

    fail Mistake { line: booking.value, message }
  }
}

fn missing(line: Str) -> Mistake { Mistake { message: "it needs a line \"{line}\"" } }

fn without_phrases(aliyah: AliyahLine) -> Mistake {
  Mistake { line: aliyah.line, message: "the aliyah {aliyah.name} has no phrase" }
}

// A melody is new only where it first appears, and never if she knows it.
fn to_phrases(take lines: List<PhraseLine>, known: [Text]) -> List<Phrase> {
  // No word or break is lost on the way to the lessons.
  claim result.size == old lines.size and every at, line in old lines {
    result[at].name == line.name
      and result[at].words == line.words
      and result[at].opening == line.opening
      and result[at].may_break_after == line.may_break_after
      and result[at].begins_aliyah == line.begins_aliyah
  }

  var phrases = List<Phrase>(), seen = Set.of(known.map(melody => unicode.name_key(melody)))
  for line in take lines {
    var new_melodies = List<Text>()
    for melody in line.melodies {
      if seen.add(unicode.name_key(melody)) { new_melodies.push(melody) }
    }

    phrases.push(Phrase {
      name: line.name,
      words: line.words,
      new_melodies,
      opening: line.opening,
      may_break_after: line.may_break_after,
      begins_aliyah: line.begins_aliyah,
    })
  }

  phrases
}

fn Draft.add_line(edit self, line: Str, line_number: Int) {
  if line.is_empty() or line.starts_with("#") { return }
  if line.chars.any(char => unicode.category(char) is :control) {
    fail Mistake { message: "the line has a control character" }
  }

  if line.has('|') { return @add_phrase(line) }
  if line.equals_no_case_ascii("break") {
    edit phrase = @phrases.last() else fail Mistake { message: "a break has to follow a phrase" }
    phrase.may_break_after = true
    return
  }

  (name, some(value)) = line.cut(':') else fail Mistake {
    message: "expected \"SETTING: VALUE\", \"PHRASE | WORDS | MELODIES\" or \"break\"",
  }

  setting = name.trim().lower_ascii()
  if setting == "aliyah" { return @add_aliyah(unicode.trim(value), line_number) }
  if setting == "booked" { return @add_booking(date(unicode.trim(value)), line_number) }
  @add_setting(setting, unicode.trim(value))
}

fn Draft.add_booking(edit self, day: Date, line: Int) {
  if @booked_lines.has(day) { fail Mistake { message: "{day} is already booked" } }
  @booked_lines[day] = line
}

fn Draft.add_aliyah(edit self, name: Str, line: Int) {
  if @next_aliyah is some(empty) { fail without_phrases(empty) }
  if @phrases.first() is some(first) and first.begins_aliyah is none {
    fail Mistake { message: "the first aliyah has to come before the first phrase" }
  }

  // A report can name an aliyah, so the name mustn't look like a lesson or the rehearsal.
  begins_with_letter = name.chars.first() is some(char) and unicode.is_letter(char)
  if not begins_with_letter or name.chars.any(char => char.is_space()) {
    fail Mistake {
      message: "an aliyah's name has to begin with a letter and have no spaces, not \"{name}\"",
    }
  }

  key = unicode.name_key(name)
  if key == "rehearsal" { fail Mistake { message: "an aliyah can't be named {name}" } }
  if not @aliyah_keys.add(key) { fail Mistake { message: "another aliyah is named {name}" } }
  @next_aliyah = AliyahLine { name, line }
}

fn Draft.add_phrase(edit self, line: Str) {
  fields = line.split('|').map(field => unicode.trim(field))
  if fields.size is not 3..=4 or fields[0].is_empty() {
    fail Mistake {
      message: "expected \"PHRASE | WORDS | MELODIES\", and at most its opening words after that",
    }
  }

  name = fields[0]
  if not @phrase_names.add(name) { fail Mistake { message: "another phrase is named {name}" } }
  @phrases.push(PhraseLine {
    name,
    words: number(fields[1], "a word count", 1, lessons.max_words),
    melodies: melodies(fields[2]),
    opening: fields.get(3) else "",
    begins_aliyah: @next_aliyah?.name,
  })

  @next_aliyah = none
}

fn Draft.add_setting(edit self, name: Str, value: Str) {
  if value.is_empty() { fail Mistake { message: "\"{name}\" needs a value" } }
  may_repeat = name is "practice" | "on" | "off" | "knows"
  if not may_repeat and not @settings_given.add(name) {
    fail Mistake { message: "\"{name}\" is given twice" }
  }

  match name {
    "student" => @student = value
    "reading" => @reading = value
    "start" => @start = date(value)
    "ceremony" => @ceremony = date(value)
    "practice" => @add_weekdays(value)
    "on" => {
      (days, minutes) = split_off_minutes(value, "on: 2027-03-07 45")
      @calendar.exceptions.push(Exception { dates: dates(days), minutes })
    }
    "off" => @calendar.exceptions.push(Exception { dates: dates(value), minutes: 0 })
    "knows" => @known_melodies.append(melodies(value))
    "lesson words" => @limits.words = number(value, name, 1)
    "lesson melodies" => @limits.new_melodies = number(value, name, 1)
    "rehearsals" => @rehearsals = number(value, name, 1)
    "pace" => @pace = number(value.trim_suffix("%"), name, course.min_pace, course.max_pace)
    else => fail Mistake { message: "there's no setting named \"{name}\"" }
  }
}

const weekday_names = ["sunday", "monday", "tuesday", "wednesday", "thursday", "friday", "saturday"]

fn Draft.add_weekdays(edit self, value: Str) {
  (names, minutes) = split_off_minutes(value, "practice: Mon Wed 20")
  for word in names.replace(",", " ").words() {
    weekday = weekday_names.find_where(
      name => word.size >= 3 and name.starts_with(word.lower_ascii())
    ) else fail Mistake { message: "\"{word}\" isn't a day of the week" }

    if @calendar.weekly[weekday] > 0 { fail Mistake { message: "{word} is given twice" } }
    @calendar.weekly[weekday] = minutes
  }
}

fn split_off_minutes(value: Str, example: Str) -> (Str, Minutes) {
  (days, some(minutes)) = value.cut_last(' ')
    else fail Mistake { message: "expected days and then minutes, as in \"{example}\"" }

  (days, number(minutes, "minutes", 1, calendar.max_minutes))
}

fn melodies(text: Str) -> List<Text> {
  names: List<Text> = text.split(',').map(name => copy unicode.trim(name))
  if names.has("") {
    fail Mistake { message: "expected melody names, with commas between them" }
  }

  names
}

fn number(text: Str, what: Str, low: Int, high: Int? = none) -> Int {
  claim if succeeds { low <= result and result <= (high else result) }

  if text.to_int() is some(value) and low <= value <= (high else value) { return value }
  range = if high is some(most) { "from {low} to {most}" } else { "of at least {low}" }
  fail Mistake { message: "{what} has to be a whole number {range}, not \"{text}\"" }
}

fn date(text: Str) -> Date {
  Date.parse(text) else fail Mistake { message: "\"{text}\" isn't a date such as 2027-03-13" }
}

fn dates(text: Str) -> Dates {
  Dates.parse(text) else fail Mistake {
    message: "\"{text}\" isn't a date or a range such as 2027-02-14..2027-02-20",
  }
}
