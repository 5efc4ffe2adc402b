import ./samples { heading }

fn mistake_in(text: Str) -> Text {
  _ = parse(text) catch mistake { return "{mistake.line else 0}: {mistake.message}" }
  "no mistake"
}

test "every setting is read, as an editor on Windows would save it" {
  text = """
    # A comment
    Student: Maya
    reading: Genesis 1:1
    start: 2027-01-10
    ceremony: 2027-03-13
    practice: Sunday 30
    practice: mon, Thurs 15
    off: 2027-02-14 .. 2027-02-20
    on: 2027-02-16 45
    lesson words: 4
    lesson melodies: 2
    rehearsals: 5
    pace: 150%

    1:1 a\t| 3 | etnachta | בְּרֵאשִׁ֖ית
    break
    1:1 b | 4 | sof pasuk
    """
  read = parse("\u{feff}" + text.replace("\n", "\r\n"))
  expect (read.student, read.reading) == ("Maya", "Genesis 1:1")
  expect (read.start, read.ceremony) == (date("2027-01-10"), date("2027-03-13"))
  expect read.calendar.weekly == [30, 15, 0, 0, 15, 0, 0]
  expect read.calendar.minutes_on(date("2027-02-15")) == 0
  expect read.calendar.minutes_on(date("2027-02-16")) == 45
  expect read.limits == Limits { words: 4, new_melodies: 2 }
  expect (read.rehearsals, read.pace, read.lessons.size) == (5, 150, 2)
  expect read.phrases == [
    Phrase {
      name: "1:1 a",
      words: 3,
      new_melodies: ["etnachta"],
      opening: "בְּרֵאשִׁ֖ית",
      may_break_after: true,
    },
    Phrase { name: "1:1 b", words: 4, new_melodies: ["sof pasuk"] },
  ]
}

test "a melody is new only once, whatever its case, and never if she knows it" {
  read = parse(heading + "a | 1 | Katon, tevir, katon\nb | 1 | KATON, revia\nknows: Tevir")
  expect read.phrases.map(phrase => phrase.new_melodies.join(",")) == ["Katon", "revia"]
}

table Bad         | line: Str                | message: Str {
  stray_text      | "hello"                  | `expected "SETTING: VALUE", "PHRASE | WORDS | MELODIES" or "break"`
  unknown_setting | "speed: 3"               | `there's no setting named "speed"`
  repeated        | "start: 2027-01-11"      | `"start" is given twice`
  no_value        | "pace:"                  | `"pace" needs a value`
  slow_pace       | "pace: 1001"             | `pace has to be a whole number from 10 to 1000, not "1001"`
  no_rehearsals   | "rehearsals: 0"          | `rehearsals has to be a whole number of at least 1, not "0"`
  no_minutes      | "practice: Mon"          | `expected days and then minutes, as in "practice: Mon Wed 20"`
  long_day        | "practice: Mon 1441"     | `minutes has to be a whole number from 1 to 1440, not "1441"`
  unclear_day     | "practice: T 5"          | `"T" isn't a day of the week`
  repeated_day    | "practice: Mon Monday 5" | "Monday is given twice"
  no_such_date    | "off: 2027-02-29"        | `"2027-02-29" isn't a date or a range such as 2027-02-14..2027-02-20`
  early_break     | "break"                  | "a break has to follow a phrase"
  no_words        | "a | 0 | katon"          | `a word count has to be a whole number from 1 to 80000, not "0"`
  no_melody       | "a | 1 |"                | "expected melody names, with commas between them"
  no_aliyah_name  | "aliyah:"                | `an aliyah's name has to begin with a letter and have no spaces, not ""`
  numbered_aliyah | "aliyah: 1st"            | `an aliyah's name has to begin with a letter and have no spaces, not "1st"`
  spaced_aliyah   | "aliyah: A b"            | `an aliyah's name has to begin with a letter and have no spaces, not "A b"`
  reserved_aliyah | "aliyah: Rehearsal"      | "an aliyah can't be named Rehearsal"
  empty_aliyah    | "aliyah: Rishon"         | "the aliyah Rishon has no phrase"
  escape          | "a\u{1b}[2J | 1 | katon" | "the line has a control character"
}

test "a mistake is reported with its line" {
  bad = each(Bad.all)
  expect mistake_in(heading + bad.line) == "5: {bad.message}"
}

test "the file as a whole has to make sense" {
  expect mistake_in("") == `0: it needs a line "student: NAME"`
  expect mistake_in(heading) == `0: it needs a line "PHRASE | WORDS | MELODIES"`
  expect mistake_in(heading + "a | 1 | x\na | 2 | x") == "6: another phrase is named a"
  expect mistake_in(heading.replace("2027-03-13", "2027-01-10") + "a | 1 | x")
    == "0: the start has to be before the ceremony"
}

test "an aliyah begins at the next phrase, and ends a lesson with or without a break" {
  before = each("", "break\n")
  after = each("", "break\n", "# A comment\n\npace: 90\n")
  read = parse(
    heading
      + "aliyah: Rishon\na | 1 | x\nbreak\nb | 1 | x\n{before}Aliyah : שני\n{after}"
      + "c | 9 | x\nbreak\nd | 9 | x\naliyah:Revi'i\ne | 1 | x"
  )
  expect read.lessons.map(lesson => Int(lesson.end)) == [2, 3, 4, 5]
  expect read.aliyot.map(each => "{each.name} {each.first}..{each.end}")
    == ["Rishon 0..1", "שני 1..3", "Revi'i 3..4"]
}

test "a mistake in the aliyot is reported with the line of the one at fault" {
  first = heading + "aliyah: Échad\na | 1 | x\n"
  expect mistake_in(first + "aliyah: éCHAD\nb | 1 | x") == "7: another aliyah is named éCHAD"
  expect mistake_in(first + "aliyah: B\nbreak\naliyah: C\nb | 1 | x")
    == "7: the aliyah B has no phrase"
  expect mistake_in(first + "aliyah: B\n\n# The end\n") == "7: the aliyah B has no phrase"
  expect mistake_in(first + "aliyah: B\u{a0}c\nb | 1 | x").starts_with("7: an aliyah's name has to")
  expect mistake_in(heading + "a | 1 | x\naliyah: B\nb | 1 | x")
    == "6: the first aliyah has to come before the first phrase"
}

test "a phrase whose name looks like an aliyah line is still a phrase" {
  read = parse(heading + "aliyah: A | 1 | x")
  expect read.phrases[0].name == "aliyah: A" and read.aliyot.is_empty()
}

// Her rehearsal takes 2 minutes, and her final weeks begin on February 13.
const bookable = heading + "practice: Sun Mon Wed Thu Sat 20\na | 40 | x\n"

test "dates can be booked in any order, from the final weeks' first day to the ceremony's eve" {
  read = parse("Booked : 2027-03-12\n" + bookable + "booked:2027-02-13\non: 2027-03-12 2")
  expect read.booked == Set.of([date("2027-02-13"), date("2027-03-12")])
}

test "a booked line has to have a single date" {
  value = each(
    "",
    "Thu",
    "2027-02-29",
    "2027-03-01..2027-03-01",
    "2027-03-01, 2027-03-03",
    "2027-03-01 45",
  )
  expect mistake_in(bookable + "booked: {value}")
    == "7: \"{value}\" isn't a date such as 2027-03-13"
}

table BadBooking | day: Str     | other_line: Str         | message: Str {
  too_early      | "2027-02-12" | "on: 2027-02-12 20"     | "is before the final weeks, which begin on 2027-02-13"
  unstarted      | "2027-01-09" | "rehearsals: 10"        | "is before the start, which is 2027-01-10"
  ceremony       | "2027-03-13" | ""                      | "isn't before the ceremony, which is 2027-03-13"
  too_late       | "9999-12-31" | ""                      | "isn't before the ceremony, which is 2027-03-13"
  weekday        | "2027-02-26" | ""                      | "has to be a practice day of at least 2 minutes for the rehearsal"
  day_off        | "2027-02-25" | "off: 2027-02-25"       | "has to be a practice day of at least 2 minutes for the rehearsal"
  shortened      | "2027-02-25" | "on: 2027-02-25 1"      | "has to be a practice day of at least 2 minutes for the rehearsal"
  more_words     | "2027-02-25" | "b | 361 | x"           | "has to be a practice day of at least 21 minutes for the rehearsal"
  slower         | "2027-02-25" | "pace: 1000\nb | 1 | x" | "has to be a practice day of at least 21 minutes for the rehearsal"
}

test "a date that can't have a rehearsal is refused with its line, wherever that is" {
  bad = each(BadBooking.all)
  (booking, rest) = ("booked: {bad.day}\n", "{bookable}{bad.other_line}\n")
  expect mistake_in(booking + rest) == "1: {bad.day} {bad.message}"
  expect mistake_in(rest + booking) == "{rest.count("\n") + 1}: {bad.day} {bad.message}"
}

test "a later line can make room for a booked date" {
  expect mistake_in(bookable + "booked: 2027-01-10\nrehearsals: 9") == "no mistake"
  expect mistake_in(bookable + "off: 2027-02-25\nbooked: 2027-02-25\non: 2027-02-25 2")
    == "no mistake"
}

test "a date can't be booked twice, nor more dates than there are rehearsals" {
  four =
    bookable + "booked: 2027-03-04\nbooked: 2027-03-03\nbooked: 2027-03-01\nbooked: 2027-02-25\n"
  expect mistake_in(four + "rehearsals: 4") == "no mistake"
  expect mistake_in(four) == "10: more dates are booked than the 3 rehearsals wanted"
  expect mistake_in(four + "rehearsals: 1")
    == "8: more dates are booked than the 1 rehearsal wanted"
  expect mistake_in(four + "rehearsals: 5\nbooked: 2027-03-03")
    == "12: 2027-03-03 is already booked"
}

test "no damage to a line makes it panic" (position: u8, inserted: Text) {
  for bad in Bad.all {
    at = Int(position) % (bad.line.size + 1)
    _ = mistake_in(heading + bad.line[..at] + inserted + bad.line[at..])
  }
}
