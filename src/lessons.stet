// Cuts a reading into lessons. The cut doesn't depend on the calendar or on her progress, so a
// lesson keeps its number when she's replanned.

pub const max_words = 80_000  // The whole Torah has just under this many.

pub type WordCount = Int where 1 <= it <= max_words

pub data Phrase {
  name: Text,
  words: WordCount,
  new_melodies: List<Text> = [],  // Those that she doesn't know, and that no earlier phrase has.
  opening: Text = "",
  may_break_after: Bool = false,
  begins_aliyah: Text? = none,  // The name of the aliyah that this is the first phrase of.
}

// A lesson goes over these only if the tutor allows no break inside it.
pub data Limits { words: Int = 12, new_melodies: Int = 1 }

// The phrases at the positions `first..end`.
pub data Lesson { first: Size, end: Size, words: Int, new_melodies: List<Text> }

pub fn Lesson.is_within(self, limits: Limits) -> Bool {
  @words <= limits.words and @new_melodies.size <= limits.new_melodies
}

// The lesson has the words and the new melodies of its phrases, which its times go by.
spec fn is_sized_by(lesson: Lesson, phrases: [Phrase]) -> Bool {
  lesson.first <= lesson.end <= phrases.size
    and lesson.words == phrases[lesson.first..lesson.end].sum(phrase => phrase.words)
    and lesson.new_melodies
      == phrases[lesson.first..lesson.end].flat_map(phrase => phrase.new_melodies)
}

fn lesson_of(phrases: [Phrase], first: Size, end: Size) -> Lesson {
  require first <= end <= phrases.size
  claim result.first == first and result.end == end
  claim is_sized_by(result, phrases)

  Lesson {
    first,
    end,
    words: phrases[first..end].sum(phrase => phrase.words),
    new_melodies: phrases[first..end].flat_map(phrase => phrase.new_melodies),
  }
}

// A lesson may end before position `at`: at a break, a new aliyah or the end of the reading.
spec fn is_break(phrases: [Phrase], at: Int) -> Bool {
  0 < at <= phrases.size
    and (at == phrases.size
      or phrases[at - 1].may_break_after
      or phrases[at].begins_aliyah is not none)
}

// No aliyah begins among the phrases at `first..end`, unless it's with the first of them.
spec fn is_in_one_aliyah(phrases: [Phrase], first: Int, end: Int) -> Bool {
  every at, phrase in phrases {
    if first < at < end { phrase.begins_aliyah is none }
  }
}

// Returns the longest lesson from `first` that's within the limits, or else the shortest one that
// the tutor allows.
fn next_lesson(phrases: [Phrase], first: Size, limits: Limits) -> Lesson {
  require first < phrases.size
  claim result.first == first and first < result.end <= phrases.size
  claim is_break(phrases, result.end) and is_in_one_aliyah(phrases, first, result.end)
  claim is_sized_by(result, phrases)

  var lesson = lesson_of(phrases, first, next_break(phrases, first))
  while lesson.end < phrases.size and phrases[lesson.end].begins_aliyah is none {
    longer = lesson_of(phrases, first, next_break(phrases, lesson.end))
    if not longer.is_within(limits) { break }
    lesson = longer
  }

  lesson
}

// Returns the first position after `from` at which a lesson may end.
fn next_break(phrases: [Phrase], from: Size) -> Size {
  require from < phrases.size
  claim from < result <= phrases.size
  claim is_break(phrases, result) and is_in_one_aliyah(phrases, from, result)

  for at in from + 1..phrases.size {
    if phrases[at - 1].may_break_after or phrases[at].begins_aliyah is not none { return at }
  }

  phrases.size
}

pub fn cut(phrases: [Phrase], limits: Limits) -> List<Lesson> {
  // Every phrase, and so every word, is in exactly one lesson.
  claim every at in 0..phrases.size { result.count(lesson => lesson.first <= at < lesson.end) == 1 }

  // No lesson is empty, and each ends where the tutor allows or where the reading does.
  claim every lesson in result {
    lesson.first < lesson.end <= phrases.size and is_break(phrases, lesson.end)
  }

  // A lesson always ends where an aliyah does.
  claim every lesson in result { is_in_one_aliyah(phrases, lesson.first, lesson.end) }

  // No word is left out of the time that's planned, or counted twice.
  claim result.sum(lesson => lesson.words) == phrases.sum(phrase => phrase.words)
  claim every lesson in result { is_sized_by(lesson, phrases) and lesson.words >= 1 }

  var lessons = List<Lesson>(), done: Size = 0
  while done < phrases.size {
    // The lessons so far cover the phrases before `done` once each, and no others.
    invariant every at in 0..phrases.size {
      lessons.count(lesson => lesson.first <= at < lesson.end) == if at < done { 1 } else { 0 }
    }

    lesson = next_lesson(phrases, done, limits)
    done = lesson.end
    lessons.push(lesson)
  }

  lessons
}
