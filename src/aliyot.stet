// Groups the lessons into aliyot, which she'll chant without stopping.
import ./lessons { Lesson, Phrase }

// The lessons at the positions `first..end`.
pub data Aliyah { name: Text, first: Size, end: Size }

pub spec fn Aliyah.has(self, lesson: Int) -> Bool { @first <= lesson < @end }

pub fn Aliyah.positions(self) -> List<Size> {
  claim every lesson: Size { result.has(lesson) == @has(lesson) }

  var positions = List<Size>()
  for lesson in @first..@end { positions.push(lesson) }
  positions
}

pub fn Aliyah.words(self, lessons: [Lesson]) -> Int {
  lessons[@first..@end].sum(lesson => lesson.words)
}

// The name of the aliyah that begins with the lesson at this position, if one does.
spec fn name_at(phrases: [Phrase], lessons: [Lesson], at: Int) -> Text? {
  lesson = try lessons.get(at)
  phrases.get(lesson.first)?.begins_aliyah
}

// It begins where the tutor gave its name, and no other begins inside it.
spec fn is_as_written(aliyah: Aliyah, phrases: [Phrase], lessons: [Lesson]) -> Bool {
  aliyah.first < aliyah.end <= lessons.size
    and name_at(phrases, lessons, aliyah.first) == aliyah.name
    and every at in aliyah.first + 1..aliyah.end { name_at(phrases, lessons, at) is none }
}

// Returns none at all unless the reading begins with one.
pub fn group(phrases: [Phrase], lessons: [Lesson]) -> List<Aliyah> {
  claim result.is_empty() == (name_at(phrases, lessons, 0) is none)
  claim every aliyah in result { is_as_written(aliyah, phrases, lessons) }

  // If there are aliyot, every lesson is in exactly one.
  claim result.is_empty()
    or every at in 0..lessons.size { result.count(aliyah => aliyah.has(at)) == 1 }

  var aliyot = List<Aliyah>(), first: Size = 0
  while first < lessons.size and phrases[lessons[first].first].begins_aliyah is some(name) {
    var end: Size = first + 1
    while end < lessons.size and phrases[lessons[end].first].begins_aliyah is none { end += 1 }
    aliyot.push(Aliyah { name, first, end })
    first = end
  }

  aliyot
}
