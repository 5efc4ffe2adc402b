// Reads the lessons, aliyot and rehearsal that a report names.
import unicode
import ./aliyot { Aliyah }
import ./course { Course }
import ./reporting { Refusal }

// `lesson` holds a position in the course's lessons.
pub type Item = lesson(Size) | aliyah(Aliyah) | rehearsal

pub fn parse_item(course: Course, word: Str) -> Item {
  claim if succeeds {
    match result {
      :rehearsal => word == "rehearsal"
      :lesson(index) => index < course.lessons.size and word.to_int() == index + 1
      :aliyah(aliyah) =>
        course.aliyot.has(aliyah) and unicode.name_key(aliyah.name) == unicode.name_key(word)
    }
  }

  if word == "rehearsal" { return :rehearsal }
  if word.to_int() is some(number) and 1 <= number <= course.lessons.size {
    return :lesson(number - 1)
  }

  key = unicode.name_key(word)
  if course.aliyot.first_where(each => unicode.name_key(each.name) == key) is some(aliyah) {
    return :aliyah(aliyah)
  }

  or_aliyah = if course.aliyot.is_empty() { "" } else { ", an aliyah" }
  fail Refusal {
    message: "expected a lesson from 1 to {course.lessons.size}{or_aliyah} or \"rehearsal\", not \"{word}\"",
  }
}

pub fn aliyot_in(items: [Item]) -> List<Aliyah> {
  claim every aliyah: Aliyah { result.has(aliyah) == items.has(:aliyah(aliyah)) }

  items.filter_map(item => if item is :aliyah(aliyah) { aliyah } else { none })
}
