fn phrase(words: WordCount, new_melodies: List<Text> = [], may_break_after: Bool = true) -> Phrase {
  Phrase { name: "", words, new_melodies, may_break_after }
}

fn ends(phrases: [Phrase], limits: Limits = Limits {}) -> List<Int> {
  cut(phrases, limits).map(lesson => Int(lesson.end))
}

test "a lesson fills up to the word limit" {
  expect ends([phrase(6), phrase(6), phrase(6), phrase(7)]) == [2, 3, 4]
}

test "a lesson stops before a second new melody" {
  expect ends([phrase(2, ["a"]), phrase(2), phrase(2, ["b"]), phrase(2)]) == [2, 4]
}

test "phrases with no break between them stay together, over any limit" {
  joined = phrase(10, ["a", "b"], may_break_after: false)
  expect ends([phrase(1), joined, phrase(10), phrase(1)]) == [1, 3, 4]
}

test "the last phrase needs no break after it" {
  expect ends([phrase(3, may_break_after: false)]) == [1]
}

type Small = Int where 1 <= it <= 9

test "a lesson goes over a limit only if it has no break inside" (
  drawn: List<(Small, Bool, Bool)>,
  word_limit: Small,
) {
  phrases = drawn.map(((words, is_new, may_break)) => {
    phrase(words, if is_new { ["new"] } else { [] }, may_break)
  })

  var next = 0
  for lesson in cut(phrases, Limits { words: word_limit }) {
    expect lesson.first == next
    next = lesson.end
    inside = drawn[lesson.first..lesson.end]
    expect lesson.new_melodies.size == inside.count(each => each.1)
    if inside.sum(each => each.0) > word_limit or inside.count(each => each.1) > 1 {
      expect not inside[..inside.size - 1].any(each => each.2)
    }
  }

  expect next == drawn.size
}
