fn cell_of(text: Text?) -> List<u8> {
  known = text else return []
  if known.is_empty() { [empty_text] } else { copy known.bytes }
}

fn field_of(text: Text?) -> List<u8> {
  fields.encode(if text is some(known) { :text(known) } else { :null })
}

fn texts_of(given: [Text?]) -> Texts {
  var texts = Texts()
  for text in given { texts.add(cell_of(text)) }
  texts
}

test "texts read back as fields, whatever start they share" (shared: Text, ends: List<Text?>) {
  given = ends.map(end => end.map(known => shared + known))
  var bytes: List<u8> = [9]
  texts_of(given).put(edit bytes)
  dictionary = Dictionary(read(bytes, 1))
  expect dictionary.count() == given.size
  expect dictionary.texts.has_null() == given.has(none)
  expect dictionary.texts.longest() == (given.map(text => cell_of(text).size).max() else 0)
  for i, text in given {
    var field = List<u8>()
    dictionary.put_field(i, edit field)
    expect field == field_of(text)
  }
}

test "lanes compare as fields do" (shared: Text, a: Text?, b: Text?) {
  given: List<Text?> = [a.map(end => shared + end), b.map(end => shared + end)]
  texts = texts_of(given)
  lanes = texts.lanes(List.filled(texts.longest() / 8 + 1, 64))
  (first, second) = (lanes.map(lane => lane[0]), lanes.map(lane => lane[1]))
  expect (first < second) == (field_of(given[0]) < field_of(given[1]))
  expect (first == second) == (given[0] == given[1])
}

test "a dictionary can drop the texts that aren't needed" {
  kept = Dictionary(texts_of(["xab", "xcd", "xef", none])).keeping([false, true, false, true])
  expect kept == Texts { prefix: copy "x".bytes, sizes: [1, 3, 1, 0], rests: copy "cd".bytes }
}

test "a dictionary sorts its texts as their fields sort" (shared: Text, ends: Set<Text>) {
  var given: List<Text?> = [none, "", "\u{0}"]
  for end in ends { given.push_unique(shared.repeat(3) + end) }
  (sorted, ranks) = Dictionary(texts_of(given)).sorted()
  expected = given.sorted_by(field_of)
  expect sorted == texts_of(expected)
  expect ranks.map(rank => expected[Int(rank)]) == given
}
