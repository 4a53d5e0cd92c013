// Words in which no line ends between a number and its unit.

pub view Sentence(text: Str) {
  for position, phrase in phrases(text) key position {
    if position > 0 { " " }
    if is_number(phrase) { <span class="measure">{phrase}</span> } else { "{phrase}" }
  }
}

fn is_number(word: Str) -> Bool { word.bytes.first()?.is_digit() == true }

// The words of a text, with each number joined to the word that follows it.
fn phrases(text: Str) -> List<Text> {
  var found = List<Text>(), is_after_number = false
  for word in text.split(' ') {
    if is_after_number { found[found.size - 1].add(" {word}") } else { found.push(word) }
    is_after_number = is_number(word)
  }

  found
}

expect phrases("win 68,481 t of salt, and 8 m² of roof")
  == ["win", "68,481 t", "of", "salt,", "and", "8 m²", "of", "roof"]

test "the phrases of any words say just what they did" (words: List<Text>) {
  expect phrases(words.join(" ")).join(" ") == words.join(" ")
}
