// Splits a line of a plan or a script into words.

pub data WordError { message: Text }

// Returns the line's words, without its comment. A # inside a word could be meant as part of a name
// or as a comment, so it's taken for neither.
pub fn words_of(line: Str) -> List<Str> fails WordError {
  claim fails == words_before_comment(line).any(word => word.contains("#"))
  claim if succeeds { result == words_before_comment(line) }

  words = words_before_comment(line)
  if words.any(word => word.contains("#")) {
    fail WordError { message: "a name can't contain #, and a comment needs a space before it" }
  }

  words
}

// Returns the word that says what kind of line this is, or none if it's blank or just a comment.
pub fn keyword_of(line: Str) -> Str? {
  first = try line.words().first()
  if first.starts_with("#") { none } else { first }
}

fn words_before_comment(line: Str) -> List<Str> {
  spec all = line.words().list()

  // No word is cut short, and the comment is all from the first one that begins with #.
  claim result.is_prefix_of(all)
  claim result.size == all.size or all[result.size].starts_with("#")
  claim every word in result { not word.starts_with("#") }

  var words = List<Str>()
  for word in line.words() {
    if word.starts_with("#") { break }
    words.push(word)
  }

  words
}
