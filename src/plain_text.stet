// Text files that people write, in any editor.

// Leaves out the line endings, and the byte-order mark that some editors put at the start.
pub fn lines(text: [u8]) -> List<[u8]> { (text.strip_prefix("\u{feff}") else text).lines() }

// A word that starts with # begins a comment.
pub fn words_before_comment(line: [u8]) -> List<[u8]> {
  var words = List<[u8]>()
  for word in line.words() {
    if word.starts_with("#") { break }
    words.push(word)
  }

  words
}
