// Text files that people write, in any editor.

// Leaves out the line endings, and the byte-order mark that some editors put at the start.
pub fn lines(text: [u8]) -> List<[u8]> {
  var found = List<[u8]>()
  for line in json_lines(text) {
    for part in line.split('\r') { found.push(part) }
  }

  found
}

// The same, but a lone CR is a space in JSON, so only LF or CR LF ends a line.
pub fn json_lines(text: [u8]) -> List<[u8]> { (text.strip_prefix("\u{feff}") else text).lines() }

// A word that starts with # begins a comment.
pub fn words_before_comment(line: [u8]) -> List<[u8]> {
  var words = List<[u8]>()
  for word in line.words() {
    if word.starts_with("#") { break }
    words.push(word)
  }

  words
}

test "CR LF is one line end, and any other pair is two" {
  expect lines("a\r\nb\r\r\nc\n\rd\r\re").map(line => line.utf8_lossy()).join("|") == "a|b||c||d||e"
}
