// Text files that people write, in any editor.

// Leaves out the line endings, and the byte-order mark that some editors put at the start.
pub fn lines(text: [u8]) -> List<[u8]> { (text.strip_prefix("\u{feff}") else text).lines() }
