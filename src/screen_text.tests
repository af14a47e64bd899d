// For reading a screen or a slip without depending on how its columns line up.

// The text's lines, with one space between their words.
pub fn squeezed(text: Str) -> Text {
  text.lines().map(row => row.words().list().join(" ")).join("\n")
}

pub fn expect_all(text: Str, parts: [Str]) {
  for part in parts { expect squeezed(text).contains(part) }
}
