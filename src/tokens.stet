// Reads a template's braces. {name} is a field, and a brace is written twice to stand for itself.

// `words` have no braces, and a `field` has its name.
pub type Token = words(Str) | field(Str) | doubled_brace | stray_brace

const braces = ascii_set(`{}`)

// This is inlined because it runs on each token of each of a template's versions.
pub inline fn first(text: Str) -> Token {
  require not text.is_empty()

  if text.starts_with(`{{`) or text.starts_with(`}}`) { return :doubled_brace }
  if not braces.has(text[0]) { return :words(text[..text.find_in(braces) else text.size]) }

  end = 1 + (text[1..].find_in(braces) else return :stray_brace)
  if text[0] == '{' and text[end] == '}' { :field(text[1..end]) } else { :stray_brace }
}

// In bytes, as it's written.
pub fn Token.size(self) -> Int {
  match self {
    :words(text) => text.size
    :field(name) => name.size + 2
    :doubled_brace => 2
    :stray_brace => 1
  }
}
