// Reads a template's braces. {name} is a field, and a brace is written twice to stand for itself.

// `words` have no braces, and a `field` has its name.
pub type Token = words(Str) | field(Str) | doubled_brace | stray_brace

const braces = ascii_set(`{}`)

pub fn first(text: Str) -> Token {
  require not text.is_empty()

  words_size = text.find_in(braces) else text.size
  if words_size > 0 { return :words(text[..words_size]) }
  if text.starts_with(`{{`) or text.starts_with(`}}`) { return :doubled_brace }

  (name, after) = text[1..].cut('}')
  is_field = text[0] == '{' and after is not none and not name.is_blank() and not name.has('{')
  if is_field { :field(name) } else { :stray_brace }
}

// In bytes, as it's written.
pub fn Token.size(self) -> Int {
  match self {
    :words(text) => text.size
    :field(name) => name.size + 2
    :doubled_brace => 2
    :stray_brace => 1
  }
}
