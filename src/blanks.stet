// Text in which a reader would see nothing.
import unicode

// What the claims mean by blank. It's kept apart from `shows_nothing`, so that it can check that.
pub spec fn has_only_unseen(text: Str) -> Bool {
  opaque
  text.chars.all(it => {
    it < ' ' or '\u{7f}' <= it <= '\u{9f}' or it.is_space() or unicode.is_default_ignorable(it)
  })
}

pub fn shows_nothing(text: Str) -> Bool {
  claim result == has_only_unseen(text)

  text.chars.all(character => {
    is_control = Int(character) is 0..=0x1f | 0x7f..=0x9f
    is_control or character.is_space() or unicode.is_default_ignorable(character)
  })
}
