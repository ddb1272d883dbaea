// Text in which a reader would see nothing.
import unicode

pub fn shows_nothing(text: Str) -> Bool {
  text.chars.all(character => {
    is_control = Int(character) is 0..=0x1f | 0x7f..=0x9f
    is_control or character.is_space() or unicode.is_default_ignorable(character)
  })
}
