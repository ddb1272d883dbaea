// Finds the figures in a notice: its amounts, dates and fields, with their signs. README.md has the
// rule in full.
import unicode
import ./tokens

// It lies between the bytes `from` and `until`. Its spelling leaves out the currency signs that
// were passed over.
pub data Figure { spelling: Text, has_field: Bool, from: Size, until: Size }

// `notice` is as an author writes it, with each field's name in braces and other braces doubled.
pub fn find(notice: Str) -> List<Figure> {
  characters = Characters(notice)
  numbers = characters.numbers()

  // Whether a dash is a sign depends on where the figures beside it begin and end.
  bodies = numbers.map(number => characters.with_brackets(characters.with_point(number)))
  List.filled_by(bodies.size, at => {
    whole = characters.with_signs(bodies[at], bodies.get(at - 1), bodies.get(at + 1))
    characters.figure(whole, numbers[at])
  })
}

pub type Change = altered(Text, Text) | lost(Text) | added(Text)

// This completes the sentence "Shortening would …".
pub fn Change.described(self) -> Text {
  match self {
    :altered(full, shortened) => "put {shortened} in place of the figure {full}"
    :lost(figure) => "lose the figure {figure}"
    :added(figure) => "add the figure {figure}"
  }
}

// Figures that have a field have to keep their order, as do those that don't.
pub fn first_change(wanted: [Figure], found: [Figure]) -> Change? {
  claim (result is none) == every has_field: Bool {
    wanted.filter(it => it.has_field == has_field).map(it => it.spelling)
      == found.filter(it => it.has_field == has_field).map(it => it.spelling)
  }

  first_difference(spellings(wanted, has_field: true), spellings(found, has_field: true))
    else first_difference(spellings(wanted, has_field: false), spellings(found, has_field: false))
}

fn spellings(figures: [Figure], has_field: Bool) -> List<Text> {
  figures.filter(it => it.has_field == has_field).map(it => it.spelling)
}

fn first_difference(wanted: [Text], found: [Text]) -> Change? {
  claim (result is none) == (wanted == found)

  for at, spelling in wanted {
    shortened = found.get(at) else return :lost(spelling)
    if shortened != spelling { return :altered(spelling, shortened) }
  }

  :added(try found.get(wanted.size))
}

type Kind = digit | field | letter | space | dash | point | currency | opening | closing | other

fn kind_of_code(code: Char) -> Kind {
  match code {
    '.' | ',' | '．' | '，' | '\u{60c}' | '\u{66b}' | '\u{66c}' => :point  // The last are Arabic.
    '(' | '（' => :opening
    ')' | '）' => :closing

    // Unicode has these in other categories. A soft hyphen isn't one of them, as it shows nothing.
    '−' | '⁻' | '₋' | '˗' | '⁒' | '➖' | '⁃' => :dash
    else => match unicode.category(code) {
      :decimal_number | :other_number => :digit
      :dash_punctuation => :dash
      :currency_symbol => :currency
      else => if unicode.is_letter(code) {
        :letter
      } else if code.is_space() {
        :space
      } else {
        :other
      }
    }
  }
}

// A character is what a reader sees as one, so a letter with a combining accent is still a letter.
// A digit may come second in it, as it does after an Arabic number sign.
fn kind_of(character: Str) -> Kind {
  var kind = Kind.other
  for code in character.chars {
    next = kind_of_code(code)
    if kind is :other or next is :digit { kind = next }
  }

  kind
}

// A field is one character here, and so is a doubled brace. `bounds` has the byte at which each
// begins, and then the notice's size.
type Characters { notice: Str, kinds: List<Kind> = [], bounds: List<Size> = [0] }

// The positions of its first and last characters.
data Stretch { first: Int, last: Int }

fn Characters.new(notice: Str) -> Characters {
  var characters = Characters { notice }, rest = notice
  while not rest.is_empty() {
    token = tokens.first(rest)
    match token {
      :words(text) => for character in unicode.graphemes(text) {
        characters.push(kind_of(character), character.size)
      }
      :field(_) => characters.push(:field, token.size())
      :doubled_brace | :stray_brace => characters.push(:other, token.size())
    }

    rest = notice[characters.bounds[characters.kinds.size]..]
  }

  characters
}

fn Characters.push(edit self, kind: Kind, size: Size) {
  @bounds.push(@bounds[@kinds.size] + size)
  @kinds.push(kind)
}

fn Characters.has(self, at: Int, kind: Kind) -> Bool { @kinds.get(at) == kind }

// The position of what touches a stretch's start, passing over a currency sign.
fn Characters.before(self, stretch: Stretch) -> Int {
  stretch.first - if @has(stretch.first - 1, :currency) { 2 } else { 1 }
}

fn Characters.after(self, stretch: Stretch) -> Int {
  stretch.last + if @has(stretch.last + 1, :currency) { 2 } else { 1 }
}

// A number is a figure's core: its digits and fields, with the single characters that join them.
fn Characters.numbers(self) -> List<Stretch> {
  var numbers = List<Stretch>()
  for at, kind in @kinds {
    if kind is not :digit | :field { continue }
    if numbers.last() is some(previous)
        and @kinds[previous.last + 1..at] is []
          | [:point | :currency | :opening | :closing | :other] {
      numbers[numbers.size - 1].last = at
    } else {
      numbers.push(Stretch { first: at, last: at })
    }
  }

  numbers
}

fn Characters.with_point(self, number: Stretch) -> Stretch {
  first = @before(number)
  if @has(first, :point) and not @has(first - 1, :letter) {
    Stretch { ..number, first }
  } else {
    number
  }
}

// This also takes in any dashes inside the brackets, since those can't lead anywhere.
fn Characters.with_brackets(self, number: Stretch) -> Stretch {
  inside = @with_signs(number, none, none)
  (first, last) = (@before(inside), @after(inside))
  if @has(first, :opening) and @has(last, :closing) { Stretch { first, last } } else { number }
}

// Takes in a dash at either end, unless it leads from a figure straight to a letter or another
// figure, as in 24-hour or 3-5. Nothing outside a figure's brackets is part of it.
fn Characters.with_signs(self, body: Stretch, previous: Stretch?, next: Stretch?) -> Stretch {
  if @has(body.first, :opening) { return body }

  (before, after) = (@before(body), @after(body))
  is_led_to = previous is some(it) and @after(it) == before
  leads_on = @has(after + 1, :letter) or (next is some(it) and @before(it) == after)
  Stretch {
    first: if @has(before, :dash) and not is_led_to { before } else { body.first },
    last: if @has(after, :dash) and not leads_on { after } else { body.last },
  }
}

fn Characters.figure(self, whole: Stretch, number: Stretch) -> Figure {
  var spelling = ""
  for at in whole.first..=whole.last {
    if number.first <= at <= number.last or not @has(at, :currency) {
      spelling.add(@notice[@bounds[at]..@bounds[at + 1]])
    }
  }

  has_field = @kinds[number.first..number.last + 1].has(:field)
  Figure { spelling, has_field, from: @bounds[whole.first], until: @bounds[whole.last + 1] }
}
