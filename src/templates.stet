// A notice's template, and the versions of it that its author allows.
import error
import json { Json }
import ./blanks { shows_nothing }
import ./figures { Figure }
import ./refusals
import ./tokens

part proofs/templates

const max_template_bytes = 10_000
const max_versions = 256

pub type Wording = Text where not it.is_empty(), "can't be empty"

// A stretch of the notice, in which {name} stands for a recipient's field. It's required word for
// word unless it has `shorter` wordings or is `optional`.
pub data Part { text: Wording, shorter: List<Wording> = [], optional: Bool = false }
pub Part is Json

fn Part.always_shows(self) -> Bool {
  not (@optional or shows_nothing(@text) or @shorter.any(wording => shows_nothing(wording)))
}

// A `field` is a position in `Template.fields`. Only `loose` words differ between versions.
pub type Piece = required(Text) | field(Size) | loose(Text)

// What's done with a part. Shorter wordings are counted from 0.
pub type Choice = full | shorter(Size) | dropped

// One way to word the whole notice, with a choice for each part.
pub data Version { choices: List<Choice>, pieces: List<Piece> }

// The versions are in order of preference, beginning with the full wording.
pub type Template { pub readonly fields: List<Text>, pub readonly versions: List<Version> }
  // Every version has the same required text and the same fields, in the same order.
  claim versions_agree(@versions)
  claim @versions.size > 0
  claim every version in @versions { uses_fields(version.pieces, 0, @fields.size) }

spec fn uses_fields(pieces: [Piece], from: Int, until: Int) -> Bool {
  every at in from..until { field_count(pieces, at) > 0 }
}

pub spec fn field_count(pieces: [Piece], at: Int) -> Int {
  pieces.count(piece => piece is :field(used) and used == at)
}

fn protected(pieces: [Piece]) -> List<Piece> { pieces.filter(piece => piece is not :loose(_)) }

spec fn versions_agree(versions: [Version]) -> Bool {
  every a in versions {
    every b in versions { protected(a.pieces) == protected(b.pieces) }
  }
}

spec fn options_agree(options: [Option]) -> Bool {
  every a in options {
    every b in options { protected(a.pieces) == protected(b.pieces) }
  }
}

// The pieces as an author writes them, with each field's name in braces and other braces doubled.
spec fn written(pieces: [Piece], fields: [Text]) -> [u8] {
  pieces.flat_map(piece => piece.written(fields))
}

spec fn Piece.written(self, fields: [Text]) -> [u8] {
  match self {
    :required(text) | :loose(text) => escaped(text)
    :field(at) => if at < fields.size { `{`.bytes + fields[at].bytes + `}`.bytes } else { [] }
  }
}

spec fn escaped(text: [u8]) -> [u8] {
  text.flat_map(byte => if byte is '{' | '}' { [byte, byte] } else { [byte] })
}

spec fn Part.allows(self, choice: Choice) -> Bool {
  match choice {
    :full => true
    :shorter(at) => at < @shorter.size
    :dropped => @optional
  }
}

spec fn Part.wording(self, choice: Choice) -> [u8] {
  match choice {
    :full => @text.bytes
    :shorter(at) => if at < @shorter.size { @shorter[at].bytes } else { [] }
    :dropped => []
  }
}

spec fn chosen_wordings(parts: [Part], choices: [Choice]) -> [u8] {
  if parts.is_empty() or choices.is_empty() { return [] }
  chosen_wordings(parts[..parts.size - 1], choices[..choices.size - 1])
    + parts[parts.size - 1].wording(choices[choices.size - 1])
}

spec fn Version.is_approved(self, parts: [Part], fields: [Text]) -> Bool {
  @choices.size == parts.size
    and every at, part in parts { part.allows(@choices[at]) }
    and reads_as(@pieces, fields, chosen_wordings(parts, @choices))
}

spec fn reads_as(pieces: [Piece], fields: [Text], text: [u8]) -> Bool {
  written(pieces, fields) == text and every piece in pieces {
    if piece is :field(at) { at < fields.size }
  }
}

// Fails with 400 if a part can't be read, or if shortening could alter a field or a figure.
pub fn Template.new(parts: [Part]) -> Template {
  // Each version has one of the author's own wordings for each part, and only drops optional ones.
  claim if succeeds {
    every version in result.versions { version.is_approved(parts, result.fields) }
  }

  // Each version is checked against the figures of the whole notice in full.
  claim if succeeds {
    every version in result.versions { version.changed_figure(parts, full_figures(parts)) is none }
  }

  size = parts.sum(part => part.text.size + part.shorter.sum(wording => wording.size))
  error.check(size <= max_template_bytes, "a template has at most {max_template_bytes} bytes")
  error.check(
    parts.any(part => part.always_shows()),
    "a template needs a part that isn't optional, and has no blank wording",
  )

  var fields = List<Text>(), versions: List<Version> = [Version { choices: [], pieces: [] }]
  for at, part in parts {
    invariant every version in versions { uses_fields(version.pieces, 0, fields.size) }

    // Each version so far words the parts so far as their author allows.
    invariant every version in versions { version.is_approved(parts[..at], fields) }

    spec earlier = fields
    options = options_for(part, edit fields) catch e { fail error.with_field(e, "template[{at}]") }
    error.check(
      versions.size * options.size <= max_versions,
      "a template's wordings may combine in at most {max_versions} ways",
    )

    prove every version in versions { version.is_approved(parts[..at], fields) } by {
      more_fields(version.pieces, earlier, fields)
    }

    versions = combined(versions, options)
  }

  versions.sort_by(version => version.loss())
  check_figures(parts, versions)
  Template { fields, versions }
}

// A figure can run across parts, so this looks at each version of the whole notice.
fn check_figures(parts: [Part], versions: [Version]) {
  full = full_figures(parts)
  for version in versions {
    change = version.changed_figure(parts, full) else continue

    // The versions that change less have passed, so each part that this one changes is at fault.
    at = version.choices.find_where(it => it is not :full)
      else panic("a version agrees with itself")

    // The author is shown the figure, but their text is kept out of the log.
    fail refusals.quoting_input(
      "template[{at}]",
      message: "shortening would {change.described()}",
      reason: "shortening would change a figure",
    )
  }
}

fn full_figures(parts: [Part]) -> List<Figure> {
  figures.find(parts.map(part => part.text[..]).join(""))
}

fn Version.changed_figure(self, parts: [Part], full: [Figure]) -> figures.Change? {
  // `is_kept` has an item for each byte of the full notice.
  var notice = "", is_kept = List<Bool>()
  for at, part in parts {
    match @choices[at] {
      :full => notice.add(part.text)
      :shorter(wording) => notice.add(part.shorter[wording])
      :dropped => {}
    }

    is_kept.grow_by(part.text.size, @choices[at] is not :dropped)
  }

  figures.first_change(
    full.filter(it => is_kept[it.from..it.until].has(true)),
    figures.find(notice),
  )
}

data Option { choice: Choice, pieces: List<Piece> }

spec fn Option.is_approved(self, part: Part, fields: [Text]) -> Bool {
  part.allows(@choice) and reads_as(@pieces, fields, part.wording(@choice))
}

fn options_for(part: Part, edit fields: List<Text>) -> List<Option> {
  claim if succeeds { result.size > 0 and options_agree(result) }
  claim if succeeds {
    every option in result { uses_fields(option.pieces, old fields.size, fields.size) }
  }

  claim if succeeds { (old fields).is_prefix_of(fields) }
  claim if succeeds {
    every option in result { option.is_approved(part, fields) }
  }

  is_required = part.shorter.is_empty() and not part.optional
  full = parse(part.text, is_required, edit fields)
  var options: List<Option> = [Option { choice: :full, pieces: full }]
  for at, wording in part.shorter {
    spec earlier = fields
    pieces = parse(wording, is_required, edit fields)
    prove every option in options { option.is_approved(part, fields) } by {
      more_fields(option.pieces, earlier, fields)
    }

    error.check(
      protected(pieces) == protected(full),
      "a shorter wording has to keep the same fields, in the same order",
    )

    prove every field in 0..fields.size {
      field_count(pieces, field) == field_count(full, field)
    } by {
      fields_are_protected(pieces, full, field)
    }

    options.push(Option { choice: :shorter(at), pieces })
  }

  if part.optional {
    error.check(protected(full).is_empty(), "an optional part can't have a field")
    options.push(Option { choice: :dropped, pieces: [] })
  }

  prove every option in options {
    every field in 0..fields.size {
      field_count(option.pieces, field) == field_count(full, field)
    }
  }

  options
}

spec fn is_combined(made: Version, versions: [Version], options: [Option]) -> Bool {
  any version in versions {
    any option in options {
      made.pieces == version.pieces + option.pieces
        and made.choices == version.choices + [option.choice]
    }
  }
}

fn combined(take versions: List<Version>, options: [Option]) -> List<Version> {
  proved require versions_agree(versions), options_agree(options), options.size > 0
  claim versions_agree(result)
  claim result.size == old versions.size * options.size
  claim every made in result { is_combined(made, old versions, options) }

  var longer = List<Version>()
  for version in take versions {
    invariant every made in longer {
      protected(made.pieces) == protected((old versions)[0].pieces) + protected(options[0].pieces)
    }

    // The last option gets the version itself, so a part that has only one copies nothing.
    for option in options[..options.size - 1] { longer.push(extended(version, option)) }
    longer.push(extended(take version, options[options.size - 1]))
  }

  longer
}

fn extended(take version: Version, option: Option) -> Version {
  version.choices.push(option.choice)
  version.pieces.extend(option.pieces)
  version
}

// Rewording is preferred to dropping, and an earlier wording to a later one. The sort is stable, so
// in a tie the earlier parts are left fuller.
fn Version.loss(self) -> (Int, Int) {
  rewording = @choices.sum(choice => if choice is :shorter(at) { at + 1 } else { 0 })
  (@choices.count(choice => choice is :dropped), rewording)
}

// Adds any new names to `fields`.
fn parse(text: Str, is_required: Bool, edit fields: List<Text>) -> List<Piece> {
  claim if succeeds { uses_fields(result, old fields.size, fields.size) }
  claim if succeeds {
    (old fields).is_prefix_of(fields) and reads_as(result, fields, text)
  }

  var pieces = List<Piece>(), rest: Str = text
  while not rest.is_empty() {
    invariant uses_fields(pieces, old fields.size, fields.size)
    invariant (old fields).is_prefix_of(fields)
    invariant written(pieces, fields) + rest.bytes == text.bytes
    invariant every piece in pieces {
      if piece is :field(at) { at < fields.size }
    }

    token = tokens.first(rest)
    match token {
      :words(typed) => {
        proof nothing_to_escape(typed.bytes)
        pieces.push(words(typed, is_required))
      }
      :field(name) if not name.is_blank() => {
        prove rest.bytes == `{`.bytes + name.bytes + `}`.bytes + rest.bytes[name.size + 2..]
        spec earlier = fields
        fields.push_unique(name)
        proof more_fields(pieces, earlier, fields)
        pieces.push(:field(fields.find(name) else panic("the name was just added")))
      }
      :doubled_brace => pieces.push(words(rest[..1], is_required))
      :field(_) | :stray_brace => fail error.bad_request(
        "a brace has to be doubled, or be one of a pair around a column's name"
      )
    }

    rest = rest[token.size()..]
  }

  pieces
}

fn words(text: Str, is_required: Bool) -> Piece {
  if is_required { :required(text) } else { :loose(text) }
}

pub spec fn Piece.shown(self, values: [Text]) -> [u8] {
  match self {
    :required(text) | :loose(text) => text.bytes
    :field(at) => if at < values.size { values[at].bytes } else { [] }
  }
}

pub spec fn spelled(pieces: [Piece], values: [Text]) -> [u8] {
  pieces.flat_map(piece => piece.shown(values))
}

// `values` has the recipient's value for each of the template's fields.
pub fn Version.render(self, values: [Text]) -> Text {
  // The words and the values are copied byte for byte, and nothing is added.
  claim result.bytes == spelled(@pieces, values)

  var text = ""
  for piece in @pieces {
    match piece {
      :required(fixed) | :loose(fixed) => text.add(fixed)
      :field(at) => text.add(values[at])
    }
  }

  text
}
