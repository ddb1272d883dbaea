// Why a version's size can be added up from its words and its fields, without rendering it.
part of fitting

// The units that the values take, each as often as the pieces use it.
spec fn fields_width(set: CharacterSet, pieces: [Piece], values: [Text]) -> Int {
  last = values.last() else return 0
  fields_width(set, pieces, values[..values.size - 1])
    + templates.field_count(pieces, values.size - 1) * set.width(last)
}

proof fn one_more_piece(set: CharacterSet, pieces: [Piece], piece: Piece, values: [Text]) {
  claim fields_width(set, pieces + [piece], values)
    == fields_width(set, pieces, values)
      + if piece is :field(at) and at < values.size { set.width(values[at]) } else { 0 }

  if values.size > 0 {
    one_more_piece(set, pieces, piece, values[..values.size - 1])
  }
}

proof fn same_fields(set: CharacterSet, template: Template, version: Size, values: [Text]) {
  require version < template.versions.size
  claim fields_width(set, template.versions[version].pieces, values)
    == fields_width(set, template.versions[0].pieces, values)

  if values.size > 0 {
    same_fields(set, template, version, values[..values.size - 1])
    templates.field_counts_agree(template, version, values.size - 1)
  }
}

proof fn joined(set: CharacterSet, a: [u8], b: [u8]) {
  require is_utf8(a), is_utf8(b)
  claim is_utf8(a + b)
  claim set.width(a + b) == set.width(a) + set.width(b)
  claim set.has_all(a + b) == (set.has_all(a) and set.has_all(b))
}

proof fn words_and_fields(set: CharacterSet, pieces: [Piece], values: [Text]) {
  spec text = templates.spelled(pieces, values)
  spec words = templates.spelled(pieces, [])
  claim is_utf8(text) and is_utf8(words)
  claim set.width(text) == set.width(words) + fields_width(set, pieces, values)
  claim set.has_all(text)
    == (set.has_all(words) and every at, value in values {
      templates.field_count(pieces, at) == 0 or set.has_all(value)
    })

  if pieces.last() is some(last) {
    earlier = pieces[..pieces.size - 1]
    prove pieces == earlier + [last]
    words_and_fields(set, earlier, values)
    one_more_piece(set, earlier, last, values)
    prove words == templates.spelled(earlier, []) + last.shown([])
    joined(set, templates.spelled(earlier, values), last.shown(values))
  }
}

proof fn measures_add_up(fitter: Fitter, version: Size, at: Size, values: [Text]) {
  require version < fitter.template.versions.size, at < fitter.encodings.size
  require values.size == fitter.template.fields.size

  spec set = fitter.encodings[at].set
  spec text = templates.spelled(fitter.template.versions[version].pieces, values)
  claim set.has_all(text)
    == (fitter.word_units[at][version] is not none and every value in values { set.has_all(value) })
  claim if fitter.word_units[at][version] is some(words) {
    set.width(text) == words + fields_width(set, fitter.template.versions[0].pieces, values)
  }

  words_and_fields(set, fitter.template.versions[version].pieces, values)
  same_fields(set, fitter.template, version, values)
}
