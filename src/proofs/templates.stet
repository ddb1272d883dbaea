// Lemmas about a template's pieces.
part of templates

proof fn fields_are_protected(a: [Piece], b: [Piece], at: Int) {
  require a.filter(piece => piece is not :loose(_)) == b.filter(piece => piece is not :loose(_))
  claim field_count(a, at) == field_count(b, at)
}

pub proof fn field_counts_agree(template: Template, version: Size, at: Int) {
  require version < template.versions.size
  claim field_count(template.versions[version].pieces, at)
    == field_count(template.versions[0].pieces, at)

  fields_are_protected(template.versions[version].pieces, template.versions[0].pieces, at)
}

proof fn nothing_to_escape(text: [u8]) {
  require every byte in text { byte is not '{' | '}' }
  claim escaped(text) == text
}

proof fn more_fields(pieces: [Piece], fields: [Text], more: [Text]) {
  require fields.is_prefix_of(more),
    every piece in pieces {
      if piece is :field(at) { at < fields.size }
    }

  claim written(pieces, more) == written(pieces, fields)
}
