import ./samples { gsm, ucs }

fn sizes(set: CharacterSet, text: Str) -> List<Int>? {
  (try Encoding(set).split(text)).map(segment => Int(segment.char_count()))
}

test "a full single segment is sent as one, and one more character makes two" {
  expect sizes(gsm(), "a".repeat(160)) == [160]
  expect sizes(gsm(), "a".repeat(161)) == [153, 8]
  expect sizes(gsm(), "a".repeat(306)) == [153, 153]
  expect sizes(gsm(), "a".repeat(307)) == [153, 153, 1]
  expect sizes(ucs(), "ë".repeat(70)) == [70]
  expect sizes(ucs(), "ë".repeat(71)) == [67, 4]
}

test "a set can't send a character that it lacks" {
  expect sizes(gsm(), "Zoë") is none
  expect sizes(gsm(), "Zoé") == [3]
}

test "a wide character moves whole to the next segment, even if that costs one more" {
  expect sizes(gsm(), "a".repeat(152) + "€" + "a".repeat(152)) == [152, 152, 1]
  expect sizes(ucs(), "a".repeat(66) + "😀" + "a".repeat(3)) == [66, 4]
}

test "a letter stays with its combining accent" {
  expect sizes(ucs(), "a".repeat(66) + "e\u{308}" + "a".repeat(3)) == [66, 5]
}

test "a character that's wider than a segment can't be sent" {
  expect sizes(ucs(), "e" + "\u{308}".repeat(70)) is none
}

test "a character that's listed twice is refused" {
  var set = ucs()
  set.tables.push(CharacterTable { units: 2, characters: "€" })
  expect Encoding(set) fails error.Error { status: 400, .. }
}

table Glyph | shown: Str     | units: Int {
  letter    | "a"            | 1
  accented  | "e\u{301}"     | 2
  emoji     | "😀"           | 2
  family    | "👩\u{200d}👧" | 5
}

type Limit = Int where 5 <= it <= 9

test "each segment takes as many whole characters as fit" (glyphs: List<Glyph>, limit: Limit) {
  set = CharacterSet { ..ucs(), single_segment_units: limit + 2, multipart_segment_units: limit }
  room = if glyphs.sum(glyph => glyph.units) <= limit + 2 { limit + 2 } else { limit }
  var expected: List<Text> = [""], left = room
  for glyph in glyphs {
    if glyph.units > left {
      expected.push("")
      left = room
    }

    expected[expected.size - 1].add(glyph.shown)
    left -= glyph.units
  }

  expect Encoding(set).split(expected.join("")) == expected
}
