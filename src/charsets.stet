// A carrier's character sets, and how a text is cut into billable segments in one of them.
import error
import json { Json }
import unicode

pub type Money = Decimal(6)
pub type Price = Money where 0 <= it <= 10_000
pub type Name = Text where 1 <= it.size <= 64

// A unit is whatever the set counts in: a septet in GSM-7, or 16 bits in UCS-2.
pub type CharacterUnits = u8 where it >= 1
pub type SegmentUnits = Int where 1 <= it <= 10_000

pub type CodePoint = Int where 0 <= it <= 0x10_ffff
pub data CodeRange { from: CodePoint, through: CodePoint } where from <= through

// Characters that each take the same number of units.
pub data CharacterTable {
  units: CharacterUnits,
  characters: Text = "",
  ranges: List<CodeRange> = [],
}

// A message that doesn't fit in a single segment is cut into smaller ones, which leave room for the
// header that joins them.
pub data CharacterSet {
  name: Name,
  tables: List<CharacterTable>,
  single_segment_units: SegmentUnits,
  multipart_segment_units: SegmentUnits,
  price_per_segment: Price,
} where multipart_segment_units <= single_segment_units

pub CharacterSet is Json

spec fn CharacterTable.lists(self, code: Int) -> Bool {
  utf8_chars(@characters).has(code) or @ranges.any(range => range.from <= code <= range.through)
}

spec fn listed_units(tables: [CharacterTable], code: Int) -> Int {
  tables.sum(listed => if listed.lists(code) { Int(listed.units) } else { 0 })
}

pub spec fn CharacterSet.width(self, text: [u8]) -> Int {
  utf8_chars(text).sum(code => listed_units(@tables, code))
}

pub spec fn CharacterSet.has_all(self, text: [u8]) -> Bool {
  utf8_chars(text).all(code => listed_units(@tables, code) > 0)
}

// The set has every character of these segments, and each of them is within its limit.
pub spec fn CharacterSet.can_send(self, segments: [Text]) -> Bool {
  limit = if segments.size == 1 { @single_segment_units } else { @multipart_segment_units }
  segments.size >= 1
    and every segment in segments { @has_all(segment) and @width(segment) <= limit }
}

// A CharacterSet whose tables are laid out for looking up.
pub type Encoding {
  pub readonly set: CharacterSet,
  units_by_code: List<u8>,  // 0 for a character that the set doesn't have
}
  // Each character takes the units that the carrier's tables give it.
  claim every code: Int {
    entry(@units_by_code, code) == listed_units(@set.tables, code)
  }

spec fn entry(units_by_code: [u8], code: Int) -> Int {
  if 0 <= code < units_by_code.size { Int(units_by_code[code]) } else { 0 }
}

// Fails if a character is listed twice, since a guess at its size could misstate the cost.
pub fn Encoding.new(set: CharacterSet) -> Encoding {
  claim if succeeds { result.set == set }

  var units_by_code = List<u8>()
  for listed in set.tables { enter_table(edit units_by_code, listed) }
  Encoding { set, units_by_code }
}

fn enter_table(edit units_by_code: List<u8>, listed: CharacterTable) {
  claim if succeeds {
    every code: Int {
      entry(units_by_code, code)
        == entry(old units_by_code, code) + if listed.lists(code) { Int(listed.units) } else { 0 }
    }
  }

  spec before = units_by_code
  spec var done: [Int] = []
  for character in listed.characters.chars {
    invariant done + utf8_chars(_rest) == utf8_chars(listed.characters)

    enter(edit units_by_code, Int(character), listed.units)
    spec done = done + [Int(character)]
  }

  for at, range in listed.ranges {
    invariant every code: Int {
      is_entered = done.has(code) or listed.ranges[..at].any(it => it.from <= code <= it.through)
      entry(units_by_code, code)
        == entry(before, code) + if is_entered { Int(listed.units) } else { 0 }
    }

    enter_range(edit units_by_code, range, listed.units)
  }
}

fn enter_range(edit units_by_code: List<u8>, range: CodeRange, units: CharacterUnits) {
  claim if succeeds {
    every code: Int {
      if range.from <= code <= range.through {
        entry(old units_by_code, code) == 0 and entry(units_by_code, code) == units
      } else {
        entry(units_by_code, code) == entry(old units_by_code, code)
      }
    }
  }

  for next in range.from..range.through + 1 { enter(edit units_by_code, next, units) }
}

fn enter(edit units_by_code: List<u8>, code: CodePoint, units: CharacterUnits) {
  claim if succeeds { entry(old units_by_code, code) == 0 }
  claim if succeeds {
    every other: Int {
      entry(units_by_code, other)
        == if other == code { Int(units) } else { entry(old units_by_code, other) }
    }
  }

  units_by_code.grow_to(code + 1, 0)
  error.check(units_by_code[code] == 0, "a character set lists code point {code} twice")
  units_by_code[code] = units
}

fn Encoding.units_of_code(self, code: Int) -> u8 { @units_by_code.get(code) else 0 }

pub fn Encoding.has(self, character: Char) -> Bool { @units_of_code(Int(character)) > 0 }

// Returns how many units the text takes, or none if the set lacks one of its characters.
pub fn Encoding.measure(self, text: Str) -> Int? {
  claim if result is some(units) { units == @set.width(text) }
  claim (result is not none) == @set.has_all(text)

  var total = 0
  for character in text.chars {
    units = @units_of_code(Int(character))
    if units == 0 { return none }
    total += units
  }

  total
}

// Returns the text's segments, or none if it can't be sent in this set.
pub fn Encoding.split(self, text: Str) -> List<Text>? {
  claim if result is some(segments) { segments.flat_map(segment => segment.bytes) == text.bytes }
  claim if result is some(segments) { @set.can_send(segments) }
  claim if result is some(segments) {
    @set.has_all(text)
      and (@set.width(text) <= @set.single_segment_units
        or @set.width(text) <= segments.size * @set.multipart_segment_units)
  }

  // A text that fits in one segment is never refused or cut.
  claim if @set.has_all(text) and @set.width(text) <= @set.single_segment_units {
    result is some(segments) and segments.size == 1
  }

  if try @measure(text) <= @set.single_segment_units { return [text] }

  var segments = List<Text>(), start = 0, end = 0, used = 0
  for character in unicode.graphemes(text) {
    invariant segments.flat_map(segment => segment.bytes) == text.bytes[..start]
    invariant used == @set.width(text.bytes[start..end]) and used <= @set.multipart_segment_units
    invariant @set.has_all(text.bytes[start..end])
    invariant @set.width(text.bytes[..end]) <= segments.size * @set.multipart_segment_units + used
    invariant every segment in segments {
      @set.has_all(segment) and @set.width(segment) <= @set.multipart_segment_units
    }

    units = try @measure(text[end..end + character.size])
    if units > @set.multipart_segment_units { return none }
    if used + units > @set.multipart_segment_units {
      segments.push(text[start..end])
      start = end
      used = 0
    }

    proof utf8_chars_join(text[start..end], text[end..end + character.size])
    proof utf8_chars_join(text[..end], text[end..end + character.size])
    end += character.size
    used += units
  }

  if end != text.size { panic("a text's characters add up to all of it") }
  segments.push(text[start..end])
  segments
}

// A text of this many units may take more, where a wide character doesn't fit at a segment's end.
pub fn Encoding.fewest_segments(self, units: Int) -> Int {
  if units <= @set.single_segment_units { 1 } else { units.ceil_div(@set.multipart_segment_units) }
}

pub fn Encoding.cost(self, segment_count: Int) -> Money { @set.price_per_segment * segment_count }
