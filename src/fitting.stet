// Chooses the wording and the character set that send a notice most cheaply.
import ./carriers { Carrier }
import ./charsets { CharacterSet, Encoding, Money }
import ./templates { Piece, Template, Version }

part proofs/fitting

// `version` and `encoding` are positions in the Fitter's lists.
pub data Fit { version: Size, encoding: Size, segments: List<Text>, cost: Money }

pub type Fitter {
  pub readonly template: Template,
  pub readonly carrier: Carrier,
  pub readonly encodings: List<Encoding>,
  // By encoding and then version, the units that the template's own words take.
  word_units: List<List<Int?>>,
  field_counts: List<Int>,  // how often each field appears, which is the same in every version
}
  claim @encodings.size == @carrier.character_sets.size
    and every at, encoding in @encodings { encoding.set == @carrier.character_sets[at] }
  claim @word_units.size == @encodings.size and every at, units in @word_units {
    units.size == @template.versions.size and every version, wording in @template.versions {
      is_measure(units[version], @encodings[at].set, templates.spelled(wording.pieces, []))
    }
  }
  claim @field_counts.size == @template.fields.size and every at, count in @field_counts {
    count == templates.field_count(@template.versions[0].pieces, at)
  }

spec fn is_measure(units: Int?, set: CharacterSet, text: [u8]) -> Bool {
  if units is some(total) {
    set.has_all(text) and total == set.width(text)
  } else {
    not set.has_all(text)
  }
}

pub fn Fitter.new(template: Template, carrier: Carrier) -> Fitter {
  claim if succeeds {
    identical(result.template, template) and result.carrier == carrier
  }

  encodings = carrier.encodings()
  blanks = List<Text>.filled(template.fields.size, "")
  words = template.versions.map(version => version.render(blanks))
  prove every version, wording in template.versions {
    words[version].bytes == templates.spelled(wording.pieces, [])
  }

  word_units = encodings.map(encoding => words.map(text => encoding.measure(text)))
  field_counts = List<Int>.filled_by(
    template.fields.size,
    at => template.versions[0].pieces.count(piece => piece == :field(at)),
  )
  Fitter { template, carrier, encodings, word_units, field_counts }
}

// `full_cost` is the cost without shortening, if the full wording can be sent at all.
pub data Fitted { best: Fit, full_cost: Money? }
pub type Unfit = unsupported_character | too_long

pub spec fn Fitter.is_true_fit(self, fit: Fit, values: [Text]) -> Bool {
  fit.version < @template.versions.size
    and fit.encoding < @encodings.size
    and fit.segments.flat_map(segment => segment.bytes)
      == templates.spelled(@template.versions[fit.version].pieces, values)
    and @encodings[fit.encoding].set.can_send(fit.segments)
    and fit.segments.size <= @carrier.max_segments
    and fit.cost.units == fit.segments.size * @encodings[fit.encoding].set.price_per_segment.units
}

// No set has all the characters of any version.
pub spec fn Fitter.lacks_a_character(self, values: [Text]) -> Bool {
  every wording in @template.versions {
    every encoding in @encodings {
      not encoding.set.has_all(templates.spelled(wording.pieces, values))
    }
  }
}

// If that version can be sent in that set, then `best` is cheaper, or else as cheap and as full.
spec fn Fitter.cannot_beat(
  self,
  best: Fit?,
  version: Int,
  encoding: Encoding,
  values: [Text],
) -> Bool {
  if @template.versions.get(version) is some(wording)
      and wording.render(values) returns text
      and encoding.split(text) returns some(segments)
      and segments.size <= @carrier.max_segments {
    cost = segments.size * encoding.set.price_per_segment.units
    best is some(fit)
      and (fit.cost.units < cost or (fit.cost.units == cost and fit.version <= version))
  }
}

// If `best` is none, this says that no version can be sent in any set.
pub spec fn Fitter.nothing_beats(self, best: Fit?, values: [Text]) -> Bool {
  every version in 0..@template.versions.size {
    every encoding in @encodings { @cannot_beat(best, version, encoding, values) }
  }
}

pub spec fn Fitter.is_cheapest(self, fit: Fit, values: [Text]) -> Bool {
  @is_true_fit(fit, values) and @nothing_beats(fit, values)
}

// Returns the cheapest way to send the notice. In a tie the fuller wording wins, and then the
// character set that the carrier lists first, so a notice is only shortened if that gains
// something.
pub fn Fitter.fit(self, values: [Text]) -> Fitted {
  // The segments spell out one of the template's versions, and each is paid for in the set that it
  // fits.
  claim if succeeds { @is_true_fit(result.best, values) }
  claim if succeeds { @nothing_beats(result.best, values) } else { @nothing_beats(none, values) }
  claim (fails :unsupported_character) == @lacks_a_character(values)

  field_units = @encodings.map(encoding => @measure_fields(encoding, values))
  var best: Fit? = none, full_cost: Money? = none, problem = Unfit.unsupported_character
  for version, wording in @template.versions {
    invariant every tried in 0..version {
      every encoding in @encodings { @cannot_beat(best, tried, encoding, values) }
    }

    for at, encoding in @encodings {
      invariant if best is some(fit) {
        @is_true_fit(fit, values) and fit.version <= version and problem is :too_long
      }

      invariant every other in @encodings[..at] { @cannot_beat(best, version, other, values) }
      invariant (problem is :unsupported_character)
        == (every tried in @template.versions[..version] {
          every other in @encodings {
            not other.set.has_all(templates.spelled(tried.pieces, values))
          }
        }
          and every other in @encodings[..at] {
            not other.set.has_all(templates.spelled(wording.pieces, values))
          })

      proof measures_add_up(self, version, at, values)
      words = @word_units[at][version] else continue
      fields = field_units[at] else continue
      problem = :too_long

      // Most versions can be ruled out without rendering them.
      if not @would_win(encoding, encoding.fewest_segments(words + fields), best) { continue }
      segments = encoding.split(wording.render(values)) else continue
      if not @would_win(encoding, segments.size, best) { continue }
      cost = encoding.cost(segments.size)
      best = Fit { version, encoding: at, segments, cost }
      if version == 0 { full_cost = cost }
    }
  }

  Fitted { best: best else fail problem, full_cost }
}

fn Fitter.would_win(self, encoding: Encoding, segment_count: Int, best: Fit?) -> Bool {
  if segment_count > @carrier.max_segments { return false }
  rival = best else return true
  encoding.cost(segment_count) < rival.cost
}

fn Fitter.measure_fields(self, encoding: Encoding, values: [Text]) -> Int? {
  require values.size == @field_counts.size
  claim (result is not none) == every value in values { encoding.set.has_all(value) }
  claim if result is some(units) {
    units == fields_width(encoding.set, @template.versions[0].pieces, values)
  }

  var total = 0
  for at, count in @field_counts { total += count * (try encoding.measure(values[at])) }
  total
}
