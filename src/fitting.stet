// Chooses the wording and the character set that send a notice most cheaply.
import ./carriers { Carrier }
import ./charsets { Encoding, Money }
import ./templates { Template, Version }

// `version` and `encoding` are positions in the Fitter's lists.
pub data Fit { version: Size, encoding: Size, segments: List<Text>, cost: Money }

pub type Fitter {
  pub readonly template: Template,
  pub readonly carrier: Carrier,
  pub readonly encodings: List<Encoding>,
  // By encoding and then version, the units that the template's own words take.
  word_units: List<List<Int?>>,
  field_counts: List<Int>,  // how often each field appears, which is the same in every version
}
  claim @encodings.size == @carrier.character_sets.size
    and every at, encoding in @encodings { encoding.set == @carrier.character_sets[at] }

pub fn Fitter.new(template: Template, carrier: Carrier) -> Fitter {
  claim if succeeds {
    identical(result.template, template) and result.carrier == carrier
  }

  encodings = carrier.encodings()
  blanks = List<Text>.filled(template.fields.size, "")
  words = template.versions.map(version => version.render(blanks))
  word_units = encodings.map(encoding => words.map(text => encoding.measure(text)))
  field_counts = List<Int>.filled_by(
    template.fields.size,
    at => template.versions[0].pieces.count(piece => piece == :field(at)),
  )
  Fitter { template, carrier, encodings, word_units, field_counts }
}

// `full_cost` is the cost without shortening, if the full wording can be sent at all.
pub data Fitted { best: Fit, full_cost: Money? }
pub type Unfit = unsupported_character | too_long

pub spec fn Fitter.is_true_fit(self, fit: Fit, values: [Text]) -> Bool {
  fit.version < @template.versions.size
    and fit.encoding < @encodings.size
    and fit.segments.flat_map(segment => segment.bytes)
      == @template.versions[fit.version].pieces.flat_map(piece => piece.shown(values))
    and @encodings[fit.encoding].set.can_send(fit.segments)
    and fit.segments.size <= @carrier.max_segments
    and fit.cost.units == fit.segments.size * @encodings[fit.encoding].set.price_per_segment.units
}

// Returns the cheapest way to send the notice. In a tie the fuller wording wins, and then the
// character set that the carrier lists first, so a notice is only shortened if that gains
// something.
pub fn Fitter.fit(self, values: [Text]) -> Fitted {
  // The segments spell out one of the template's versions, and each is paid for in the set that it
  // fits.
  claim if succeeds { @is_true_fit(result.best, values) }

  field_units = @encodings.map(encoding => @measure_fields(encoding, values))
  var best: Fit? = none, full_cost: Money? = none, problem = Unfit.unsupported_character
  for version, wording in @template.versions {
    for at, encoding in @encodings {
      words = @word_units[at][version] else continue
      fields = field_units[at] else continue
      problem = :too_long

      // Most versions can be ruled out without rendering them.
      if not @would_win(encoding, encoding.fewest_segments(words + fields), best) { continue }
      segments = encoding.split(wording.render(values)) else continue
      if not @would_win(encoding, segments.size, best) { continue }
      cost = encoding.cost(segments.size)
      best = Fit { version, encoding: at, segments, cost }
      if version == 0 { full_cost = cost }
    }
  }

  Fitted { best: best else fail problem, full_cost }
}

fn Fitter.would_win(self, encoding: Encoding, segment_count: Int, best: Fit?) -> Bool {
  if segment_count > @carrier.max_segments { return false }
  rival = best else return true
  encoding.cost(segment_count) < rival.cost
}

fn Fitter.measure_fields(self, encoding: Encoding, values: [Text]) -> Int? {
  var total = 0
  for at, count in @field_counts { total += count * (try encoding.measure(values[at])) }
  total
}
