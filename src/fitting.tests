import ./charsets { CharacterSet }
import ./samples
import ./templates { Part, Wording }

fn reminder() -> Fitter {
  parts: List<Part> = [
    Part { text: `Dear {name}, your payment of `, shorter: [`{name}: `] },
    Part { text: `{amount} is due. Never share your PIN.` },
    Part { text: " Thank you for banking with us again this year.", optional: true },
  ]

  Fitter(Template(parts), samples.carrier())
}

test "a notice isn't shortened if that saves nothing" {
  fitted = reminder().fit(["Zoe", "$12.50"])
  expect fitted.best.version == 0 and fitted.best.encoding == 0
  expect fitted.best.cost == 0.0075 and fitted.full_cost == 0.0075
}

test "an accented name is kept, and an optional phrase is dropped to pay for it" {
  fitted = reminder().fit(["Zoë", "$12.50"])
  expect fitted.best.segments == ["Dear Zoë, your payment of $12.50 is due. Never share your PIN."]
  expect fitted.best.encoding == 1 and fitted.best.cost == 0.008 and fitted.full_cost == 0.016
}

test "a wording with plainer characters can move a notice to the cheaper set" {
  fitter = Fitter(Template([Part { text: "It’s due", shorter: ["It is due"] }]), samples.carrier())
  expect fitter.fit([]).best.segments == ["It is due"]
}

test "a notice that only fits when it's shortened has no full cost" {
  fitted = reminder().fit(["ë".repeat(160), "$12.50"])
  expect fitted.best.segments.size == 3 and fitted.full_cost is none
}

test "a value is never cut or respelled to make it fit" {
  expect reminder().fit(["ë".repeat(170), "$12.50"]) fails :too_long
  expect reminder().fit(["李", "$12.50"]) fails :unsupported_character
}

test "a huge value is measured once, however often it's used" {
  fitter = Fitter(Template([Part { text: `{n}`.repeat(3_000) }]), samples.carrier())
  expect fitter.fit(["a".repeat(4_000_000)]) fails :too_long
}

table Glyph | shown: Str {
  plain     | "a"
  long      | "bbbb"
  escaped   | "€"
  accented  | "ë"
  emoji     | "😀"
}

type Word = List<Glyph> where 1 <= it.size <= 4
type Small = Int where 0 <= it <= 3
data Phrase { full: Word, shorter: Word?, is_optional: Bool }

fn spelled(word: Word) -> Text { word.map(glyph => glyph.shown).join("") }

fn narrowed(set: CharacterSet, units: Int, cents: Int) -> CharacterSet {
  price_per_segment = Money.units(cents * 10_000)
  CharacterSet {
    ..set,
    single_segment_units: units + 1,
    multipart_segment_units: units,
    price_per_segment,
  }
}

test "the choice is the one found by trying every version in every set" (
  name: Word,
  phrases: [Phrase; 3],
  prices: (Small, Small),
  spare_segments: Small,
) {
  var parts: List<Part> = [Part { text: `{name}` }]
  for phrase in phrases {
    shorter: List<Wording> = if phrase.shorter is some(word) { [spelled(word)] } else { [] }
    parts.push(Part { text: spelled(phrase.full), shorter, optional: phrase.is_optional })
  }

  carrier = Carrier {
    ..samples.carrier(),
    character_sets: [narrowed(samples.gsm(), 7, prices.0), narrowed(samples.ucs(), 5, prices.1)],
    max_segments: 1 + spare_segments,
  }

  fitter = Fitter(Template(parts), carrier)
  var all = List<Fit>()
  for version, wording in fitter.template.versions {
    for at, encoding in fitter.encodings {
      segments = encoding.split(wording.render([spelled(name)])) else continue
      cost = segments.sum(_ => Money(encoding.set.price_per_segment))
      if segments.size <= carrier.max_segments {
        all.push(Fit { version, encoding: at, segments, cost })
      }
    }
  }

  best = all.min_by(fit => (fit.cost, fit.version, fit.encoding)) else {
    expect fitter.fit([spelled(name)]) fails :too_long
    return
  }

  full_cost = all.filter(fit => fit.version == 0).map(fit => fit.cost).min()
  expect fitter.fit([spelled(name)]) == Fitted { best, full_cost }
}
