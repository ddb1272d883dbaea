import tasks
import ./samples { Sparse }

fn texts(parts: [Part], values: [Text]) -> List<Text> {
  Template(parts).versions.map(version => version.render(values))
}

test "versions go from the full wording, through shorter ones, to dropped parts" {
  parts: List<Part> = [
    Part { text: `Dear {name}, `, shorter: [`{name}: `] },
    Part { text: `pay {amount}.` },
    Part { text: " Thank you.", shorter: [" Thanks."], optional: true },
  ]

  expect Template(parts).fields == ["name", "amount"]
  expect texts(parts, ["Zoë", "€5"]) == [
    "Dear Zoë, pay €5. Thank you.",
    "Dear Zoë, pay €5. Thanks.",
    "Zoë: pay €5. Thank you.",
    "Zoë: pay €5. Thanks.",
    "Dear Zoë, pay €5.",
    "Zoë: pay €5.",
  ]
}

test "a doubled brace stands for itself, and a value is never read as a template" {
  expect texts([Part { text: `{{{a}}} {b}{a}` }], [`{b}`, "é"]) == [`{{b}} é{b}`]
}

test "a stray brace is refused" {
  text = each(`{`, `}`, `a {b`, `a} b`, `{}`, `{ }`, `{a{b}`, `}a}`, `{é`)
  expect Template([Part { text }]) fails error.Error { status: 400, .. }
}

test "a shorter wording can't lose, add, repeat or swap a field" {
  wording = each(`{a}`, `{a} {b} {c}`, `{a} {b} {b}`, `{b} {a}`, `{a} {c}`, "none")
  part = Part { text: `from {a} to {b}`, shorter: [wording] }
  expect Template([part]) fails error.Error { status: 400, .. }
}

test "a shorter wording can't change a fee that's typed in the template" {
  part = Part { text: "A fee of £25 applies from 5 March.", shorter: ["£2.50 fee from 5 Mar."] }
  expect Template([part]) fails error.Error { status: 400, .. }
}

fn is_accepted(parts: [Part]) -> Bool {
  _ = Template(parts) catch error.Error { status: 400, .. } { return false }
  true
}

fn may_become(text: Wording, shorter: Wording) -> Bool {
  is_accepted([Part { text, shorter: [shorter] }])
}

// No two of these tell a customer the same thing.
const typed_figures: List<Text> = [
  "", "25", "250", "2.5", "2,5", "2 5", "-25", "−25", ".25", "52", "05/03", "03/05", "٢٥", "٥٢",
  "–25", "25-", "(25)", "(-25)", "(25-)", "-.25", ",25", "(.25)", "25½", "25¼", "½", "2€5", "2$5",
  "2:5", "2'5", "٢٫٥", "٢٬٥", "٫٢٥", "２５", "－２５", "（２５）", "2⁵",
]

test "a shorter wording is accepted just if it has the full one's figures" {
  (said, shortened) = (each(typed_figures), each(typed_figures))
  for (before, after) in [(`{name}: `, "."), (`{name}, ref:`, ", ok"), (`{name} `, "")] {
    part = Part {
      text: `Dear {name}, it's ` + said + " now.",
      shorter: [before + shortened + after],
    }

    if said == shortened {
      expect texts([part], ["Zoë"]).all(text => text.contains(said))
    } else {
      expect Template([part]) fails error.Error { status: 400, .. }
    }
  }
}

test "a shorter wording can't put a figure up against a field" {
  figure = each(typed_figures)
  stays_apart = figure is "" | "(-25)" | "(.25)"  // It takes two characters to part them.
  expect may_become(`Dear {name}, it's ` + figure + " now.", `{name}` + figure) == stays_apart
}

table Value  | typed: Str     | has_field: Bool {
  three      | "3"            | false
  four       | "4"            | false
  date       | "3/4"          | false
  fraction   | "٣½"           | false
  card       | `{card}`       | true
  last_four  | `{last4}`      | true
  with_cents | `{dollars}.34` | true
}

table Gap        | typed: Str | separates: Bool {
  space          | " "        | true
  no_break_space | "\u{a0}"   | true
  word           | " to "     | true
  letter         | "x"        | true
  hyphen         | "-"        | true
  price_range    | "€–$"      | true
  comma_space    | ", "       | true
  nothing        | ""         | false
  point          | "."        | false
  slash          | "/"        | false
  currency       | "€"        | false
  brace          | `{{`       | false
  soft_hyphen    | "\u{ad}"   | false
}

test "shortening can't join two figures, or split one, wherever the parts meet" (
  left: Value,
  right: Value,
  said: Gap,
  shortened: Gap,
) {
  (first, last) = (Part { text: "Pay {left.typed}" }, Part { text: "{right.typed} now" })
  (text, shorter) = (said.typed + last.text, shortened.typed + last.text)
  is_faithful = said == shortened or (said.separates and shortened.separates)
  expect may_become(first.text + text, first.text + shorter) == is_faithful
  expect is_accepted([first, Part { text, shorter: [shorter] }]) == is_faithful

  // Without the middle one of three figures, just the gap is left between the other two.
  middle = Part { text: " or 7", optional: true }
  expect is_accepted([first, middle, Part { text: shorter }]) == shortened.separates
}

type Mentions = List<Value> where it.size <= 4
type Slip = swaps(u8, u8) | replaces(u8, Value) | loses(u8) | adds(Value)
type Slips = List<Slip> where it.size <= 2

test "figures with a field keep their order, as do those without" (said: Mentions, slips: Slips) {
  var shortened: List<Value> = said
  for slip in slips {
    size = shortened.size
    match slip {
      :adds(value) => shortened.push(value)
      :swaps(a, b) => if size > 0 { shortened.swap(a % size, b % size) }
      :replaces(at, value) => if size > 0 { shortened[at % size] = value }
      :loses(at) => if size > 0 { _ = shortened.remove(at % size) }
    }
  }

  is_faithful = [true, false].all(has_field => {
    said.filter(it => it.has_field == has_field)
      == shortened.filter(it => it.has_field == has_field)
  })

  text = "It's " + said.map(it => it.typed).join(" and ")
  expect may_become(text, "Is " + shortened.map(it => it.typed).join(", ")) == is_faithful
}

test "an optional part can hold all of a figure, or none of it" {
  figure = each("-50.00", "(1,250)", ".50", "4½", "12€50", "50-", "3/4")
  characters = ": {figure} !".char_list()
  (from, until) = (each(1..characters.size), each(1..characters.size))
  if from >= until { return }

  [before, dropped, after] = [characters[..from], characters[from..until], characters[until..]].map(
    stretch => stretch.map(it => "{it}").join("")
  ) else panic("there are three")
  (begins, ends) = (2, characters.size - 2)
  expect is_accepted([
    Part { text: before },
    Part { text: dropped, optional: true },
    Part { text: after },
  ]) == (until <= begins or ends <= from or (from <= begins and ends <= until))
}

test "dropping a space can't give a figure's point or sign to a word" {
  (before, after) = each(("a", ".50 b"), ("a 50-", "b"))
  parts = [Part { text: before }, Part { text: " ", optional: true }, Part { text: after }]
  expect not is_accepted(parts)
}

test "a part that has a field can't be dropped" {
  parts = [Part { text: `Hi {name}. `, optional: true }, Part { text: "Call us." }]
  expect Template(parts) fails error.Error { status: 400, .. }
}

test "no version is empty" {
  expect Template([]) fails error.Error { status: 400, .. }
  expect Template([Part { text: "Hi", optional: true }]) fails error.Error { status: 400, .. }
}

test "a notice can't be shortened to the space between two optional parts" {
  parts = [
    Part { text: "We're closed on Monday.", optional: true },
    Part { text: " " },
    Part { text: "Thank you.", optional: true },
  ]

  expect Template(parts) fails error.Error { status: 400, .. }
}

data SparsePart { full: Sparse, shorter: Sparse?, optional: Bool }

test "a template is accepted just if every version shows something" (drawn: [SparsePart; 3]) {
  var parts = List<Part>(), barest = ""
  for SparsePart { full, shorter, optional } in drawn {
    wordings: List<Wording> = if shorter is some(it) { [it.spelled()] } else { [] }
    parts.push(Part { text: full.spelled(), shorter: wordings, optional })
    emptier = if full.has_letter { shorter else full } else { full }
    if not optional { barest.add(emptier.spelled()) }
  }

  if barest.contains("李") {
    expect texts(parts, []).all(text => text.contains("李"))
  } else {
    expect Template(parts) fails error.Error { status: 400, .. }
  }
}

test "a template's size and its versions are limited" {
  var parts = List.filled(8, Part { text: "a", optional: true })
  parts.push(Part { text: "b".repeat(9_992) })
  expect Template(parts).versions.size == 256
  expect Template(parts + [Part { text: "c" }]) fails error.Error { status: 400, .. }
  parts[8] = Part { text: "bb", shorter: ["b"] }
  expect Template(parts) fails error.Error { status: 400, .. }
}

test "any text is either refused or rendered" (part: Part) {
  template = Template([part]) catch error.Error { status: 400, .. } { return }
  if not part.text.has('{') and not part.text.has('}') {
    expect template.versions[0].render(template.fields) == part.text
  }
}

test "a template at the limits is quick to read, however it's divided into parts" {
  set_time_limit(3m)
  (piece, per_part) = (each("a", `{a}`, `{{`), each(1, 20))
  text = piece.repeat(per_part)
  fixed = List.filled((max_template_bytes - 8) / text.size, Part { text })
  optional = List.filled(8, Part { text: "b", optional: true })
  parts = if each(true, false) { optional + fixed } else { fixed + optional }
  limits = tasks.Limits { cpu: :total(10s) }
  expect tasks.isolated(limits: limits, () => Template(parts).versions.size) == max_versions
}
