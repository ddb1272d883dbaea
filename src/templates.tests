import tasks
import ./samples { Sparse }

fn texts(parts: [Part], values: [Text]) -> List<Text> {
  Template(parts).versions.map(version => version.render(values))
}

test "versions go from the full wording, through shorter ones, to dropped parts" {
  parts: List<Part> = [
    Part { text: `Dear {name}, `, shorter: [`{name}: `] },
    Part { text: `pay {amount}.` },
    Part { text: " Thank you.", shorter: [" Thanks."], optional: true },
  ]

  expect Template(parts).fields == ["name", "amount"]
  expect texts(parts, ["Zoë", "€5"]) == [
    "Dear Zoë, pay €5. Thank you.",
    "Dear Zoë, pay €5. Thanks.",
    "Zoë: pay €5. Thank you.",
    "Zoë: pay €5. Thanks.",
    "Dear Zoë, pay €5.",
    "Zoë: pay €5.",
  ]
}

test "a doubled brace stands for itself, and a value is never read as a template" {
  expect texts([Part { text: `{{{a}}} {b}{a}` }], [`{b}`, "é"]) == [`{{b}} é{b}`]
}

test "a stray brace is refused" {
  text = each(`{`, `}`, `a {b`, `a} b`, `{}`, `{ }`, `{a{b}`, `}a}`, `{é`)
  expect Template([Part { text }]) fails error.Error { status: 400, .. }
}

test "a shorter wording can't lose, add, repeat or swap a field" {
  wording = each(`{a}`, `{a} {b} {c}`, `{a} {b} {b}`, `{b} {a}`, `{a} {c}`, "none")
  part = Part { text: `from {a} to {b}`, shorter: [wording] }
  expect Template([part]) fails error.Error { status: 400, .. }
}

test "a shorter wording can't change a fee that's typed in the template" {
  part = Part { text: "A fee of £25 applies from 5 March.", shorter: ["£2.50 fee from 5 Mar."] }
  expect Template([part]) fails error.Error { status: 400, .. }
}

const typed_numbers: List<Text> = [
  "", "25", "250", "2.5", "2,5", "2 5", "-25", "−25", ".25", "52", "05/03", "03/05", "٢٥", "٥٢",
]

test "a shorter wording is accepted just if it has the full one's numbers" {
  (said, shortened) = (each(typed_numbers), each(typed_numbers))
  (before, after) = each((`{name}: `, "."), (`{name}, ref:`, ", ok"), (`{name}`, ""))
  part = Part { text: `Dear {name}, it's ` + said + " now.", shorter: [before + shortened + after] }
  if said == shortened {
    expect texts([part], ["Zoë"]).all(text => text.contains(said))
  } else {
    expect Template([part]) fails error.Error { status: 400, .. }
  }
}

test "a part that has a field can't be dropped" {
  parts = [Part { text: `Hi {name}. `, optional: true }, Part { text: "Call us." }]
  expect Template(parts) fails error.Error { status: 400, .. }
}

test "no version is empty" {
  expect Template([]) fails error.Error { status: 400, .. }
  expect Template([Part { text: "Hi", optional: true }]) fails error.Error { status: 400, .. }
}

test "a notice can't be shortened to the space between two optional parts" {
  parts = [
    Part { text: "We're closed on Monday.", optional: true },
    Part { text: " " },
    Part { text: "Thank you.", optional: true },
  ]

  expect Template(parts) fails error.Error { status: 400, .. }
}

data SparsePart { full: Sparse, shorter: Sparse?, optional: Bool }

test "a template is accepted just if every version shows something" (drawn: [SparsePart; 3]) {
  var parts = List<Part>(), barest = ""
  for SparsePart { full, shorter, optional } in drawn {
    wordings: List<Wording> = if shorter is some(it) { [it.spelled()] } else { [] }
    parts.push(Part { text: full.spelled(), shorter: wordings, optional })
    emptier = if full.has_letter { shorter else full } else { full }
    if not optional { barest.add(emptier.spelled()) }
  }

  if barest.contains("李") {
    expect texts(parts, []).all(text => text.contains("李"))
  } else {
    expect Template(parts) fails error.Error { status: 400, .. }
  }
}

test "a template's size and its versions are limited" {
  var parts = List.filled(8, Part { text: "a", optional: true })
  parts.push(Part { text: "b".repeat(9_992) })
  expect Template(parts).versions.size == 256
  expect Template(parts + [Part { text: "c" }]) fails error.Error { status: 400, .. }
  parts[8] = Part { text: "bb", shorter: ["b"] }
  expect Template(parts) fails error.Error { status: 400, .. }
}

test "any text is either refused or rendered" (part: Part) {
  template = Template([part]) catch error.Error { status: 400, .. } { return }
  if not part.text.has('{') and not part.text.has('}') {
    expect template.versions[0].render(template.fields) == part.text
  }
}

test "a template at the limits is quick to read, however it's divided into parts" {
  set_time_limit(3m)
  (piece, per_part) = (each("a", `{a}`, `{{`), each(1, 20))
  text = piece.repeat(per_part)
  fixed = List.filled((max_template_bytes - 8) / text.size, Part { text })
  optional = List.filled(8, Part { text: "b", optional: true })
  parts = if each(true, false) { optional + fixed } else { fixed + optional }
  limits = tasks.Limits { cpu: :total(10s) }
  expect tasks.isolated(limits: limits, () => Template(parts).versions.size) == max_versions
}
