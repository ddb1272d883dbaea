fn spelled(notice: Str) -> Text { find(notice).map(it => it.spelling).join(" ") }

test "one character joins two stretches, unless it's a letter, white space or a dash" {
  expect spelled("") == "" and spelled("No figures (at all) - $.") == ""
  expect spelled("4½% of ١٢٫٥٠٠, ५०० or 12€50 by 3/4.") == "4½ ١٢٫٥٠٠ ५०० 12€50 3/4"
  expect spelled("1x2 3\u{a0}4\n5–6, 7//8") == "1 2 3 4 5 6 7 8"
  expect spelled("3\u{ad}5 (202)555") == "3\u{ad}5 202)555"
}

test "a field is one digit whatever its name, and a doubled brace is one character" {
  expect spelled(`${dollars}.{cents} {a}5 {last4}x{a -1 (b)}`)
    == `{dollars}.{cents} {a}5 {last4} {a -1 (b)}`
  expect spelled(`{{a}} {{{a}}} 1{{2 3}}{{4`) == `{a} 1{{2 3 4`
}

test "a stray brace is one character too, though a template can't have one" {
  expect spelled(`1}2 3{4`) == `1}2 3{4`
}

test "a point or comma at the start is taken in, unless it directly follows a letter" {
  expect spelled(".5 ,5 $.50 US$.50 .$50 5.") == ".5 ,5 .50 .50 .50 5"
  expect spelled("Rs.500 no,5 due.$50") == "500 5 50"
}

test "a dash is taken in, unless it leads from a figure to a letter or a figure" {
  expect spelled("-5 5- -5- INR-5 3 -5 3- 5 5%-9%") == "-5 5- -5- -5 3 -5 3- 5 5 -9"
  expect spelled("-$5 $-5 -$.5 5€- 5-€ - 5 3--5") == "-5 -5 -.5 5- 5- 5 3- -5"
  expect spelled("24-hour 5€-off 3-5 $5-$10 5€-10€ -3-5-") == "24 5 3 5 5 10 5 10 -3 5-"
  expect spelled(`1-.5 1-$.5 1-(800)-555 {a}-{b}`) == `1 .5 1 .5 1 (800) 555 {a} {b}`
}

test "hyphens and minus signs are dashes" {
  dash = each("-‐‑‒–—―−﹣－⁻₋˗⁒➖⁃".char_list())
  expect spelled("{dash}1 2{dash} 3{dash}4") == "{dash}1 2{dash} 3 4"
}

test "brackets are taken in if they're around all of a figure" {
  expect spelled("(5) ($5) $(5) (5€) (-$.5) ($5-) （5）") == "(5) (5) (5) (5) (-.5) (5-) （5）"
  expect spelled("(5 days) (by 5) (3-5) (5%) [5] -(5)") == "5 5 3 5 5 5 (5)"
}

test "a character is what a reader sees as one" {
  expect spelled("रु.500 e\u{301}.5 \u{600}12") == "500 5 \u{600}12"
  expect spelled("1👍🏽2 3\r\n4 ➖\u{fe0f}5") == "1👍🏽2 3 4 ➖\u{fe0f}5"
}

test "a figure's place has its signs, but not a currency sign that's outside them" {
  expect find(`é $5 -${a}`) == [
    Figure { spelling: "5", has_field: false, from: 4, until: 5 },
    Figure { spelling: `-{a}`, has_field: true, from: 6, until: 11 },
  ]
}

test "each digit of any text is in just one figure" (text: Text) {
  notice = text.replace(`{`, `{{`).replace(`}`, `}}`)
  expect spelled(notice).chars.filter(it => unicode.is_digit(it))
    == text.chars.filter(it => unicode.is_digit(it))
}
