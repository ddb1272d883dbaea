// Unicode's control characters, White_Space and Default_Ignorable_Code_Point, written out so that
// the library's tables are checked too.
const unseen = "0-20 7f-a0 ad 34f 61c 115f-1160 1680 17b4-17b5 180b-180f 2000-200f 2028-202f "
  + "205f-206f 3000 3164 fe00-fe0f feff ffa0 fff0-fff8 1bca0-1bca3 1d173-1d17a e0000-e0fff"

test "of all the characters there are, just these show nothing" {
  var ranges = List<(Int, Int)>()
  for code in 0..=0x10_ffff {
    character = Char.of(u32(code)) else continue
    if not shows_nothing("{character}") { continue }
    if ranges.last()?.1 == code - 1 {
      ranges[ranges.size - 1].1 = code
    } else {
      ranges.push((code, code))
    }
  }

  spelled = ranges.map(((from, through)) => if from == through {
    from.hex(1)
  } else {
    "{from.hex(1)}-{through.hex(1)}"
  })

  expect spelled.join(" ") == unseen
}
