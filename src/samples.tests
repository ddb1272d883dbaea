// What several modules' tests share.
import time
import ./carriers { Carrier }
import ./charsets { CharacterSet, CharacterTable, CodeRange }
import ./quiet { QuietHours, Span }
import ./runs { Brief }
import ./shares { Room }
import ./templates { Part }

pub const gsm_basic = "@£$¥èéùìòÇ\nØø\rÅåΔ_ΦΓΛΩΠΨΣΘΞÆæßÉ !\"#¤%&'()*+,-./0123456789:;<=>?"
  + "¡ABCDEFGHIJKLMNOPQRSTUVWXYZÄÖÑÜ§¿abcdefghijklmnopqrstuvwxyzäöñüà"

pub const gsm_escaped = "\u{c}^\{}\\[~]|€"

pub fn gsm() -> CharacterSet {
  CharacterSet {
    name: "GSM-7",
    tables: [
      CharacterTable { units: 1, characters: gsm_basic },
      CharacterTable { units: 2, characters: gsm_escaped },
    ],
    single_segment_units: 160,
    multipart_segment_units: 153,
    price_per_segment: 0.0075,
  }
}

// Beyond 16 bits, this has just the emoji, which keeps its table small.
pub fn ucs() -> CharacterSet {
  CharacterSet {
    name: "UCS-2",
    tables: [
      CharacterTable { units: 1, ranges: [CodeRange { from: 0, through: 0x20ff }] },
      CharacterTable { units: 2, ranges: [CodeRange { from: 0x1_f300, through: 0x1_f6ff }] },
    ],
    single_segment_units: 70,
    multipart_segment_units: 67,
    price_per_segment: 0.008,
  }
}

pub fn carrier() -> Carrier {
  Carrier { currency: "USD", character_sets: [gsm(), ucs()], max_segments: 3, segments_per_hour: 4 }
}

pub fn hours(from: Str, until: Str) -> QuietHours {
  QuietHours {
    from: time.TimeOfDay.parse(from) else panic("that's a time of day"),
    until: time.TimeOfDay.parse(until) else panic("that's a time of day"),
  }
}

pub fn at(timestamp: Str) -> Moment { time.parse(timestamp) else panic("that's a timestamp") }

pub fn span(from: Str, until: Str) -> Span {
  Span { from: at(from).seconds() / 60, until: at(until).seconds() / 60 }
}

// The room in hours that have these capacities, and nothing booked.
pub fn room(capacities: [Size]) -> List<Room> {
  capacities.map(capacity => {
    var free: Room = [0; 61]
    for minutes in 0..=60 { free[minutes] = capacity * minutes / 60 }
    free
  })
}

pub fn brief() -> Brief {
  Brief {
    title: "Payments due",
    carrier: "acme",
    template: [
      Part { text: `Dear {name}, your payment of `, shorter: [`{name}: `] },
      Part { text: `{amount} is due on {date}.` },
      Part { text: " Thank you for banking with us.", optional: true },
    ],
    quiet_hours: hours("21:00", "08:00"),
    starts_at: at("2027-03-01T12:00:00Z"),
    deadline: at("2027-03-01T14:00:00Z"),
  }
}

// Characters that show nothing by themselves.
pub table Unseen   | character: Str {
  space            | " "
  line_break       | "\n"
  null             | "\u{0}"
  delete           | "\u{7f}"
  no_break_space   | "\u{a0}"
  soft_hyphen      | "\u{ad}"
  zero_width_space | "\u{200b}"
  direction_mark   | "\u{200f}"
  hangul_filler    | "\u{3164}"
  byte_order_mark  | "\u{feff}"
}

// A text that's blank unless it has its one letter.
pub data Sparse { before: Unseen, has_letter: Bool, after: List<Unseen> }

pub fn Sparse.spelled(self) -> Text {
  letter = if @has_letter { "李" } else { "" }
  "{@before.character}{letter}{@after.map(it => it.character).join("")}"
}
