// What a carrier accepts and charges.
import error
import json { Json }
import ./charsets { CharacterSet, Encoding }

// There's one spelling of each name, since the runs that name a carrier share its capacity.
pub type CarrierName = Text
  where 1 <= it.size <= 64 and it.bytes.all(byte => byte is 'a'..='z' | '0'..='9' | '-')

pub type Currency = Text where it.size == 3 and it.bytes.all(byte => byte is 'A'..='Z')
pub type CharacterSets = List<CharacterSet> where 1 <= it.size <= 8

// A multipart message's header counts its segments in one byte.
pub type SegmentCount = Int where 1 <= it <= 255
pub type Capacity = Int where 1 <= it <= 1_000_000_000

pub data Carrier {
  currency: Currency,
  character_sets: CharacterSets,
  max_segments: SegmentCount,  // in one notice
  segments_per_hour: Capacity,
}

pub Carrier is Json

pub fn Carrier.encodings(self) -> List<Encoding> { @character_sets.map(set => Encoding(set)) }

// Fails with 400 if the tables are ambiguous, or allow a notice that no hour has room for.
pub fn Carrier.validate(self) {
  // A notice's set is known by its name alone.
  claim if succeeds {
    every at, set in @character_sets {
      every earlier in 0..at { @character_sets[earlier].name != set.name }
    }
  }

  _ = @encodings()
  names = Set.of(@character_sets.map(set => set.name))
  error.check(names.size == @character_sets.size, "two character sets have the same name")
  error.check(@max_segments <= @segments_per_hour, "max_segments is more than segments_per_hour")
}
