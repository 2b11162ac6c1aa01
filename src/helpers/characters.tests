// Unusual characters, for the tests of how names are found and compared.
import unicode

// The characters that have any of these Unicode properties.
pub fn chars_with(properties: [Str]) -> List<Char> {
  var chars = List<Char>()
  for property in properties {
    ranges = unicode.property_ranges(property) else panic("there's no such property")
    for range in ranges.chunks(2) {
      for code in range[0]..=range[1] { chars.push(Char.of(u32(code)) else continue) }
    }
  }

  chars
}

pub fn one_of(chars: [Char], pick: u16) -> Char { chars[pick % chars.size] }

// Most of the later ones haven't been assigned yet.
pub fn invisible_chars() -> List<Char> {
  chars_with(["Default_Ignorable_Code_Point"]).filter(c => Int(c) <= 0xffff)
}

// Each pair picks a place in a text, and a character to put there.
pub type Insertions = List<(u8, u16)> where it.size <= 4

pub fn with_inserted(text: Str, chars: [Char], insertions: Insertions) -> Text {
  var result = "", position = 0
  for c in text.chars {
    for (place, pick) in insertions {
      if place % text.char_count() == position { result.push_char(one_of(chars, pick)) }
    }

    result.push_char(c)
    position += 1
  }

  result
}
