import server/private_rows { Private }
import ../share/firm { Firm }
import ../share/wording { Wording }
import ./state { Bidder, seller, Sheet }

fn named_in(wording: Wording, firm: Firm) -> List<Text> {
  var db = State {}
  db.bidders.insert("firm", Private(seller, Bidder { firm }))
  db.sheets.insert(("a320", "sheet"), Private(seller, Sheet { wording, author_id: "tom" }))
  names_in(db, private_rows.read_as(seller), "a320", :sheet("sheet")).map(it => it.text)
}

fn is_named(body: Str, name: Str = "Northern Sky Leasing", short_name: Str = "Tern") -> Bool {
  not named_in(Wording { title: "Engines", body }, Firm { name, short_name }).is_empty()
}

test "either name is found, whatever its case, accents and punctuation" {
  expect is_named(each("Tern asked.", "At TERN's request", "(térn)", "by northern\n  sky-leasing"))
  expect is_named("これは日本航空の質問です", short_name: "日本航空")
  expect named_in(
    Wording { title: "For Tern", body: "None." },
    Firm { name: "T", short_name: "Tern" },
  ) == ["Tern"]
}

test "part of a word, or of a name, isn't a name" {
  expect not is_named(each("An external repair", "Ternary", "Stored in the northern hangar"))
  expect not is_named("Any text - at all", short_name: "-")
  expect not is_named(each("Two GE90 engines", "GE๙๐"), short_name: "GE")
}

// The characters that have any of these Unicode properties.
pub fn chars_with(properties: [Str]) -> List<Char> {
  var chars = List<Char>()
  for property in properties {
    ranges = unicode.property_ranges(property) else panic("there's no such property")
    for range in ranges.chunks(2) {
      for code in range[0]..=range[1] { chars.push(Char.of(u32(code)) else continue) }
    }
  }

  chars
}

pub fn one_of(chars: [Char], pick: u16) -> Char { chars[pick % chars.size] }

// Most of the later ones haven't been assigned yet.
pub fn invisible_chars() -> List<Char> {
  chars_with(["Default_Ignorable_Code_Point"]).filter(c => Int(c) <= 0xffff)
}

// Each pair picks a place in a text, and a character to put there.
pub type Insertions = List<(u8, u16)> where it.size <= 4

pub fn with_inserted(text: Str, chars: [Char], insertions: Insertions) -> Text {
  var result = "", position = 0
  for c in text.chars {
    for (place, pick) in insertions {
      if place % text.char_count() == position { result.push_char(one_of(chars, pick)) }
    }

    result.push_char(c)
    position += 1
  }

  result
}

test "a name that a reader would see is found, whatever is beside it or hidden in it" (
  before: u16,
  after: u16,
  in_sheet: Insertions,
  in_name: Insertions,
) {
  name = each("Corvus", "Ørsted Air", "日本航空", "ANAホールディングス", "Аэрофлот")

  // With no space, a reader still sees a word in Latin letters end at any of these.
  beside = each("White_Space", "Punctuation", "Han", "Hiragana", "Hangul", "Thai", "Hebrew")
  word_ends = chars_with([beside])
    .filter(c => unicode.mark_category(c) is none and not unicode.is_default_ignorable(c))
    .filter(c => not unicode.is_digit(c))

  written = with_inserted(name, invisible_chars(), in_sheet)
  body = "x{one_of(word_ends, before)}{written}{one_of(word_ends, after)}x"
  expect is_named(body, name: with_inserted(name, invisible_chars(), in_name))
}
