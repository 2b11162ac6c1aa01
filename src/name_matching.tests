// Which texts count as naming a firm. These search a saved sheet, with no server.
import server/private_rows { Private }
import ../share/firm { Firm }
import ../share/wording { Wording }
import ./helpers/characters { chars_with, Insertions, invisible_chars, one_of, with_inserted }
import ./mentions { Name, names_in }
import ./state { Bidder, seller, Sheet, State }

fn named_in(wording: Wording, firm: Firm) -> List<Name> {
  var db = State {}
  db.bidders.insert("firm", Private(seller, Bidder { firm }))
  db.sheets.insert(("a320", "sheet"), Private(seller, Sheet { wording, author_id: "tom" }))
  names_in(db, private_rows.read_as(seller), "a320", :sheet("sheet"))
}

fn verdict(body: Str, name: Str = "Northern Sky Leasing", short_name: Str = "Tern") -> Likeness {
  found = named_in(Wording { title: "Engines", body }, Firm { name, short_name })
  if found.is_empty() {
    :absent
  } else if found.all(it => it.is_guess) {
    :guess
  } else {
    :as_written
  }
}

fn is_named(body: Str, name: Str = "Northern Sky Leasing", short_name: Str = "Tern") -> Bool {
  verdict(body, name: name, short_name: short_name) is :as_written
}

test "either name is found, whatever its case, accents and punctuation" {
  expect is_named(each("Tern asked.", "At TERN's request", "(térn)", "by northern\n  sky-leasing"))
  expect is_named("これは日本航空の質問です", short_name: "日本航空")
  expect named_in(
    Wording { title: "For Tern", body: "None." },
    Firm { name: "T", short_name: "Tern" },
  ).map(it => it.text) == ["Tern"]
}

test "part of a word, or of a name, isn't a name" {
  expect verdict(each("An external repair", "Ternary", "Stored in the northern hangar")) is :absent
  expect verdict("Any text - at all", short_name: "-") is :absent
  expect verdict(each("Two GE90 engines", "GE๙๐"), short_name: "GE") is :absent
}

test "a name that a reader would see is found, whatever is beside it or hidden in it" (
  before: u16,
  after: u16,
  in_sheet: Insertions,
  in_name: Insertions,
) {
  name = each("Corvus", "Ørsted Air", "日本航空", "ANAホールディングス", "Аэрофлот")

  // With no space, a reader still sees a word in Latin letters end at any of these.
  beside = each("White_Space", "Punctuation", "Han", "Hiragana", "Hangul", "Thai", "Hebrew")
  word_ends = chars_with([beside])
    .filter(c => unicode.mark_category(c) is none and not unicode.is_default_ignorable(c))
    .filter(c => not unicode.is_digit(c))

  written = with_inserted(name, invisible_chars(), in_sheet)
  body = "x{one_of(word_ends, before)}{written}{one_of(word_ends, after)}x"
  expect is_named(body, name: with_inserted(name, invisible_chars(), in_name))
}

// The other letters and digits that Unicode says are just a width or a style of each character.
fn variants() -> Map<Text, List<Char>> {
  var found = Map<Text, List<Char>>()
  for code in 0x80..0x20000 {
    c = Char.of(u32(code)) else continue
    if not (unicode.is_letter(c) or unicode.is_digit(c)) { continue }
    plain = unicode.nfkc("{c}")
    if plain != "{c}" { found.get_or_insert(plain, []).push(c) }
  }

  found
}

const styles: Map<Text, List<Char>> = variants()

data Styling { picks: [u16; 7], is_decomposed: Bool }

fn Styling.apply(self, text: Str) -> Text {
  var styled = ""
  for c in unicode.nfd(text).chars {
    styled.push_char(one_of([c] + (styles.get("{c}") else []), @picks[styled.char_count() % 7]))
  }

  if @is_decomposed { styled } else { unicode.nfc(styled) }
}

test "width, letter style and Unicode form change nothing, in the text or in the name" (
  in_sheet: Styling,
  in_name: Styling,
) {
  (name, body, expected) = each(
    ("Corvus", "As Corvus asked", Likeness.as_written),
    ("Jet2", "(Jet2's visit)", :as_written),
    ("Société", "SOCIETE asked", :as_written),
    ("ソラシド", "ソラシドからの質問", :as_written),
    ("대한항공", "대한항공의 질문", :as_written),
    ("JP Morgan", "As J.P. Morgan asked", :guess),
    ("대한항공", "대한 항공", :guess),
    ("Tern", "An external pattern", :absent),
    ("GE", "GE90 engines", :absent),
    ("ソラシト", "ソラシドからの質問", :absent),
    ("대하", "대한항공의 질문", :absent),
  )

  expect verdict(in_sheet.apply(body), name: in_name.apply(name), short_name: "-") == expected
}

test "a name is found in letters that are small capitals, enclosed or decorated" {
  (corvus, external) = each(
    ("ᴄᴏʀᴠᴜꜱ", "ᴇxᴛᴇʀɴᴀʟ"),
    ("Ⓒⓞⓡⓥⓤⓢ", "ⓔⓧⓣⓔⓡⓝⓐⓛ"),
    ("🄒⒪⒭⒱⒰⒮", "⒠⒳⒯⒠⒭⒩⒜⒧"),
    ("🄲🄾🅁🅅🅄🅂", "🄴🅇🅃🄴🅁🄽🄰🄻"),
    ("🅒🅞🅡🅥🅤🅢", "🅔🅧🅣🅔🅡🅝🅐🅛"),
    ("🅲🅾🆁🆅🆄🆂", "🅴🆇🆃🅴🆁🅽🅰🅻"),
    ("C̶o̶r̶v̶u̶s̶", "e̶x̶t̶e̶r̶n̶a̶l̶"),
    ("C⃝o⃝r⃝v⃝u⃝s⃝", "e⃝x⃝t⃝e⃝r⃝n⃝a⃝l⃝"),
  )

  expect is_named("As {corvus}™ asked", name: "Corvus") and is_named("CORVUS", name: corvus)
  expect verdict(external) is :absent and is_named("ᴬᶦʳ ᴸᵉᵃˢᵉ", name: "Air Lease")
}

test "a name is found as a PDF or a change of width may leave it" {
  expect is_named("\u{2f47}本航空から", name: "日本航空") and is_named("Paciﬁc", name: "Pacific")
  expect is_named("ソラシト゛から", name: "ソラシド")
}

// Many of these, such as ™, ² and ⓒ, turn into letters or digits when their style is dropped.
test "no sign or footnote beside a name hides it" {
  for sign in chars_with(["Symbol", "Other_Number", "Letter_Number"]) {
    expect is_named("{sign}Tern{sign}")
  }

  expect is_named("As Corvus asked", name: each("Corvus™", "Corvus℠", "Corvus®"))
}

// With only two letters, a text often spells a name, or nearly does.
table Word | letters: Str {
  a        | "a"
  n        | "n"
  an       | "an"
  na       | "na"
  ana      | "ana"
}

table Break | text: Str {
  space     | " "
  dot       | ". "
  dash      | "–"
  ampersand | "&"
  line      | "\n"
}

type NameWords = List<(Word, Break)> where 1 <= it.size <= 3
type TextWords = List<(Word, Break)> where it.size <= 8

fn typed(words: [(Word, Break)], in_hangul: Bool) -> Text {
  text = words.map(((word, after)) => "{word.letters}{after.text}").join("")
  if in_hangul { text.replace("a", "아").replace("n", "나") } else { text }
}

fn letters_of(words: [(Word, Break)], between: Str = "") -> Text {
  words.map(it => Text(it.0.letters)).join(between)
}

test "a name is found just where whole words in a row spell it, or it's in another script's word" (
  name: NameWords,
  text: TextWords,
) {
  in_hangul = each(false, true)
  var is_spelled = false
  var is_as_written = in_hangul and letters_of(text, " ").contains(letters_of(name, " "))
  for from in 0..text.size {
    for to in from..=text.size {
      if letters_of(text[from..to]) == letters_of(name) { is_spelled = true }
      if letters_of(text[from..to], " ") == letters_of(name, " ") { is_as_written = true }
    }
  }

  body = "See {typed(text, in_hangul)}"
  expect verdict(body, name: typed(name, in_hangul))
    == if is_as_written { :as_written } else if is_spelled { :guess } else { :absent }
}

test "a word with other vowels or tones is another word" (picks: [u16; 4]) {
  (script, consonant) =
    each(("Devanagari", 'ट'), ("Bengali", 'ট'), ("Tamil", 'ட'), ("Thai", 'ท'), ("Khmer", 'ត'))

  marks = chars_with([script])
    .filter(c => unicode.mark_category(c) is not none and not unicode.is_default_ignorable(c))
    .filter(c => unicode.nfd("{c}") == "{c}" and c is not '\u{93c}' | '\u{9bc}')

  syllables = picks.map(pick => "{consonant}{one_of(marks, pick)}")
  (name, word) = (syllables[..2].join(""), syllables[2..].join(""))
  expect verdict("{word} {word}", name: name) == if word == name { :as_written } else { :absent }
  expect is_named("{word}{name}{word}", name: name)
}

test "a vowel sign that's added to a name's last letter leaves it to a lead" {
  expect verdict("जेटी पर", name: "जेट") is :guess
    and verdict("বিমানের প্রশ্ন", name: "বিমান") is :guess
  expect is_named("जेटी पर जेट", name: "जेट")
}

test "the dot under an Indian consonant is no vowel, and may be left out" {
  expect is_named("एयरवेज ने", name: "एयरवेज़") and is_named("फ़्लाई ने", name: "फ्लाई")
}

test "an accent on a Latin letter is ignored, whichever it is" {
  for mark in chars_with(["Mark"]) { expect is_named("As Te{mark}rn{mark} asked") }
}
