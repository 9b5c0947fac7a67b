import ./volumes { volume_text }

fn reads_as(label: Str) -> Text { read_label(label)?.text() else "unreadable" }

expect read_label("Vol. 3") == Span { first: 6, last: 6 }
expect read_label("Book III") == Span { first: 6, last: 6 }
expect read_label("7.5") == Span { first: 15, last: 15 }
expect read_label("Omnibus 4–6") == Span { first: 8, last: 12 }

test "the usual ways to write a volume" {
  label =
    each("3", "03", "3.0", "3.", "iii", " VOLUME\u{a0}3 ", "vol.3", "v3", "v. 3.", "#3", "No. 3")
  expect reads_as(label) == "3"
}

test "the usual ways to write a half-volume" {
  expect reads_as(each("Vol. 7.5", "7½", "7 ½", "Book 7 1/2")) == "7.5"
}

test "the usual ways to write a range" {
  label = each("4-6", "Vols. 4 — 6", "Books IV–VI", "iv-vi", "Omnibus Vols. 4-6", "OMNIBUS IV-VI")
  expect reads_as(label) == "4-6"
}

expect reads_as("V") == "5" and reads_as("VI") == "6" and reads_as("v. I") == "1"
expect reads_as("V-VII") == "5-7" and reads_as("Book XL") == "40"
expect reads_as("0") == "0" and reads_as("0.5") == "0.5" and reads_as("7.5-9") == "7.5-9"

test "a label that would take a guess is unreadable" {
  label = each(
    "",
    "Vol.",
    "Omnibus",
    "Special Edition",
    "Volume Three",
    "Part 2",
    "Vol. 3 Part 2",
    "3a",
    "Omnibus 2",
    "Omnibus Vol. 2",
    "6-4",
    "4-4",
    "4-",
    "-4",
    "+4",
    "1-2-3",
    "II-3",
    "1, 3",
    "1 & 2",
    "7.25",
    "7,5",
    "7..5",
    "7.5.5",
    "7 .5",
    "71/2",
    ".5",
    "Vol .5",
    "#.5",
    "Book.5",
    "½",
    "III.5",
    "3²",
    "1 2",
    "1e2",
    "IIII",
    "IIX",
    "VX",
    "CD",
    "XL",
    "Vol. C",
    "Vols. C-D",
    "Vol. MIX",
    "Novi",
    "2019",
    "1000",
    "99999999999999999999999",
  )

  expect read_label(label) is none
}

test "every volume reads back from its Arabic number" {
  for volume in 0..2_000 {
    expect read_label("Vol. {volume_text(volume)}") == Span { first: volume, last: volume }
  }
}

// This spells a numeral a decimal place at a time, which isn't how the reader's table is made.
fn spelled(number: Int) -> Text {
  ["", "C", "CC", "CCC", "CD", "D", "DC", "DCC", "DCCC", "CM"][number / 100]
    + ["", "X", "XX", "XXX", "XL", "L", "LX", "LXX", "LXXX", "XC"][number / 10 % 10]
    + ["", "I", "II", "III", "IV", "V", "VI", "VII", "VIII", "IX"][number % 10]
}

test "every Roman numeral up to XCIX is read, and no larger one" {
  for number in 1..1_000 {
    expected = if number > 99 { "unreadable" } else { "{number}" }
    expect reads_as("Book {spelled(number)}") == expected
  }
}

test "a range is read only if it goes up" (first: Volume, last: Volume) {
  span = read_label("Omnibus {volume_text(first)}–{volume_text(last)}")
  if first < last { expect span == Span { first, last } } else { expect span is none }
}

test "no text makes the reader panic" (label: Text) {
  if read_label(label) is some(span) { expect read_label(span.text()) == span }
}

// The rest of this file compares the reader with a slow one, which follows NOTES.md and shares no
// code with it. That one tries every way to cut a label up, and collects what each would mean.

const abbreviations: List<Text> = ["vol", "vols", "v", "bk", "bks", "no"]
const whole_words: List<Text> = ["volume", "volumes", "book", "books", "tome", "#"]

const plain_numerals: Map<Text, Int> =
  Map.of_pairs(List.filled_by(99, i => (spelled(i + 1).lower_ascii(), 2 * (i + 1))))

fn plain_text(label: Str) -> Text {
  var text = ""
  for c in label.chars {
    is_dash = 0x2010 <= Int(c) <= 0x2014 or Int(c) == 0x2212
    text.push_char(if is_dash { '-' } else if c.is_space() { ' ' } else { c.lower_ascii() })
  }

  text.trim().trim_suffix(".")
}

fn plain_arabic(text: Str) -> Int? {
  var number = 0, at = 0
  while text.get(at) is some(digit) and digit is '0'..='9' {
    number = 10 * number + Int(digit - '0')
    if number > 999 { return none }
    at += 1
  }

  ending = text[at..]
  if at == 0 { return none }
  if ending is "" | ".0" { return 2 * number }
  if ending is ".5" | " 1/2" or ending.trim_start() == "½" { 2 * number + 1 } else { none }
}

fn plain_roman(text: Str, follows_word: Bool) -> Int? {
  if not follows_word and not text.bytes.all(b => b is 'i' | 'v' | 'x') { return none }
  try plain_numerals.get(text)
}

fn plain_ranges(text: Str, follows_word: Bool) -> List<(Int, Int)> {
  var found = List<(Int, Int)>()
  if (plain_arabic(text.trim()) else plain_roman(text.trim(), follows_word)) is some(volume) {
    found.push((volume, volume))
  }

  for at in 0..text.size {
    if text[at] != '-' { continue }
    (from, to) = (text[..at].trim(), text[at + 1..].trim())
    arabic = (plain_arabic(from), plain_arabic(to))
    roman = (plain_roman(from, follows_word), plain_roman(to, follows_word))
    for ends in [arabic, roman] {
      if ends is (some(first), some(last)) and first < last { found.push((first, last)) }
    }
  }

  found
}

fn plain_worded_ranges(text: Str) -> List<(Int, Int)> {
  var found = plain_ranges(text, false)
  for word in abbreviations + whole_words {
    rest = text.strip_prefix(word) else continue
    if rest.get(0) is not some('a'..='z') { found += plain_ranges(rest, true) }

    // After a whole word, a stop that touches a digit may be a decimal point.
    numbers = rest.strip_prefix(".") else continue
    if abbreviations.has(word) or numbers.get(0) is not some('0'..='9') {
      found += plain_ranges(numbers, true)
    }
  }

  found
}

fn meanings(label: Str) -> List<(Int, Int)> {
  text = plain_text(label)
  rest = text.strip_prefix("omnibus") else return plain_worded_ranges(text)
  plain_worded_ranges(rest.trim()).filter(((first, last)) => first < last)
}

fn plainly_reads_as(label: Str) -> Text {
  match meanings(label) {
    [] => "unreadable"
    [(first, last)] => Span { first, last }.text()
    else => "ambiguous"
  }
}

// The label is on both sides so that a failure names it.
fn expect_plain_reading(label: Str) {
  expect "{label}: {reads_as(label)}" == "{label}: {plainly_reads_as(label)}"
}

const pieces: List<Text> = [
  "Omnibus", "Vol", "s", "ume", "Book", "Bk", "Tome", "No", "#", "V", "I", "X", "C", "L", ".", " ",
  "-", "0", "1", "5", "99", ".5", "½", " 1/2",
]

test "every label of up to four pieces is read as the slow reader reads it" {
  set_time_limit(2m)
  choices = pieces + [""]
  for a in choices {
    for b in choices {
      for c in choices {
        for d in pieces { expect_plain_reading("{a}{b}{c}{d}") }
      }
    }
  }
}

const samples: List<Text> = [
  "Vol. 3",
  "Book III",
  "7.5",
  "Omnibus 4–6",
  "Omnibus Vols. IV – XL.",
  "Bks 7 1/2-999½",
  "#10.0",
]

test "a label with a character added, dropped or changed is read as the slow reader reads it" {
  chars = each(samples).char_list()
  for at in 0..=chars.size {
    for code in 0..0x100 {
      for dropped in 0..=min(1, chars.size - at) {
        var label = ""
        for c in chars[..at] { label.push_char(c) }
        if code > 0 { label.push_char(Char(u8(code))) }
        for c in chars[at + dropped..] { label.push_char(c) }
        expect_plain_reading(label)
      }
    }
  }
}

test "only spaces and dashes are evened out, among all of Unicode" {
  set_time_limit(2m)
  for code in 0x80..0x11_0000 {
    c = Char.of(u32(code)) else continue
    expect tidy("3{c}4") == plain_text("3{c}4")
  }
}

type Piece = Int where 0 <= it < 24

test "a drawn label is read as the slow reader reads it" (drawn: List<Piece>, text: Text) {
  expect_plain_reading(drawn.map(piece => copy pieces[piece]).join(""))
  expect_plain_reading(text)
}
