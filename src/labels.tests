import ./volumes { volume_text }

fn reads_as(label: Str) -> Text { read_label(label)?.text() else "unreadable" }

expect read_label("Vol. 3") == Span { first: 6, last: 6 }
expect read_label("Book III") == Span { first: 6, last: 6 }
expect read_label("7.5") == Span { first: 15, last: 15 }
expect read_label("Omnibus 4–6") == Span { first: 8, last: 12 }

test "the usual ways to write a volume" {
  label =
    each("3", "03", "3.0", "3.", "iii", " VOLUME\u{a0}3 ", "vol.3", "v3", "v. 3.", "#3", "No. 3")
  expect reads_as(label) == "3"
}

test "the usual ways to write a half-volume" {
  expect reads_as(each("Vol. 7.5", "7½", "7 ½", "Book 7 1/2")) == "7.5"
}

test "the usual ways to write a range" {
  label = each("4-6", "Vols. 4 — 6", "Books IV–VI", "iv-vi", "Omnibus Vols. 4-6", "OMNIBUS IV-VI")
  expect reads_as(label) == "4-6"
}

expect reads_as("V") == "5" and reads_as("VI") == "6" and reads_as("v. I") == "1"
expect reads_as("V-VII") == "5-7" and reads_as("Book XL") == "40"
expect reads_as("0") == "0" and reads_as("0.5") == "0.5" and reads_as("7.5-9") == "7.5-9"

test "a label that would take a guess is unreadable" {
  label = each(
    "",
    "Vol.",
    "Omnibus",
    "Special Edition",
    "Volume Three",
    "Part 2",
    "Vol. 3 Part 2",
    "3a",
    "Omnibus 2",
    "Omnibus Vol. 2",
    "6-4",
    "4-4",
    "4-",
    "-4",
    "+4",
    "1-2-3",
    "II-3",
    "1, 3",
    "1 & 2",
    "7.25",
    "7,5",
    "7..5",
    "7.5.5",
    "7 .5",
    "71/2",
    ".5",
    "Vol .5",
    "½",
    "III.5",
    "3²",
    "1 2",
    "1e2",
    "IIII",
    "IIX",
    "VX",
    "CD",
    "XL",
    "Vol. C",
    "Vols. C-D",
    "Vol. MIX",
    "Novi",
    "2019",
    "1000",
    "99999999999999999999999",
  )

  expect read_label(label) is none
}

test "every volume reads back from its Arabic number" {
  for volume in 0..2_000 {
    expect read_label("Vol. {volume_text(volume)}") == Span { first: volume, last: volume }
  }
}

// This spells a numeral a decimal place at a time, which isn't how the reader's table is made.
fn spelled(number: Int) -> Text {
  ["", "C", "CC", "CCC", "CD", "D", "DC", "DCC", "DCCC", "CM"][number / 100]
    + ["", "X", "XX", "XXX", "XL", "L", "LX", "LXX", "LXXX", "XC"][number / 10 % 10]
    + ["", "I", "II", "III", "IV", "V", "VI", "VII", "VIII", "IX"][number % 10]
}

test "every Roman numeral is read, apart from the letters C and D" {
  for number in 1..1_000 {
    expected = if number is 100 | 500 { "unreadable" } else { "{number}" }
    expect reads_as("Book {spelled(number)}") == expected
  }
}

test "a range is read only if it goes up" (first: Volume, last: Volume) {
  span = read_label("Omnibus {volume_text(first)}–{volume_text(last)}")
  if first < last { expect span == Span { first, last } } else { expect span is none }
}

test "no text makes the reader panic" (label: Text) {
  if read_label(label) is some(span) { expect read_label(span.text()) == span }
}
