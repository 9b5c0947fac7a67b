// Reads volume labels, such as "Vol. 3", "Book III", "7.5" and "Omnibus 4–6". Every character has
// to be accounted for, so a label with anything else in it is unreadable.
import unicode
import ./label_forms {
  after_word, is_arabic_for, is_label_for, names_numbers, is_not_both, names_volumes,
  word_is_no_number,
}
import ./numerals { roman_numerals }
import ./volumes { Span, Volume, max_number }

pub type Label = Text where it.char_count() <= 200, "must be at most 200 characters"

// A word comes before any shorter one that it starts with.
const volume_words: List<Text> = [
  "volumes", "volume", "vols", "vol", "books", "book", "bks", "bk", "tome", "no", "v", "#",
]

// Returns none if the label can't be read.
pub fn read_label(label: Str) -> Span? {
  claim if result is some(span) { is_label_for(tidy(label), span) }
  claim every span: Span {
    if is_label_for(tidy(label), span) { result == span }
  }

  text = tidy(label)
  omnibus = text.strip_prefix("omnibus") else return read_volumes(text)

  // "Omnibus 2" is the second omnibus, and doesn't say which volumes are in it.
  span = try read_volumes(omnibus.trim())
  if span.first < span.last { span } else { none }
}

// Evens out case, spaces and dashes, and drops the full stop that ends a catalogue's field. It
// doesn't use NFKC, which would turn "3²" into "32".
fn tidy(label: Str) -> Text {
  var text = ""
  for c in unicode.trim(label).trim_suffix(".").chars {
    match c {
      '‐' | '‑' | '‒' | '–' | '—' | '−' => text.push('-')
      else => text.push_char(if c.is_space() { ' ' } else { c.lower_ascii() })
    }
  }

  text
}

fn read_volumes(text: Str) -> Span? {
  claim if result is some(span) { names_volumes(text, span) }
  claim every span: Span {
    if names_volumes(text, span) { result == span }
  }

  // Numbers alone are tried first, so that "VI" is 6 and not "v. I". Without a word before them,
  // "XL" and "XC" needn't be numbers at all.
  if not text.bytes.any(b => b is 'l' | 'c') and read_span(text) is some(span) {
    proof word_is_no_number(text, span)
    return span
  }

  read_span(try after_volume_word(text))
}

fn after_volume_word(text: Str) -> Str? {
  claim result?.bytes == after_word(text)

  word = try volume_words.first_where(word => text.starts_with(word))
  rest = try text.strip_prefix(word)
  if rest.get(0) is some(next) and next.is_letter() { return none }

  // "Vol.5" is 5, but the stop in "#.5" or "Book.5" may be a decimal point.
  is_abbreviation = word is "vols" | "vol" | "bks" | "bk" | "no" | "v"
  if not is_abbreviation and rest.get(0) == '.' and rest.get(1) is some('0'..='9') { return none }
  rest.trim_prefix(".").trim()
}

fn read_span(text: Str) -> Span? {
  claim if result is some(span) { names_numbers(text, span) }
  claim every span: Span {
    if names_numbers(text, span) { result == span }
  }

  (start, end) = text.cut('-')
  (from, to) = (start.trim(), (end else start).trim())
  proof is_not_both(from)
  (first, last) = try (read_both(from, to, read_arabic) else read_both(from, to, read_roman))
  if first < last or (end is none and first == last) { Span { first, last } } else { none }
}

// A range's ends have to be written alike, since "II-3" may be the third part of book II.
fn read_both(from: Str, to: Str, read_one: fn(Str) -> Volume?) -> (Volume, Volume)? {
  (try read_one(from), try read_one(to))
}

fn read_arabic(text: Str) -> Volume? {
  claim if result is some(volume) { is_arabic_for(text, volume) }
  claim every volume: Volume {
    if is_arabic_for(text, volume) { result == volume }
  }

  half = text.strip_suffix(".5") else text.strip_suffix(" 1/2") else text.strip_suffix("½")?.trim()
  number = try (half else text.trim_suffix(".0")).to_u64()
  if number > max_number { return none }
  2 * Int(number) + if half is none { 0 } else { 1 }
}

fn read_roman(text: Str) -> Volume? { 2 * try roman_numerals.get(text) }
