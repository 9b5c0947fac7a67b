// What a label may look like and what it then means, for the claims in labels.stet. The text here
// is in lower case, with plain spaces and dashes. Only the table of Roman numerals is shared with
// the reader, and that has a claim of its own.
import ./numerals { roman_numerals }
import ./volumes { Span }

// Returns whether this is a label for just the volumes in `span`.
pub spec fn is_label_for(text: [u8], span: Span) -> Bool {
  if text.starts_with("omnibus") {
    span.first < span.last and names_volumes(text["omnibus".size..].trim(), span)
  } else {
    names_volumes(text, span)
  }
}

// A label is numbers after an optional word, which a Roman numeral with L or C needs.
pub spec fn names_volumes(text: [u8], span: Span) -> Bool {
  (names_numbers(text, span) and every b in text { b is not 'l' | 'c' })
    or (after_word(text) is some(numbers) and names_numbers(numbers, span))
}

pub spec fn after_word(text: [u8]) -> [u8]? {
  end = if text.starts_with("#") {
    1
  } else {
    text.find_where(b => not b.is_letter()) else text.size
  }

  (word, rest) = (text[..end], text[end..])
  is_abbreviation =
    word == "vol" or word == "vols" or word == "v" or word == "bk" or word == "bks" or word == "no"
  is_whole_word = word == "volume"
    or word == "volumes"
    or word == "book"
    or word == "books"
    or word == "tome"
    or word == "#"
  if not is_abbreviation and not is_whole_word { return none }
  if rest.size > 0 and rest[0].is_letter() { return none }
  if rest.size == 0 or rest[0] != '.' { return rest.trim() }
  if is_whole_word and rest.size > 1 and '0' <= rest[1] <= '9' { none } else { rest[1..].trim() }
}

// It's one number, or a rising range whose ends are written alike.
pub spec fn names_numbers(text: [u8], span: Span) -> Bool {
  dash = text.find('-')
    else return span.first == span.last
      and (is_arabic_for(text.trim(), span.first) or is_roman_for(text.trim(), span.first))

  (from, to) = (text[..dash].trim(), text[dash + 1..].trim())
  span.first < span.last
    and ((is_arabic_for(from, span.first) and is_arabic_for(to, span.last))
      or (is_roman_for(from, span.first) and is_roman_for(to, span.last)))
}

pub spec fn is_arabic_for(text: [u8], volume: Int) -> Bool {
  number = volume / 2
  if volume % 2 == 0 {
    are_digits_for(text, number)
      or (text.ends_with(".0") and are_digits_for(text[..text.size - ".0".size], number))
  } else {
    (text.ends_with(".5") and are_digits_for(text[..text.size - ".5".size], number))
      or (text.ends_with(" 1/2") and are_digits_for(text[..text.size - " 1/2".size], number))
      or (text.ends_with("½") and are_digits_for(text[..text.size - "½".size].trim(), number))
  }
}

spec fn are_digits_for(text: [u8], number: Int) -> Bool {
  text.size > 0 and (every b in text { '0' <= b <= '9' }) and value_of_digits(text, 10) == number
}

spec fn is_roman_for(text: [u8], volume: Int) -> Bool {
  any numeral, number in roman_numerals { text == numeral.bytes and volume == 2 * number }
}

proof fn roman_is_letters(text: [u8], volume: Int) {
  require is_roman_for(text, volume)
  claim text.size > 0 and every b in text { b.is_letter() }
}

// No text is both an Arabic number and a Roman one.
pub proof fn is_not_both(text: [u8]) {
  claim every a: Int {
    every b: Int { not (is_arabic_for(text, a) and is_roman_for(text, b)) }
  }
}

// "V" is both a word and a numeral, but no label makes sense both ways.
pub proof fn word_is_no_number(text: [u8], span: Span) {
  require names_numbers(text, span)
  claim every other: Span {
    not (after_word(text) is some(numbers) and names_numbers(numbers, other))
  }

  numbers = after_word(text) else return
  end = text.find('-') else text.size
  first = text[..end].trim()
  prove text.size > 0 and (text[0].is_letter() or text[0] == '#')
  roman_is_letters(first, span.first)
  prove (text.find_where(b => not b.is_letter()) else text.size) == first.size
  prove numbers == text[first.size..].trim()
}
