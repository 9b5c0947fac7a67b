// The names of series, which patrons and cataloguers type separately.
import unicode

// Any name that a row may have, and so that a request may look for.
pub type SeriesName = Text
  where it.char_count() <= 200 and is_name(it), "must be 1 to 200 characters, on one line"

// A name that a request may save. Earlier releases also saved some that aren't legible.
pub type NewName = SeriesName where is_legible(it), "must be 1 to 200 characters, on one line"

fn is_name(text: Str) -> Bool {
  not unicode.trim(text).is_empty() and text.chars.all(c => unicode.category(c).label != "Cc")
}

// Whether a name has something to see, and no line or paragraph separator.
pub fn is_legible(name: Str) -> Bool {
  name.chars.any(c => not c.is_space() and not unicode.is_default_ignorable(c))
    and name.chars.all(c => c is not '\u{2028}' | '\u{2029}')
}

// Two names are the same series if they differ only in case, in spacing, in the style of an
// apostrophe, in invisible characters, or in how an accent was typed. Stored rows are kept under
// this key, and merging.stet moves them if it changes.
pub fn series_key(name: Str) -> Text {
  visible = unicode.split_where(name, c => unicode.is_default_ignorable(c)).join("")
  words = unicode.split_where(visible, c => c.is_space()).filter(word => not word.is_empty())

  // Apostrophes come last, since folding the case or the accents can make one.
  unicode.split_where(unicode.name_key(words.join(" ")), is_apostrophe).join("'")
}

fn is_apostrophe(c: Char) -> Bool {
  c is '`' | '´' | 'ʹ' | 'ʻ' | 'ʼ' | '‘' | '’' | '‛' | '′' | '＇'
}

expect series_key("  ONE\u{a0} Piece ") == series_key("One Piece")
expect series_key("JoJo’s") == series_key("Jojo's")
expect series_key("Poke\u{301}mon") == series_key("Pokémon")
expect series_key("Dragon Ball") != series_key("Dragon Ball Z")
expect is_name("Fate/Zero") and not is_name(" \u{3000}") and not is_name("a\r\nBcc: b")
