// The proofs take `series_key` on trust, so these tests try it on every character.

// What keyboards, word processors and romanized catalogues write for an apostrophe.
const apostrophe_codes: List<Int> = [
  0x27, 0x60, 0xb4, 0x2b9, 0x2bb, 0x2bc, 0x2018, 0x2019, 0x201b, 0x2032, 0xff07,
]

// Returns the plain name that someone sees in "a", this character and "b", if there is one.
fn seen_as(c: Char) -> Text? {
  if c.is_space() { return "a b" }
  if unicode.is_default_ignorable(c) { return "ab" }
  if apostrophe_codes.any(code => unicode.nfc("{c}").char_list().map(it => Int(it)) == [code]) {
    return "a'b"
  }

  none
}

test "a character counts as a space, an apostrophe or nothing just if it looks like that" {
  set_time_limit(2m)
  plain: List<Text> = ["a b", "ab", "a'b"]
  keys = plain.map(name => series_key(name))
  for code in 0..0x11_0000 {
    c = Char.of(u32(code)) else continue
    matched = keys.find(series_key("a{c}b")).map(at => copy plain[at])
    expect (code, matched) == (code, seen_as(c))
  }
}

test "a name is legible just if it has a key of its own, and stays on one line" {
  set_time_limit(2m)
  for code in 0..0x11_0000 {
    c = Char.of(u32(code)) else continue
    breaks_line = unicode.category(c).label is "Zl" | "Zp"
    expect (code, is_legible("a{c}b")) == (code, not breaks_line)
    expect (code, is_legible("{c} {c}")) == (code, series_key("{c} {c}") != series_key(""))
  }
}

const words: List<Text> = ["Poke\u{301}mon", "JoJo's", "ΟΔΟΣ", "Straße", "ŉ", "本"]

test "no invisible character changes a name, wherever it is" {
  name = "{each(words)} {each(words)}"
  mark = each("\u{ad}", "\u{34f}", "\u{200b}", "\u{200e}", "\u{fe0f}", "\u{feff}", " \u{200b} ")
  for (at, _) in unicode.char_indices(name + " ") {
    splits_a_word = mark.has(' ') and 0 < at < name.size and name[at] != ' ' and name[at - 1] != ' '
    if splits_a_word { continue }
    expect series_key(name[..at] + mark + name[at..]) == series_key(name)
  }
}

test "a name matches in upper case, and however its accents were typed" {
  name = "{each(words)} {each(words)}"
  expect series_key(each(unicode.upper(name), unicode.nfd(name), unicode.nfc(name)))
    == series_key(name)
}
