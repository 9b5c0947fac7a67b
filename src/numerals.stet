// The Roman numerals that a label may use, in lower case.

// A larger numeral is likelier to be letters, as in "Book CD".
const max_numeral = 99

pub type Numeral = Text where it.size > 0 and it.bytes.all(b => b.is_letter())
pub type Number = Int where 1 <= it <= max_numeral

const roman_digits: List<(Text, Int)> = [
  ("xc", 90),
  ("l", 50),
  ("xl", 40),
  ("x", 10),
  ("ix", 9),
  ("v", 5),
  ("iv", 4),
  ("i", 1),
]

// Only the standard spellings are numerals, so "IIII" and "IIX" aren't.
pub const roman_numerals: Map<Numeral, Number> =
  Map.of_pairs(List.filled_by<(Numeral, Number)>(max_numeral, i => (roman_text(i + 1), i + 1)))

fn roman_text(number: Int) -> Text {
  var text = "", left = number
  for (digit, value) in roman_digits {
    while left >= value {
      text.add(digit)
      left -= value
    }
  }

  text
}

// The table has the standard spelling of each number from 1 to 99, and no other.
pub proof fn table_is_standard() { claim is_table_standard }

// The build works this out, since a proof can't run the loops that make the table.
const is_table_standard: Bool = roman_numerals.size == 99
  and every number in 1..100 { roman_numerals.get(spelled(number)) == number }

// This spells a numeral a decimal place at a time, which isn't how the table is made.
fn spelled(number: Int) -> Text {
  ["", "x", "xx", "xxx", "xl", "l", "lx", "lxx", "lxxx", "xc"][number / 10]
    + ["", "i", "ii", "iii", "iv", "v", "vi", "vii", "viii", "ix"][number % 10]
}
