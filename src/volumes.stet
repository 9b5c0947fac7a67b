// Volume numbers. They're counted in half-volumes, so volume 7 is 14 and volume 7.5 is 15.
import json { Json }

// A larger number on a label is likelier to be a year than a volume.
pub const max_number = 999

// A volume that a label can name, from 0 to 999.5.
pub type Volume = Int where 0 <= it <= 2 * max_number + 1

// The volumes in one book, from its first to its last.
pub data Span { first: Volume, last: Volume } where first <= last
pub Span is Json

pub fn is_whole(volume: Int) -> Bool { volume % 2 == 0 }

// "Omnibus 4–6" doesn't say whether there's a 4.5, so a half-volume counts only at either end.
pub fn Span.covers(self, volume: Int) -> Bool {
  claim if volume % 2 == 0 {
    result == (@first <= volume <= @last)
  } else {
    result == (volume == @first or volume == @last)
  }

  volume == @first or volume == @last or (@first < volume < @last and is_whole(volume))
}

// Returns a volume as people write it, such as "7" or "7.5".
pub fn volume_text(volume: Int) -> Text {
  if is_whole(volume) { "{volume / 2}" } else { "{volume / 2}.5" }
}

pub fn Span.text(self) -> Text {
  if @first == @last { volume_text(@first) } else { "{volume_text(@first)}-{volume_text(@last)}" }
}

expect Span { first: 15, last: 15 }.text() == "7.5"
expect Span { first: 8, last: 12 }.text() == "4-6"
