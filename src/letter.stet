// The words of the mail about a volume.
import smtp
import ./postbox { Postbox }
import ./state { Record }
import ./volumes { volume_text }

// It uses the catalogue's name for the series, and nothing that a patron typed.
pub fn arrival_letter(
  postbox: Postbox,
  to: smtp.Address,
  record: Record,
  volume: Int,
) -> smtp.Mail {
  title = "{record.series}, volume {volume_text(volume)}"
  postbox.letter(
    to,
    "Now at the library: {title}",
    """
      Your next unread volume has just been catalogued: {title}.
      Look for it under "{record.label}".

      You're getting this because you follow the series. Once you've read this volume, mark it as
      read, and we'll watch for the next one.
      """,
  )
}

// The words in that letter which tell what its patron follows, and so have to stay out of the log.
pub fn private_words(record: Record, volume: Int) -> Text {
  "{record.series} {record.label} {volume_text(volume)}"
}
