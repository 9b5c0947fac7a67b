# Notes

## Open questions
- **Is the volume after 7 volume 7.5 or volume 8?** Most series have no 7.5, so it's 8, unless the
  library holds a 7.5 or the new record is one. So a patron at 7 who has 7.5 still to read isn't
  mailed about 8. Their list shows that 8 is held once they mark 7.5 as read.
- **Does "Omnibus 4–6" contain 4.5 and 5.5?** The label doesn't say, so we don't guess. A range
  covers its two ends and the whole volumes between them, and a 5.5 that arrives later is new.
- **Is a lost mail better than a second copy?** We take "never twice" to mean yes. If the server or
  the connection dies just as the relay takes a mail, that mail isn't sent again. It's
  listed for librarians as unconfirmed.
- **Can a record be withdrawn?** The spec has no way, so a volume that's held stays held. If a typo
  makes volume 3 into 13, the real 13 will count as a reprint.
- **Should mail wait after a backup is restored?** A restore forgets what was sent since, so mail
  that was queued then goes again, as does mail for records that the script sends again. That breaks
  "never twice". The server could hold its mail after a restore until the admin lets it go.
- **How do the books that the library already has get in?** A volume is held only once the script
  has sent it, and sending it mails whoever waits for it. So send them all before patrons join, or
  a reprint will count as new. A record could instead say that it's old stock.
- **Who may join, and who removes a patron?** Anyone with an address can join, and only they can
  leave. So someone with 150 addresses can follow enough long names that the whole sheet gets 507,
  though one series' sheet still works. The admin could remove patrons, or joining could need a
  library card.
- **May the last admin leave?** They can, and the script's keys then go on working. A restart with
  the same `ADMIN_EMAIL` doesn't bring them back, but one with another address makes a new admin.
- **How loosely should names of series match?** Accents, other punctuation and a leading "The" all
  count, so a patron who follows "Pokemon" isn't told about "Pokémon". Looser matching could join
  two different series, and then one's volumes would count as the other's reprints.
- **Should "Book CD" be flagged?** It's read as volume 400. Large Roman numerals could be flagged
  instead. And a label of over 200 characters is refused, where it could be cut and flagged.

## Rules that always hold
1. My library's labels become an exact range of half-volumes. One that can't be read is kept and
   flagged, and is never guessed at.
2. I'm mailed only when a new record covers the volume just after the last one I read. A later
   volume that arrives first sends me nothing.
3. A reprint of a volume that the library already holds sends me nothing.
4. I'm never mailed twice about the same volume of the same series.
5. When the volume that I'm waiting for arrives, I'm told.
6. Only I can change what I follow, and only librarians and I can see it.
7. Only the cataloguing script's key can add a record.

## Other rules
- A label is a number or a rising range, after an optional word: Vol., Volume, v., Book, Bk., Tome,
  No. or #, or the plural of Vol., Volume, Book or Bk. A whole number may end in ".0". A half
  is written ".5", "½" or " 1/2".
- "Vol.5" is 5, but "#.5" and "Book.5" are flagged, since that stop may be a decimal point.
- "Omnibus" needs a range. "Omnibus 2" is flagged, since it doesn't say which volumes it has.
- Volumes go from 0 to 999.5. A larger number, such as a year, is flagged.
- A Roman numeral needs its standard spelling, and one with L, C, D or M needs a word before it.
  "Vol. C" and "Vol. D" are flagged, as is a range with one Roman end and one Arabic.
- Volume 0 can be catalogued, but is nobody's next volume.
- Names of series match whatever their case, spacing, style of apostrophe or invisible characters.
  A patron may follow one that the library doesn't hold. A name or a label has at most 200
  characters, and an id 200 bytes.
- If a release makes more names match, their series are joined when it starts, which sends no new
  mail. A patron who followed several of them keeps the furthest mark.
- A patron's mark is read as a label is, and a range marks its last volume. It may move back.
- Moving a mark sends no mail, even if the next volume is already held. The reply says that it is.
- A record that's sent again gets 200 and does nothing. Another series or label under the same id
  gets 409, even if just its spelling differs. But if the record is flagged, it's replaced, and
  counts as new.
- A patron is waiting if their next unread volume isn't held. The sheet spells each series as one of
  its waiting patrons did.
- A queued mail is canceled if, at its turn or while it's going to the relay, its volume is no
  longer its patron's next. They may have moved their mark either way, dropped the series or left,
  or a half-volume may have come before it. One that the relay refuses, or that can't be sent for
  three days, is listed as failed. Neither is ever queued again.
- The script's keys belong to the library, and work until the admin revokes them.
