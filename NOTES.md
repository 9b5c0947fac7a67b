# Notes

## Open questions
None.

## Rules that always hold
1. My library's labels become an exact range of half-volumes. One that can't be read is kept and
   flagged, and is never guessed at.
2. I'm mailed only when a new record covers the volume just after the last one I read. A later
   volume that arrives first sends me nothing.
3. A reprint of a volume that the library already holds sends me nothing.
4. I'm never mailed twice about the same volume of the same series, or under names that are linked.
   That holds even if the link is made while a mail is going, or a librarian has mail tried again.
   It holds across a backup and a restore that are done as README.md says, within the one limit that
   it gives.
5. When the volume that I'm waiting for arrives, I'm told, unless the server is catching up.
6. Only I can change what I follow, unless the admin removes my account. Only librarians and I can
   see it, and `GET /series` tells nobody.
7. Only the cataloguing script's key can add a record.
8. No change loses a record or a held volume, not even the one at startup. Data that an earlier
   release saved opens with every record, follow and link, but for what a join merges or drops.
9. A mail that's kept back while the server catches up is never sent, and librarians can see it.
10. A link loses nothing. Once it's undone, every record and follow is under the name it was given,
    and only its patron has moved a mark.
11. While the server keeps running, a mail that the relay said it didn't take ends up sent once,
    canceled or listed as failed.
12. Only the admin named in `ADMIN_EMAIL` can remove or dismiss another admin.

## Other rules
- A label is a number or a rising range, after an optional word: Vol., Volume, v., Book, Bk., Tome,
  No. or #, or the plural of Vol., Volume, Book or Bk. A whole number may end in ".0". A half
  is written ".5", "½" or " 1/2".
- "Vol.5" is 5, but "#.5" and "Book.5" are flagged, since that stop may be a decimal point.
- "Omnibus" needs a range. "Omnibus 2" is flagged, since it doesn't say which volumes it has.
- Volumes go from 0 to 999.5. A larger number, such as a year, is flagged.
- Roman numerals go up to XCIX (99), so "Book CD" is flagged. One needs its standard spelling, and a
  word before it if it has L or C. A range with one Roman end and one Arabic is flagged.
- A record keeps the reading that it was saved with, even if its label would now be flagged.
- Volume 0 can be catalogued, but is nobody's next volume.
- After 7 comes 8, unless the library holds a 7.5 or the new record is one. So a patron at 7 who has
  7.5 still to read isn't mailed about 8. Their list shows that 8 is held once they mark 7.5.
- A range has no halves inside it. It covers its two ends and the whole volumes between them, so a
  5.5 that arrives after "Omnibus 4–6" is new.
- Names of series match whatever their case, style of apostrophe or invisible characters, and
  however wide the gaps between words are. Where there's a gap counts, so "Fate/Zero" isn't
  "Fate / Zero". So do accents, other punctuation, a leading "The" and the Turkish dotless ı. A
  patron may follow a series that the library doesn't hold.
- A mark, a record or a link gets 400 if a name has nothing but spaces and invisible characters, or
  has a control character, U+2028 or U+2029. Invisible means what Unicode calls default-ignorable.
  Such a name that's already saved is kept and shown. Its follows can be dropped, its links undone
  and its sheet downloaded, but marking it or sending its record again gets 400.
- A name or a label of over 200 characters is refused, as is an id of over 200 bytes.
- If a release makes more names match, their series are joined when it starts, which sends no new
  mail. A patron who followed several of them keeps the furthest mark, and of their notices about
  one volume, the one whose mail got furthest. A link that a librarian could no longer make is
  dropped, and the log says so.
- A patron's mark is read as a label is, and a range marks its last volume. It may move back.
- Moving a mark sends no mail, even if the next volume is already held. The reply says that it is.
- A record that's sent again gets 200 and does nothing. Another series or label under the same id
  gets 409, even if just its spelling differs. But if the record is flagged, it's replaced, and
  counts as new.
- A readable record can't be withdrawn. If a typo makes volume 3 into 13, the real 13 is a reprint.
- A volume is held only once the script has sent it, so old stock is sent before patrons join.
- A patron is waiting if their next unread volume isn't held. Unless a series has links, the sheet
  spells it as one of its waiting patrons did, and the lists of series as a record or else a
  follower did.
- A queued mail is canceled if, at its turn or while it's going to the relay, its volume is no
  longer its patron's next. They may have moved their mark either way, dropped the series or left,
  a half-volume may have come before it, or a link may have been made or undone. One that the relay
  refuses for good, or that can't be sent for three days, is listed as failed. A canceled mail is
  never queued again, and a failed one only if a librarian asks.
- Trying again queues the failed mail of every patron, or of one, and counts just that. Each has
  three days afresh, and then goes, is canceled or fails as any queued mail does. Mail that's queued
  or unconfirmed is left as it is. A `patron` that's null gets 400, and isn't taken for everyone.
- Mail that's failed when catching up begins is still listed as failed. Trying it again, in that run
  or later, lists it as unconfirmed, and doesn't queue or count it.
- A refusal is final if it's about the address, the mailbox or the mail, as a plain 550, "550 5.1.1"
  and "552 5.2.2" are. For mail about a volume, that's so whether it answers the address or the last
  line. One that may be a sending limit or a setting, such as "550 5.4.5", is tried for three days.
- Each time the relay refuses or puts off a notice or a code for joining, its reason is logged. A
  word that may be from the series' name, the label, the volume or the code is logged as "…". For a
  password's code, the mail library logs just the relay's status.
- A lost mail is better than a second copy. If the server or the connection dies just as the relay
  takes a mail, that mail isn't sent again, and is listed for librarians as unconfirmed.
- A mail that the relay turns down while the server can't save is listed as unconfirmed until it
  can, however long that takes. It stays so only if the server stops first. A shutdown keeps trying
  for five seconds.
- `CATCH_UP` has to be exactly `yes`, or else unset. As with every setting, an empty one is unset.
- Catching up begins when the log says so. It keeps back the mail of every record in that run, even
  one that's being sent for the first time.
- Anyone with an address may join, even one whom the admin has removed. The admin can remove a
  librarian as well as a patron.
- The last admin may leave. README.md says how to get a new one.
- `ADMIN_EMAIL` is matched whatever its case, and gives nothing to a member who isn't an admin. An
  admin who asks to remove or dismiss themselves gets 403, even the named one.
- The script's keys belong to the library, and work until the admin revokes them.
- A search matches any part of any of a series' names, compared as names are but without accents.
  One that leaves nothing to look for, such as an invisible character, is blank.
- Lists are in order of name as names are compared, and then by character code, so "É" is after "Z".
- Linked names are one series for next volumes, half-volumes, reprints, mail and the sheet. The
  sheet and the lists of series show the main name as a link spells it. Records, and the mail about
  them, keep their own names.
- A main name has at most 20 other names, and there are no chains. A repeated link keeps its first
  spelling.
- A patron who follows several linked names follows the series once, at their furthest mark, and
  their list shows a name with that mark. Marking one name lowers their further marks under the
  others to match. Dropping any of the series' names drops them all.
- Each linked name that a patron has marked counts toward their 1,000 follows.
- Making or undoing a link adds no mail. Once it's undone, each name holds just what its own records
  cover, and a mail counts only for its record's series.
- A queued mail is also canceled if its patron's mail about that volume under a linked name was sent
  or is unconfirmed, or was failed when catching up began. Of several that are queued, one goes. A
  link can't stop a mail that's already unconfirmed, since the relay may have it.
