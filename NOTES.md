# Notes

## Rules that always hold
1. My library's labels become an exact range of half-volumes. One that can't be read is kept and
   flagged, and is never guessed at.
2. I'm mailed only when a new record covers the volume just after the last one I read. A reprint of
   a volume that's held sends me nothing, and nor does a later volume that arrives first.
3. When a record brings my next volume, and none of the series' names held it, I'm told, unless the
   mail is canceled as below or librarians can see it listed as undelivered. While the server keeps
   running, a mail that the relay said it didn't take ends up sent once, canceled or listed as
   failed.
4. I'm never mailed twice about the same volume under one name, even if a librarian asks for a
   retry, or restores a backup as README.md says. The same goes for names that are linked, with two
   exceptions. A link can't stop two mails that the relay already has. And a restore forgets a mail
   that came of a mark made since the backup, so that volume can be mailed under a second name.
5. A mail that's kept back while the server catches up is never sent, and librarians can see it.
6. Only I can change what I follow, unless the admin removes my account. Only librarians and I can
   see it, and `GET /series` tells nobody.
7. Only the cataloguing script's key can add a record.
8. No change loses a record or a held volume. Data that an earlier release saved opens with every
   record, follow and link, but for what a merge combines or drops.
9. Making or undoing a link adds no mail, and changes no record or mark. Once it's undone, every
   record and follow is under the name it was given.
10. Only the admin named in `ADMIN_EMAIL` can remove or dismiss another admin.

## Other rules

### Labels and records
- A label is a number or a rising range, after an optional word: Vol., Volume, v., Book, Bk., Tome,
  No. or #, or the plural of Vol., Volume, Book or Bk. A whole number may end in ".0". A half is
  written ".5", "½" or " 1/2".
- "Vol.5" is 5, but "#.5" and "Book.5" are flagged, since that stop may be a decimal point.
- "Omnibus" needs a range. "Omnibus 2" is flagged, since it doesn't say which volumes it has.
- Volumes go from 0 to 999.5, though 0 is nobody's next volume. A larger number, such as a year, is
  flagged.
- Roman numerals go up to XCIX (99), so "Book CD" is flagged. One needs its standard spelling, and a
  word before it if it has L or C. A range with one Roman end and one Arabic is flagged.
- A range covers its two ends and the whole volumes between them, so a 5.5 that arrives after
  "Omnibus 4–6" is new.
- A name or a label of over 200 characters gets 400, as does an id that's empty or over 200 bytes.
- A record that's sent again gets 200 and does nothing. Another series or label under the same id
  gets 409, even if just its spelling differs. But if the record is flagged, it's replaced, and
  counts as new.
- A readable record can't be withdrawn, and keeps the reading that it was saved with, even if its
  label would now be flagged. If a typo makes volume 3 into 13, the real 13 is a reprint.

### Names of series
- Names match whatever their case, style of apostrophe or invisible characters, and however wide the
  gaps between words are. Where there's a gap counts, so "Fate/Zero" isn't "Fate / Zero". So do
  accents, other punctuation, a leading "The" and the Turkish dotless ı.
- A mark, a record or a link gets 400 if a name has nothing but spaces and invisible characters, or
  has a control character, U+2028 or U+2029. Invisible means what Unicode calls default-ignorable.
  Such a name that's already saved is kept and shown. Its follows can be dropped, its links undone
  and its sheet downloaded, but marking it or sending its record again gets 400.
- If a release makes more names match, their series are merged when it starts, which sends no new
  mail. A patron who followed several of them keeps the furthest mark, and of their mails about one
  volume, the one that got furthest. A link that a librarian could no longer make is dropped, and
  the log says so.
- A search matches any part of any of a series' names, compared as names are but without accents.
  One that leaves nothing to look for, such as an invisible character, gets 400.
- Lists are in order of name as names are compared, and then by character code, so "É" is after "Z".
- The sheet and the lists of series show a linked series' main name, as a link spells it. For any
  other series, the sheet has a waiting patron's spelling, and the lists have a record's or else a
  follower's. Records, and the mail about them, keep their own names.

### Marks
- A mark is read as a label is, and a range marks its last volume. It may move back, and may be in a
  series that the library doesn't hold.
- Moving a mark sends no mail, even if the next volume is already held. The reply says that it is.
- After 7 comes 8, unless the library holds a 7.5 or the new record is one. So a patron at 7 who has
  7.5 still to read isn't mailed about 8. Their list shows that 8 is held once they mark 7.5.
- A patron is waiting if their next unread volume isn't held.

### Links
- Linked names are one series for next volumes, half-volumes, reprints, mail and the sheet. Once a
  link is undone, each name holds just what its own records cover, and a mail counts only for its
  record's series.
- A main name has at most 20 other names, a name has one main name, and there are no chains. Names
  that already match can't be linked. A repeated link keeps its first spelling.
- A patron who follows several linked names follows the series once, at their furthest mark, and
  their list shows a name with that mark. Marking one name lowers their further marks under the
  others to match. Dropping any of the series' names drops them all.
- A patron can follow at most 1,000 names, and each linked name that they've marked counts.

### Mail
- A queued mail is canceled if, at its turn or just before the relay gets its last line, its volume
  is no longer its patron's next. They may have moved their mark either way, dropped the series or
  left, a half-volume may have come before it, or a link may have been made or undone. It's also
  canceled if their mail about that volume under a linked name was sent, is unconfirmed, or was
  failed when catching up began. Of several that are queued, one goes. A canceled mail is never
  queued again.
- A mail is listed as failed if it can't be sent for three days, or the relay's refusal is final.
  That's one about the address, the mailbox or the mail, such as a plain 550, "550 5.1.1" or
  "552 5.2.2". For mail about a volume, it may answer the address or the last line. One that may be
  a sending limit or a setting, such as "550 5.4.5", isn't final.
- A failed mail is queued again only by a retry. It then has three days afresh, and goes, is
  canceled or fails as any queued mail does. A retry neither touches nor counts mail that's already
  queued. A `patron` that's null gets 400, and isn't taken for everyone.
- A lost mail is better than a second copy. If the server or the connection dies just as the relay
  takes a mail, that mail is listed as unconfirmed, and isn't sent again. One that the relay turns
  down while the server can't save is listed so until it can, however long that takes, and stays so
  only if the server stops first. A shutdown keeps trying for five seconds.
- Each time the relay refuses or puts off a mail about a volume or a code for joining, its reason is
  logged. A word that may be from the series' name, the label, the volume or the code is logged as
  "…". For a password's code, the mail library logs just the relay's status.

### Accounts and settings
- Anyone with an address may join, even one whom the admin has removed. The admin can remove a
  librarian as well as a patron.
- An admin who asks to remove or dismiss themselves gets 403, even the named one. But any admin may
  leave by `DELETE /me`, even the last.
- `ADMIN_EMAIL` is matched whatever its case, and gives nothing to a member who isn't an admin.
- `CATCH_UP` has to be exactly `yes`, or else unset. As with every setting, an empty one is unset.
- Catching up begins when the log says so. It keeps back the mail of every record in that run, even
  one that's being sent for the first time.
