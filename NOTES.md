# Notes

## Open questions
- **Is the volume after 7 volume 7.5 or volume 8?** Most series have no 7.5, so it's 8, unless the
  library holds a 7.5 or the new record is one. So a patron at 7 who has 7.5 still to read isn't
  mailed about 8. Their list shows that 8 is held once they mark 7.5 as read.
- **Does "Omnibus 4–6" contain 4.5 and 5.5?** The label doesn't say, so we don't guess. A range
  covers its two ends and the whole volumes between them, and a 5.5 that arrives later is new.
- **Is a lost mail better than a second copy?** We take "never twice" to mean yes. If the server or
  the connection dies just as the relay takes a mail, that mail isn't sent again.

## Rules that always hold
1. My library's labels become an exact range of half-volumes. One that can't be read is kept and
   flagged, and is never guessed at.
2. I'm mailed only when a new record covers the volume just after the last one I read. A later
   volume that arrives first sends me nothing.
3. A reprint of a volume that the library already holds sends me nothing.
4. I'm never mailed twice about the same volume of the same series.
5. When the volume that I'm waiting for arrives, I'm told.
6. Only I can change what I follow, and only librarians and I can see it.
7. Only the cataloguing script's key can add a record.
