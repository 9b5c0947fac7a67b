# Reviews

## 2027-01-07, of commit 0093763

Two bugs. Both were seen on the built server, with a local SMTP relay that answers as it's told.

### 1. A mail that the relay puts off is lost for good if the store is busy or can't write just then

**Input.** Ann marks "Saga" 3, and ("Saga", "Vol. 4") arrives. The relay answers the mail's last
line with `451 4.3.0 try later`, once, and takes mail after that. At the moment of that answer, one
of these holds:
- The server can't write its files for two seconds. I lowered its file size limit with `prlimit`, to
  stand in for a full disk. The server stays up, and saves as usual afterward.
- Nothing has failed, but another series' record is being saved, and has over five seconds to go. I
  sent one 0.2 s before the 451. It happened with 300,000 patrons waiting for "Dune" 4 (6 to 7 s),
  and with 50,000 waiting under a name of 200 × U+1D160 (9 s). README.md gives both sizes as
  working. Records that took 0.6 s and 1.6 s did no harm.

**Right answer.** The mail stays queued, and Ann gets it once. The relay said that it didn't take
it, and neither the server nor the connection died. NOTES.md has that she's told (rule 5), and that
such a mail is tried for three days. With no fault, it went five minutes later. A 550 at the same
moment is listed as failed in both cases, and so can be tried again.

**What it did.** `GET /undelivered` lists the mail as `unconfirmed`, and `POST /undelivered/retry`
answers `{"queued": 0}`. I followed the first case for nearly seven minutes and through a restart.
Ann had no mail, and was off the sheet. In the second, the log says that the try "will be retried:
it ran out of time, so it wasn't saved".

### 2. "No such user" isn't final if it comes after the whole mail (minor)

**Input.** Ann marks "Saga" 3, and ("Saga", "4") arrives. The relay accepts her address, and answers
the mail's last line with `550 5.1.1 unknown`.

**Right answer.** It's listed as failed at once. NOTES.md says that a refusal is final "if it's
about the address or the mail", and 5.1.1 means a bad address. The same reply to the address is
listed as failed, and so is a plain 550 after the mail.

**What it did.** It's listed as queued, so librarians don't see that it has failed. The log says
that it "will be retried", "perhaps because of a sending limit or a setting".
`552 5.2.2 mailbox full` is likewise failed at the address, and queued after the mail.

### For the owner to decide

README.md or NOTES.md names each of these. I tried them, and each can hurt a user.
- **A restore gives up all failed mail.** After the steps in README.md, a mail that was failed in
  the backup is still listed as failed, but a retry queues 0 and lists it as unconfirmed. That's so
  even if nobody had tried it again. It's an open question in NOTES.md.
- **A restore can repeat a mail.** Ann marks X after the backup, and is mailed about X 4. After the
  restore she marks Y, Y 4 is queued, and Y is linked to X. She gets the second mail.
- **A link can come too late.** If it's made while the relay is slow to answer Ann's mails about X 4
  and Y 4, she gets both. Rule 4 promises more than that, though NOTES.md's last line allows it.
- **A mistaken link can leave a patron untold, and listed nowhere.** "DB" holds 1-16, and Ann is at
  "DBZ" 3. "DBZ" is linked to "DB", "DBZ" 4 arrives, and the link is undone. She has no mail, and is
  neither on the sheet nor in `GET /undelivered`. A typo that shelves a volume early does the same.
- **Patrons can put the whole sheet out of reach.** With 150,000 follows of 200-character names, it
  gets 507. Anyone may join, and 150 accounts can have that many. The sheet for one series still
  works.

### What else I tried, and found nothing wrong with

- About 70 labels, and names that are invisible, very long, or like a formula or a mail header,
  through the sheet, the mail and the pages of the lists. Searches in several scripts.
- International addresses and their case, each role on the routes, and password resets.
- 33 answers from the relay, across every step. Bad mailboxes among 2,000 good ones.
- 15 stops and 15 kills while 2,000 mails went, and racing retries of 4,000 mails under linked
  names. No mail was repeated, and each that didn't arrive was listed.
- A simulated four-day outage with 200 mails, and their retry. A retry of 50,000 refused mails.
- 2,880 random marks, records, links, refusals, retries and restarts, against a model of my own.
- Restores from six copies taken while mail was going, data files cut short, and two servers on one
  folder. Sheets of 1 and 2.5 million rows.

### What's called proved

In a copy, `stet prove` still passed with all of these slips in at once. I didn't run the tests on
it.
- A lost reply is taken for a refusal, so a retry would repeat the mail.
- Another route lists unconfirmed mail as failed, so a retry would send mail that was kept back.
- Dropping a series removes all of the patron's notices, including those that stop a repeat.
- The retry route ignores `patron`, and miscounts. The records route passes on another label.

## 2027-01-07, a second review, of commit 5346c66

One new bug, seen on the built server. The code hasn't changed since the review above, so its two
bugs stand. This one looked at backups, upgrades, accounts and the limits of the mail queue.

### 1. A backup of a running server can lack earlier records, and restoring it mails people twice

**Input.** README.md says that "a backup is a copy of the data folder", and doesn't say to stop the
server for it.
1. Ann marks "R453" 0. The record ("R453", "1") gets 201, and she's mailed. Meanwhile the script
   sends a record every 20 ms or so, and six patrons keep marking 1,000 long names each.
2. After that 201, run `cp -a data backup` just as the store finishes rewriting its log. It does so
   by itself as the log grows, and its manual says also every eight hours. I copied again and again
   while state.0 and state.1 both had over 64 bytes. `cp` exits with 0.
3. Restore that copy by the four steps in README.md, sending again every record that hadn't been
   answered when the copy began.
4. Send a reprint, ("R453", "Book I"), under a new id.

**Right answer.** The restored server has every record from before the backup, or else refuses the
copy. The reprint sends nothing. NOTES.md has that no record is lost (rule 8), and that nobody is
mailed twice across a restore that's done as README.md says (rule 4).

**What it did.** It started with 384 of the 458 records that were saved before the copy. Of the loss,
its log said just that 1,106 bytes "weren't complete lines". Ann was back on the sheet for volume 1,
and the reprint mailed her about it a second time.

The moment is brief, and my load was heavy. In two runs, 10 of 33 rewrites gave such a copy, each
short of 74 to 157 records. In a third, none that I checked was short, but one wouldn't start. When I
paused a copy between its files, 4 of 8 wouldn't start: "the journal is damaged". All 400 copies
under a light load were whole. The log at startup does name `out/backup` for copying a running store,
but README.md doesn't.

### For the owner to decide

I tried each of these, and each can hurt a user. All but the last two are gaps that README.md or
NOTES.md names.
- **Nobody can remove or dismiss an admin.** A second admin gets 403 for both. The first, who may
  have left the library, can still download the sheet and make keys.
- **A restore gives access back.** Ann resets her password after the backup, and a librarian is
  dismissed. After the restore, her old password and token work, her new password doesn't, and the
  librarian can download the sheet. README.md's warning names only removing and revoking.
- **A mistyped mark can lose a failed mail for good.** Ann is at 3, and her mail about 4 has failed.
  She marks 33, a librarian has mail tried again, and she goes back to 3. She has no mail, is on no
  list, and another retry queues 0.
- **A link doesn't tell those who have already missed a volume.** Ann is at "Wheel of Time" 3, and 4
  arrives as "The Wheel of Time". The link takes her off the sheet, with no mail, and onto no list.
- **Undoing a mistaken link doesn't bring back marks.** Ann is at "DB" 9 and "DBZ" 3. If she marks
  "DBZ" 4 while they're linked, "DB" stays at 4. If she drops "DBZ", "DB" is gone too.
- **An unconfirmed mail can't be cleared from `GET /undelivered`.** It's still there after its patron
  has read the volume and dropped the series, so librarians can't tell which they've followed up.
- **Strangers can stop records from being saved.** With `STET_MEMORY=512M`, 72 new accounts filled the
  memory with follows of long names in 52 s. A record and Ann's mark then got 507, and the sheet
  was refused. Removing those accounts mended it, but anyone may join again.
- **NOTES.md promises more matching than there is.** It says "whatever their case, spacing". But
  "Fate/Zero" doesn't match "Fate / Zero", nor "Dragon Ball" "DragonBall", nor "Kırmızı" "KIRMIZI",
  so their follower isn't mailed. The name does show as unmatched. An earlier ticket says that names
  are to match as they do, so it may be just the words that are wrong.

### What else I tried, and found nothing wrong with

- Upgrades from data that three earlier builds wrote (d609f21, 9ef2c07 and 9c7b336), with sent,
  queued, failed and unconfirmed mail, and then a retry. A join of 60,000 follows and queued mails
  from the first of those started in 4 s, and each mail went once.
- A full disk, a slow disk and a kill around a mail's last try, in simulation. No mail was left
  queued with nothing to send it.
- A shutdown while the relay took 3, 15 or 23 s to accept, put off or refuse a mail.
- 200 mails and 200 codes that the relay refused, in 12 ways, ahead of good ones. Those waited 42 s
  at most, but for "530 5.7.0", which is about the login, and held up everything.
- 41 labels and names with line breaks, rare spaces and other odd characters, through to the mail.
  All six lists, one item to a page, with the longest names. Misspelled and repeated fields.
- 17 pairs of addresses that look alike, misused codes, wrong passwords, replacing the last admin,
  and one idempotency key from two callers.
- Message-IDs across two restores, a backup copied over newer files, and a data folder behind a link.
- The log, when the relay quotes the mail about each of 12 titles in three ways.
