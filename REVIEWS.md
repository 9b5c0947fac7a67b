# Reviews

## 2027-01-07, of commit 0093763

Two bugs. Both were seen on the built server, with a local SMTP relay that answers as it's told.

### 1. A mail that the relay puts off is lost for good if the store is busy or can't write just then

**Input.** Ann marks "Saga" 3, and ("Saga", "Vol. 4") arrives. The relay answers the mail's last
line with `451 4.3.0 try later`, once, and takes mail after that. At the moment of that answer, one
of these holds:
- The server can't write its files for two seconds. I lowered its file size limit with `prlimit`, to
  stand in for a full disk. The server stays up, and saves as usual afterward.
- Nothing has failed, but another series' record is being saved, and has over five seconds to go. I
  sent one 0.2 s before the 451. It happened with 300,000 patrons waiting for "Dune" 4 (6 to 7 s),
  and with 50,000 waiting under a name of 200 × U+1D160 (9 s). README.md gives both sizes as
  working. Records that took 0.6 s and 1.6 s did no harm.

**Right answer.** The mail stays queued, and Ann gets it once. The relay said that it didn't take
it, and neither the server nor the connection died. NOTES.md has that she's told (rule 5), and that
such a mail is tried for three days. With no fault, it went five minutes later. A 550 at the same
moment is listed as failed in both cases, and so can be tried again.

**What it did.** `GET /undelivered` lists the mail as `unconfirmed`, and `POST /undelivered/retry`
answers `{"queued": 0}`. I followed the first case for nearly seven minutes and through a restart.
Ann had no mail, and was off the sheet. In the second, the log says that the try "will be retried:
it ran out of time, so it wasn't saved".

### 2. "No such user" isn't final if it comes after the whole mail (minor)

**Input.** Ann marks "Saga" 3, and ("Saga", "4") arrives. The relay accepts her address, and answers
the mail's last line with `550 5.1.1 unknown`.

**Right answer.** It's listed as failed at once. NOTES.md says that a refusal is final "if it's
about the address or the mail", and 5.1.1 means a bad address. The same reply to the address is
listed as failed, and so is a plain 550 after the mail.

**What it did.** It's listed as queued, so librarians don't see that it has failed. The log says
that it "will be retried", "perhaps because of a sending limit or a setting".
`552 5.2.2 mailbox full` is likewise failed at the address, and queued after the mail.

### For the owner to decide

README.md or NOTES.md names each of these. I tried them, and each can hurt a user.
- **A restore gives up all failed mail.** After the steps in README.md, a mail that was failed in
  the backup is still listed as failed, but a retry queues 0 and lists it as unconfirmed. That's so
  even if nobody had tried it again. It's an open question in NOTES.md.
- **A restore can repeat a mail.** Ann marks X after the backup, and is mailed about X 4. After the
  restore she marks Y, Y 4 is queued, and Y is linked to X. She gets the second mail.
- **A link can come too late.** If it's made while the relay is slow to answer Ann's mails about X 4
  and Y 4, she gets both. Rule 4 promises more than that, though NOTES.md's last line allows it.
- **A mistaken link can leave a patron untold, and listed nowhere.** "DB" holds 1-16, and Ann is at
  "DBZ" 3. "DBZ" is linked to "DB", "DBZ" 4 arrives, and the link is undone. She has no mail, and is
  neither on the sheet nor in `GET /undelivered`. A typo that shelves a volume early does the same.
- **Patrons can put the whole sheet out of reach.** With 150,000 follows of 200-character names, it
  gets 507. Anyone may join, and 150 accounts can have that many. The sheet for one series still
  works.

### What else I tried, and found nothing wrong with

- About 70 labels, and names that are invisible, very long, or like a formula or a mail header,
  through the sheet, the mail and the pages of the lists. Searches in several scripts.
- International addresses and their case, each role on the routes, and password resets.
- 33 answers from the relay, across every step. Bad mailboxes among 2,000 good ones.
- 15 stops and 15 kills while 2,000 mails went, and racing retries of 4,000 mails under linked
  names. No mail was repeated, and each that didn't arrive was listed.
- A simulated four-day outage with 200 mails, and their retry. A retry of 50,000 refused mails.
- 2,880 random marks, records, links, refusals, retries and restarts, against a model of my own.
- Restores from six copies taken while mail was going, data files cut short, and two servers on one
  folder. Sheets of 1 and 2.5 million rows.

### What's called proved

In a copy, `stet prove` still passed with all of these slips in at once. I didn't run the tests on
it.
- A lost reply is taken for a refusal, so a retry would repeat the mail.
- Another route lists unconfirmed mail as failed, so a retry would send mail that was kept back.
- Dropping a series removes all of the patron's notices, including those that stop a repeat.
- The retry route ignores `patron`, and miscounts. The records route passes on another label.
