# Book Series Arrival Watch

An HTTP service that mails library patrons when the next volume of a series they follow is
catalogued. It reads labels such as "Vol. 3", "Book III", "7.5" and "Omnibus 4–6", and stays quiet
about reprints and volumes that arrive out of order. Patrons can search the catalogue's series.
Librarians can link a series' names, download who is waiting for what, and have failed mail tried
again. NOTES.md has the finer rules.

## Running it

    stet build
    SMTP=log MAIL_FROM=library@example.org \
      ADMIN_EMAIL=admin@example.org ADMIN_PASSWORD='a long password' tmp/main

| Setting | Meaning |
|-|-|
| `SMTP` | The mail relay, as HOST:PORT. It has to offer TLS. `log` prints mail instead |
| `SMTP_LOGIN` | user:password@HOST, if the relay needs a login |
| `MAIL_FROM` | The address that mail comes from |
| `ADMIN_EMAIL`, `ADMIN_PASSWORD` | The admin's account, which is made on the first start. Only this admin can remove or dismiss another |
| `CATCH_UP` | `yes` for the first run after a restore, as below. Otherwise leave it unset |
| `HOST`, `PORT`, `DATA` | Where it listens and keeps its data: 127.0.0.1, 8080 and data/ unless set |

The admin logs in, and makes a key for the cataloguing script. Capitals stand for what an earlier
reply or mail gave you.

    curl 127.0.0.1:8080/login --json '{"email": "admin@example.org", "password": "a long password"}'
    curl 127.0.0.1:8080/keys -H 'Authorization: Bearer ADMIN_TOKEN' \
      --json '{"label": "cataloguing", "password": "a long password"}'

A patron joins with a mailed code, and marks the last volume that they read:

    curl 127.0.0.1:8080/join/code --json '{"email": "ann@example.com"}'
    curl 127.0.0.1:8080/join \
      --json '{"email": "ann@example.com", "password": "another long one", "code": "CODE"}'
    curl -X PUT 127.0.0.1:8080/follows -H 'Authorization: Bearer PATRON_TOKEN' \
      --json '{"series": "Saga", "last_read": "Book III"}'

The sheet shows that she's waiting for volume 4, and this record has her mailed about it:

    curl 127.0.0.1:8080/waiting.csv -H 'Authorization: Bearer ADMIN_TOKEN'
    curl 127.0.0.1:8080/records -H 'Authorization: Bearer SCRIPT_KEY' \
      --json '{"id": "b1001", "series": "Saga", "label": "Omnibus 4–6"}'

A patron who is unsure of the catalogue's spelling can search for it. A librarian can see the names
that match no record, and link one to the series that it means:

    curl '127.0.0.1:8080/series?q=wheel' -H 'Authorization: Bearer PATRON_TOKEN'
    curl 127.0.0.1:8080/series/unmatched -H 'Authorization: Bearer ADMIN_TOKEN'
    curl -X PUT 127.0.0.1:8080/links -H 'Authorization: Bearer ADMIN_TOKEN' \
      --json '{"name": "Wheel of Time", "series": "The Wheel of Time"}'

Once a mailbox has room again, or the relay is back, a librarian can have the failed mail tried
again. `{}` covers every patron, and `{"patron": "ann@example.com"}` just one. The reply counts the
mails that were queued. An unconfirmed mail may have arrived, so it's never tried again.

    curl 127.0.0.1:8080/undelivered/retry -H 'Authorization: Bearer ADMIN_TOKEN' --json '{}'

Send the records of the books that the library already has before patrons join. Otherwise that old
stock, or a reprint of it, counts as new and is mailed about.

## When an admin leaves

1. Start the server with a new `ADMIN_EMAIL` and `ADMIN_PASSWORD`. The address can't be a member's,
   or one that `ADMIN_EMAIL` has had before. To hand over to another who is already an admin, give
   their address instead.
2. As that admin, remove the former one with `DELETE /patrons`, or make them a patron or a librarian
   with `PUT /librarians`. It takes effect at once, and no restart undoes it.
3. **Revoke each key that the former admin knows,** with `GET /keys` and `DELETE /keys/:id`, and
   make the script a new one. A key works until it's revoked, whoever made it.

## Taking a backup

**A backup is a copy of the data folder that's taken while the server is stopped.**

1. Stop the server with SIGTERM, and wait until its process has ended, which can take half a minute.
   See that nothing starts it again before step 3.
2. Copy the whole folder to a name that isn't in use, as with `cp -aL data backup-2027-01-07`, and
   check that this succeeded. `-L` copies what a link leads to. Note the time, for a restore.
3. Start the server as usual, without `CATCH_UP`. Have the script send again any record that got no
   answer meanwhile.

Don't rely on any other copy. A running server rewrites its files, so a copy of them can be made of
parts that don't belong together, though `cp` reports no error. The server may refuse it, with "the
journal is damaged". **Or it may start, and silently lack records, marks and mails from before the
copy began.** The steps below don't bring those back, so a reprint can mail a patron again. That a
copy starts doesn't show that it's whole.

## Restoring a backup

A backup doesn't know what has been mailed since, so take all of these steps. **Skipping one can
repeat a mail.**

1. Stop the server. Move the data folder aside, and put a copy of the backup in its place, as with
   `mv data data.old && cp -a backup-2027-01-07 data`.
2. Start it with `CATCH_UP=yes`. Its log says that this run mails nobody about a volume.
3. Have the script send again every record since the backup, including any corrected ones. Have a
   librarian make or undo again every link since then, with `PUT /links` and `DELETE /links`. Take
   the records and the links in the order that they first came, so that each record meets the links
   that it met before. If the server stops before that's done, start it with the setting again.
4. Check that `GET /links` is as it was before the restore, and start the server without the
   setting.

The server keeps no history of links. So for step 3, have librarians note each one that they make or
undo, and when, somewhere outside the data folder.

Each notice that was queued at step 2, or that a record adds before step 4, is never sent.
`GET /undelivered` lists it as unconfirmed, since its patron may or may not have had the mail. Codes
for joining and for passwords go as usual. Accounts, passwords, roles, marks and keys are back as
they were at the backup. So remove, dismiss or revoke again any that you had since, including a
former admin.

Mail that's failed at step 2 is never sent either, since it may have been tried again after the
backup. It stays listed as failed, and a request to try it again lists it as unconfirmed.

**One repeat is still possible.** Marks made since the backup are forgotten, and so is any mail that
they led to. If that volume later arrives under a second name that the patron follows, its mail goes
even if the two names are linked while it waits.

## Routes

| Who | Route | What it does |
|-|-|-|
| Anyone | `POST /join/code` {email}, `POST /join` {email, password, code} | Joins as a patron |
| | `POST /login` {email, password} | Returns a bearer token |
| | `POST /password/code` {email}, `POST /password` {code, password} | Resets a password |
| | `GET /healthz` | Says that the server is up |
| Patron | `PUT /follows` {series, last_read} | Follows a series, or moves the mark. "0" is not started |
| | `GET /series`, `GET /series?q=` | Lists the series that have records, with their other names and held volumes |
| | `GET /follows` | Lists each series, its next unread volume, and `is_held` and `is_catalogued` |
| | `DELETE /follows?series=` | Stops following, under all of the series' names |
| | `POST /logout`, `DELETE /me` {password} | Logs out, or deletes the account and its rows |
| Script | `POST /records` {id, series, label} | Adds a record, and returns its range or its flag |
| Librarian | `GET /waiting.csv`, `GET /waiting.csv?series=` | Downloads the waiting patrons |
| | `GET /series/unmatched` | Lists the followed series that have no record, and counts their followers |
| | `PUT /links` {name, series} | Makes `name` another name of `series`, the main name |
| | `DELETE /links?name=`, `GET /links` | Undoes a link, or lists the links |
| | `GET /records/flagged` | Lists the records whose labels couldn't be read |
| | `GET /undelivered` | Lists the mail that's queued, failed or unconfirmed |
| | `POST /undelivered/retry` {} or {patron} | Queues the failed mail again, and returns `queued` |
| Admin | `PUT /librarians` {email, is_librarian} | Appoints or dismisses someone who has joined |
| | `DELETE /patrons?email=` | Deletes an account and its rows. Write a + as %2B |
| | `POST /keys` {label, password}, `GET /keys`, `DELETE /keys/:id` | Manages the script's keys |

`PUT /librarians` and `DELETE /patrons` get 403 if they're about an admin, unless they come from
another admin whose address is this run's `ADMIN_EMAIL`.

The lists of series, links, follows, flagged records and mail come in pages. Pass a page's `next` as
`?from=`, and up to 200 as `limit`.

## What's proved and what's tested

A *notice* is the saved decision to mail one patron about one volume. A name's *shelf* has the
volumes that were catalogued under it. Below, a volume is held if any of its series' linked names
has it, and a patron's mark is their furthest under those.

The proofs take the store, job and mail libraries on trust, and don't cover rows that were saved
before a rule was added. That a route passes on just what was sent, and replies with the result, is
only tested. A start may merge series whose names have come to match. Of that change, it's only
proved that it changes no record and takes no volume off a shelf.

These are proved:
- **Labels.** A label is read just if it has one of the forms in NOTES.md, and then as the volumes
  that it names. src/label_forms.stet spells the forms out. The proof starts once case, spaces,
  dashes and a final stop have been evened out, which is only tested.
- **Records.** A record is saved with the reading of its label, or flagged if there's none. It's
  refused as a conflict only if it would change a readable one. No record is ever removed, and only
  a flagged one can change.
- **Shelves.** A readable record's volumes go on its own name's shelf, and no volume goes there
  without a record that covers it. No volume leaves a shelf. A flagged record shelves nothing and
  adds no notice.
- **Who is told.** When a record brings a volume that isn't held, each follower who has that volume
  to read next gets a notice, which names a record that covers it. No other notice is ever added, so
  a reprint or a later volume adds none, and no patron has two for one volume under one name. Each
  notice is saved together with a job to mail it. While the server catches up, it's saved as
  unconfirmed instead, with no job. That the job names the right notice, and runs, is only tested.
- **Never twice.** Nobody is to be mailed twice about a volume. These parts of that are proved:
  - The relay gets a mail's last line only once its notice has gone from queued to unconfirmed.
  - That step is taken just if the patron still has the volume to read next, and no notice to them
    about it, under a name that's linked at that moment, is sent, unconfirmed or failed in a
    restored backup.
  - A sent or canceled notice never changes.
  - An unconfirmed notice goes straight back to the queue only if the mail library says that the
    relay didn't take its mail. The mailer lists it as failed only if it has just sent that mail,
    and takes the answer for a refusal or a delay.

  It isn't proved that a lost answer is never taken for a refusal, that no other code lists an
  unconfirmed notice as failed, or that a patron's notices are deleted only with their account. So
  it's only tested that mail that was kept back, or may have arrived, is never sent later.
- **Trying again.** Only staff can have a failed notice queued again. A retry queues the failed
  notices of one member, or of every member, and adds a mail job for just those. Each is about the
  same record as before. One that was failed in a restored backup isn't queued, and may be listed as
  unconfirmed. No other notice changes, and no record, shelf, follow or link. Finding the member by
  their address is only tested.
- **Names.** No mark, record or link saves a new name that has nothing but spaces and invisible
  characters, or has U+2028 or U+2029. The test for such a name is itself only tested, on every
  character, and so is that the request gets 400.
- **Links.** Making or undoing a link changes no record, shelf, follow or notice. Marking a name
  sets its mark, lowers the patron's further marks under linked names to match, and changes no other
  follow.
- **Follows.** Nobody else can change a patron's follows, except by removing their account. Their
  list has no one else's. The waiting sheet, the links, and the lists of unmatched series and
  undelivered mail are for staff only. That a token is the caller's, and that staff means librarians
  and the admin, is only tested.

These are only tested:
- Matching the names of series, which the proofs about a series' shelf and followers rely on. It's
  tried on every character. Merging series at startup is tested on the tables, and by starting the
  server on an earlier release's rows.
- That each notice becomes one mail, with the right address and words, or else is canceled or listed
  as undelivered. This is tested for several patrons and simultaneous records, through simulated
  crashes, power cuts, full disks, outages and lost replies. It's also tested with a patron who
  moves their mark, drops the series, leaves or is removed at each step of their mail.
- That a mail that the relay turns down at its last line is queued again or listed as failed, once
  the server can save that. This is tested with a disk that's full, failing or slow for up to four
  days, and through simulated faults at its writes.
- Which refusals are final. Some 1,700 replies are tried both at the address and at the last line.
- That a mail that's tried again then goes once, in the same words, and has three days afresh. This
  is tested with simultaneous requests, through simulated faults, and against the plain model.
- That `CATCH_UP=yes` starts catching up and keeps back what's queued or failed, and that a restore
  then repeats no mail. This is tested after drawn histories, with a backup from each step of a
  mail, and through simulated crashes.
- That a backup that's taken as above has every record that was saved before the server stopped.
- That the log has the relay's reason for refusing a mail, and not the series, even if the relay
  quotes the mail.
- What's in the sheet and the two lists of series, that a patron's list has each series once, and
  that a drop drops every name. These are compared with a plain model, as is the mail, while links
  are made and undone. Every list is read to its last page.
- Searching, which links are refused, and that of several mails that are queued under linked names,
  one does go. That's tested through simulated faults, and with a link made at each step of a mail.
- That only the admin in `ADMIN_EMAIL` can remove or dismiss another. It's tried for every kind of
  caller, member and setting.
- Removing a patron, who may call the other routes, and that no reply, `GET /series` included,
  tells another patron or the script what someone follows.

These are checked on every change, and not proved: that only the script's key saves a record, that
catching up begins only once no mail can be tried again and ends only once the queue is empty, the
limit of 1,000 follows, that only staff change a link, and that links make no chain and give a
series at most 20 other names. The merge at startup is checked to shelve only what records cover, to
do no more than move follows and notices, to make no link of its own, to queue no mail that has left
the queue, and to forget none that may have arrived.

A record's notices are all saved in one change, for which other writes wait. With 50,000 patrons
waiting for the same volume, that took 0.5 to 0.8 s, 1.5 s if each had marked 21 linked names, and
up to 9 s and 2 GB of memory with the longest names. With 300,000 it took 7 s. Past 20 s, the record
is refused with 422, and nobody is told. Making or undoing a link saves one row, however many wait.
A search of 200,000 series took 0.3 s. The sheet is made in memory: a million ordinary rows took
about two seconds, but 150,000 of the longest got 507.
A start that kept back 500,000 queued notices took about 4 s longer than usual.

A retry is one change too. For 50,000 mails it took 0.8 s, or 2 s with the longest names, and for
500,000 it took 18 s. Past 20 s it gets 422 and queues nothing, and patrons can be tried one by one.
