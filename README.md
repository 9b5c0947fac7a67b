# Book Series Arrival Watch

This is an HTTP service that mails a library's patrons when the next volume of a series they follow
is catalogued. Patrons mark the last volume that they read, and the library's cataloguing script
sends each new record. The service reads labels such as "Vol. 3", "Book III", "7.5" and
"Omnibus 4–6", and stays quiet about reprints and volumes that arrive out of order. Librarians can
download who is waiting for what, and link two names that mean the same series. NOTES.md has the
finer rules.

## Trying it

Run this in a shell, from this folder. It needs curl and jq. It keeps its data in a new temporary
folder, and writes mail to the log instead of sending it.

```sh
# Start the server, and wait until it's up.
stet build
demo=$(mktemp -d)
DATA=$demo/data SMTP=log MAIL_FROM=library@example.org \
  ADMIN_EMAIL=admin@example.org ADMIN_PASSWORD='a long password' tmp/main >"$demo/log" 2>&1 &
server=$!
url=http://127.0.0.1:8080
curl -s --retry 5 --retry-connrefused -o /dev/null $url/healthz

# The admin logs in, and makes a key for the cataloguing script.
admin=$(curl -s $url/login \
  --json '{"email": "admin@example.org", "password": "a long password"}' | jq -r .token)
key=$(curl -s $url/keys -H "Authorization: Bearer $admin" \
  --json '{"label": "cataloguing", "password": "a long password"}' | jq -r .key)

# Ann joins with the code that she's mailed, and marks volume 3 of Saga as read.
curl -s $url/join/code --json '{"email": "ann@example.com"}'
sleep 2
code=$(sed -n 's/.*use this code: \(.*\)"/\1/p' "$demo/log")
ann=$(jq -n --arg code "$code" '{email: "ann@example.com", password: "another long one", $code}' |
  curl -s $url/join --json @- | jq -r .token)
curl -s -X PUT $url/follows -H "Authorization: Bearer $ann" \
  --json '{"series": "Saga", "last_read": "Book III"}' | jq -c

# The librarians' sheet shows that she's waiting for volume 4.
curl -s $url/waiting.csv -H "Authorization: Bearer $admin"

# The script sends a record that covers it, and she's mailed.
curl -s $url/records -H "Authorization: Bearer $key" \
  --json '{"id": "b1001", "series": "Saga", "label": "Omnibus 4–6"}' | jq -c
sleep 2
grep ' mail: ' "$demo/log"
kill $server
```

The last thing that it prints is Ann's mail, "Now at the library: Saga, volume 4".

In a real library, send the records of the books that you already have before patrons join.
Otherwise that old stock, or a reprint of it, counts as new and is mailed about.

## Settings

| Setting | Meaning |
|-|-|
| `SMTP` | The mail relay, as HOST:PORT. It has to offer TLS. `log` prints mail instead |
| `SMTP_LOGIN` | user:password@HOST, if the relay needs a login |
| `MAIL_FROM` | The address that mail comes from |
| `ADMIN_EMAIL`, `ADMIN_PASSWORD` | The admin's account, which is made on the first start. Only this admin can remove or dismiss another |
| `CATCH_UP` | `yes` for the first run after a restore, as below. Otherwise leave it unset |
| `HOST`, `PORT`, `DATA` | Where it listens and keeps its data: 127.0.0.1, 8080 and data/ unless set |

## Routes

| Who | Route | What it does |
|-|-|-|
| Anyone | `POST /join/code` {email}, `POST /join` {email, password, code} | Joins as a patron |
| | `POST /login` {email, password} | Returns a bearer token |
| | `POST /password/code` {email}, `POST /password` {code, password} | Resets a password |
| | `GET /healthz` | Says that the server is up |
| Patron | `PUT /follows` {series, last_read} | Follows a series, or moves the mark. "0" is not started |
| | `GET /series`, `GET /series?q=` | Lists the series that have records, with their other names and held volumes |
| | `GET /follows` | Lists each series, its next unread volume, and `is_held` and `is_catalogued` |
| | `DELETE /follows?series=` | Stops following, under all of the series' names |
| | `POST /logout`, `DELETE /me` {password} | Logs out, or deletes the account and its rows |
| Script | `POST /records` {id, series, label} | Adds a record, and returns its range or its flag |
| Librarian | `GET /waiting.csv`, `GET /waiting.csv?series=` | Downloads the waiting patrons |
| | `GET /series/unmatched` | Lists the followed series that have no record, and counts their followers |
| | `PUT /links` {name, series} | Makes `name` another name of `series`, the main name |
| | `DELETE /links?name=`, `GET /links` | Undoes a link, or lists the links |
| | `GET /records/flagged` | Lists the records whose labels couldn't be read |
| | `GET /undelivered` | Lists the mail that's queued, failed or unconfirmed |
| | `POST /undelivered/retry` {} or {patron} | Queues the failed mail again, and returns `queued` |
| Admin | `PUT /librarians` {email, is_librarian} | Appoints or dismisses someone who has joined |
| | `DELETE /patrons?email=` | Deletes an account and its rows. Write a + as %2B |
| | `POST /keys` {label, password}, `GET /keys`, `DELETE /keys/:id` | Manages the script's keys |

`PUT /librarians` and `DELETE /patrons` get 403 if they're about an admin, unless they come from
another admin whose address is this run's `ADMIN_EMAIL`.

The lists of series, links, follows, flagged records and mail come in pages. Pass a page's `next` as
`?from=`, and up to 200 as `limit`.

A mail is *queued* while it waits to go, *failed* if the relay wouldn't take it, and *unconfirmed*
if it may or may not have arrived. Once a mailbox has room again, or the relay is back, a librarian
can ask for a retry of the failed mail. A retry never sends unconfirmed mail.

## Taking a backup

**A backup is a copy of the data folder that's taken while the server is stopped.**

1. Stop the server with SIGTERM, and wait until its process has ended, which can take half a minute.
   See that nothing starts it again before step 3.
2. Copy the whole folder to a name that isn't in use, as with `cp -aL data backup-2027-01-07`, and
   check that this succeeded. `-L` copies what a link leads to. Note the time, for a restore.
3. Start the server as usual, without `CATCH_UP`. Have the script send again any record that got no
   answer meanwhile.

Don't rely on any other copy. A running server rewrites its files, so `cp` can copy parts that don't
belong together, and report no error. The server may refuse such a copy, with "the journal is
damaged". **Or it may start, and silently lack earlier records, marks and mails,** so that a reprint
mails a patron again.

## Restoring a backup

A backup doesn't know what has been mailed since, so take all of these steps. **Skipping one can
repeat a mail.**

1. Stop the server. Move the data folder aside, and put a copy of the backup in its place, as with
   `mv data data.old && cp -a backup-2027-01-07 data`.
2. Start it with `CATCH_UP=yes`. Its log says that this run mails nobody about a volume.
3. Have the script send again every record since the backup, including any corrected ones. Have a
   librarian make or undo again every link since then, with `PUT /links` and `DELETE /links`. Take
   the records and the links in the order that they first came, so that each record meets the links
   that it met before. If the server stops before that's done, start it with the setting again.
4. Check that `GET /links` is as it was before the restore, and start the server without the
   setting.

The server keeps no history of links. So for step 3, have librarians note each one that they make or
undo, and when, somewhere outside the data folder.

Mail about a volume is never sent if it was queued or failed at step 2, or a record brings it before
step 4, since its patron may have had it already. `GET /undelivered` lists it as unconfirmed, though
failed mail stays listed as failed until someone asks for a retry. Codes for joining and for
passwords go as usual.

Accounts, passwords, roles, marks and keys are back as they were at the backup. So remove, dismiss
or revoke again any that you had since, including a former admin.

## When an admin leaves

1. Start the server with a new `ADMIN_EMAIL` and `ADMIN_PASSWORD`. The address can't be a member's,
   or one that `ADMIN_EMAIL` has had before. To hand over to another who is already an admin, give
   their address instead.
2. As that admin, remove the former one with `DELETE /patrons`, or make them a patron or a librarian
   with `PUT /librarians`. It takes effect at once, and no restart undoes it.
3. **Revoke each key that the former admin knows,** with `GET /keys` and `DELETE /keys/:id`, and
   make the script a new one. A key works until it's revoked, whoever made it.

## Limits

- A mistaken link can leave a patron untold and on no list, since their volume counts as a reprint
  if the other name has it. Undoing the link doesn't bring back marks that were lowered or dropped
  under it.
- A link doesn't mail those who have already missed a volume under the other name.
- A mistyped mark can cancel a mail for good. Correcting the mark doesn't bring the mail back.
- An unconfirmed mail can't be cleared from `GET /undelivered`, even once a librarian has followed
  it up.
- Anyone may join, so strangers can fill the server's memory with follows, and records then get 507.
  Removing their accounts mends that, but they can join again.
- A patron can get two mails about a volume that arrives under two names. A link can't stop them
  once the relay has both. And a restore forgets the marks made since the backup, with any mail that
  they led to, so a link won't stop the second mail then either.
- All of a record's mail is queued at once, and other writes wait for it. That took under a second
  for 50,000 waiting patrons, and 7 s for 300,000. With the longest names, 50,000 took up to 9 s and
  2 GB of memory. Past 20 s, the record gets 422, and nobody is told.
- A retry took 1 to 2 s for 50,000 mails, and 18 s for 500,000. Past 20 s it gets 422 and queues
  nothing, but you can still retry one patron at a time.
- The sheet is made in memory. A million ordinary rows took about 2 s, but 150,000 with the longest
  names got 507. You can still download one series at a time.

## What's proved and what's tested

`stet prove --thorough` checks the proofs, and `stet test --thorough --scripts` runs the tests.

**These are proved:**
- A label is read as the volumes that it names if it has one of the forms in NOTES.md, and is
  flagged otherwise. Evening out its case, spaces, dashes and final stop first is only tested.
- No record is ever removed, and only a flagged one can change. Each name of a series holds just the
  volumes that its records cover, and never loses one.
- When a record brings a volume that wasn't held, a mail is queued for each patron who has it to
  read next, or is kept back if the server is catching up. Nothing else adds a mail about a volume,
  so a reprint or a later volume adds none.
- The relay gets a mail's last line only once the mail has been saved as unconfirmed. That happens
  only if it was queued, its volume is still the patron's next, and no mail to them about it under a
  linked name may have arrived.
- A sent or canceled mail is never queued again. An unconfirmed one goes straight back to the queue
  only if the mail library says that the relay didn't take it.
- Only staff can ask for a retry, and it queues only failed mail.
- Making or undoing a link changes no record, mark or mail. Marking a name changes no other mark,
  but to lower that patron's further ones under linked names.
- Nobody else can change a patron's follows, except by removing their account, and their list shows
  only their own. The sheet and the lists of links, unmatched series and undelivered mail are for
  staff only.

The proofs take Stet's libraries for storage, jobs and mail on trust, and don't cover data that was
saved before a rule was added. A new release may merge series whose names have come to match. Of a
merge, it's only proved that it changes no record and loses no held volume.

**These are only tested:**
- That nobody is mailed twice is only tested as a whole, though the steps above are proved. So is
  that each queued mail goes once, with the right address and words, or else is canceled or listed.
  The tests simulate crashes, power cuts, full disks, outages, refusals and lost replies.
- The steps for a backup, a restore and an admin's leaving are tested, and so is opening older data.
- Which names match, and which are refused, is tested on every character. The proofs about a series
  rely on that matching.
- The sheet, the lists and the mail are compared with a simple model of the library. Searching,
  paging and the log have tests of their own.
- It's tested that routes pass on what was sent, that a token is its caller's, that staff means
  librarians and admins, who may call the other routes, and that no reply gives away a patron's
  follows to another patron or the script.

**Some rules are checked on every change, and aren't proved.** Among them are that only the script's
key saves a record, that only staff change a link, and the limits on follows and links.
src/state_rules.stet lists them all.
