# Book Series Arrival Watch

An HTTP service that mails library patrons when the next volume of a series they follow is
catalogued. It reads labels such as "Vol. 3", "Book III", "7.5" and "Omnibus 4–6", and stays quiet
about reprints and volumes that arrive out of order. Librarians can download who is waiting for
what. NOTES.md has the open questions and the finer rules.

## Running it

    stet build
    SMTP=log MAIL_FROM=library@example.org \
      ADMIN_EMAIL=admin@example.org ADMIN_PASSWORD='a long password' tmp/main

| Setting | Meaning |
|-|-|
| `SMTP` | The mail relay, as HOST:PORT. It has to offer TLS. `log` prints mail instead |
| `SMTP_LOGIN` | user:password@HOST, if the relay needs a login |
| `MAIL_FROM` | The address that mail comes from |
| `ADMIN_EMAIL`, `ADMIN_PASSWORD` | The admin's account, which is made on the first start |
| `HOST`, `PORT`, `DATA` | Where it listens and keeps its data: 127.0.0.1, 8080 and data/ unless set |

The admin logs in, and makes a key for the cataloguing script. Capitals stand for what an earlier
reply or mail gave you.

    curl 127.0.0.1:8080/login --json '{"email": "admin@example.org", "password": "a long password"}'
    curl 127.0.0.1:8080/keys -H 'Authorization: Bearer ADMIN_TOKEN' \
      --json '{"label": "cataloguing", "password": "a long password"}'

A patron joins with a mailed code, and marks the last volume that they read:

    curl 127.0.0.1:8080/join/code --json '{"email": "ann@example.com"}'
    curl 127.0.0.1:8080/join \
      --json '{"email": "ann@example.com", "password": "another long one", "code": "CODE"}'
    curl -X PUT 127.0.0.1:8080/follows -H 'Authorization: Bearer PATRON_TOKEN' \
      --json '{"series": "Saga", "last_read": "Book III"}'

The sheet shows that she's waiting for volume 4, and this record has her mailed about it:

    curl 127.0.0.1:8080/waiting.csv -H 'Authorization: Bearer ADMIN_TOKEN'
    curl 127.0.0.1:8080/records -H 'Authorization: Bearer SCRIPT_KEY' \
      --json '{"id": "b1001", "series": "Saga", "label": "Omnibus 4–6"}'

## Routes

| Who | Route | What it does |
|-|-|-|
| Anyone | `POST /join/code` {email}, `POST /join` {email, password, code} | Joins as a patron |
| | `POST /login` {email, password} | Returns a bearer token |
| | `POST /password/code` {email}, `POST /password` {code, password} | Resets a password |
| | `GET /healthz` | Says that the server is up |
| Patron | `PUT /follows` {series, last_read} | Follows a series, or moves the mark. "0" is not started |
| | `GET /follows` | Lists each series, its next unread volume and whether that's held |
| | `DELETE /follows?series=` | Stops following |
| | `POST /logout`, `DELETE /me` {password} | Logs out, or deletes the account and its rows |
| Script | `POST /records` {id, series, label} | Adds a record, and returns its range or its flag |
| Librarian | `GET /waiting.csv`, `GET /waiting.csv?series=` | Downloads the waiting patrons |
| | `GET /records/flagged` | Lists the records whose labels couldn't be read |
| | `GET /undelivered` | Lists the mail that's queued, failed or unconfirmed |
| Admin | `PUT /librarians` {email, is_librarian} | Appoints or dismisses someone who has joined |
| | `POST /keys` {label, password}, `GET /keys`, `DELETE /keys/:id` | Manages the script's keys |

The lists of follows, flagged records and mail come in pages. Pass a page's `next` as `?from=`, and
up to 200 as `limit`.

## What's proved and what's tested

A *notice* is the saved decision to mail one patron about one volume. These are proved, taking the
store library on trust:
- A notice is added only in the change that first brings its volume to the library, and only for a
  follower whose next unread volume that is. A held volume stays held. So a reprint or a later
  volume adds no notice, and no patron has two for one volume.
- Adding a readable record shelves just the volumes that its range covers, and the search for whom
  to tell leaves out no follower who was waiting for one. A flagged record shelves nothing and adds
  no notice.
- No record is ever removed, and only a flagged one can change.
- A notice that's marked as sent stays sent. The mailer puts one back in the queue only after the
  mail library has said that the relay didn't take it.
- Only a patron can change their own follows.

These are only tested:
- Reading labels, and matching the names of series.
- That each notice becomes one mail to the right address, and never two. This is tested through
  simulated crashes, power cuts, full disks, outages, lost replies and simultaneous records.
- Who may call each route and see each row, and what's in the lists and the sheet.

The limit of 1,000 follows is checked on every change.

A record's notices are all saved in one change, which the store allows about a second. With 20,000
patrons waiting for the same volume, that took a third of a second, and a sheet of 80,000 rows took
a tenth.
