// Links and undoes names of the built server while 50,000 patrons wait for one volume, and sends
// that volume's record. It then has a failed mail to each of them tried again. Joining so many by
// mail would take hours, so this saves their rows itself.
import exec
import json
import settings
import tasks
import web
import server/members
import server/rules
import server/saved_state { Tx }
import server/store
import /src/series { series_key }
import /src/volumes { Span }

const patron_count = 50_000
const max_other_names = 20
const password = "a long password"

// The main name is number 0. Each is as long as a name may be.
fn name(number: Int) -> Text { number.zero_pad(2) + "本".repeat(198) }

// The series whose mail has failed, which they've all dropped since. In a key, each of these notes
// takes 12 bytes.
const untold: Text = "\u{1d160}".repeat(200)

data Record { series: Text, label: Text, span: Span? }
data Shelf { volumes: Set<Int> }
data Follow { series: Text, last_read: Int }
type Delivery = queued | unconfirmed | sent | failed
data Notice { record_id: Text, delivery: Delivery }

// The server's tables, without its rules.
type Crowd {
  records: store.Table<Text, Record> = store.Table(),
  shelves: store.Table<Text, Shelf> = store.Table(),
  follows: store.Table<(Text, Text), Follow> = store.Table(),
  notices: store.Table<(Text, Text, Int), Notice> = store.Table(),
}

Crowd is store.Tables

Crowd is saved_state.Stored {
  keeps_members = true
  fn rules(_before: Crowd, _after: Crowd, edit _tx: Tx) {}
}

const database = saved_state.Database<Crowd>.new()

// Each patron has read up to 998 under one other name, and less under the main one.
fn save_crowd() {
  options = saved_state.Options { members: members.Options { names: :confirmed_emails } }
  with saved_state.Store = database.open_in("data", options) {
    untold_key = series_key(untold)
    database.change(rules.no_caller(), (state, _) => {
      state.records.put("b0", Record {
        series: untold,
        label: "1",
        span: Span { first: 2, last: 2 },
      })

      state.shelves.put(untold_key, Shelf { volumes: Set.of([2]) })
    })

    for first in 0..patron_count by 1_000 {
      database.change(rules.no_caller(), (state, tx) => {
        for patron in first..first + 1_000 {
          address = "patron{patron}@example.com"
          member = members.add_account(edit tx, address, members.no_password(), database)
          members.confirm_address(edit tx, member.id, address, members.allowed_by_app(), database)
          for (series, last_read) in [(name(1 + patron % max_other_names), 1_996), (name(0), 2)] {
            state.follows.put((series_key(series), member.id), Follow { series, last_read })
          }

          state.notices.put((member.id, untold_key, 2), Notice {
            record_id: "b0",
            delivery: :failed,
          })
        }
      })
    }

    database.close()
  }
}

// Fails unless the server answers with a 2xx.
fn call(method: Literal, path: Url, token: Str, body: Text? = none) -> Text {
  url = settings.url("URL") else panic("URL isn't set")
  var client = web.Client { site: web.site(url), timeout: 60s }
  if not token.is_empty() { client.auth = web.bearer_from_secret(token, url) }
  var request = web.Request { method, max_body: 200 << 20 }
  if body is some(text) { request.body = :json(text) }
  client.request(path, request).body.utf8_lossy()
}

fn start_server() -> exec.Child {
  program = exec.any_program(settings.text("PROGRAM") else panic("PROGRAM isn't set"))
  options = exec.Start {
    settings: [
      exec.EnvVar { name: "DATA", value: "data" },
      exec.EnvVar { name: "SMTP", value: "127.0.0.1:9" },  // Nothing listens there.
      exec.EnvVar { name: "MAIL_FROM", value: "library@example.org" },
      exec.EnvVar { name: "ADMIN_EMAIL", value: "admin@example.org" },
      exec.EnvVar { name: "ADMIN_PASSWORD", value: password },
    ],
  }

  :started(server) = exec.start(program, options) else panic("the server didn't start")
  for _ in 0..120 {
    _ = tasks.sleep(500ms)
    _ = call("GET", "/healthz", "") catch _ { continue }
    return server
  }

  panic("the server didn't come up")
}

fn waiting_count(admin: Str) -> Int { call("GET", "/waiting.csv", admin).count("@example.com") }

// Counts a delivery on the list's first page, which has 100 patrons if each has two mails.
fn first_listed(admin: Str, delivery: Str) -> Int {
  call("GET", "/undelivered?limit=200", admin).count(delivery)
}

fn retry(admin: Str) -> Int {
  json.parse(call("POST", "/undelivered/retry", admin, json.object().finish())).at("queued").int()
}

fn check(holds: Bool, what: Literal) {
  if not holds { panic("it isn't so that {what}") }
}

fn main() {
  save_crowd()
  server = start_server()
  login = json.object().put("email", "admin@example.org").put("password", password).finish()
  admin: Text = json.parse(call("POST", "/login", "", login)).at("token").text()
  new_key = json.object().put("label", "script").put("password", password).finish()
  key: Text = json.parse(call("POST", "/keys", admin, new_key)).at("key").text()

  for number in 1..=max_other_names {
    link = json.object().put("name", name(number)).put("series", name(0)).finish()
    _ = call("PUT", "/links", admin, link)
  }

  unmatched = json.parse(call("GET", "/series/unmatched", admin))
  followers = unmatched.at("series").item(0).at("followers").int()
  check(followers == patron_count, "each patron counts once")
  check(waiting_count(admin) == patron_count, "each patron is on the sheet once")

  record = json.object().put("id", "b1").put("series", name(0)).put("label", "Omnibus 0–999.5")
  _ = call("POST", "/records", key, record.finish())
  check(waiting_count(admin) == 0, "nobody waits once the volume has come")
  check(first_listed(admin, "queued") == 100, "their mail is queued")
  check(first_listed(admin, "failed") == 100, "their earlier mail has failed")

  check(retry(admin) == patron_count, "each failed mail is tried again")
  check(first_listed(admin, "failed") == 0, "no mail is still failed")
  check(retry(admin) == 0, "no mail is tried again twice")

  _ = call("DELETE", "/links?name={name(1)}", admin)
  check(waiting_count(admin) == patron_count / max_other_names, "one name's patrons wait again")
  _ = exec.stop(server, :term, 30s)
}
