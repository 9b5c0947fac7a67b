// Steps that the scenario tests share. They run the real server on a simulated network, disk and
// clock.
import csv
import json { Json }
import server/scenarios {
  Checkpoint, Reply, TestClient, anonymous, as_user, becomes_true, checkpoint, last_as_reply, kill,
  mail_relay_address, main_host, remove_file, write_file,
}
import ./main

pub fn to_usual_relay() -> Text { "SMTP={mail_relay_address("smtp")}" }

fn usual_settings() -> List<Text> {
  [
    to_usual_relay(),
    "MAIL_FROM=library@example.org",
    "ADMIN_EMAIL=admin@example.com",
    "ADMIN_PASSWORD=admin password",
  ]
}

pub fn with_server(scene: fn()) { scenarios.run(main.main, settings: usual_settings(), scene) }

pub fn with_server_beside(service: concurrent fn(), scene: fn()) {
  scenarios.run(main.main, settings: usual_settings(), beside: service, scene)
}

// These are for `start`, which keeps a setting until it's changed. An empty one counts as unset.
pub const catch_up_on = "CATCH_UP=yes"
pub const catch_up_off = "CATCH_UP="

// The paths and contents of the data folder's files.
pub type Backup = List<(Text, List<u8>)>

// This copies every file at one instant, which a real copy does only if the server is stopped.
pub fn copy_data() -> Backup {
  main_host().edit_disk(disk => {
    disk.files.filter_map((path, bytes) => if path.starts_with("data/") {
      (copy path, copy bytes)
    } else {
      none
    })
  })
}

// Leaves the server stopped.
pub fn restore_data(backup: Backup) {
  expect not backup.is_empty()
  kill()
  for (path, _) in copy_data() { remove_file(path) }
  for (path, bytes) in backup { write_file(path, bytes) }
}

pub fn subjects(since: Checkpoint, name: Str) -> List<Text> {
  since.outgoing_calls("MAIL {name}@example.com").map(call => call.header("subject"))
}

// Asks for a code at `path`, and returns the one that's mailed.
pub fn mailed_code(path: Str, name: Str) -> Text {
  since = checkpoint()
  request = json.object().put("email", "{name}@example.com").finish()
  expect anonymous().post(path, request).status() == 202
  expect becomes_true(20s, () => not since.outgoing_calls("MAIL {name}@example.com").is_empty())
  mail = last_as_reply(since.outgoing_calls("MAIL {name}@example.com"))
  (mail.body.cut(':').1 else panic("the mail has no code")).trim()
}

pub fn join_with_code(name: Str, code: Str) -> Reply {
  body = json.object().put("email", "{name}@example.com").put("password", "{name} password")
  anonymous().post("/join", body.put("code", code).finish())
}

pub fn join_as(name: Str) -> TestClient {
  as_user(name).with_login(join_with_code(name, mailed_code("/join/code", name)))
}

pub fn log_in(name: Str) -> TestClient {
  body = json.object().put("email", "{name}@example.com").put("password", "{name} password")
  as_user(name).with_login(anonymous().post("/login", body.finish()))
}

pub fn choose_password(name: Str, password: Str) -> Reply {
  reset = json.object().put("code", mailed_code("/password/code", name)).put("password", password)
  anonymous().post("/password", reset.finish())
}

pub fn appoint(by: TestClient, name: Str, is_librarian: Bool) -> Reply {
  body = json.object().put("email", "{name}@example.com").put("is_librarian", is_librarian)
  by.put("/librarians", body.finish())
}

pub fn librarian() -> TestClient {
  lee = join_as("lee")
  expect appoint(log_in("admin"), "lee", true).status() == 204
  lee
}

pub fn remove_account(by: TestClient, name: Str) -> Reply {
  by.delete("/patrons?email={name.percent_encode()}@example.com")
}

pub fn new_key(admin: TestClient) -> Reply {
  admin.post("/keys", `{"label":"script","password":"admin password"}`)
}

// The cataloguing script, with a new key.
pub fn cataloguer() -> TestClient {
  as_user("script").with_header("authorization", "Bearer {new_key(log_in("admin")).text_at("key")}")
}

pub fn send_record(script: TestClient, id: Str, series: Str, label: Str) -> Reply {
  record = json.object().put("id", id).put("series", series).put("label", label)
  script.post("/records", record.finish())
}

pub fn follow(patron: TestClient, series: Str, last_read: Str) -> Reply {
  patron.put("/follows", json.object().put("series", series).put("last_read", last_read).finish())
}

// The usual people in a scene. `since` is from when they were ready.
pub data Library { ann: TestClient, script: TestClient, admin: TestClient, since: Checkpoint }

// Ann joins, and marks volume 3 of the series.
pub fn ann_waits_for_4(series: Str) -> Library {
  (ann, script, admin) = (join_as("ann"), cataloguer(), log_in("admin"))
  expect follow(ann, series, "3").status() == 200
  Library { ann, script, admin, since: checkpoint() }
}

// The subject of a mail about that volume of Saga.
pub const saga_4 = "Now at the library: Saga, volume 4"

pub fn link_names(by: TestClient, name: Str, series: Str) -> Reply {
  by.put("/links", json.object().put("name", name).put("series", series).finish())
}

pub fn unlink_name(by: TestClient, name: Str) -> Reply {
  by.delete("/links?name={name.percent_encode()}")
}

// Has this address's failed mail tried again, or else everyone's.
pub fn retry_mail(by: TestClient, address: Text? = none) -> Reply {
  body = if address is some(patron) { json.object().put("patron", patron) } else { json.object() }
  by.post("/undelivered/retry", body.finish())
}

data Undelivered is Json { patron: Text, series: Text, volume: Text, delivery: Text }

// Returns what `GET /undelivered` lists, sorted, in rows such as "ann Saga 4 failed".
pub fn undelivered(reader: TestClient) -> List<Text> {
  text = reader.get("/undelivered").json_at("notices")
  notices = json.decode<List<Undelivered>>(text)
  expect json.encode(notices) == text  // So each has just these fields, in this order.
  rows = notices.map(notice => {
    name = notice.patron.strip_suffix("@example.com") else panic("that isn't a patron's address")
    "{name} {notice.series} {notice.volume} {notice.delivery}"
  })

  rows.sorted()
}

// Returns just the last word of each of those rows.
pub fn deliveries(reader: TestClient) -> List<Text> {
  undelivered(reader).map(row => copy (row.cut_last(' ').1 else panic("a row has four parts")))
}

data Waiting is csv.Csv { series: Text, waiting_for: Text, patron: Text, last_read: Text }

pub fn waiting_rows(reader: TestClient, query: Str) -> List<Text> {
  csv.decode<Waiting>(reader.get("/waiting.csv{query}").body, ',')
    .map(row => "{row.series}|{row.waiting_for}|{row.patron}|{row.last_read}")
}

// Follows a list's `next` to its end, and returns the given field of each item, page by page.
pub fn pages(reader: TestClient, path: Str, list: Str, field: Str) -> List<List<Text>> {
  var found = List<List<Text>>(), from = ""
  loop {
    page = reader.get("{path}&from={from.percent_encode()}")
    found.push(List.filled_by(page.int_at("{list}.size"), i => page.text_at("{list}.{i}.{field}")))
    if page.json_at("next") == "null" { return found }
    from = page.text_at("next")
    expect found.size < 100
  }
}
