import net
import tasks
import server/saved_state
import server/scenarios {
  Checkpoint, TestClient, anonymous, checkpoint, day, power_loss, send_sigterm, set_peer, start,
  start_command, wait,
}
import ./scenes {
  Library, ann_waits_for_4, cataloguer, catch_up_off, catch_up_on, copy_data, follow, join_as,
  librarian, link_names, log_in, restore_data, retry_mail, send_record, subjects, to_usual_relay,
  undelivered, with_server,
}
import ./stand_in {
  answer, last_line, pass_to_relay, to_stand_in, with_slow_stand_in, with_stand_in,
}
import ./state { Notice }

with scenarios

// The relay has refused Ann's mail about Saga 4 and Dune 2, and Bo's about Saga 4.
data Refusals { ann: TestClient, lee: TestClient, script: TestClient, since: Checkpoint }

fn Refusals.new() -> Refusals {
  Library { ann, script, .. } = ann_waits_for_4("Saga")
  (bo, lee) = (join_as("bo"), librarian())
  _ = follow(bo, "Saga", "3")
  _ = follow(ann, "Dune", "1")
  set_peer("smtp", :status(550))
  _ = send_record(script, "b1", "Saga", "Omnibus 4–6")
  _ = send_record(script, "b2", "Dune", "2")
  wait(5s)
  set_peer("smtp", :ok)
  refusals = Refusals { ann, lee, script, since: checkpoint() }
  expect undelivered(refusals.lee) == all_three("failed")
  refusals
}

// Returns the volumes that this patron has been mailed about since, in order of name.
fn Refusals.told(self, name: Str) -> List<Text> {
  subjects(@since, name).map(subject => copy subject.trim_prefix("Now at the library: ")).sorted()
}

fn all_three(delivery: Str) -> List<Text> {
  ["ann Dune 2 {delivery}", "ann Saga 4 {delivery}", "bo Saga 4 {delivery}"]
}

// Returns how many mails were queued.
fn Refusals.retry(self, address: Text? = none) -> Int {
  reply = retry_mail(@lee, address)
  expect reply.status() == 200
  reply.int_at("queued")
}

fn Refusals.expect_all_told(self) {
  expect @told("ann") == ["Dune, volume 2", "Saga, volume 4"] and @told("bo") == ["Saga, volume 4"]
  expect undelivered(@lee) == []
}

test "failed mail stays failed until a librarian or the admin asks, and then goes as before" {
  with_server(() => {
    refusals = Refusals()
    start([])
    wait(day * 4, jumps: 10)
    expect undelivered(refusals.lee) == all_three("failed")

    reply = retry_mail(if each(true, false) { refusals.lee } else { log_in("admin") })
    expect reply.status() == 200 and reply.body == `{"queued":3}`
    wait(5s)
    refusals.expect_all_told()
    saga = "catalogued: Saga, volume 4.\nLook for it under \"Omnibus 4–6\".\n"
    expect refusals.since.outgoing_calls("MAIL").count(mail => mail.body.contains(saga)) == 2
    expect refusals.retry() == 0
  })
}

test "one patron's mail can be tried again, by their address in any case" {
  with_server(() => {
    refusals = Refusals()
    expect refusals.retry("BO@example.com") == 1
    _ = join_as("cy")
    expect refusals.retry("cy@example.com") == 0
    for address in ["nobody@example.com", ""] {
      expect retry_mail(refusals.lee, address).status() == 404
    }

    for body in [`{"patron":null}`, `{"email":"ann@example.com"}`, ""] {
      expect refusals.lee.post("/undelivered/retry", body).status() == 400
    }

    wait(1m)
    expect refusals.told("bo") == ["Saga, volume 4"] and refusals.told("ann") == []
    expect undelivered(refusals.lee) == ["ann Dune 2 failed", "ann Saga 4 failed"]
  })
}

fn refuse_ann(server: net.Conn, _number: Int) { pass_to_relay(server, except: "ann") }

test "mail that fails again can be tried once more" {
  with_stand_in(refuse_ann, () => {
    refusals = Refusals()
    start([to_stand_in])
    expect refusals.retry() == 3
    wait(5s)
    expect refusals.told("bo") == ["Saga, volume 4"]
    expect undelivered(refusals.lee) == ["ann Dune 2 failed", "ann Saga 4 failed"]

    start([to_usual_relay()])
    expect refusals.retry() == 2
    wait(5s)
    refusals.expect_all_told()
  })
}

// Takes the mail about A, refuses B's, puts off C's, and hangs up on D's.
fn reply_by_series(heard: [Text]) -> Text? {
  subject = heard.filter_map(line => line.strip_prefix("Subject: Now at the library: "))[0]
  match subject.cut(',').0 {
    "A" => "250 taken"
    "B" => "550 5.1.1 unknown"
    "C" => "451 4.3.0 try later"
    else => none
  }
}

test "after a restart and a retry, just the mail that was refused or put off goes" {
  with_stand_in(
    (server, _) => answer(server, [last_line], reply_by_series),
    () => {
      (ann, script, admin) = (join_as("ann"), cataloguer(), log_in("admin"))
      names = ["A", "B", "C", "D"]
      for name in names { _ = follow(ann, name, "0") }
      _ = link_names(admin, "Dee", "D")
      start([to_stand_in])
      for name in names { _ = send_record(script, name, name, "1") }
      wait(1m)
      expect undelivered(admin) == ["ann B 1 failed", "ann C 1 queued", "ann D 1 unconfirmed"]

      since = checkpoint()
      start([to_usual_relay()])
      wait(10m)
      expect admin.get("/links").json_at("links") == `[{"name":"Dee","series":"D"}]`
      expect undelivered(admin) == ["ann B 1 failed", "ann D 1 unconfirmed"]
      expect retry_mail(admin).body == `{"queued":1}`
      wait(1h)
      expect subjects(since, "ann").sorted()
        == ["Now at the library: B, volume 1", "Now at the library: C, volume 1"]
    },
  )
}

test "mail that's tried again is canceled if its volume is no longer its patron's next" {
  with_server(() => {
    refusals = Refusals()
    _ = follow(refusals.ann, "Saga", "4")
    _ = refusals.ann.delete("/follows?series=Dune")
    expect refusals.retry() == 3
    wait(5s)
    expect refusals.told("ann") == []
      and refusals.told("bo") == ["Saga, volume 4"]
      and undelivered(refusals.lee) == []

    _ = follow(refusals.ann, "Saga", "3")
    expect refusals.retry() == 0
  })
}

test "mail that's tried again is queued once, and outlasts a restart" {
  with_server(() => {
    refusals = Refusals()
    set_peer("smtp", :down)
    expect refusals.retry() == 3
    expect undelivered(refusals.lee) == all_three("queued")
    expect refusals.retry() == 0

    power_loss()
    start([])
    set_peer("smtp", :ok)
    wait(1h)
    refusals.expect_all_told()
  })
}

test "mail that's tried again has three days afresh" {
  with_server(() => {
    refusals = Refusals()
    set_peer("smtp", :down)
    for _ in 0..each(1, 2) {
      wait(day * 4)
      expect refusals.retry() == 3
      wait(day * 2)
      expect undelivered(refusals.lee) == all_three("queued")
    }

    set_peer("smtp", :ok)
    wait(1h)
    refusals.expect_all_told()
  })
}

test "no patron, script or stranger can have mail tried again" {
  with_server(() => {
    refusals = Refusals()
    for address in [none, some("ann@example.com"), some("nobody@example.com")] {
      expect retry_mail(refusals.ann, address).status() == 403
      expect retry_mail(refusals.script, address).status() == 401
      expect retry_mail(anonymous(), address).status() == 401
    }

    wait(1m)
    expect undelivered(refusals.lee) == all_three("failed")
  })
}

test "a mail that the relay took without answering isn't tried again" {
  with_server(() => {
    refusals = Refusals()
    set_peer("smtp", :drop)
    expect refusals.retry("bo@example.com") == 1
    wait(5s)
    set_peer("smtp", :ok)

    since = checkpoint()
    expect refusals.retry("bo@example.com") == 0 and refusals.retry() == 2
    wait(1h)
    expect since.outgoing_calls("MAIL bo@example.com").is_empty()
    expect undelivered(refusals.lee) == ["bo Saga 4 unconfirmed"]
  })
}

test "mail that's failed in a backup isn't queued after a restore, since it may have gone since" {
  with_server(() => {
    refusals = Refusals()
    backup = copy_data()
    expect refusals.retry() == 3
    wait(5s)
    refusals.expect_all_told()

    restore_data(backup)
    start([catch_up_on])
    if each(false, true) { start([catch_up_off]) }
    expect undelivered(refusals.lee) == all_three("failed")
    expect refusals.retry("bo@example.com") == 0
    expect undelivered(refusals.lee)
      == ["ann Dune 2 failed", "ann Saga 4 failed", "bo Saga 4 unconfirmed"]
    expect refusals.retry() == 0

    start([catch_up_off])
    expect refusals.retry() == 0
    wait(1h)
    expect refusals.since.outgoing_calls("MAIL").size == 3
    expect undelivered(refusals.lee) == all_three("unconfirmed")
  })
}

test "nor is its volume mailed about under a name that's linked after the restore" {
  with_server(() => {
    refusals = Refusals()
    _ = follow(refusals.ann, "The Saga", "3")
    backup = copy_data()
    _ = refusals.retry()
    wait(5s)

    restore_data(backup)
    start([catch_up_on])
    start([catch_up_off])
    set_peer("smtp", :down)
    _ = send_record(refusals.script, "b3", "The Saga", "4")
    _ = link_names(refusals.lee, "The Saga", "Saga")
    set_peer("smtp", :ok)
    wait(1h)
    expect refusals.told("ann") == ["Dune, volume 2", "Saga, volume 4"]
    expect undelivered(refusals.lee) == all_three("failed")
  })
}

test "mail that fails after a restore can be tried again, unlike what was kept back" {
  with_server(() => {
    refusals = Refusals()
    for series in ["Akira", "Berserk"] { _ = follow(refusals.ann, series, "0") }
    start([catch_up_on])
    _ = send_record(refusals.script, "b3", "Akira", "1")
    start([catch_up_off])
    set_peer("smtp", :status(550))
    _ = send_record(refusals.script, "b4", "Berserk", "1")
    wait(5s)

    set_peer("smtp", :ok)
    expect refusals.retry() == 1
    wait(1h)
    expect refusals.told("ann") == ["Berserk, volume 1"]
    expect undelivered(refusals.lee) == ["ann Akira 1 unconfirmed"] + all_three("unconfirmed")
  })
}

test "requests that come together count and send each mail once" {
  with_server(() => {
    refusals = Refusals()
    scopes: List<Text?> = [none, "ann@example.com", none]
    simulate(only: [], () => {
      expect tasks.map(scopes, scope => refusals.retry(scope)).sum() == 3
      wait(5s)
    })

    refusals.expect_all_told()
  })
}

test "asking again at any step of a mail doesn't repeat it" {
  with_slow_stand_in(1s, () => {
    refusals = Refusals()
    start([to_stand_in])
    expect refusals.retry() == 3
    for _ in 0..60 {
      wait(500ms)
      expect refusals.retry() == 0
    }

    refusals.expect_all_told()
  })
}

test "a removed patron's mail isn't counted, even before their rows have gone" {
  var state = State(), tx = saved_state.fake_tx("lee", Moment.epoch())
  state.notices.put(("gone", "saga", 8), Notice("b1", :failed))
  expect retry_failed(edit state, edit tx, none) == 0
  expect state.notices.get(("gone", "saga", 8))?.delivery == :failed
}

test "whatever fails, a mail that's tried again goes once, or is listed as unconfirmed" {
  set_time_limit(5m)
  with_server(() => {
    refusals = Refusals()
    simulate(() => {
      _ = retry_mail(refusals.lee)
      wait(2s)
    })

    // The librarian may have had no reply, and so asks again.
    expect refusals.retry() is 0 | 3
    wait(1h, jumps: 10)
    listed = undelivered(refusals.lee)
    expect listed.all(row => row.ends_with("unconfirmed"))
    for (name, series, volume) in [("ann", "Dune", 2), ("ann", "Saga", 4), ("bo", "Saga", 4)] {
      count = refusals.told(name).count(it => it == "{series}, volume {volume}")
      expect count == 1 or (count == 0 and listed.has("{name} {series} {volume} unconfirmed"))
    }
  })
}

test "once the log says that it's catching up, no failure lets failed mail be queued" {
  set_time_limit(5m)
  with_server(() => {
    refusals = Refusals()
    send_sigterm()
    simulate(() => {
      run = start_command(catch_up_on)
      wait(1s)
      run.signal(:kill)
    })

    start([])
    expect undelivered(refusals.lee) == all_three("failed")
    if refusals.since.was_logged(catch_up_on) { expect refusals.retry() == 0 }
  })
}
