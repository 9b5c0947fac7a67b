import server/scenarios {
  TestClient, becomes_true, checkpoint, day, send_sigterm, set_peer, start, start_command, wait,
}
import ./scenes {
  Library, ann_waits_for_4, appoint, cataloguer, catch_up_off, catch_up_on, choose_password,
  copy_data, deliveries, follow, join_as, link_names, log_in, pages, remove_account, restore_data,
  saga_4, send_record, subjects, undelivered, waiting_rows, with_server,
}
import ./stand_in { to_stand_in, with_slow_stand_in }

with scenarios

test "a record that's sent again after a restore mails nobody, and the next one does" {
  with_server(() => {
    Library { ann, script, admin, since } = ann_waits_for_4("Saga")
    backup = copy_data()
    _ = send_record(script, "b1", "Saga", "Vol. 4")
    wait(5s)
    expect subjects(since, "ann").size == 1

    restore_data(backup)
    start([catch_up_on])
    expect send_record(script, "b1", "Saga", "Vol. 4").status() == 201
    wait(1m)
    expect subjects(since, "ann").size == 1
    expect ann.get("/follows").json_at("follows.0")
      == `{"series":"Saga","last_read":"3","next_unread":"4","is_held":true,"is_catalogued":true}`
    expect undelivered(admin) == ["ann Saga 4 unconfirmed"]

    start([catch_up_off])
    wait(1h)
    _ = follow(ann, "Saga", "4")
    _ = send_record(script, "b2", "Saga", "Vol. 5")
    wait(1m)
    expect subjects(since, "ann") == [saga_4, "Now at the library: Saga, volume 5"]
    expect undelivered(admin) == ["ann Saga 4 unconfirmed"]
  })
}

test "a backup of a stopped server has what came before it, so a reprint mails nobody" {
  with_server(() => {
    Library { ann, script, since, .. } = ann_waits_for_4("Saga")
    _ = send_record(script, "b1", "Saga", "4")
    expect becomes_true(5s, () => subjects(since, "ann").size == 1)
    send_sigterm()
    backup = copy_data()
    start([])
    _ = send_record(script, "b2", "Dune", "1")

    restore_data(backup)
    start([catch_up_on])
    expect send_record(script, "b2", "Dune", "1").status() == 201
    start([catch_up_off])
    expect pages(ann, "/series?limit=2", "series", "series") == [["Dune", "Saga"]]
    expect send_record(script, "b3", "Saga", "Book IV").status() == 201
    wait(1h)
    expect since.outgoing_calls("MAIL").size == 1
  })
}

test "a restore brings back a patron who was removed, and a librarian who was dismissed" {
  with_server(() => {
    Library { admin, .. } = ann_waits_for_4("Saga")
    bob = join_as("bob")
    expect appoint(admin, "bob", true).status() == 204
    send_sigterm()
    backup = copy_data()
    start([])
    expect remove_account(admin, "ann").status() == 204
      and appoint(admin, "bob", false).status() == 204

    restore_data(backup)
    start([catch_up_on])
    start([catch_up_off])
    follows = log_in("ann").get("/follows")
    expect follows.text_at("follows.0.series") == "Saga"
    expect follows.text_at("follows.0.last_read") == "3"
    expect waiting_rows(bob, "") == ["Saga|4|ann@example.com|3"]
  })
}

test "a link that's made again while catching up keeps a volume from being mailed twice" {
  with_server(() => {
    Library { script, admin, since, .. } = ann_waits_for_4("The Saga")
    backup = copy_data()
    link_and_catalog(admin, script)
    wait(5s)

    restore_data(backup)
    start([catch_up_on])
    link_and_catalog(admin, script)
    start([catch_up_off])
    expect undelivered(admin) == ["ann Saga 4 unconfirmed"]
    _ = send_record(script, "b2", "The Saga", "4")
    wait(1h)
    expect subjects(since, "ann") == [saga_4]
  })
}

fn link_and_catalog(admin: TestClient, script: TestClient) {
  expect link_names(admin, "The Saga", "Saga").status() == 204
  expect send_record(script, "b1", "Saga", "4").status() == 201
}

test "a mail that's queued when catching up starts is never sent, but codes still go" {
  with_server(() => {
    (bo, script, admin) = (join_as("bo"), cataloguer(), log_in("admin"))
    _ = follow(bo, "Dune", "1")
    set_peer("smtp", :down)
    since = checkpoint()
    _ = send_record(script, "b1", "Dune", "Book II")
    wait(1m)
    send_sigterm()

    set_peer("smtp", :ok)
    start([catch_up_on])
    _ = join_as("cy")
    expect choose_password("cy", "a new one!").status() == 204
    expect undelivered(admin) == ["bo Dune 2 unconfirmed"]
    wait(1h)
    start([catch_up_off])
    wait(day * 4)
    expect subjects(since, "bo") == []
    expect undelivered(admin) == ["bo Dune 2 unconfirmed"]
  })
}

test "only a run that's catching up says so in its log" {
  with_server(() => {
    for setting in [catch_up_on, catch_up_on, catch_up_off, catch_up_off] {
      since = checkpoint()
      start([setting])
      expect since.was_logged("CATCH_UP=yes") == (setting == catch_up_on)
    }
  })
}

test "any other value of CATCH_UP stops the start" {
  with_server(() => {
    send_sigterm()
    run = start_command("CATCH_UP={each("maybe", "no", "YES", "true", "1", "'yes '")}")
    expect run.wait_for_exit(5s) == 2
    expect run.stderr().contains("CATCH_UP")
  })
}

test "a patron gets one mail, whichever step of it the backup was taken at" {
  set_time_limit(2m)
  with_slow_stand_in(1s, () => {
    Library { script, since, .. } = ann_waits_for_4("Saga")
    start([to_stand_in])
    _ = send_record(script, "b1", "Saga", "4")
    wait(1s * each(0..=8) + 500ms)
    backup = copy_data()
    wait(1m)

    restore_data(backup)
    start([catch_up_on])
    expect send_record(script, "b1", "Saga", "4").status() == 200
    start([catch_up_off])
    wait(1h, jumps: 10)
    expect subjects(since, "ann").size == 1
  })
}

test "once the log says that it's catching up, no failure lets a kept-back mail go" {
  set_time_limit(5m)
  with_server(() => {
    (ann, script, admin) = (join_as("ann"), cataloguer(), log_in("admin"))
    for series in ["Dune", "Saga"] { _ = follow(ann, series, "3") }
    set_peer("smtp", :down)
    _ = send_record(script, "b1", "Dune", "4")
    send_sigterm()
    set_peer("smtp", :ok)

    // Unlike `start`, this doesn't keep the setting for the start that follows a crash.
    since = checkpoint()
    simulate(() => {
      run = start_command(catch_up_on)
      wait(1s)
      _ = send_record(script, "b2", "Saga", "4")
      run.signal(:kill)
    })

    start([])
    wait(1h, jumps: 10)

    // A start that couldn't open or save its data has begun nothing, and doesn't say that it has.
    if since.was_logged(catch_up_on) {
      expect subjects(since, "ann") == []
      held = ann.get("/follows").body.count(`"is_held":true`)
      expect deliveries(admin) == List.filled(held, "unconfirmed")
    }
  })
}
