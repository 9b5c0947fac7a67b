import server/scenarios {
  Checkpoint, PeerResponse, becomes_true, checkpoint, day, kill, last_as_reply, power_loss,
  set_peer, start, wait,
}
import ./scenes { cataloguer, follow, log_in, send_record, sign_up, with_server }

with scenarios

fn subjects(since: Checkpoint, name: Str) -> List<Text> {
  since.outgoing_calls("MAIL {name}@example.com").map(call => call.header("subject"))
}

const volume_4 = "Now at the library: Saga, volume 4"

test "a patron is mailed about their next volume, and not a later one or a reprint" {
  with_server(() => {
    (ann, bo, script) = (sign_up("ann"), sign_up("bo"), cataloguer())
    _ = follow(ann, "saga", "3")
    _ = follow(bo, "saga", "1")
    since = checkpoint()
    _ = send_record(script, "b1", "Saga", "Vol. 5")
    _ = send_record(script, "b2", "Saga", "Omnibus 4–6")
    wait(5s)
    expect subjects(since, "ann") == [volume_4]
    expect last_as_reply(since.outgoing_calls("MAIL")).body.contains("Omnibus 4–6")

    kill()
    start([])
    _ = send_record(script, "b3", "Saga", "Book IV")
    _ = follow(ann, "saga", "6")
    _ = send_record(script, "b4", "Saga", "7")
    wait(5s)
    expect subjects(since, "ann") == [volume_4, "Now at the library: Saga, volume 7"]
    expect subjects(since, "bo") == []
  })
}

test "following again, or joining again, doesn't bring a second mail" {
  with_server(() => {
    (ann, script) = (sign_up("ann"), cataloguer())
    _ = follow(ann, "Saga", "3")
    since = checkpoint()
    _ = send_record(script, "b1", "Saga", "4")
    wait(5s)

    _ = ann.delete("/follows?series=Saga")
    _ = follow(ann, "Saga", "3")
    _ = send_record(script, "b2", "Saga", "4")
    expect ann.delete("/me").status() == 204
    _ = follow(sign_up("ann"), "Saga", "3")
    _ = send_record(script, "b3", "Saga", "4")
    wait(5s)
    expect subjects(since, "ann") == [volume_4, "Confirm your address"]
  })
}

test "a flagged record mails nobody until it's corrected" {
  with_server(() => {
    script = cataloguer()
    _ = follow(sign_up("ann"), "Saga", "3")
    since = checkpoint()
    _ = send_record(script, "b1", "Saga", "4?")
    wait(5s)
    expect subjects(since, "ann") == []
    _ = send_record(script, "b1", "Saga", "4")
    expect becomes_true(5s, () => subjects(since, "ann") == [volume_4])
  })
}

test "mail outlasts an outage, unless it's no longer wanted" {
  with_server(() => {
    script = cataloguer()
    patrons = ["ann", "bo", "cy", "di"].map(name => sign_up(name))
    for patron in patrons { _ = follow(patron, "Saga", "3") }
    set_peer("smtp", :down)
    since = checkpoint()
    _ = send_record(script, "b1", "Saga", "4")
    _ = follow(patrons[1], "Saga", "4")
    _ = patrons[2].delete("/follows?series=Saga")
    _ = patrons[3].delete("/me")
    wait(3h)
    power_loss()
    start([])

    set_peer("smtp", :ok)
    wait(1h)
    expect subjects(since, "ann") == [volume_4]
    expect since.outgoing_calls("MAIL").size == 1
  })
}

test "a mail that the relay took without answering isn't sent again" {
  with_server(() => {
    script = cataloguer()
    _ = follow(sign_up("ann"), "Saga", "3")
    set_peer("smtp", each(PeerResponse.drop, :stall))
    since = checkpoint()
    _ = send_record(script, "b1", "Saga", "4")
    expect becomes_true(5s, () => subjects(since, "ann") == [volume_4])
    set_peer("smtp", :ok)
    wait(day)
    expect subjects(since, "ann") == [volume_4]
    expect log_in("admin").get("/undelivered").json_at("notices")
      == `[{"patron":"ann@example.com","series":"Saga","volume":"4","delivery":"unconfirmed"}]`
  })
}

test "records that arrive together send one mail" {
  with_server(() => {
    script = cataloguer()
    _ = follow(sign_up("ann"), "Saga", "3")
    since = checkpoint()
    labels = ["4", "Book IV", "Omnibus 4-6"]
    simulate(only: [], () => {
      _ = tasks.map_index(3, i => send_record(script, "b{i}", "Saga", labels[i]))
      wait(5s)
    })

    expect subjects(since, "ann") == [volume_4]
  })
}

test "a mail that the relay puts off is tried again" {
  with_server(() => {
    (script, admin) = (cataloguer(), log_in("admin"))
    _ = follow(sign_up("ann"), "Saga", "3")
    set_peer("smtp", :status(451))
    _ = send_record(script, "b1", "Saga", "4")
    wait(1m)
    expect admin.get("/undelivered").text_at("notices.0.delivery") == "queued"

    set_peer("smtp", :ok)
    since = checkpoint()
    wait(1h)
    expect subjects(since, "ann") == [volume_4]
    expect admin.get("/undelivered").int_at("notices.size") == 0
  })
}

test "a mail that's refused, or can't be sent for days, is listed as failed" {
  with_server(() => {
    script = cataloguer()
    _ = follow(sign_up("ann"), "Saga", "3")
    set_peer("smtp", each(PeerResponse.status(550), :down))
    _ = send_record(script, "b1", "Saga", "4")
    wait(day * 4)
    expect log_in("admin").get("/undelivered").text_at("notices.0.delivery") == "failed"
  })
}

test "whatever fails, a patron gets one mail, or else none and is listed for the librarians" {
  set_time_limit(5m)
  with_server(() => {
    (script, admin) = (cataloguer(), log_in("admin"))
    _ = follow(sign_up("ann"), "Saga", "3")
    since = checkpoint()
    simulate(() => {
      _ = send_record(script, "b1", "Saga", "4")
      wait(2s)
    })

    // The script may have had no reply, so it sends the record again.
    expect send_record(script, "b1", "Saga", "4").status() is 200 | 201
    wait(1h, jumps: 10)
    undelivered = admin.get("/undelivered")
    if undelivered.int_at("notices.size") == 0 {
      expect subjects(since, "ann") == [volume_4]
    } else {
      expect undelivered.text_at("notices.0.delivery") == "unconfirmed"
      expect subjects(since, "ann").size <= 1
    }
  })
}
