import server/scenarios {
  PeerResponse, Reply, TestClient, anonymous, set_disk_fault, becomes_true, checkpoint, day, kill,
  last_as_reply, power_loss, set_peer, start, wait,
}
import ./scenes {
  Library, ann_waits_for_4, cataloguer, deliveries, follow, join_as, log_in, remove_account, saga_4,
  send_record, subjects, undelivered, with_server,
}
import ./stand_in { to_stand_in, with_slow_stand_in }

with scenarios

test "a patron is mailed about their next volume, and not a later one or a reprint" {
  with_server(() => {
    _ = follow(join_as("bo"), "saga", "1")
    Library { ann, script, since, .. } = ann_waits_for_4("saga")
    _ = send_record(script, "b1", "Saga", "Vol. 5")
    _ = send_record(script, "b2", "Saga", "Omnibus 4–6")
    wait(5s)
    expect subjects(since, "ann") == [saga_4]
    expect last_as_reply(since.outgoing_calls("MAIL")).body.contains("Omnibus 4–6")

    kill()
    start([])
    _ = send_record(script, "b3", "Saga", "Book IV")
    _ = follow(ann, "saga", "6")
    _ = send_record(script, "b4", "Saga", "7")
    wait(5s)
    expect subjects(since, "ann") == [saga_4, "Now at the library: Saga, volume 7"]
    expect subjects(since, "bo") == []
  })
}

test "following again, or joining again, doesn't bring a second mail" {
  with_server(() => {
    Library { ann, script, since, .. } = ann_waits_for_4("Saga")
    _ = send_record(script, "b1", "Saga", "4")
    wait(5s)

    _ = ann.delete("/follows?series=Saga")
    _ = follow(ann, "Saga", "3")
    _ = send_record(script, "b2", "Saga", "4")
    expect ann.delete("/me").status() == 204
    _ = follow(join_as("ann"), "Saga", "3")
    _ = send_record(script, "b3", "Saga", "4")
    wait(5s)
    expect subjects(since, "ann") == [saga_4, "Confirm your address"]
  })
}

test "a patron is told, once, however the catalogue's name for the series was typed" {
  with_server(() => {
    Library { script, since, .. } = ann_waits_for_4("Man'yoshu")

    // Catalogues romanize Japanese with the first, and a pasted title often has the second's mark.
    name = each("Man\u{2bc}yoshu", "Man'yoshu\u{200e}")
    _ = send_record(script, "b1", name, "4")
    expect becomes_true(5s, () => subjects(since, "ann").size == 1)
    _ = send_record(script, "b2", "Man'yoshu", "4")
    wait(5s)
    expect subjects(since, "ann").size == 1
  })
}

test "a flagged record mails nobody until it's corrected" {
  with_server(() => {
    Library { script, since, .. } = ann_waits_for_4("Saga")
    _ = send_record(script, "b1", "Saga", "4?")
    wait(5s)
    expect subjects(since, "ann") == []
    _ = send_record(script, "b1", "Saga", "4")
    expect becomes_true(5s, () => subjects(since, "ann") == [saga_4])
  })
}

test "mail outlasts an outage, unless it's no longer wanted" {
  with_server(() => {
    script = cataloguer()
    patrons = ["ann", "bo", "cy", "di"].map(name => join_as(name))
    for patron in patrons { _ = follow(patron, "Saga", "3") }
    set_peer("smtp", :down)
    since = checkpoint()
    _ = send_record(script, "b1", "Saga", "4")
    _ = follow(patrons[1], "Saga", "4")
    _ = patrons[2].delete("/follows?series=Saga")
    _ = patrons[3].delete("/me")
    wait(3h)
    power_loss()
    start([])

    set_peer("smtp", :ok)
    wait(1h)
    expect subjects(since, "ann") == [saga_4]
    expect since.outgoing_calls("MAIL").size == 1
  })
}

test "a queued mail isn't sent once the patron needs an earlier volume first" {
  with_server(() => {
    Library { ann, script, admin, since } = ann_waits_for_4("Saga")
    set_peer("smtp", :down)
    _ = send_record(script, "b1", "Saga", "4")
    expect follow(ann, "Saga", "1").text_at("next_unread") == "2"

    set_peer("smtp", :ok)
    wait(1h)
    expect subjects(since, "ann") == []
    expect undelivered(admin) == []
  })
}

test "a half-volume that arrives while the next whole one's mail waits is told of instead" {
  with_server(() => {
    Library { script, since, .. } = ann_waits_for_4("Saga")
    set_peer("smtp", :down)
    _ = send_record(script, "b1", "Saga", "4")
    _ = send_record(script, "b2", "Saga", "3.5")

    set_peer("smtp", :ok)
    wait(1h)
    expect subjects(since, "ann") == ["Now at the library: Saga, volume 3.5"]
  })
}

test "a mail that the relay took without answering isn't sent again" {
  with_server(() => {
    Library { script, since, .. } = ann_waits_for_4("Saga")
    set_peer("smtp", each(PeerResponse.drop, :stall))
    _ = send_record(script, "b1", "Saga", "4")
    expect becomes_true(5s, () => subjects(since, "ann") == [saga_4])
    set_peer("smtp", :ok)
    wait(day)
    expect subjects(since, "ann") == [saga_4]
    expect undelivered(log_in("admin")) == ["ann Saga 4 unconfirmed"]
  })
}

type ChangeOfMind = reads | goes_back | drops | leaves | is_removed

fn change_mind(patron: TestClient, change: ChangeOfMind) -> Reply {
  match change {
    :reads => follow(patron, "Saga", "4")
    :goes_back => follow(patron, "Saga", "2")
    :drops => patron.delete("/follows?series=Saga")
    :leaves => patron.delete("/me")
    :is_removed => remove_account(log_in("admin"), "ann")
  }
}

test "a patron who changes their mind part way through a mail gets it only if it's too late" {
  set_time_limit(2m)
  with_slow_stand_in(1s, () => {
    Library { ann, script, admin, since } = ann_waits_for_4("Saga")
    start([to_stand_in])
    _ = send_record(script, "b1", "Saga", "4")

    // This tries each step of the talk with the relay. The last line leaves after six of them.
    steps = 6
    step = each(0..=steps)
    wait(1s * step + 500ms)
    is_too_late = step == steps
    expect deliveries(admin) == [if is_too_late { "unconfirmed" } else { "queued" }]

    expect change_mind(ann, each(ChangeOfMind.all)).status() is 200 | 204
    wait(1m)
    expect subjects(since, "ann") == if is_too_late { [saga_4] } else { [] }
    expect undelivered(admin) == []
  })
}

test "a mail that the relay has all of goes once, whatever its patron does meanwhile" {
  with_server(() => {
    Library { ann, script, admin, since } = ann_waits_for_4("Saga")
    set_peer("smtp", :slow(10s))
    _ = send_record(script, "b1", "Saga", "4")
    wait(2s)
    expect deliveries(admin) == ["unconfirmed"]

    change = each(ChangeOfMind.all)
    expect change_mind(ann, change).status() is 200 | 204
    if change is not :leaves | :is_removed { expect follow(ann, "Saga", "3").status() == 200 }
    wait(1h)
    expect subjects(since, "ann") == [saga_4]
    expect undelivered(admin) == []
  })
}

test "a shutdown waits for the relay to confirm a mail that it has all of" {
  with_server(() => {
    Library { script, admin, since, .. } = ann_waits_for_4("Saga")
    set_peer("smtp", :slow(10s))
    _ = send_record(script, "b1", "Saga", "4")
    wait(2s)
    start([])
    wait(1m)
    expect subjects(since, "ann") == [saga_4]
    expect undelivered(admin) == []
  })
}

test "a mail that's put off while the disk is slow still goes, once" {
  with_server(() => {
    Library { script, admin, .. } = ann_waits_for_4("Saga")
    set_peer("smtp", :status(451))
    set_disk_fault(:slow(each(3s, 8s, 20s)))
    _ = send_record(script, "b1", "Saga", "4")
    wait(3m)

    set_disk_fault(:ok)
    set_peer("smtp", :ok)
    since = checkpoint()
    wait(1h)
    expect subjects(since, "ann") == [saga_4]
    expect undelivered(admin) == []
  })
}

test "a relay that takes 12 seconds over each step still gets the mail" {
  with_slow_stand_in(12s, () => {
    Library { script, since, .. } = ann_waits_for_4("Saga")
    start([to_stand_in])
    _ = send_record(script, "b1", "Saga", "4")
    wait(5m)
    expect subjects(since, "ann") == [saga_4]
  })
}

test "however slow the relay is, a notice gets through if a code for joining does" {
  set_time_limit(2m)
  with_slow_stand_in(1s * each(0..=25), () => {
    Library { script, since, .. } = ann_waits_for_4("Saga")
    start([to_stand_in])

    // The stand-in takes one connection at a time.
    _ = anonymous().post("/join/code", `{"email":"bo@example.com"}`)
    wait(4m)
    can_join = not subjects(since, "bo").is_empty()
    _ = send_record(script, "b1", "Saga", "4")
    wait(4m)
    expect subjects(since, "ann") == if can_join { [saga_4] } else { [] }
  })
}

test "records that arrive together send one mail" {
  with_server(() => {
    Library { script, since, .. } = ann_waits_for_4("Saga")
    labels = ["4", "Book IV", "Omnibus 4-6"]
    simulate(only: [], () => {
      _ = tasks.map_index(3, i => send_record(script, "b{i}", "Saga", labels[i]))
      wait(5s)
    })

    expect subjects(since, "ann") == [saga_4]
  })
}

test "a mail that the relay puts off is tried again" {
  with_server(() => {
    Library { script, admin, .. } = ann_waits_for_4("Saga")
    set_peer("smtp", :status(451))
    _ = send_record(script, "b1", "Saga", "4")
    wait(1m)
    expect deliveries(admin) == ["queued"]

    set_peer("smtp", :ok)
    since = checkpoint()
    wait(1h)
    expect subjects(since, "ann") == [saga_4]
    expect undelivered(admin) == []
  })
}

test "a mail that's refused, or can't be sent for days, is listed as failed" {
  with_server(() => {
    Library { script, .. } = ann_waits_for_4("Saga")
    set_peer("smtp", each(PeerResponse.status(550), :down))
    _ = send_record(script, "b1", "Saga", "4")
    wait(day * 4)
    expect deliveries(log_in("admin")) == ["failed"]
  })
}

test "whatever fails, a patron gets one mail, or else none and is listed for the librarians" {
  set_time_limit(5m)
  with_server(() => {
    Library { script, admin, since, .. } = ann_waits_for_4("Saga")
    simulate(() => {
      _ = send_record(script, "b1", "Saga", "4")
      wait(2s)
    })

    // The script may have had no reply, so it sends the record again.
    expect send_record(script, "b1", "Saga", "4").status() is 200 | 201
    wait(1h, jumps: 10)
    if undelivered(admin).is_empty() {
      expect subjects(since, "ann") == [saga_4]
    } else {
      expect deliveries(admin) == ["unconfirmed"]
      expect subjects(since, "ann").size <= 1
    }
  })
}

fn post_each(script: TestClient) -> List<Reply> {
  records = [("Saga", "Omnibus 4-6"), ("Saga", "Book IV"), ("Dune", "2")]
  tasks.map_index(3, i => send_record(script, "b{i}", records[i].0, records[i].1))
}

test "whatever fails, several patrons each get just their own mails, once" {
  set_time_limit(5m)
  with_server(() => {
    Library { ann, script, admin, .. } = ann_waits_for_4("Saga")
    (bo, cy) = (join_as("bo"), join_as("cy"))
    _ = follow(cy, "Saga", "3")
    _ = follow(ann, "Dune", "1")
    _ = follow(bo, "Saga", "4")
    _ = follow(bo, "Dune", "0")
    since = checkpoint()
    simulate(() => {
      _ = tasks.all(
        () => post_each(script),
        () => {
          wait(5ms)
          change_mind(cy, :reads)
        },
      )

      wait(2s)
    })

    expect post_each(script).all(reply => reply.status() is 200 | 201)
    wait(1h, jumps: 10)
    listed = undelivered(admin)
    expect listed.all(row => row.ends_with(" unconfirmed"))

    for (name, series, volume) in [
      ("ann", "Saga", "4"),
      ("ann", "Dune", "2"),
      ("bo", "Saga", "5"),
    ] {
      is_listed = listed.has("{name} {series} {volume} unconfirmed")
      expect is_listed or subjects(since, name).has("Now at the library: {series}, volume {volume}")
    }

    // Cy read volume 4 at about the time that it came, so she may have been waiting for 4 or 5.
    (dune_2, saga_5) = ("Now at the library: Dune, volume 2", "Now at the library: Saga, volume 5")
    expect subjects(since, "ann").all(subject => subject == saga_4 or subject == dune_2)
    expect subjects(since, "bo").all(subject => subject == saga_5)
    expect subjects(since, "cy").all(subject => subject == saga_4 or subject == saga_5)
    for name in ["ann", "bo", "cy"] {
      expect Set.of(subjects(since, name)).size == subjects(since, name).size
    }
  })
}
