// Tests of the whole server, which find each route by themselves.
import server/access_test { Customer }
import server/request_search
import server/scenarios { anonymous, set_peer, wait }
import server/two_worlds
import ./scenes {
  appoint, cataloguer, choose_password, follow, join_as, link_names, log_in, retry_mail,
  send_record, with_server,
}

fn set_up_patron(name: Str) -> Customer {
  _ = join_as(name)
  _ = choose_password(name, "{name} password")
  (patron, spare) = (log_in(name), log_in(name))
  _ = follow(patron, "Saga of {name}", "3")
  _ = follow(patron, "Wish of {name}", "0")
  (admin, script) = (log_in("admin"), cataloguer())
  _ = send_record(script, "{name}-4", "Saga of {name}", "Vol. 4")
  _ = send_record(script, "{name}-x", "Saga of {name}", "Special")
  _ = link_names(admin, "The Saga of {name}", "Saga of {name}")
  _ = appoint(admin, name, false)

  // This leaves a mail that has failed twice.
  _ = follow(patron, "Dune of {name}", "1")
  wait(1s)
  set_peer("smtp", :status(550))
  _ = send_record(script, "{name}-2", "Dune of {name}", "2")
  wait(1s)
  _ = retry_mail(admin, "{name}@example.com")
  wait(1s)
  set_peer("smtp", :ok)
  Customer {
    people: [patron],
    staff: [admin, script],
    staff_only: [
      "/librarians", "/patrons", "/keys/*", "/links", "/records/*", "/series/unmatched",
      "/undelivered", "/undelivered/retry", "/waiting.csv",
    ],
    leavers: [(spare, spare.new_request("POST", "/logout", ""))],
  }
}

test "each route keeps patrons apart" with scenarios {
  set_time_limit(5m)

  // Every member sees the same catalogue.
  access_test.run(with_server, set_up_patron, [:shared_reply("GET /series")])
}

test "no sequence of requests breaks a rule" (seed: request_search.Seed) with scenarios {
  request_search.run(with_server, seed, set_up_patron)
}

test "no other patron can tell what Ann follows" with scenarios {
  two_worlds.run(with_server, worlds => {
    (ann, bo) = (join_as("ann"), join_as("bo"))
    _ = worlds.secretly(owner: ann, outsiders: [bo, anonymous()], () => follow(ann, "Dune", "3"))
  })
}

test "neither another follower nor the script can tell that Ann was waiting for a volume"
    with scenarios {
  two_worlds.run(with_server, worlds => {
    (ann, bo, script) = (join_as("ann"), join_as("bo"), cataloguer())
    _ = follow(bo, "DUNE", "1")
    _ = worlds.secretly(owner: ann, outsiders: [bo, script], () => follow(ann, "Dune", "3"))
    _ = send_record(script, "b1", "dune", "4")
    _ = follow(bo, "DUNE", "3")
    _ = bo.delete("/follows?series=Dune")
    _ = bo.delete("/follows?series=Dune")
  })
}
