import tasks
import server/scenarios { TestClient, anonymous, checkpoint, start, stored_rows, wait }
import ./scenes {
  Library, ann_waits_for_4, appoint, cataloguer, join_as, librarian, log_in, new_key,
  remove_account, send_record, with_server,
}

with scenarios

// Max becomes an admin, and is the one that the settings name.
fn start_with_max() {
  start(["ADMIN_EMAIL=max@example.com", "ADMIN_PASSWORD=max password"])
}

test "only the admin appoints and dismisses librarians" {
  with_server(() => {
    (admin, lee, ann) = (log_in("admin"), join_as("lee"), join_as("ann"))
    expect appoint(ann, "ann", true).status() == 403
    expect appoint(admin, "nobody", true).status() == 404
    expect appoint(admin, "lee", true).status() == 204
    expect appoint(lee, "ann", true).status() == 403
    expect appoint(admin, "admin", false).status() == 403
    expect appoint(admin, "lee", false).status() == 204
  })
}

test "only the admin makes, lists and revokes keys" {
  with_server(() => {
    (admin, lee) = (log_in("admin"), join_as("lee"))
    _ = appoint(admin, "lee", true)
    expect admin.post("/keys", `{"label":"script","password":"a wrong one"}`).status() == 403
    expect lee.post("/keys", `{"label":"script","password":"lee password"}`).status() == 403

    created = new_key(admin)
    expect admin.get("/keys").text_at("keys.0.id") == created.text_at("id")
    expect not admin.get("/keys").contains(created.text_at("key"))
    expect lee.get("/keys").status() == 403
    expect lee.delete("/keys/{created.text_at("id")}").status() == 403
    expect admin.delete("/keys/{created.text_at("id")}").status() == 204
    expect admin.get("/keys").int_at("keys.size") == 0
  })
}

test "only the admin learns that an address isn't a member's" {
  with_server(() => {
    callers = [
      (log_in("admin"), 404),
      (librarian(), 403),
      (join_as("ann"), 403),
      (cataloguer(), 401),
    ]
    for (caller, status) in callers {
      expect appoint(caller, "zed", true).status() == status
      expect remove_account(caller, "zed").status() == status
    }
  })
}

test "a librarian's bad request gets 400 if it's about a member, and 403 if it's for a key" {
  with_server(() => {
    (admin, lee) = (log_in("admin"), librarian())
    for (caller, status) in [(admin, 400), (lee, 400), (join_as("ann"), 403)] {
      expect caller.put("/librarians", `{}`).status() == status
      expect caller.delete("/patrons").status() == status
    }

    expect admin.post("/keys", `{}`).status() == 400 and lee.post("/keys", `{}`).status() == 403
  })
}

test "once the last admin has left, a start with a new address makes another" {
  with_server(() => {
    script = cataloguer()
    expect log_in("admin").delete("/me").status() == 204
    expect send_record(script, "b1", "Saga", "1").status() == 201

    start_with_max()
    expect log_in("max").get("/keys").int_at("keys.size") == 1
  })
}

test "only the admin removes a patron, who is then signed out, off the sheet and not mailed" {
  with_server(() => {
    Library { ann, script, admin, .. } = ann_waits_for_4("Saga")
    lee = librarian()
    for stranger in [anonymous(), script] { expect remove_account(stranger, "ann").status() == 401 }
    for member in [lee, ann] {
      for name in ["ann", "nobody"] { expect remove_account(member, name).status() == 403 }
    }

    expect admin.get("/waiting.csv").contains("ann@example.com")
    expect remove_account(admin, "ann").status() == 204
    expect ann.get("/follows").status() == 401
    expect not admin.get("/waiting.csv").contains("ann@example.com")

    since = checkpoint()
    expect send_record(script, "b1", "Saga", "4").status() == 201
    wait(1m)
    expect since.outgoing_calls("MAIL").is_empty()
    expect stored_rows("follows").is_empty() and stored_rows("notices").is_empty()
    expect remove_account(admin, "ann").status() == 404
  })
}

test "an admin whom the settings don't name can remove a librarian, but no admin" {
  with_server(() => {
    start_with_max()
    (admin, lee) = (log_in("admin"), join_as("lee+books"))
    _ = appoint(admin, "lee+books", true)
    for name in ["admin", "max"] { expect remove_account(admin, name).status() == 403 }
    expect remove_account(admin, "LEE+books").status() == 204
    expect lee.get("/waiting.csv").status() == 401
  })
}

test "the named admin removes a former one for good, whose keys go on working" {
  with_server(() => {
    (former, script) = (log_in("admin"), cataloguer())
    start_with_max()
    max = log_in("max")
    for by in [former, max] {
      expect remove_account(by, "max").status() == 403 and appoint(by, "max", false).status() == 403
    }

    expect remove_account(max, "admin").status() == 204
    login = `{"email":"admin@example.com","password":"admin password"}`
    for address in ["max@example.com", "admin@example.com", "Admin@Example.com"] {
      expect former.get("/waiting.csv").status() == 401
      start(["ADMIN_EMAIL={address}", "ADMIN_PASSWORD=admin password"])
      expect anonymous().post("/login", login).status() == 401
    }

    expect send_record(script, "b1", "Saga", "4").status() == 201
  })
}

test "the named admin makes a former one a librarian or a patron, which a restart doesn't undo" {
  with_server(() => {
    (former, script) = (log_in("admin"), cataloguer())
    start_with_max()
    max = log_in("max")
    expect appoint(max, "admin", true).status() == 204
    expect former.get("/waiting.csv").status() == 200 and former.get("/keys").status() == 403
    expect appoint(max, "admin", false).status() == 204
    expect former.get("/waiting.csv").status() == 403

    start(["ADMIN_EMAIL=admin@example.com", "ADMIN_PASSWORD=admin password"])
    expect log_in("admin").get("/waiting.csv").status() == 403
    expect new_key(former).status() == 403 and remove_account(former, "max").status() == 403
    expect send_record(script, "b1", "Saga", "4").status() == 201
  })
}

// What a member can do, going by the routes that let them in.
type Standing = removed | patron | librarian | admin

fn standing(member: TestClient) -> Standing {
  if member.get("/keys").status() == 200 { return :admin }
  if member.get("/waiting.csv").status() == 200 { return :librarian }
  if member.get("/follows").status() == 200 { :patron } else { :removed }
}

test "an admin is removed or dismissed just if another admin asks, whom the settings name" {
  set_time_limit(5m)
  with_server(() => {
    start_with_max()
    names = ["admin", "max", "lee", "ann"]
    people = [log_in("admin"), log_in("max"), librarian(), join_as("ann")]
    var expected: List<Standing> = [:admin, :admin, :librarian, :patron]
    named = each("", "admin", "max", "MAX", "lee", "ann", "newcomer")
    start([if named.is_empty() { "ADMIN_EMAIL=" } else { "ADMIN_EMAIL={named}@example.com" }])

    (by, about) = (each(0..4), each(0..4))
    wanted = each(Standing.removed, :patron, :librarian)
    reply = if wanted is :removed {
      remove_account(people[by], names[about])
    } else {
      appoint(people[by], names[about], wanted is :librarian)
    }

    is_allowed = expected[by] is :admin
      and (expected[about] is not :admin or (by != about and names[by] == named.lower_ascii()))
    expect reply.status() == if is_allowed { 204 } else { 403 }
    if is_allowed { expected[about] = wanted }
    expect people.map(standing) == expected
  })
}

test "of two admins who remove each other together, the named one stays, and sees every key" {
  with_server(() => {
    former = log_in("admin")
    start_with_max()
    max = log_in("max")
    (removal, counter, key) = simulate(only: [], () => {
      tasks.all(
        () => remove_account(max, "admin"),
        () => remove_account(former, "max"),
        () => new_key(former),
      )
    })

    expect removal.status() == 204 and counter.status() is 401 | 403
    expect [former, max].map(standing) == [:removed, :admin]
    expect max.get("/keys").int_at("keys.size") == if key.status() == 201 { 1 } else { 0 }
  })
}
