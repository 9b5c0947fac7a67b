import server/scenarios { anonymous, as_user, kill, start }
import ./scenes {
  appoint, cataloguer, follow, join_as, log_in, new_key, pages, send_record, with_server,
}

with scenarios

test "a record's label is normalized" {
  with_server(() => {
    reply = send_record(cataloguer(), "b1", "Saga", "Omnibus 4–6")
    expect reply.status() == 201
    expect reply.text_at("volumes") == "4-6"
    expect reply.json_at("half_volumes") == `{"first":8,"last":12}`
    expect reply.json_at("is_flagged") == "false"
  })
}

test "an unreadable label is kept and flagged until it's corrected" {
  with_server(() => {
    (script, admin) = (cataloguer(), log_in("admin"))
    _ = send_record(script, "b1", "Saga", "Vol. 1")
    reply = send_record(script, "b2", "Saga", "Omnibus 2")
    expect reply.status() == 201
    expect reply.json_at("is_flagged") == "true" and reply.json_at("half_volumes") == "null"

    kill()
    start([])
    expect admin.get("/records/flagged").int_at("records.size") == 1
    expect admin.get("/records/flagged").text_at("records.0.label") == "Omnibus 2"

    expect send_record(script, "b2", "Saga", "Omnibus 4-6").status() == 201
    expect admin.get("/records/flagged").int_at("records.size") == 0
  })
}

test "a Roman numeral above XCIX is flagged, and an Arabic number isn't" {
  with_server(() => {
    (script, admin) = (cataloguer(), log_in("admin"))
    for label in ["Book CD", "Vol. CI", "Vols. XCIX-CI"] {
      reply = send_record(script, label, "Saga", label)
      expect reply.status() == 201 and reply.json_at("is_flagged") == "true"
    }

    expect send_record(script, "b1", "Saga", "Vol. XCIX").text_at("volumes") == "99"
    expect send_record(script, "b2", "Saga", "Vol. 400").text_at("volumes") == "400"
    expect admin.get("/records/flagged").int_at("records.size") == 3
  })
}

test "a record can be sent again, but not changed once it has been read" {
  with_server(() => {
    script = cataloguer()
    expect send_record(script, "b1", "Saga", "Vol. 1").status() == 201
    expect send_record(script, "b1", "Saga", "Vol. 1").status() == 200
    expect send_record(script, "b1", "Saga", "Vol. 2").status() == 409
    expect send_record(script, "b1", "Dune", "Vol. 1").status() == 409
  })
}

test "another spelling of a record's series or label is a conflict" {
  with_server(() => {
    script = cataloguer()
    for status in [201, 200] {
      expect send_record(script, "b1", "Dune", "Vol. 4").status() == status
    }

    for (series, label) in [("dune", "Vol. 4"), ("Dune", "4")] {
      reply = send_record(script, "b1", series, label)
      expect reply.status() == 409 and reply.text_at("error") == "already_catalogued"
    }
  })
}

test "a name or a label has up to 200 characters, and an id has 1 to 200 bytes" {
  with_server(() => {
    (ann, script) = (join_as("ann"), cataloguer())
    (longest, too_long) = ("é".repeat(200), "é".repeat(201))
    expect follow(ann, longest, "0").status() == 200
    expect follow(ann, too_long, "0").status() == 400
    expect send_record(script, "b1", longest, "1").status() == 201
    expect send_record(script, "b2", too_long, "1").status() == 400

    reply = send_record(script, "b3", "Saga", longest)
    expect reply.status() == 201 and reply.json_at("is_flagged") == "true"
    expect send_record(script, "b4", "Saga", too_long).status() == 400

    longest_id = "é".repeat(100)
    expect send_record(script, longest_id, "Saga", "1").status() == 201
    for id in [longest_id + "a", ""] { expect send_record(script, id, "Saga", "1").status() == 400 }
  })
}

test "only a live key adds records, and it can do nothing else" {
  with_server(() => {
    admin = log_in("admin")
    for person in [anonymous(), join_as("ann"), admin] {
      expect send_record(person, "b1", "Saga", "1").status() == 401
    }

    created = new_key(admin)
    script = as_user("script").with_header("authorization", "Bearer {created.text_at("key")}")
    expect send_record(script, "b1", "Saga", "1").status() == 201
    for path in ["/follows", "/keys", "/records/flagged"] {
      expect script.get(path).status() == 401
    }

    _ = admin.delete("/keys/{created.text_at("id")}")
    expect send_record(script, "b2", "Saga", "2").status() == 401
  })
}

test "the flagged list is for librarians, while they are librarians" {
  with_server(() => {
    (admin, lee) = (log_in("admin"), join_as("lee"))
    expect lee.get("/records/flagged").status() == 403
    _ = appoint(admin, "lee", true)
    expect lee.get("/records/flagged").status() == 200
    _ = appoint(admin, "lee", false)
    expect lee.get("/records/flagged").status() == 403
  })
}

test "the flagged list's pages have each flagged record once, and no other" {
  with_server(() => {
    (script, admin) = (cataloguer(), log_in("admin"))
    ids: List<Text> = ["a", "a\u{0}", "b c&d=%", "z".repeat(200), "é/#"]
    for id in ids.reversed() { _ = send_record(script, id, "Saga", "?") }
    for id in ["0", "b", "本"] { _ = send_record(script, id, "Saga", "1") }

    limit = each(1, 2, 5, 200)
    expect pages(admin, "/records/flagged?limit={limit}", "records", "id")
      == ids.chunks(limit).map(page => copy page)
  })
}

test "correcting a page's records doesn't make the next page skip any" {
  with_server(() => {
    (script, admin) = (cataloguer(), log_in("admin"))
    for i in 100..153 { _ = send_record(script, "b{i}", "Saga", "?") }
    first = admin.get("/records/flagged")
    expect first.int_at("records.size") == 50
    for i in 100..150 { _ = send_record(script, "b{i}", "Saga", "{i}") }

    second = admin.get("/records/flagged?from={first.text_at("next")}")
    expect second.int_at("records.size") == 3 and second.text_at("records.0.id") == "b150"
    expect admin.get("/records/flagged?limit={each(0, 201)}").status() == 400
  })
}
