import server/scenarios { PeerResponse, anonymous, set_peer, wait }
import ./scenes {
  appoint, cataloguer, follow, join_as, log_in, pages, send_record, waiting_rows, with_server,
}

with scenarios

test "the sheet has the patrons whose next volume isn't held, by series and volume" {
  with_server(() => {
    (admin, script) = (log_in("admin"), cataloguer())
    (ann, bo, cy) = (join_as("ann"), join_as("bo"), join_as("cy"))
    _ = send_record(script, "b1", "Saga", "1-3")
    _ = follow(ann, "Saga", "9.5")
    _ = follow(bo, "SAGA", "3")
    _ = follow(cy, "saga", "2")
    _ = follow(cy, "Dune, Messiah", "0")
    dune = "Dune, Messiah|1|cy@example.com|0"
    saga: List<Text> = ["Saga|4|bo@example.com|3", "Saga|10|ann@example.com|9.5"]
    expect waiting_rows(admin, "") == [dune, saga[0], saga[1]]
    expect waiting_rows(admin, "?series=saga") == saga
    expect waiting_rows(admin, "?series=Dune") == []
    expect admin.get("/waiting.csv?series=").status() == 400

    _ = send_record(script, "b2", "Saga", "Book X")
    _ = bo.delete("/me")
    expect waiting_rows(admin, "") == [dune]
  })
}

test "a series' name can't run as a formula" {
  with_server(() => {
    _ = follow(join_as("ann"), "=cmd|calc", "1")
    expect waiting_rows(log_in("admin"), "") == ["'=cmd|calc|2|ann@example.com|1"]
  })
}

test "the unmatched list has each followed series with no record, and counts its patrons" {
  with_server(() => {
    (admin, script) = (log_in("admin"), cataloguer())
    (ann, bo, cy) = (join_as("ann"), join_as("bo"), join_as("cy"))
    _ = send_record(script, "b1", "The Wheel of Time", "1-3")
    _ = send_record(script, "b2", "Pokémon Adventures", "Special")
    for series in ["Wheel of Time", "the wheel of time", "Pokémon Adventures", "Dune"] {
      _ = follow(ann, series, "3")
    }

    for patron in [bo, cy] { _ = follow(patron, "Dune", "1") }
    _ = follow(cy, "Emma", "1")
    expect pages(admin, "/series/unmatched?limit=2", "series", "series")
      == [["Dune", "Emma"], ["Wheel of Time"]]

    _ = cy.delete("/me")
    expect admin.get("/series/unmatched").json_at("series")
      == `[{"series":"Dune","followers":2},{"series":"Wheel of Time","followers":1}]`
  })
}

test "only librarians get the reports" {
  with_server(() => {
    lee = join_as("lee")
    path = each("/waiting.csv", "/series/unmatched", "/undelivered")
    expect anonymous().get(path).status() == 401
    expect cataloguer().get(path).status() == 401
    expect lee.get(path).status() == 403
    _ = appoint(log_in("admin"), "lee", true)
    expect lee.get(path).status() == 200
  })
}

test "the undelivered list's pages have each queued, failed or unconfirmed mail once" {
  with_server(() => {
    (admin, script) = (log_in("admin"), cataloguer())
    (ann, bo, cy) = (join_as("ann"), join_as("bo"), join_as("cy"))

    // A page's cursor holds a series' key, which for this name is 2,400 bytes.
    long = "\u{1d160}".repeat(200)
    rounds: List<(Text, PeerResponse)> = [
      ("Sent", :ok),
      ("Failed", :status(550)),
      (long, :drop),
      ("Queued", :down),
    ]
    for (series, relay) in rounds {
      for patron in [ann, bo, cy] { _ = follow(patron, series, "3") }
      set_peer("smtp", relay)
      _ = send_record(script, series.first_bytes(6), series, "4")
      wait(1m)
    }

    _ = bo.delete("/me")
    limit = each(1, 2, 4, 6)
    path = "/undelivered?limit={limit}"
    patrons = pages(admin, path, "notices", "patron")
    expect patrons.size == 6.ceil_div(limit)
    expect patrons.flat_map(page => copy page)
      == List.filled_by(6, i => "{["ann", "cy"][i / 3]}@example.com")
    expect pages(admin, path, "notices", "series").flat_map(page => copy page)
      == ["Failed", "Queued", long, "Failed", "Queued", long]
    expect pages(admin, path, "notices", "delivery").flat_map(page => copy page)
      == ["failed", "queued", "unconfirmed", "failed", "queued", "unconfirmed"]
  })
}
