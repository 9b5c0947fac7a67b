import server/scenarios { TestClient, checkpoint, kill, start, wait }
import ./scenes {
  Library, ann_waits_for_4, cataloguer, follow, join_as, librarian, link_names, pages, send_record,
  subjects, undelivered, unlink_name, waiting_rows, with_server,
}

with scenarios

// Returns each entry of a patron's list, as in "Saga at 3, next 4, held".
fn entries(patron: TestClient) -> List<Text> {
  reply = patron.get("/follows")
  List.filled_by(reply.int_at("follows.size"), i => {
    [series, mark, next] = ["series", "last_read", "next_unread"].map(
      field => reply.text_at("follows.{i}.{field}")
    ) else panic("there are three")
    held = if reply.json_at("follows.{i}.is_held") == "true" { ", held" } else { "" }
    "{series} at {mark}, next {next}{held}"
  })
}

test "a link matches a patron's name for a series with the catalogue's" {
  with_server(() => {
    (ann, lee, script) = (join_as("ann"), librarian(), cataloguer())
    for label in ["1-3", "5"] { _ = send_record(script, label, "The Wheel of Time", label) }
    _ = follow(ann, "Wheel of Time", "3")
    _ = link_names(lee, "Wheel of Time", "The Wheel of Time")
    kill()
    start([])

    expect lee.get("/series/unmatched").json_at("series") == "[]"
    expect entries(ann) == ["Wheel of Time at 3, next 4"]
    expect ann.get("/follows").json_at("follows.0.is_catalogued") == "true"
    for query in ["", "?series=Wheel%20of%20Time", "?series=The%20Wheel%20of%20Time"] {
      expect waiting_rows(lee, query) == ["The Wheel of Time|4|ann@example.com|3"]
    }

    since = checkpoint()
    _ = send_record(script, "b3", "The Wheel of Time", "Book IV")
    expect send_record(script, "b4", "Wheel of Time", "4").status() == 201
    expect send_record(script, "b3", "Wheel of Time", "Book IV").status() == 409
    wait(1m)
    expect subjects(since, "ann") == ["Now at the library: The Wheel of Time, volume 4"]
  })
}

test "a half-volume under a linked name is next until the link is undone" {
  with_server(() => {
    (ann, lee, script) = (join_as("ann"), librarian(), cataloguer())
    _ = send_record(script, "b1", "Attack on Titan", "1-7")
    _ = send_record(script, "b2", "Shingeki no Kyojin", "7.5")
    since = checkpoint()
    _ = follow(ann, "Attack on Titan", "7")
    expect waiting_rows(lee, "") == ["Attack on Titan|8|ann@example.com|7"]

    _ = link_names(lee, "Shingeki no Kyojin", "Attack on Titan")
    expect entries(ann) == ["Attack on Titan at 7, next 7.5, held"]
    expect waiting_rows(lee, "") == []
    expect ann.get("/series?q=kyojin").json_at("series")
      == `[{"series":"Attack on Titan","other_names":["Shingeki no Kyojin"],`
        + `"held":["1","2","3","4","5","6","7","7.5"]}]`

    _ = send_record(script, "b3", "Attack on Titan", "8")
    _ = unlink_name(lee, "Shingeki no Kyojin")
    expect entries(ann) == ["Attack on Titan at 7, next 8, held"]
    wait(1m)
    expect subjects(since, "ann") == []
  })
}

test "a link that's made by mistake loses nothing" {
  with_server(() => {
    (ann, bo, lee, script) = (join_as("ann"), join_as("bo"), librarian(), cataloguer())
    _ = follow(ann, "Dragon Ball", "9")
    for patron in [ann, bo] { _ = follow(patron, "Dragon Ball Z", "3") }
    since = checkpoint()
    while_linked(lee, () => {
      expect entries(ann) == ["Dragon Ball at 9, next 10"]
      _ = send_record(script, "b1", "Dragon Ball", "4")
      wait(1m)
    })

    expect entries(ann) == ["Dragon Ball at 9, next 10", "Dragon Ball Z at 3, next 4"]
    expect entries(bo) == ["Dragon Ball Z at 3, next 4"]
    _ = send_record(script, "b2", "Dragon Ball Z", "4")
    wait(1m)
    [plain, z] = ["", " Z"].map(end => "Now at the library: Dragon Ball{end}, volume 4")
      else panic("there are two")
    expect subjects(since, "ann") == [z] and subjects(since, "bo") == [plain, z]
  })
}

test "a volume that a mistaken link made a reprint isn't mailed about or listed afterward" {
  with_server(() => {
    _ = send_record(cataloguer(), "b1", "Dragon Ball", "1-16")
    Library { ann, script, admin, since } = ann_waits_for_4("Dragon Ball Z")
    while_linked(admin, () => {
      expect send_record(script, "b2", "Dragon Ball Z", "4").status() == 201
    })

    wait(1m)
    expect subjects(since, "ann") == []
    expect waiting_rows(admin, "") == [] and undelivered(admin) == []
    expect entries(ann) == ["Dragon Ball Z at 3, next 4, held"]
  })
}

test "a mark lowers the further ones under linked names, and a drop drops them all" {
  with_server(() => {
    (ann, lee) = (join_as("ann"), librarian())
    _ = follow(ann, "Dragon Ball", "9")
    _ = follow(ann, "Dragon Ball Z", "3")
    while_linked(lee, () => {
      expect follow(ann, "Dragon Ball", "10").text_at("last_read") == "10"
    })

    expect entries(ann) == ["Dragon Ball at 10, next 11", "Dragon Ball Z at 3, next 4"]
    while_linked(lee, () => {
      expect follow(ann, "Dragon Ball Z", "5").text_at("next_unread") == "6"
    })

    expect entries(ann) == ["Dragon Ball at 5, next 6", "Dragon Ball Z at 5, next 6"]
    while_linked(lee, () => {
      expect entries(ann).size == 1
      expect ann.delete("/follows?series=Dragon%20Ball%20Z").status() == 204
    })

    expect entries(ann) == []
  })
}

fn while_linked(lee: TestClient, steps: fn()) {
  expect link_names(lee, "Dragon Ball Z", "Dragon Ball").status() == 204
  steps()
  expect unlink_name(lee, "Dragon Ball Z").status() == 204
}

test "a series can be dropped by a name that its patron never marked" {
  with_server(() => {
    (ann, lee) = (join_as("ann"), librarian())
    for name in ["A", "C"] { _ = link_names(lee, name, "B") }
    _ = follow(ann, "A", "1")
    expect ann.delete("/follows?series=C").status() == 204
    expect ann.delete("/follows?series=A").status() == 404
  })
}

test "the lists and the sheet have a linked series once, under its main name as a link spells it" {
  with_server(() => {
    (ann, bo, lee, script) = (join_as("ann"), join_as("bo"), librarian(), cataloguer())

    // Nothing is under B or Y, and Unused has neither a record nor a follower.
    for (name, series) in [("w", "B"), ("x", "B"), ("a", "Y"), ("c", "Y"), ("u", "Unused")] {
      _ = link_names(lee, name, series)
    }

    _ = link_names(lee, "n", "M")
    for name in ["w", "x", "m", "Z"] { _ = send_record(script, name, name, "Special") }
    for name in ["a", "c", "K", "m", "w", "x"] { _ = follow(ann, name, "1") }
    _ = follow(bo, "c", "2")

    expect pages(bo, "/series?limit=1", "series", "series") == [["B"], ["M"], ["Z"]]
    expect bo.get("/series?q=b").json_at("series.0.other_names") == `["w","x"]`
    expect pages(lee, "/series/unmatched?limit=1", "series", "series") == [["K"], ["Y"]]
    expect lee.get("/series/unmatched").int_at("series.1.followers") == 2
    expect waiting_rows(lee, "").map(row => copy row[..1]) == ["B", "K", "M", "Y", "Y"]
    expect pages(ann, "/follows?limit=1", "follows", "series").size == 4
  })
}
