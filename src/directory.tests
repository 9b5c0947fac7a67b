import server/scenarios { TestClient, anonymous }
import ./scenes { cataloguer, follow, join_as, pages, send_record, with_server }

with scenarios

fn found(reader: TestClient, query: Str) -> List<Text> {
  pages(reader, "/series?q={query.percent_encode()}", "series", "series")
    .flat_map(page => copy page)
}

test "a member finds each series that has a record, flagged or not" {
  with_server(() => {
    (ann, bo, script) = (join_as("ann"), join_as("bo"), cataloguer())
    _ = send_record(script, "b1", "The Wheel of Time", "1-3")
    _ = send_record(script, "b2", "The Wheel of Time", "5")
    _ = send_record(script, "b3", "Pokémon Adventures", "Special")
    _ = follow(ann, "Wheel of Time", "3")

    wheel = `{"series":"The Wheel of Time","other_names":[],"held":["1","2","3","5"]}`
    pokemon = `{"series":"Pokémon Adventures","other_names":[],"held":[]}`
    expect bo.get("/series?q=wheel").json_at("series") == "[{wheel}]"
    expect bo.get("/series?q=POKEMON").json_at("series") == "[{pokemon}]"
    expect bo.get("/series").json_at("series") == "[{pokemon},{wheel}]"
    for outsider in [anonymous(), script] { expect outsider.get("/series").status() == 401 }
  })
}

test "held volumes are in rising order, however they arrived" {
  with_server(() => {
    script = cataloguer()
    for label in ["10", "9.5", "2", "0"] { _ = send_record(script, label, "Saga", label) }
    expect join_as("bo").get("/series").json_at("series.0.held") == `["0","2","9.5","10"]`
  })
}

test "a search compares as names do, ignores accents, and can't be blank" {
  with_server(() => {
    (bo, script) = (join_as("bo"), cataloguer())
    for name in ["JoJo’s Bizarre", "Pokemon", "Pokémon", "ガン"] {
      _ = send_record(script, name, name, "1")
    }

    expect found(bo, " O'S \u{a0}bi\u{200b}z ") == ["JoJo’s Bizarre"]
    for query in ["kem", "KÉM", "ke\u{301}m"] { expect found(bo, query) == ["Pokemon", "Pokémon"] }
    expect found(bo, "ガ") == ["ガン"]
    for query in ["カ", "jojos", "x".repeat(300)] { expect found(bo, query) == [] }
    for query in ["", " ", "\u{3000}", "\u{200b}", "\u{301}"] {
      expect bo.get("/series?q={query.percent_encode()}").status() == 400
    }
  })
}

test "a flagged record that's corrected to another series no longer lists the first" {
  with_server(() => {
    script = cataloguer()
    _ = send_record(script, "b1", "Sgaa", "?")
    _ = send_record(script, "b1", "Saga", "?")
    expect found(join_as("bo"), "a") == ["Saga"]
  })
}

test "the pages of series have each one once, in order of name" {
  with_server(() => {
    (bo, script) = (join_as("bo"), cataloguer())

    // The last has the longest key. upgrade.tests has an empty one.
    names: List<Text> = ["!", "a&b=%", "Saga", "saga 2", "Z", "\u{1d160}".repeat(200)]
    for at, name in names.reversed() + names { _ = send_record(script, "b{at}", name, "1") }
    for limit in [1, 2, 6, 200] {
      expect pages(bo, "/series?limit={limit}", "series", "series")
        == names.chunks(limit).map(page => copy page)
    }

    expect pages(bo, "/series?limit=1&q=saga", "series", "series") == [["Saga"], ["saga 2"]]
    expect bo.get("/series?from=nonsense").body == bo.get("/series").body
  })
}

test "the list of series is the same whatever anyone follows" {
  with_server(() => {
    (ann, bo, script) = (join_as("ann"), join_as("bo"), cataloguer())
    _ = send_record(script, "b1", "Dune", "1")
    _ = send_record(script, "b2", "Saga", "1")
    paths = ["/series", "/series?limit=1", "/series?q=emma"]
    before = paths.map(path => bo.get(path).body)
    for name in ["DUNE", "Emma"] { _ = follow(ann, name, "3") }
    expect paths.map(path => bo.get(path).body) == before
  })
}
