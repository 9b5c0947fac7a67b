// Which names of series the routes take, and which of them match.
import server/scenarios { Reply, TestClient, checkpoint, wait }
import ./scenes {
  Library, ann_waits_for_4, cataloguer, follow, join_as, link_names, log_in, send_record, subjects,
  with_server,
}

with scenarios

// Sends the name in a mark, a record and each side of a link.
fn send_everywhere(
  name: Str,
  patron: TestClient,
  script: TestClient,
  admin: TestClient,
) -> List<Reply> {
  [
    follow(patron, name, "3"),
    send_record(script, "b1", name, "4"),
    link_names(admin, name, "Dune"),
    link_names(admin, "Dune", name),
  ]
}

test "a name that looks blank or has two lines is refused as a blank one is" {
  with_server(() => {
    (ann, script, admin) = (join_as("ann"), cataloguer(), log_in("admin"))
    name = each("\u{200b}", "\u{ad} \u{200b}", "Saga\u{2028}Two", "Saga\u{2029}Two")
    replies = send_everywhere(name, ann, script, admin)
    expect replies.map(reply => reply.status()) == [400, 400, 400, 400]
    expect replies.map(reply => copy reply.body)
      == send_everywhere(" ", ann, script, admin).map(reply => copy reply.body)
  })
}

test "a name with an invisible character in it is still its series'" {
  with_server(() => {
    Library { script, since, .. } = ann_waits_for_4("Saga")
    expect send_record(script, "b1", "Sa\u{200b}ga", "4").status() == 201
    wait(5s)
    expect subjects(since, "ann").size == 1
  })
}

test "the width of a gap doesn't matter to a name, but where it is does, and so does a dotless i" {
  with_server(() => {
    (ann, script) = (join_as("ann"), cataloguer())
    for name in ["Fate/Zero", "Kırmızı", "One  Piece"] { _ = follow(ann, name, "0") }
    since = checkpoint()
    for name in ["Fate / Zero", "KIRMIZI", "ONE PIECE"] { _ = send_record(script, name, name, "1") }
    wait(1m)
    expect subjects(since, "ann") == ["Now at the library: ONE PIECE, volume 1"]
    expect log_in("admin").get("/series/unmatched").json_at("series")
      == `[{"series":"Fate/Zero","followers":1},{"series":"Kırmızı","followers":1}]`
  })
}
