import tasks
import server/scenarios { Reply, anonymous, kill, start }
import ./scenes {
  cataloguer, follow, join_as, librarian, link_names, pages, unlink_name, with_server,
}

with scenarios

test "only librarians make, undo and list links" {
  with_server(() => {
    lee = librarian()
    expect link_names(lee, "A", "B").status() == 204
    for (caller, status) in [(join_as("ann"), 403), (cataloguer(), 401), (anonymous(), 401)] {
      expect link_names(caller, "C", "B").status() == status
      expect unlink_name(caller, "A").status() == status
      expect caller.get("/links").status() == status
    }
  })
}

test "a link is between two different names, makes no chain, and outlasts a restart" {
  with_server(() => {
    lee = librarian()
    for (name, series) in [("saga", "SAGA"), (" ", "Saga"), ("Saga", "")] {
      expect link_names(lee, name, series).status() == 400
    }

    for (name, series) in [("A", "B"), ("A", "B"), ("a", "b")] {
      expect link_names(lee, name, series).status() == 204
    }

    for (name, series) in [("A", "C"), ("B", "C"), ("C", "A"), ("B", "A")] {
      expect link_names(lee, name, series).status() == 409
    }

    for name in ["B", "C"] { expect unlink_name(lee, name).status() == 404 }
    kill()
    start([])
    expect lee.get("/links").json_at("links") == `[{"name":"A","series":"B"}]`

    expect unlink_name(lee, "a").status() == 204
    expect unlink_name(lee, "A").status() == 404
    expect link_names(lee, "B", "A").status() == 204
  })
}

test "a link that's refused says why" {
  with_server(() => {
    lee = librarian()
    expect link_names(lee, "A", "B").status() == 204
    expect conflict(link_names(lee, "A", "C")) == "linked_elsewhere"
    expect conflict(link_names(lee, "B", "C")) == "name_has_other_names"
    expect conflict(link_names(lee, "C", "A")) == "series_is_another_name"
    expect link_names(lee, "a", "A").status() == 400

    for i in 0..19 { expect link_names(lee, "{i}", "B").status() == 204 }
    expect conflict(link_names(lee, "One more", "B")) == "too_many_names"
  })
}

fn conflict(reply: Reply) -> Text {
  expect reply.status() == 409
  reply.text_at("error")
}

test "a series has up to 20 other names, which are listed in order" {
  with_server(() => {
    lee = librarian()
    names = List.filled_by(20, i => "{if i % 2 == 0 { "name" } else { "NAME" }} {10 + i}")
    for name in names.reversed() { expect link_names(lee, name, "B").status() == 204 }
    expect link_names(lee, "One more", "B").status() == 409
    expect link_names(lee, names[0], "B").status() == 204
    expect pages(lee, "/links?limit=7", "links", "name") == names.chunks(7).map(page => copy page)

    _ = unlink_name(lee, names[0])
    expect link_names(lee, "One more", "B").status() == 204
  })
}

test "each linked name that a patron marks counts toward their 1,000 follows" {
  set_time_limit(2m)
  with_server(() => {
    (ann, lee) = (join_as("ann"), librarian())
    _ = link_names(lee, "Another", "0")
    for i in 0..1_000 { expect follow(ann, "{i}", "1").status() == 200 }
    expect follow(ann, "Another", "0").status() == 409
    expect ann.get("/follows").text_at("follows.0.last_read") == "1"
    expect follow(ann, "0", "2").status() == 200
  })
}

test "of links that are made together and would form a chain, one is made" {
  with_server(() => {
    lee = librarian()
    names = ["A", "B", "C"]
    simulate(only: [], () => {
      replies = tasks.map_index(3, i => link_names(lee, names[i], names[(i + 1) % 3]))
      expect replies.map(reply => reply.status()).sorted() == [204, 409, 409]
    })
  })
}
