import server/scenarios { anonymous }
import ./scenes { cataloguer, follow, join_as, send_record, with_server }

with scenarios

test "a series is followed once, however it's typed" {
  with_server(() => {
    ann = join_as("ann")
    expect follow(ann, "One Piece", "0").status() == 200
    expect follow(ann, "one  PIECE", "Book III").status() == 200
    expect follow(ann, " ", "1").status() == 400
    expect follow(anonymous(), "Dune", "1").status() == 401
    expect ann.get("/follows").int_at("follows.size") == 1
    expect ann.get("/follows").text_at("follows.0.last_read") == "3"
  })
}

test "an omnibus marks its last volume, and an unreadable mark changes nothing" {
  with_server(() => {
    ann = join_as("ann")
    expect follow(ann, "Saga", "Omnibus 4–6").text_at("last_read") == "6"
    expect follow(ann, "Saga", each("the blue one", "Book CD")).status() == 400
    expect ann.get("/follows").text_at("follows.0.last_read") == "6"
  })
}

test "a patron pages through their follows, and can drop only their own" {
  with_server(() => {
    (ann, bo) = (join_as("ann"), join_as("bo"))
    for series in ["Saga", "Fate/Zero"] { _ = follow(ann, series, "1") }
    first = ann.get("/follows?limit=1")
    expect first.text_at("follows.0.series") == "Fate/Zero"
    expect ann.get("/follows?from={first.text_at("next")}").text_at("follows.0.series") == "Saga"

    expect bo.delete("/follows?series=fate/zero").status() == 404
    expect ann.delete("/follows?series=fate/zero").status() == 204
    expect ann.get("/follows").int_at("follows.size") == 1
  })
}

test "a patron sees their next volume, and whether the library holds it" {
  with_server(() => {
    (ann, script) = (join_as("ann"), cataloguer())
    _ = send_record(script, "b1", "SAGA", "Omnibus 1-3")
    expect follow(ann, "Saga", "2").body
      == `{"series":"Saga","last_read":"2","next_unread":"3","is_held":true,"is_catalogued":true}`
    expect follow(ann, "Saga", "3").body
      == `{"series":"Saga","last_read":"3","next_unread":"4","is_held":false,"is_catalogued":true}`

    _ = send_record(script, "b2", "Saga", "3.5")
    expect ann.get("/follows").json_at("follows.0")
      == `{"series":"Saga","last_read":"3","next_unread":"3.5","is_held":true,"is_catalogued":true}`
  })
}

test "a follow says whether its series has a record, flagged or not" {
  with_server(() => {
    (ann, script) = (join_as("ann"), cataloguer())
    _ = send_record(script, "b1", "The Wheel of Time", "1-3")
    expect follow(ann, "Wheel of Time", "3").json_at("is_catalogued") == "false"
    expect ann.get("/follows").json_at("follows.0.is_catalogued") == "false"

    _ = send_record(script, "b2", "WHEEL OF TIME", each("1", "Special"))
    expect ann.get("/follows").json_at("follows.0.is_catalogued") == "true"
    expect follow(ann, "Wheel of Time", "3").json_at("is_catalogued") == "true"
  })
}
