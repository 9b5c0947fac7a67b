// These tests break each rule in `State.rules` on purpose. The routes never do, so nothing else
// would notice if a rule were weakened or removed.
import ./volumes { volume_text }

// Returns the name of the first rule that this edit to `before` breaks, if `user_id` makes it.
fn broken_rule(before: State, user_id: Str, make_edit: fn(edit State)) -> Text? {
  var after = copy before, tx = saved_state.fake_tx(user_id, Moment.epoch())
  make_edit(edit after)
  saved_state.run_rules(before, after, edit tx)
  "{(try tx.broken_rule).text()}"
}

fn is_allowed(before: State, user_id: Str, make_edit: fn(edit State)) -> Bool {
  broken_rule(before, user_id, make_edit) is none
}

const script = "key:1"

fn add_follow(edit state: State, patron: Str, series: Str) {
  state.follows.put((series, patron), Follow { series: "Saga", last_read: 6 })
}

// Ann has read Saga up to volume 3.
fn library() -> State {
  var state = State {}
  add_follow(edit state, "ann", "saga")
  state
}

fn put_record(edit state: State, id: Str, series: SeriesName, label: Label) {
  state.records.put(id, Record { series, label, span: read_label(label) })
}

fn set_shelf(edit state: State, volumes: [Int]) {
  state.shelves.put("saga", Shelf { volumes: Set.of(volumes) })
}

// Saves a record of Saga, and leaves just `volumes` on the shelf.
fn catalog(edit state: State, id: Str, label: Label, volumes: [Int]) {
  put_record(edit state, id, "Saga", label)
  set_shelf(edit state, volumes)
}

test "a record is kept, and only a flagged one can change" {
  rule = "a record is kept, and only a flagged one can change"
  var before = State {}
  put_record(edit before, "flagged", "Saga", "?")
  catalog(edit before, "readable", "1", [2])
  expect is_allowed(before, script, state => put_record(edit state, "flagged", "Saga", "1"))
  expect broken_rule(before, script, state => put_record(edit state, "readable", "Saga", "?"))
    == rule
  expect broken_rule(before, script, state => state.records.remove("flagged")) == rule
}

test "only the script's key can save a record" {
  expect broken_rule(State {}, each("ann", ""), state => put_record(edit state, "b1", "Saga", "?"))
    == "only the script's key can save a record"
}

test "a record's range is its label's" {
  (label, span) = each(
    ("4?", some(Span { first: 8, last: 8 })),
    ("5", some(Span { first: 8, last: 8 })),
    ("4", none),
  )
  expect "a record's range is its label's" == broken_rule(State {}, script, state => {
    state.records.put("b1", Record { series: "Saga", label, span })
    if span is not none { set_shelf(edit state, [8]) }
  })
}

test "a record's volumes are held" {
  rule = "a record's volumes are held"
  expect is_allowed(State {}, script, state => catalog(edit state, "b1", "1-3", [2, 4, 6]))
  for volumes in [[4, 6], [2, 6], [2, 4]] {
    expect broken_rule(State {}, script, state => catalog(edit state, "b1", "1-3", volumes)) == rule
  }

  expect rule == broken_rule(State {}, script, state => {
    put_record(edit state, "b1", "Dune", "1")
    set_shelf(edit state, [2])
  })
}

test "a volume is shelved only with its record" {
  rule = "a volume is shelved only with its record"
  expect broken_rule(State {}, script, state => set_shelf(edit state, [2])) == rule
  expect broken_rule(State {}, script, state => catalog(edit state, "b1", "1?", [2])) == rule
  expect broken_rule(State {}, script, state => catalog(edit state, "b1", "1-2", [2, 3, 4])) == rule
  expect rule == broken_rule(State {}, script, state => {
    catalog(edit state, "b1", "1", [2])
    state.shelves.put("dune", state.shelf("saga"))
  })

  expect is_allowed(State {}, script, state => {
    catalog(edit state, "b1", "1", [2])
    catalog(edit state, "b2", "2", [2, 4])
  })
}

test "a volume that's held stays held" {
  rule = "a volume that's held stays held"
  var before = State {}
  catalog(edit before, "b1", "1-2", [2, 4])
  expect is_allowed(before, script, state => catalog(edit state, "b2", "3", [2, 4, 6]))
  expect broken_rule(before, script, state => catalog(edit state, "b2", "3", [2, 6])) == rule
  expect broken_rule(before, script, state => state.shelves.remove("saga")) == rule
}

// Catalogues the first volume of Saga that the library holds, and adds a notice of `told`.
fn shelve_and_tell(edit state: State, held: Int, patron: Str, told: Int) {
  catalog(edit state, "b1", volume_text(held), [held])
  state.notices.put((patron, "saga", told), Notice("b1"))
}

test "a notice is added only as its patron's next volume arrives" {
  rule = "a notice is added only as its patron's next volume arrives"
  var before = library()
  expect is_allowed(before, script, state => shelve_and_tell(edit state, 8, "ann", 8))
  expect broken_rule(before, script, state => shelve_and_tell(edit state, 8, "bo", 8)) == rule
  expect broken_rule(before, script, state => shelve_and_tell(edit state, 10, "ann", 10)) == rule
  expect broken_rule(before, script, state => shelve_and_tell(edit state, 10, "ann", 8)) == rule

  catalog(edit before, "b0", "4", [8])
  expect broken_rule(before, script, state => shelve_and_tell(edit state, 8, "ann", 8)) == rule
}

test "a notice's record has its volume" {
  var before = library()
  put_record(edit before, "earlier", "Saga", "3")
  put_record(edit before, "other series", "Dune", "4")
  record_id = each("earlier", "other series", "missing")
  expect "a notice's record has its volume" == broken_rule(before, script, state => {
    catalog(edit state, "b1", "4", [8])
    state.notices.put(anns_notice, Notice(record_id))
  })
}

const anns_notice: NoticeKey = ("ann", "saga", 8)

fn library_with_notice(delivery: Delivery) -> State {
  var state = library()
  state.notices.put(anns_notice, Notice { record_id: "b1", delivery })
  state
}

fn edit_notice(edit state: State, make_edit: fn(edit Notice)) {
  _ = state.notices.update(anns_notice, make_edit)
}

test "a notice that has ended stays as it is, and none is simply queued again" {
  (from, to) = (each(Delivery.all), each(Delivery.all))
  is_fair = from == to or (from is :queued | :unconfirmed and to is not :queued)
  expect is_fair == is_allowed(library_with_notice(from), each("", "ann"), state => {
    edit_notice(edit state, notice => notice.delivery = to)
  })
}

test "only an unconfirmed notice can be put back" {
  delivery = each(Delivery.all)
  var after = library_with_notice(delivery)
  edit_notice(edit after, notice => notice.put_back())
  expected = if delivery is :unconfirmed { :queued } else { delivery }
  expect after.notices.get(anns_notice)?.delivery == expected
  expect is_allowed(library_with_notice(delivery), "", state => {
    edit_notice(edit state, notice => notice.put_back())
  })
}

test "a notice starts in the queue, keeps its record, and is removed only by its patron" {
  expect not is_allowed(library(), script, state => {
    shelve_and_tell(edit state, 8, "ann", 8)
    edit_notice(edit state, notice => notice.delivery = :sent)
  })

  before = library_with_notice(each(Delivery.all))
  expect not is_allowed(before, "", state => edit_notice(edit state, n => n.record_id = "b2"))
  expect not is_allowed(before, "", state => state.notices.remove(anns_notice))
  expect is_allowed(before, "ann", state => state.notices.remove(anns_notice))
}

test "a patron can change only their own follows" {
  expect is_allowed(library(), "ann", state => state.follows.remove(("saga", "ann")))
  expect not is_allowed(library(), "bo", state => state.follows.remove(("saga", "ann")))
  expect not is_allowed(library(), "bo", state => add_follow(edit state, "ann", "dune"))
}

test "a patron follows at most 1,000 series" {
  for (more, is_within) in [(999, true), (1_000, false)] {
    expect is_within == is_allowed(library(), "ann", state => {
      for i in 0..more { add_follow(edit state, "ann", "{i}") }
    })
  }
}

test "a change that's excused from the rules doesn't excuse the next one" {
  expect is_allowed(library(), "", state => {
    state.follows.remove(("saga", "ann"))
    state.excuse_from_rules()
  })

  var repaired = library()
  repaired.excuse_from_rules()
  expect not is_allowed(repaired, "", state => state.follows.remove(("saga", "ann")))
}

test "a removed patron's rows are deleted, and nobody else's are" {
  var state = library(), tx = saved_state.fake_tx("ann", Moment.epoch())
  add_follow(edit state, "bo", "saga")
  for patron in ["ann", "bo"] { shelve_and_tell(edit state, 8, patron, 8) }
  state.remove_member(edit tx, "ann")
  expect state.notices.all().keys() == [("bo", "saga", 8)]
  expect state.follows.all().keys() == [("saga", "bo")]
}
