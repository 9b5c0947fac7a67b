// These tests break each rule in `State.rules` on purpose. The routes never do, so nothing else
// would notice if a rule were weakened or removed.

// Returns whether the rules let `user_id` make this edit to `before`.
fn is_allowed(before: State, user_id: Str, make_edit: fn(edit State)) -> Bool {
  var after = copy before, tx = saved_state.fake_tx(user_id, Moment.epoch())
  make_edit(edit after)
  saved_state.run_rules(before, after, edit tx)
  tx.broken_rule is none
}

fn add_follow(edit state: State, patron: Str, series: Str) {
  state.follows.put((series, patron), Follow { series: "Saga", last_read: 6 })
}

// Ann has read Saga up to volume 3.
fn library() -> State {
  var state = State {}
  add_follow(edit state, "ann", "saga")
  state
}

test "a record is kept, and only a flagged one can change" {
  flagged = Record { series: "Saga", label: "?", span: none }
  readable = Record { series: "Saga", label: "1", span: Span { first: 2, last: 2 } }
  var before = State {}
  before.records.put("flagged", flagged)
  before.records.put("readable", readable)
  expect is_allowed(before, "script", state => state.records.put("flagged", readable))
  expect not is_allowed(before, "script", state => state.records.put("readable", flagged))
  expect not is_allowed(before, "script", state => state.records.remove("flagged"))
}

fn set_shelf(edit state: State, volumes: [Int]) {
  state.shelves.put("saga", Shelf { volumes: Set.of(volumes) })
}

test "a volume that's held stays held" {
  var before = State {}
  set_shelf(edit before, [2, 4])
  expect is_allowed(before, "script", state => set_shelf(edit state, [2, 4, 6]))
  expect not is_allowed(before, "script", state => set_shelf(edit state, [2, 6]))
  expect not is_allowed(before, "script", state => state.shelves.remove("saga"))
}

fn shelve_and_tell(edit state: State, volumes: [Int], patron: Str, volume: Int) {
  set_shelf(edit state, volumes)
  state.notices.put((patron, "saga", volume), Notice("b1"))
}

test "a notice is added only as its patron's next volume arrives" {
  var before = library()
  expect is_allowed(before, "script", state => shelve_and_tell(edit state, [8], "ann", 8))
  expect not is_allowed(before, "script", state => shelve_and_tell(edit state, [8], "bo", 8))
  expect not is_allowed(before, "script", state => shelve_and_tell(edit state, [10], "ann", 10))
  expect not is_allowed(before, "script", state => shelve_and_tell(edit state, [10], "ann", 8))

  set_shelf(edit before, [8])
  expect not is_allowed(before, "script", state => shelve_and_tell(edit state, [8], "ann", 8))
}

const anns_notice: NoticeKey = ("ann", "saga", 8)

fn library_with_notice(delivery: Delivery) -> State {
  var state = library()
  state.notices.put(anns_notice, Notice { record_id: "b1", delivery })
  state
}

fn edit_notice(edit state: State, make_edit: fn(edit Notice)) {
  _ = state.notices.update(anns_notice, make_edit)
}

test "a notice that has ended stays as it is, and none is simply queued again" {
  (from, to) = (each(Delivery.all), each(Delivery.all))
  is_fair = from == to or (from is :queued | :unconfirmed and to is not :queued)
  expect is_fair == is_allowed(library_with_notice(from), each("", "ann"), state => {
    edit_notice(edit state, notice => notice.delivery = to)
  })
}

test "only an unconfirmed notice can be put back" {
  delivery = each(Delivery.all)
  var after = library_with_notice(delivery)
  edit_notice(edit after, notice => notice.put_back())
  expected = if delivery is :unconfirmed { :queued } else { delivery }
  expect after.notices.get(anns_notice)?.delivery == expected
  expect is_allowed(library_with_notice(delivery), "", state => {
    edit_notice(edit state, notice => notice.put_back())
  })
}

test "a notice starts in the queue, keeps its record, and is removed only by its patron" {
  expect not is_allowed(library(), "script", state => {
    shelve_and_tell(edit state, [8], "ann", 8)
    edit_notice(edit state, notice => notice.delivery = :sent)
  })

  before = library_with_notice(each(Delivery.all))
  expect not is_allowed(before, "", state => edit_notice(edit state, n => n.record_id = "b2"))
  expect not is_allowed(before, "", state => state.notices.remove(anns_notice))
  expect is_allowed(before, "ann", state => state.notices.remove(anns_notice))
}

test "a patron can change only their own follows" {
  expect is_allowed(library(), "ann", state => state.follows.remove(("saga", "ann")))
  expect not is_allowed(library(), "bo", state => state.follows.remove(("saga", "ann")))
  expect not is_allowed(library(), "bo", state => add_follow(edit state, "ann", "dune"))
}

test "a patron follows at most 1,000 series" {
  for (more, is_within) in [(999, true), (1_000, false)] {
    expect is_within == is_allowed(library(), "ann", state => {
      for i in 0..more { add_follow(edit state, "ann", "{i}") }
    })
  }
}

test "a removed patron's rows are deleted, and nobody else's are" {
  var state = library(), tx = saved_state.fake_tx("ann", Moment.epoch())
  add_follow(edit state, "bo", "saga")
  for patron in ["ann", "bo"] { shelve_and_tell(edit state, [8], patron, 8) }
  state.remove_member(edit tx, "ann")
  expect state.notices.all().keys() == [("bo", "saga", 8)]
  expect state.follows.all().keys() == [("saga", "bo")]
}
