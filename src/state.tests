// These tests break each rule in state_rules.stet on purpose. The routes never do, so nothing else
// would notice if a rule were weakened or removed.
import ./volumes { volume_text }

// Returns the name of the first rule that this edit to `before` breaks, if `user_id` makes it.
fn broken_rule(before: State, user_id: Str, make_edit: fn(edit State), role: Int = 0) -> Text? {
  var after = copy before, tx = saved_state.fake_tx(user_id, Moment.epoch(), role: role)
  make_edit(edit after)
  saved_state.run_rules(before, after, edit tx)
  "{(try tx.broken_rule).text()}"
}

fn is_allowed(before: State, user_id: Str, make_edit: fn(edit State)) -> Bool {
  broken_rule(before, user_id, make_edit) is none
}

const script = "key:1"

fn add_follow(edit state: State, patron: Str, series: Str) {
  state.follows.put((series, patron), Follow { series: "Saga", last_read: 6 })
}

// Ann has read Saga up to volume 3.
fn library() -> State {
  var state = State {}
  add_follow(edit state, "ann", "saga")
  state
}

fn put_record(edit state: State, id: Str, series: SeriesName, label: Label) {
  state.records.put(id, Record { series, label, span: read_label(label) })
}

fn set_shelf(edit state: State, volumes: [Int]) {
  state.shelves.put("saga", Shelf { volumes: Set.of(volumes) })
}

// Saves a record of Saga, and leaves just `volumes` on the shelf.
fn catalog(edit state: State, id: Str, label: Label, volumes: [Int]) {
  put_record(edit state, id, "Saga", label)
  set_shelf(edit state, volumes)
}

test "a record is kept, and only a flagged one can change" {
  rule = "a record is kept, and only a flagged one can change"
  var before = State {}
  put_record(edit before, "flagged", "Saga", "?")
  catalog(edit before, "readable", "1", [2])
  expect is_allowed(before, script, state => put_record(edit state, "flagged", "Saga", "1"))
  expect broken_rule(before, script, state => put_record(edit state, "readable", "Saga", "?"))
    == rule
  expect broken_rule(before, script, state => state.records.remove("flagged")) == rule
}

test "only the script's key can save a record" {
  expect broken_rule(State {}, each("ann", ""), state => put_record(edit state, "b1", "Saga", "?"))
    == "only the script's key can save a record"
}

test "a record's range is its label's" {
  (label, span) = each(
    ("4?", some(Span { first: 8, last: 8 })),
    ("5", some(Span { first: 8, last: 8 })),
    ("4", none),
  )
  expect "a record's range is its label's" == broken_rule(State {}, script, state => {
    state.records.put("b1", Record { series: "Saga", label, span })
    if span is not none { set_shelf(edit state, [8]) }
  })
}

test "a record's volumes are held" {
  rule = "a record's volumes are held"
  expect is_allowed(State {}, script, state => catalog(edit state, "b1", "1-3", [2, 4, 6]))
  for volumes in [[4, 6], [2, 6], [2, 4]] {
    expect broken_rule(State {}, script, state => catalog(edit state, "b1", "1-3", volumes)) == rule
  }

  expect rule == broken_rule(State {}, script, state => {
    put_record(edit state, "b1", "Dune", "1")
    set_shelf(edit state, [2])
  })
}

test "a volume is shelved only with its record" {
  rule = "a volume is shelved only with its record"
  expect broken_rule(State {}, script, state => set_shelf(edit state, [2])) == rule
  expect broken_rule(State {}, script, state => catalog(edit state, "b1", "1?", [2])) == rule
  expect broken_rule(State {}, script, state => catalog(edit state, "b1", "1-2", [2, 3, 4])) == rule
  expect rule == broken_rule(State {}, script, state => {
    catalog(edit state, "b1", "1", [2])
    state.shelves.put("dune", state.shelf("saga"))
  })

  expect is_allowed(State {}, script, state => {
    catalog(edit state, "b1", "1", [2])
    catalog(edit state, "b2", "2", [2, 4])
  })
}

test "a volume that's held stays held" {
  rule = "a volume that's held stays held"
  var before = State {}
  catalog(edit before, "b1", "1-2", [2, 4])
  expect is_allowed(before, script, state => catalog(edit state, "b2", "3", [2, 4, 6]))
  expect broken_rule(before, script, state => catalog(edit state, "b2", "3", [2, 6])) == rule
  expect broken_rule(before, script, state => state.shelves.remove("saga")) == rule
}

// Catalogues the first volume of Saga that the library holds, and adds a notice of `told`.
fn shelve_and_tell(edit state: State, held: Int, patron: Str, told: Int) {
  catalog(edit state, "b1", volume_text(held), [held])
  state.notices.put((patron, "saga", told), Notice("b1"))
}

test "a notice is added only as its patron's next volume arrives" {
  rule = "a notice is added only as its patron's next volume arrives"
  var before = library()
  expect is_allowed(before, script, state => shelve_and_tell(edit state, 8, "ann", 8))
  expect broken_rule(before, script, state => shelve_and_tell(edit state, 8, "bo", 8)) == rule
  expect broken_rule(before, script, state => shelve_and_tell(edit state, 10, "ann", 10)) == rule
  expect broken_rule(before, script, state => shelve_and_tell(edit state, 10, "ann", 8)) == rule

  catalog(edit before, "b0", "4", [8])
  expect broken_rule(before, script, state => shelve_and_tell(edit state, 8, "ann", 8)) == rule
}

test "under linked names, a notice goes by the furthest mark and by every name's shelf" {
  rule = "a notice is added only as its patron's next volume arrives"
  var before = State {}
  add_follow(edit before, "ann", "a")
  expect broken_rule(before, script, state => shelve_and_tell(edit state, 8, "ann", 8)) == rule
  for name in ["a", "saga"] { put_link(edit before, name, "main") }
  expect is_allowed(before, script, state => shelve_and_tell(edit state, 8, "ann", 8))

  // Under the main name, she has read it, or it's a reprint, or 3.5 comes first.
  if each(true, false) {
    before.follows.put(("main", "ann"), Follow { series: "Main", last_read: 8 })
  } else {
    before.shelves.put("main", Shelf { volumes: Set.of([each(8, 7)]) })
  }

  expect broken_rule(before, script, state => shelve_and_tell(edit state, 8, "ann", 8)) == rule
}

test "a notice's record has its volume" {
  var before = library()
  put_record(edit before, "earlier", "Saga", "3")
  put_record(edit before, "other series", "Dune", "4")
  record_id = each("earlier", "other series", "missing")
  expect "a notice's record has its volume" == broken_rule(before, script, state => {
    catalog(edit state, "b1", "4", [8])
    state.notices.put(anns_notice, Notice(record_id))
  })
}

const anns_notice: NoticeKey = ("ann", "saga", 8)

fn library_with_notice(delivery: Delivery) -> State {
  var state = library()
  state.notices.put(anns_notice, Notice { record_id: "b1", delivery })
  state
}

fn edit_notice(edit state: State, make_edit: fn(edit Notice)) {
  _ = state.notices.update(anns_notice, make_edit)
}

test "a notice that has ended stays as it is, and none is simply queued again" {
  (from, to) = (each(Delivery.all), each(Delivery.all))
  is_fair = from == to
    or (from is :queued | :unconfirmed and to is not :queued)
    or (from, to) is (:failed, :failed_in_backup) | (:failed_in_backup, :unconfirmed)
  expect is_fair == is_allowed(library_with_notice(from), each("", "ann"), state => {
    edit_notice(edit state, notice => notice.delivery = to)
  })
}

test "only an unconfirmed notice can be requeued" {
  delivery = each(Delivery.all)
  var after = library_with_notice(delivery)
  edit_notice(edit after, notice => notice.requeue())
  expected = if delivery is :unconfirmed { :queued } else { delivery }
  expect after.notices.get(anns_notice)?.delivery == expected
  expect is_allowed(library_with_notice(delivery), "", state => {
    edit_notice(edit state, notice => notice.requeue())
  })
}

test "a notice starts in the queue, keeps its record, and is removed only by its patron" {
  expect not is_allowed(library(), script, state => {
    shelve_and_tell(edit state, 8, "ann", 8)
    edit_notice(edit state, notice => notice.delivery = :sent)
  })

  before = library_with_notice(each(Delivery.all))
  expect not is_allowed(before, "", state => edit_notice(edit state, n => n.record_id = "b2"))
  expect not is_allowed(before, "", state => state.notices.remove(anns_notice))
  expect is_allowed(before, "ann", state => state.notices.remove(anns_notice))
}

test "while the server catches up, a notice starts as unconfirmed" {
  var before = library()
  before.set_catching_up(true)
  delivery = each(Delivery.all)
  expect (delivery is :unconfirmed) == is_allowed(before, script, state => {
    shelve_and_tell(edit state, 8, "ann", 8)
    edit_notice(edit state, notice => notice.delivery = delivery)
  })
}

test "catching up ends only once the queue is empty" {
  delivery = each(Delivery.all)
  var before = library_with_notice(delivery)
  before.set_catching_up(true)
  expect (delivery is not :queued) == is_allowed(before, "", state => state.set_catching_up(false))
}

test "catching up begins only once no mail can be tried again" {
  delivery = each(Delivery.all)
  expect (delivery is not :failed)
    == is_allowed(library_with_notice(delivery), "", state => state.set_catching_up(true))
}

test "a patron can change only their own follows" {
  expect is_allowed(library(), "ann", state => state.follows.remove(("saga", "ann")))
  expect not is_allowed(library(), "bo", state => state.follows.remove(("saga", "ann")))
  expect not is_allowed(library(), "bo", state => add_follow(edit state, "ann", "dune"))
}

test "a patron follows at most 1,000 series" {
  for (more, is_within) in [(999, true), (1_000, false)] {
    expect is_within == is_allowed(library(), "ann", state => {
      for i in 0..more { add_follow(edit state, "ann", "{i}") }
    })
  }
}

fn put_link(edit state: State, name: Str, main: Str) {
  state.links.put(name, Link { name, series: main, main })
}

// Returns the first rule that's broken if Ann, as a librarian, makes this edit.
fn broken_by_librarian(before: State, make_edit: fn(edit State)) -> Text? {
  broken_rule(before, "ann", make_edit, role: librarian_role)
}

test "a new name is legible" {
  rule = "a new name is legible"
  name: SeriesName = each("\u{200b}", "Saga\u{2028}Two")
  follow = Follow { series: name, last_read: 6 }
  expect broken_rule(State {}, script, state => put_record(edit state, "b1", name, "?")) == rule
  expect broken_rule(library(), "ann", state => state.follows.put(("saga", "ann"), follow)) == rule
  expect broken_by_librarian(State {}, state => put_link(edit state, name, "b")) == rule
  expect broken_by_librarian(State {}, state => put_link(edit state, "a", name)) == rule

  var before = State {}
  before.follows.put(("saga", "ann"), follow)
  expect is_allowed(before, "ann", state => {
    state.follows.put(("saga", "ann"), Follow { ..follow, last_read: 2 })
  })
}

test "only a librarian can change a link" {
  rule = "only a librarian can change a link"
  var before = State {}
  put_link(edit before, "a", "b")
  expect broken_by_librarian(before, state => put_link(edit state, "c", "b")) is none
  expect broken_rule(before, "ann", state => put_link(edit state, "c", "b")) == rule
  expect broken_rule(before, "ann", state => state.links.remove("a")) == rule
}

test "only a librarian can queue a notice again, and only if it failed" {
  delivery = each(Delivery.all)
  before = library_with_notice(delivery)
  expect (delivery is :queued | :failed)
    == (broken_by_librarian(before, state => queue_notice(edit state)) is none)
  expect broken_rule(library_with_notice(:failed), each("", "ann", script), queue_notice)
    == "only a librarian can have failed mail tried again"
}

fn queue_notice(edit state: State) { edit_notice(edit state, notice => notice.delivery = :queued) }

test "links make no chain" {
  var before = State {}
  put_link(edit before, "a", "b")
  (name, main) = each(("b", "c"), ("c", "a"), ("b", "a"), ("c", "c"))
  expect broken_by_librarian(before, state => put_link(edit state, name, main))
    == "links make no chain"
}

test "a series has at most 20 other names" {
  count = each(20, 21)
  broken = broken_by_librarian(State {}, state => {
    for i in 0..count { put_link(edit state, "{i}", "saga") }
  })

  expect broken == if count == 20 { none } else { some("a series has at most 20 other names") }
}

test "a link changes no other row" {
  table_name = each("shelves", "follows", "notices")
  expect "a link changes no other row"
    == broken_by_librarian(library_with_notice(:queued), state => {
      put_link(edit state, "saga", "the saga")
      match table_name {
        "shelves" => set_shelf(edit state, [])
        "follows" => state.follows.remove(("saga", "ann"))
        else => state.notices.remove(anns_notice)
      }
    })
}

// These rows are under a key that no name has any more. Ann's notice is of volume 4.
fn misfiled_library(delivery: Delivery) -> State {
  var state = State {}
  put_record(edit state, "b1", "Saga", "4")
  put_record(edit state, "flagged", "Saga", "?")
  state.shelves.put("SAGA", Shelf { volumes: Set.of([8]) })
  add_follow(edit state, "ann", "SAGA")
  state.notices.put(misfiled_notice, Notice { record_id: "b1", delivery })
  state
}

const misfiled_notice: NoticeKey = ("ann", "SAGA", 8)

// Returns the first rule that's broken by a fair merge of that library, followed by `more`.
fn broken_by_merge(before: State, more: fn(edit State)) -> Text? {
  broken_rule(before, "", state => {
    set_shelf(edit state, [8])
    state.follows.remove(("SAGA", "ann"))
    add_follow(edit state, "ann", "saga")
    state.notices.put(anns_notice, state.notices.get(misfiled_notice) else panic("it's there"))
    state.notices.remove(misfiled_notice)
    state.count_merge()
    more(edit state)
  })
}

test "a merge may move other people's rows" {
  expect broken_by_merge(misfiled_library(each(Delivery.all)), _ => {}) is none
}

test "a merge can't remove, change or add a record" {
  before = misfiled_library(:sent)
  expect broken_by_merge(before, state => state.records.remove(each("b1", "flagged")))
    == "a record is kept, and only a flagged one can change"
  expect broken_by_merge(
    before,
    state => put_record(edit state, each("flagged", "b2"), "Saga", "4"),
  ) == "only the script's key can save a record"
  expect "a join changes no record" == broken_rule(State {}, script, state => {
    put_record(edit state, "b1", "Saga", "?")
    state.count_merge()
  })
}

test "a merge can't take a volume off a shelf, or shelve one without its record" {
  before = misfiled_library(:sent)
  expect broken_by_merge(before, state => state.shelves.remove("SAGA"))
    == "a volume that's held stays held"

  rule = "a join shelves only what records cover"
  expect broken_by_merge(before, state => set_shelf(edit state, [8, 10])) == rule
  expect broken_by_merge(before, state => state.shelves.put("dune", state.shelf("saga"))) == rule
}

test "a merge can't drop, add or alter a follow" {
  rule = "a join only moves follows, and keeps the furthest"
  var before = misfiled_library(:sent)
  expect broken_by_merge(before, state => state.follows.remove(("saga", "ann"))) == rule
  expect broken_by_merge(before, state => add_follow(edit state, "bo", "saga")) == rule
  expect broken_by_merge(before, state => add_follow(edit state, "ann", "SAGA")) == rule

  further = Follow { series: "Saga", last_read: 8 }
  expect broken_by_merge(before, state => state.follows.put(("saga", "ann"), further)) == rule
  before.follows.put(("saga", "ann"), further)
  expect broken_by_merge(before, _ => {}) == rule
}

test "a merge makes no link of its own" {
  expect broken_by_merge(misfiled_library(:sent), state => put_link(edit state, "saga", "dune"))
    == "a join makes no link of its own"
}

const notices_only_move = "a join only moves notices, and queues none again"

test "a merge can't drop, add or alter a notice" {
  (from, to) = (each(Delivery.all), each(Delivery.all))
  before = misfiled_library(from)
  expect broken_by_merge(before, state => state.notices.remove(anns_notice)) == notices_only_move
  for key in [misfiled_notice, ("bo", "saga", 8)] {
    expect broken_by_merge(before, state => state.notices.put(key, Notice("b1")))
      == notices_only_move
  }

  altered =
    broken_by_merge(before, state => edit_notice(edit state, notice => notice.delivery = to))
  expect altered == if from == to { none } else { some(notices_only_move) }
}

test "a merge can't replace a notice that has left the queue with one that hasn't" {
  var before = misfiled_library(:queued)
  delivery = each(Delivery.all)
  before.notices.put(anns_notice, Notice { record_id: "b1", delivery })
  expect broken_by_merge(before, _ => {})
    == if delivery is :queued { none } else { some(notices_only_move) }
}

test "a merge can replace an unconfirmed notice only with one that was sent" {
  delivery = each(Delivery.all)
  var before = misfiled_library(delivery)
  before.notices.put(anns_notice, Notice { record_id: "b1", delivery: :unconfirmed })
  expect (delivery is :unconfirmed | :sent) == (broken_by_merge(before, _ => {}) is none)
}

test "a merge can't replace a notice that may have arrived with one that can be tried again" {
  var before = misfiled_library(:failed)
  delivery = each(Delivery.all)
  before.notices.put(anns_notice, Notice { record_id: "b1", delivery })
  expect (delivery is :queued | :failed | :canceled) == (broken_by_merge(before, _ => {}) is none)
}

test "the change after a merge has the usual rules" {
  var merged = library()
  merged.count_merge()
  expect broken_rule(merged, "", state => state.follows.remove(("saga", "ann")))
    == "a patron can change only their own follows"
}

test "a removed patron's rows are deleted, and nobody else's are" {
  var state = library(), tx = saved_state.fake_tx("ann", Moment.epoch())
  add_follow(edit state, "bo", "saga")
  for patron in ["ann", "bo"] { shelve_and_tell(edit state, 8, patron, 8) }
  state.remove_member(edit tx, "ann")
  expect state.notices.all().keys() == [("bo", "saga", 8)]
  expect state.follows.all().keys() == [("saga", "bo")]
}
