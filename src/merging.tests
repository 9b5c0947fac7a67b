import server/saved_state
import ./arrivals { add_record }
import ./labels { Label, read_label }
import ./series { SeriesName }
import ./shelf { Shelf }
import ./state { Delivery, Follow, Link, Notice, Record }
import ./volumes { Volume }

// These save rows as a release would that took each spelling for a series of its own.
fn old_record(edit state: State, id: Str, series: SeriesName, label: Label) {
  span = read_label(label)
  state.records.put(id, Record { series, label, span })
  var shelf = state.shelf(series)
  shelf.add(span else return)
  state.shelves.put(series, shelf)
}

fn old_follow(edit state: State, patron: Str, series: SeriesName, last_read: Volume) {
  state.follows.put((series, patron), Follow { series, last_read })
}

fn old_notice(edit state: State, series: SeriesName, delivery: Delivery) {
  old_record(edit state, series, series, "4")
  var notice = Notice(series)
  notice.delivery = delivery
  state.notices.put(("ann", series, 8), notice)
}

fn old_link(edit state: State, name: SeriesName, series: SeriesName) {
  state.links.put(name, Link { name, series, main: series })
}

// A merge that broke a rule would keep the server from starting.
fn merge_all(edit state: State) -> List<NoticeKey> {
  before = copy state
  queued = merge(edit state, misfiled(before))
  state.count_merge()
  expect misfiled(state) == Misfiled {}

  var tx = saved_state.fake_tx("", Moment.epoch())
  saved_state.run_rules(before, state, edit tx)
  expect tx.broken_rule is none
  queued
}

fn catalog(edit state: State, label: Label) -> List<NoticeKey> {
  add_record(edit state, "new {label}", Record { series: "Saga", label, span: read_label(label) })
}

test "a merged series has the volumes and the followers of all of its spellings" {
  var state = State()
  old_record(edit state, "b1", "SAGA", "1-2")
  old_record(edit state, "b2", "saga", "3")
  old_record(edit state, "b3", "Saga", "4?")
  old_follow(edit state, "ann", "Saga", 6)
  old_follow(edit state, "bo", "saga", 2)
  old_follow(edit state, "bo", "dune", 2)
  expect merge_all(edit state) == []

  expect state.shelf("saga") == Shelf { volumes: Set.of([2, 4, 6]) }
  expect state.follows.all().keys() == [("dune", "bo"), ("saga", "ann"), ("saga", "bo")]
  expect catalog(edit state, "2") == []
  expect catalog(edit state, "4") == [("ann", "saga", 8)]
}

test "a patron who followed several spellings keeps the furthest mark" {
  var state = State()
  furthest = each("SAGA", "Saga", "saga")
  for name in ["SAGA", "Saga", "saga"] {
    old_follow(edit state, "ann", name, if name == furthest { 6 } else { 2 })
  }

  _ = merge_all(edit state)
  expect state.follows.all().to_list()
    == [(("saga", "ann"), Follow { series: furthest, last_read: 6 })]
}

test "a volume's notices become one, which is mailed only if they were all still queued" {
  var state = State()
  (first, second, name) = (each(Delivery.all), each(Delivery.all), each("Saga", "saga"))
  old_notice(edit state, "SAGA", first)
  old_notice(edit state, name, second)
  queued = merge_all(edit state)

  key: NoticeKey = ("ann", "saga", 8)
  were_both_queued = first is :queued and second is :queued
  expect state.notices.all().keys() == [key]
  expect were_both_queued == (state.notices.get(key)?.delivery == :queued)

  // A notice that hasn't moved has its job already.
  if were_both_queued {
    expect queued == List.filled(if name == "saga" { 0 } else { 1 }, key)
  }
}

test "a mail that was kept back is still listed after a merge, unless another copy was sent" {
  var state = State()
  other = each(Delivery.all)
  (kept_back, second) = each(("SAGA", "Saga"), ("Saga", "SAGA"), ("SAGA", "saga"), ("saga", "SAGA"))
  old_notice(edit state, kept_back, :unconfirmed)
  old_notice(edit state, second, other)
  _ = merge_all(edit state)
  expect state.notices.get(("ann", "saga", 8))?.delivery
    == if other is :sent { :sent } else { :unconfirmed }
}

test "links move to their names' new keys, unless they couldn't be made now" {
  var state = State()
  for (name, series) in [("A", "b"), ("c", "B"), ("D", "d"), ("e", "f"), ("F", "g")] {
    old_link(edit state, name, series)
  }

  _ = merge_all(edit state)
  expect state.links.all().to_list().map(((name, link)) => "{name} {link.main}")
    == ["a b", "c b", "e f"]
}

const spellings: List<SeriesName> = ["saga", "Saga", "SAGA", "dune", "Dune"]

type Spelling = Int where 0 <= it < 5
type Mark = Int where 0 <= it <= 3

type OldRow =
  | record(Spelling, Mark)
  | follow(Spelling, Bool, Mark)
  | notice(Spelling, Delivery)
  | link(Spelling, Spelling)

test "the rules allow the merge of any old rows" (rows: List<OldRow>) {
  var state = State()
  for at, row in rows {
    match row {
      :record(name, last) => old_record(edit state, "b{at}", spellings[name], "1-{last}")
      :follow(name, is_ann, mark) => {
        old_follow(edit state, if is_ann { "ann" } else { "bo" }, spellings[name], mark)
      }
      :notice(name, delivery) => old_notice(edit state, spellings[name], delivery)
      :link(name, series) => old_link(edit state, spellings[name], spellings[series])
    }
  }

  _ = merge_all(edit state)
}
