// The rules that bind only a merge (merging.stet). They can afford to read every row, since a merge
// is rare. Their names are logged, and the log calls a merge a "join".
import server/saved_state { Tx }
import ./series { series_key }
import ./shelf { Shelf }
import ./state { NoticeKey, State, records_are_untouched }

pub fn rules_for_a_merge(before: State, after: State, edit tx: Tx) {
  kept = tx.keeps_rule("a join changes no record", records_are_untouched(before, after))
  proved require kept

  tx.guard_rule(
    "a join shelves only what records cover",
    merged_shelves_match_records(before, after),
  )
  tx.guard_rule("a join only moves follows, and keeps the furthest", follows_move(before, after))
  tx.guard_rule("a join only moves notices, and queues none again", notices_move(before, after))
  tx.guard_rule("a join makes no link of its own", links_move(before, after))
}

fn merged_shelves_match_records(before: State, after: State) -> Bool {
  var recorded = Map<Text, Shelf>()
  for row in after.records.all() {
    record = row.value()
    recorded.get_or_insert(series_key(record.series), Shelf {}).add(record.span else continue)
  }

  after.shelves.all_changes(before.shelves, (series, _, _) => {
    earlier = before.shelf(series)
    after.shelf(series).volumes.all(volume => {
      earlier.holds(volume) or recorded.get(series)?.holds(volume) == true
    })
  })
}

// Of the follows that now share a key, one with the furthest mark is under it. There are no others.
fn follows_move(before: State, after: State) -> Bool {
  var accounted_for = Set<(Text, Text)>()
  for row in before.follows.all() {
    follow = row.value()
    key = (series_key(follow.series), row.key().1)
    kept = after.follows.get(key) else return false
    if kept.last_read < follow.last_read { return false }
    if kept == follow { accounted_for.add(key) }
  }

  accounted_for.size == after.follows.size()
}

// Of the notices that now share a key, one is under it, which is queued only if they all were.
// An unconfirmed one gives way only to one that was sent, and one that may have arrived only to
// another such. There are no others.
fn notices_move(before: State, after: State) -> Bool {
  var accounted_for = Set<NoticeKey>()
  for row in before.notices.all() {
    ((patron, _, volume), notice) = (row.key(), row.value())
    key = (patron, series_key(before.record_for(notice).series), volume)
    kept = after.notices.get(key) else return false
    if kept.delivery is :queued and notice.delivery is not :queued { return false }
    if notice.delivery is :unconfirmed and kept.delivery is not :unconfirmed | :sent {
      return false
    }

    if notice.delivery.may_have_arrived() and not kept.delivery.may_have_arrived() { return false }
    if kept == notice { accounted_for.add(key) }
  }

  accounted_for.size == after.notices.size()
}

fn links_move(before: State, after: State) -> Bool {
  made = Set.of(
    before.links.all().values().map(link => (series_key(link.name), series_key(link.series)))
  )
  after.links.all().to_list().all(((name, link)) => made.has((name, link.main)))
}
