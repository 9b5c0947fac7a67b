// Rows are kept under their `series_key`, and a release may make more names match. Its start then
// merges those series, by moving the rows that are under an old key. Otherwise their patrons would
// never be told, and a reprint would count as new.
import logging
import server/rules
import ./links { add_link }
import ./mail_queue { queue_mail }
import ./series { series_key }
import ./state { Delivery, NoticeKey, State, database, is_shelved }

// Call this before serving. It saves nothing unless a row has to move.
pub fn merge_series() {
  if misfiled(database.state()) == Misfiled {} { return }
  link_count = database.state().links.size()
  database.change(rules.no_caller(), (state, tx) => {
    found = misfiled(state)
    for key in merge(edit state, found) { queue_mail(edit tx, key) }
    state.count_merge()
  })

  if database.state().links.size() < link_count {
    logging.warn("joining series dropped some links, so have a librarian check GET /links")
  }
}

// The keys of the rows whose series now has another key.
data Misfiled {
  records: List<Text> = [],
  follows: List<(Text, Text)> = [],
  notices: List<NoticeKey> = [],
  links: List<Text> = [],
}

fn misfiled(state: State) -> Misfiled {
  var found = Misfiled {}
  for row in state.records.all() {
    if not is_shelved(state, row.value()) { found.records.push(row.key()) }
  }

  for row in state.follows.all() {
    if series_key(row.value().series) != row.key().0 { found.follows.push(row.key()) }
  }

  for row in state.notices.all() {
    series = series_key(state.record_for(row.value()).series)
    if series != row.key().1 { found.notices.push(row.key()) }
  }

  for row in state.links.all() {
    link = row.value()
    if series_key(link.name) != row.key() or series_key(link.series) != link.main {
      found.links.push(row.key())
    }
  }

  found
}

// Returns the new keys of the queued notices that moved, since their jobs have the old ones.
fn merge(edit state: State, found: Misfiled) -> List<NoticeKey> {
  // The old shelf stays, though no name leads to it.
  for (_, record) in state.records.get_all(found.records) {
    series = series_key(record.series)
    var shelf = state.shelf(series)
    shelf.add(record.span else panic("a flagged record counts as shelved"))
    state.shelves.put(series, shelf)
  }

  // A patron who followed two spellings keeps the further mark.
  for (old_key, follow) in state.follows.get_all(found.follows) {
    state.follows.remove(old_key)
    key = (series_key(follow.series), old_key.1)
    if state.follows.get(key) is some(other) and other.last_read >= follow.last_read { continue }
    state.follows.put(key, follow)
  }

  // A link is dropped if a librarian couldn't make it now, as when its names have come to match.
  links = state.links.get_all(found.links)
  for (old_key, _) in links { state.links.remove(old_key) }
  for (_, link) in links {
    add_link(edit state, link.name, link.series) catch _ {}
  }

  // Of two notices about one volume, the one that got further is kept, so that no second mail goes
  // and none that's in doubt is hidden.
  var queued = List<NoticeKey>()
  for (old_key, notice) in state.notices.get_all(found.notices) {
    state.notices.remove(old_key)
    key = (old_key.0, series_key(state.record_for(notice).series), old_key.2)
    other = state.notices.get(key)?.delivery
    if other is some(delivery) and progress(delivery) >= progress(notice.delivery) { continue }
    if notice.delivery is :queued { queued.push(key) }
    state.notices.put(key, notice)
  }

  queued
}

table progress(delivery: Delivery) -> Int {
  :queued           => 0
  :canceled         => 1
  :failed           => 2
  :failed_in_backup => 3
  :unconfirmed      => 4
  :sent             => 5
}
