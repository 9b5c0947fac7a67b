// What a new record does: it's kept, its volumes go on the shelf, and each patron who was waiting
// for one of them gets a notice.
import ./series { series_key }
import ./shelf { Shelf }
import ./state { Notice, NoticeKey, Record, State }
import ./volumes { Volume }

// Returns the notices that it added.
pub fn add_record(edit state: State, id: Str, record: Record) -> List<NoticeKey> {
  state.records.put(id, record)
  span = record.span else return []
  series = series_key(record.series)
  before = state.shelf(series)
  var after = copy before
  after.add(span)
  state.shelves.put(series, after)

  var added = List<NoticeKey>()
  for ((_, patron), follow) in state.follows.all().under(series).to_list() {
    volume = awaited_volume(before, after, follow.last_read) else continue
    state.notices.insert((patron, series, volume), Notice { record_id: id })
    added.push((patron, series, volume))
  }

  added
}

// Returns the volume to tell a reader about, when the shelf goes from `before` to `after`.
fn awaited_volume(before: Shelf, after: Shelf, last_read: Volume) -> Int? {
  next = after.next_unread(last_read)
  if after.holds(next) and not before.holds(next) { next } else { none }
}
