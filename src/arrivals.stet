// What a new record does: it's kept, its volumes go on the shelf, and each patron who was waiting
// for one of them gets a notice.
import ./linked { followers, joint_shelf, linked_keys }
import ./series { series_key }
import ./shelf { Shelf }
import ./state {
  Delivery, Notice, NoticeKey, Record, State, first_delivery, shelves_only_records,
  tells_all_who_waited,
}
import ./volumes { Volume }

// Returns the notices that it added.
pub fn add_record(edit state: State, id: Str, record: Record) -> List<NoticeKey> {
  claim state.records.row(id) == record
  claim state.records.differs_only_at((old state).records, id)

  // A flagged record counts for nothing.
  claim if record.span is none {
    result.is_empty() and identical(state.shelves, old state.shelves)
  }

  // A readable one adds just the volumes that it covers to its series' shelf.
  claim if record.span is some(span) {
    every volume: Int {
      state.shelf(series_key(record.series)).holds(volume)
        == ((old state).shelf(series_key(record.series)).holds(volume) or span.covers(volume))
    }
  }

  // No other series' shelf changes.
  claim if record.span is not none {
    state.shelves.differs_only_at((old state).shelves, series_key(record.series))
  }

  claim shelves_only_records(old state, state)

  // Nobody who was waiting for one of its volumes is left without a notice.
  claim tells_all_who_waited(old state, state)

  // It saves a new notice under each key that it returns, and leaves the others alone.
  claim every key: NoticeKey {
    if result.has(key) {
      (old state).notices.row(key) is none
        and state.notices.row(key) is some(notice)
        and notice.record_id == id
        and notice.delivery == first_delivery(old state)
    } else {
      state.notices.row(key) == (old state).notices.row(key)
    }
  }

  state.records.put(id, record)
  span = record.span else return []
  series = series_key(record.series)
  names = linked_keys(state, series)
  before = joint_shelf(state, names)
  var own_shelf = state.shelf(series)
  own_shelf.add(span)
  state.shelves.put(series, own_shelf)

  due = notices_due(state, series, names, before, joint_shelf(state, names))
  delivery: Delivery = if state.is_catching_up { :unconfirmed } else { :queued }
  for key in due { state.notices.insert(key, Notice(id, delivery)) }

  due
}

// Returns who is to be told of which volume, when a record of `series` takes the joint shelf of its
// `names` from `before` to `after`.
fn notices_due(
  state: State,
  series: Str,
  names: [Text],
  before: Shelf,
  after: Shelf,
) -> List<NoticeKey> {
  // No follower is left out.
  claim every patron: Text {
    if state.follows.row((series, patron)) is some(follow)
        and awaited_volume(before, after, follow.last_read) is some(volume) {
      result.has((patron, series, volume))
    }
  }

  // And nobody else is told.
  claim every key in result {
    key.1 == series
      and state.follows.row((series, key.0)) is some(follow)
      and awaited_volume(before, after, follow.last_read) == key.2
  }

  followers(state, names).filter_map((patron, follow) => {
    (patron, series, try awaited_volume(before, after, follow.last_read))
  })
}

// Returns the volume to tell a reader about, when the shelf goes from `before` to `after`.
fn awaited_volume(before: Shelf, after: Shelf, last_read: Volume) -> Int? {
  // It's never a reprint, something that they've read, or something that isn't there.
  claim if result is some(volume) {
    not before.volumes.has(volume) and volume > last_read and after.volumes.has(volume)
  }

  // It's never out of order: nothing whole or held lies between it and the last that they read.
  claim if result is some(volume) {
    every skipped in last_read + 1..volume { skipped % 2 == 1 and not after.volumes.has(skipped) }
  }

  // A new volume that's next in line is never missed.
  claim every volume in last_read + 1..last_read + 3 {
    if after.volumes.has(volume)
        and not before.volumes.has(volume)
        and (volume == last_read + 1
          or (last_read % 2 == 0 and not after.volumes.has(last_read + 1))) {
      result == volume
    }
  }

  next = after.next_unread(last_read)
  if after.holds(next) and not before.holds(next) { next } else { none }
}
