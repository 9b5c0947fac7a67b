// What a new record does: it's kept, its volumes go on the shelf, and each patron who was waiting
// for one of them gets a notice.
import ./linked { followers, is_held, is_mark, is_name_of, is_on_shelf, joint_shelf, linked_keys }
import ./series { series_key }
import ./shelf { Shelf }
import ./state {
  Delivery, Notice, NoticeKey, Record, State, first_delivery, is_arrival, new_volumes_have_records,
  tells_all_who_waited, tells_only_who_waited,
}
import ./volumes { Span, Volume }

// Returns the notices that it added.
pub fn add_record(edit state: State, id: Str, record: Record) -> List<NoticeKey> {
  claim state.records.row(id) == record
  claim state.records.differs_only_at((old state).records, id)

  // A flagged record counts for nothing.
  claim if record.span is none {
    result.is_empty() and identical(state.shelves, old state.shelves)
  }

  // A readable one adds just the volumes that it covers to its series' shelf.
  claim if record.span is some(span) {
    every volume: Int {
      state.shelf(series_key(record.series)).holds(volume)
        == ((old state).shelf(series_key(record.series)).holds(volume) or span.covers(volume))
    }
  }

  // No other series' shelf changes.
  claim if record.span is not none {
    state.shelves.differs_only_at((old state).shelves, series_key(record.series))
  }

  claim new_volumes_have_records(old state, state)

  // Nobody who was waiting for one of its volumes is left without a notice.
  claim tells_all_who_waited(old state, state)
  claim tells_only_who_waited(old state, state)

  // It saves a new notice under each key that it returns, and leaves the others alone.
  claim every key: NoticeKey {
    if result.has(key) {
      (old state).notices.row(key) is none
        and state.notices.row(key) is some(notice)
        and notice.record_id == id
        and notice.delivery == first_delivery(old state)
    } else {
      state.notices.row(key) == (old state).notices.row(key)
    }
  }

  state.records.put(id, record)
  span = record.span else return []
  series = series_key(record.series)
  due = notices_due(state, series, span)
  spec earlier = state
  var shelf = state.shelf(series)
  shelf.add(span)
  state.shelves.put(series, shelf)

  delivery: Delivery = if state.is_catching_up { :unconfirmed } else { :queued }
  for at, key in due {
    invariant every other: NoticeKey {
      if due[..at].has(other) {
        (old state).notices.row(other) is none
          and state.notices.row(other) is some(notice)
          and notice.record_id == id
          and notice.delivery == delivery
      } else {
        state.notices.row(other) == (old state).notices.row(other)
      }
    }

    state.notices.insert(key, Notice(id, delivery))
  }

  proof arrivals_are_due(old state, state, series, span)
  prove every key: NoticeKey {
    is_due(earlier, series, span, key) == is_due(old state, series, span, key)
  }

  prove every key: NoticeKey { due.has(key) == is_arrival(old state, state, key) }
  due
}

// Returns who is to be told of which volume, if a record of `series` brings these.
fn notices_due(state: State, series: Str, span: Span) -> List<NoticeKey> {
  // No follower is left out.
  claim every key: NoticeKey {
    if is_due(state, series, span, key) { result.has(key) }
  }

  // And nobody else is told.
  claim every key in result { is_due(state, series, span, key) }

  names = linked_keys(state, series)
  before = joint_shelf(state, names)
  prove every volume: Int { before.volumes.has(volume) == is_held(state, series, volume) }
  var after = copy before
  after.add(span)
  prove every volume: Int {
    after.volumes.has(volume) == (is_held(state, series, volume) or span.covers(volume))
  }

  marks = followers(state, names)
  prove every patron: Text {
    every mark: Int {
      is_mark(state, series, patron, mark) == (marks.get(patron)?.last_read == mark)
    }
  }

  marks.filter_map((patron, follow) => {
    (patron, series, try awaited_volume(before, after, follow.last_read))
  })
}

spec fn is_due(state: State, series: Str, span: Span, key: NoticeKey) -> Bool {
  (patron, name, volume) = key
  name == series
    and span.covers(volume)
    and not is_held(state, series, volume)
    and (is_mark(state, series, patron, volume - 1)
      or (volume % 2 == 0
        and is_mark(state, series, patron, volume - 2)
        and not is_held(state, series, volume - 1)
        and not span.covers(volume - 1)))
}

// What's due before a span is shelved is just what the rules call an arrival afterward.
proof fn arrivals_are_due(before: State, after: State, series: Str, span: Span) {
  require identical(after.links, before.links)
  require every name: Text {
    every volume: Int {
      is_on_shelf(after, name, volume)
        == (is_on_shelf(before, name, volume) or (name == series and span.covers(volume)))
    }
  }

  claim every key: NoticeKey {
    is_arrival(before, after, key) == is_due(before, series, span, key)
  }
}

// Returns the volume to tell a reader about, when the shelf goes from `before` to `after`.
fn awaited_volume(before: Shelf, after: Shelf, last_read: Volume) -> Int? {
  // It's never a reprint, something that they've read, or something that isn't there.
  claim if result is some(volume) {
    not before.volumes.has(volume) and volume > last_read and after.volumes.has(volume)
  }

  // It's never out of order: nothing whole or held lies between it and the last that they read.
  claim if result is some(volume) {
    every skipped in last_read + 1..volume { skipped % 2 == 1 and not after.volumes.has(skipped) }
  }

  // A new volume that's next in line is never missed.
  claim every volume in last_read + 1..last_read + 3 {
    if after.volumes.has(volume)
        and not before.volumes.has(volume)
        and (volume == last_read + 1
          or (last_read % 2 == 0 and not after.volumes.has(last_read + 1))) {
      result == volume
    }
  }

  next = after.next_unread(last_read)
  if after.holds(next) and not before.holds(next) { next } else { none }
}
