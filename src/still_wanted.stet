// Whether a queued mail should still go.
import ./linked { next_after, furthest_follow, is_mark, is_name_of, joint_shelf, linked_keys }
import ./state { NoticeKey, State }

// A mail may wait for days, and its volume may not be the patron's next one by then.
pub fn is_still_wanted(state: State, key: NoticeKey) -> Bool {
  claim result == (is_next(state, key) and not may_have_gone(state, key))

  (patron, series, volume) = key
  names = linked_keys(state, series)
  (_, follow) = furthest_follow(state, names, patron) else return false
  next = joint_shelf(state, names).next_unread(follow.last_read)
  prove next == next_after(state, series, follow.last_read)
  next == volume and not is_repeat(state, key)
}

// Two names may each have queued a mail about a volume before they were linked.
pub fn is_repeat(state: State, key: NoticeKey) -> Bool {
  claim result == may_have_gone(state, key)

  (patron, series, volume) = key
  linked_keys(state, series).any(name => {
    name != series
      and state.notices.get((patron, name, volume))?.delivery.may_have_arrived() == true
  })
}

pub spec fn is_next(state: State, key: NoticeKey) -> Bool {
  (patron, series, volume) = key
  any mark: Int {
    is_mark(state, series, patron, mark) and volume == next_after(state, series, mark)
  }
}

pub spec fn may_have_gone(state: State, key: NoticeKey) -> Bool {
  (patron, series, volume) = key
  any name: Text {
    name != series
      and is_name_of(state, series, name)
      and state.notices.row((patron, name, volume))?.delivery
        is some(:sent | :unconfirmed | :failed_in_backup)
  }
}
