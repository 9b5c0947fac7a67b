// The rules for changing the stored data. `rules` lists them by the changes that they bind, and
// each has a function below. One with `guard_rule` is checked as the server runs. One with
// `keeps_rule` is also proved of every route and job.
part of state

import ./labels { read_label }
import ./linked {
  next_after, furthest_follow, is_held, is_mark, is_on_shelf, joint_shelf, linked_keys,
}
import ./merge_rules { rules_for_a_merge }
import ./roles { librarian_role }
import ./series { is_legible }

pub State is saved_state.Stored {
  keeps_members = true
  keeps_jobs = true

  // This runs after every change, whichever route or job made it. If a rule is broken, nothing is
  // saved.
  fn rules(before: State, after: State, edit tx: Tx) {
    // A new table won't compile until it's listed here.
    State { records: _, shelves: _, follows: _, notices: _, links: _, merges, is_catching_up: _ } =
      after

    // These bind every change.
    records_stay(before, after, edit tx)
    only_the_script_saves_records(before, after, edit tx)
    labels_are_read(before, after, edit tx)
    records_are_shelved(before, after, edit tx)
    volumes_stay(before, after, edit tx)
    catching_up_ends_with_none_queued(before, after, edit tx)
    catching_up_begins_with_none_failed(before, after, edit tx)
    links_make_no_chain(before, after, edit tx)
    other_names_are_limited(before, after, edit tx)

    if merges != before.merges {
      // These bind only a merge. It moves other people's rows, and shelves volumes whose records
      // came earlier, so it can't keep the rest.
      rules_for_a_merge(before, after, edit tx)
    } else {
      // These bind every change but a merge.
      new_names_are_legible(before, after, edit tx)
      only_staff_change_links(before, after, edit tx)
      links_change_alone(before, after, edit tx)
      volumes_come_with_records(before, after, edit tx)
      notices_come_with_arrivals(before, after, edit tx)
      notices_name_their_records(before, after, edit tx)
      no_notice_is_reopened(before, after, edit tx)
      only_staff_retry(before, after, edit tx)
      only_own_follows_change(before, after, edit tx)
      follows_are_limited(after, edit tx)

      // So do these, which are proved and never run. The first two reword the rules on what comes
      // with a record, since a proof can't tell that `all_changes` finds a row. The third would
      // have to look at all of a series' followers.
      //
      // Keep them in this function. It passes the other rules' proofs on to each change only
      // because it has a `proved require` of its own.
      if not tx.skips_proof {
        proved require new_volumes_have_records(before, after)
        proved require tells_only_who_waited(before, after)
        proved require tells_all_who_waited(before, after)
      }
    }
  }
}

// Records and shelves

pub fn records_are_untouched(before: State, after: State) -> Bool {
  after.records.all_changes(before.records, (_, _, _) => false)
}

fn records_stay(before: State, after: State, edit tx: Tx) {
  kept = tx.keeps_rule(
    "a record is kept, and only a flagged one can change",
    after.records.all_changes(before.records, (_, was, now) => {
      now is not none and (was?.span is none or was == now)
    }),
  )
  proved require kept
}

// server/api_keys gives a team's key this kind of id, and the cataloguers are the only team.
fn only_the_script_saves_records(before: State, after: State, edit tx: Tx) {
  tx.guard_rule(
    "only the script's key can save a record",
    tx.user_id.starts_with("key:") or records_are_untouched(before, after),
  )
}

fn labels_are_read(before: State, after: State, edit tx: Tx) {
  kept = tx.keeps_rule(
    "a record's range is its label's",
    after.records.all_changes(before.records, (_, _, now) => {
      now is not some(record) or record.span == read_label(record.label)
    }),
  )
  proved require kept
}

// With `volumes_come_with_records`, this makes each shelf just what its series' records cover.
fn records_are_shelved(before: State, after: State, edit tx: Tx) {
  kept = tx.keeps_rule(
    "a record's volumes are held",
    after.records.all_changes(before.records, (_, _, now) => {
      now is not some(record) or is_shelved(after, record)
    }),
  )
  proved require kept
}

pub fn is_shelved(state: State, record: Record) -> Bool {
  span = record.span else return true
  shelf = state.shelf(series_key(record.series))
  every volume in span.first..span.last + 1 { not span.covers(volume) or shelf.holds(volume) }
}

// A volume that left the shelf could arrive again, and its reprint would count as new.
fn volumes_stay(before: State, after: State, edit tx: Tx) {
  kept = tx.keeps_rule(
    "a volume that's held stays held",
    after.shelves.all_changes(before.shelves, (series, _, _) => {
      after.shelf(series).volumes.has_all(before.shelf(series).volumes)
    }),
  )
  proved require kept
}

fn volumes_come_with_records(before: State, after: State, edit tx: Tx) {
  tx.guard_rule(
    "a volume is shelved only with its record",
    after.shelves.all_changes(before.shelves, (series, _, _) => {
      earlier = before.shelf(series)
      after.shelf(series).volumes.all(volume => {
        earlier.holds(volume) or is_brought(before, after, series, volume)
      })
    }),
  )
}

// Returns whether a change saved a record that covers this volume.
fn is_brought(before: State, after: State, series: Str, volume: Int) -> Bool {
  not after.records.all_changes(before.records, (_, _, now) => {
    not (now is some(record) and record.brings(series, volume))
  })
}

// Each volume that's new on a shelf has a record of that series that covers it.
pub spec fn new_volumes_have_records(before: State, after: State) -> Bool {
  every series: Text {
    every volume: Int {
      if after.shelves.row(series)?.volumes.has(volume) == true
          and before.shelves.row(series)?.volumes.has(volume) != true {
        any id: Text {
          after.records.row(id) is some(record)
            and record.span is some(span)
            and span.covers(volume)
            and series_key(record.series) returns _
            and series_key(record.series) == series
        }
      }
    }
  }
}

// Names, links and follows

// An older row may have a name that isn't legible, and keeps it.
fn new_names_are_legible(before: State, after: State, edit tx: Tx) {
  kept = tx.keeps_rule(
    "a new name is legible",
    after.records.all_changes(before.records, (_, was, now) => {
      now is not some(record) or was?.series == record.series or is_legible(record.series)
    })
      and after.follows.all_changes(before.follows, (_, was, now) => {
        now is not some(follow) or was?.series == follow.series or is_legible(follow.series)
      })
      and after.links.all_changes(before.links, (_, _, now) => {
        now is not some(link) or (is_legible(link.name) and is_legible(link.series))
      }),
  )
  proved require kept
}

fn links_are_untouched(before: State, after: State) -> Bool {
  after.links.all_changes(before.links, (_, _, _) => false)
}

fn only_staff_change_links(before: State, after: State, edit tx: Tx) {
  tx.guard_rule(
    "only a librarian can change a link",
    tx.role >= librarian_role or links_are_untouched(before, after),
  )
}

fn links_make_no_chain(before: State, after: State, edit tx: Tx) {
  tx.guard_rule("links make no chain", after.links.all_changes(before.links, (name, _, now) => {
    now is not some(link) or (not after.links.has(link.main) and after.other_name_count(name) == 0)
  }))
}

fn other_names_are_limited(before: State, after: State, edit tx: Tx) {
  tx.guard_rule(
    "a series has at most 20 other names",
    after.links.all_new_values(
      before.links,
      link => link.main,
      main => after.other_name_count(main) <= max_other_names,
    ),
  )
}

// So a link adds no mail, and undoing it has no other row to change.
fn links_change_alone(before: State, after: State, edit tx: Tx) {
  kept = tx.keeps_rule(
    "a link changes no other row",
    links_are_untouched(before, after)
      or (records_are_untouched(before, after)
        and after.shelves.all_changes(before.shelves, (_, _, _) => false)
        and after.follows.all_changes(before.follows, (_, _, _) => false)
        and after.notices.all_changes(before.notices, (_, _, _) => false)),
  )
  proved require kept
}

fn only_own_follows_change(before: State, after: State, edit tx: Tx) {
  kept = tx.keeps_rule(
    "a patron can change only their own follows",
    after.follows.all_changes(before.follows, ((_, patron), _, _) => patron == tx.user_id),
  )
  proved require kept
}

fn follows_are_limited(after: State, edit tx: Tx) {
  tx.guard_rule(
    "a patron follows at most 1,000 series",
    after.follows.count_by(it => it.patron, tx.user_id) <= 1_000,
    message: "You can follow at most 1,000 series.",
  )
}

// Notices

fn notices_come_with_arrivals(before: State, after: State, edit tx: Tx) {
  tx.guard_rule(
    "a notice is added only as its patron's next volume arrives",
    adds_only_arrivals(before, after),
  )
}

// A series' names, and their joint shelf on either side of a change.
data Shelving { names: List<Text>, before: Shelf, after: Shelf }

fn adds_only_arrivals(before: State, after: State) -> Bool {
  // One record can add 50,000 notices, so its series' shelves are read just once.
  var seen = Map<Text, Shelving>()
  after.notices.all_changes(before.notices, ((patron, series, volume), was, _) => {
    if was is not none { return true }
    shelving = seen.get_or_insert_by(series, () => {
      names = linked_keys(before, series)
      Shelving { before: joint_shelf(before, names), after: joint_shelf(after, names), names }
    })

    (_, follow) = furthest_follow(before, shelving.names, patron) else return false
    volume == shelving.after.next_unread(follow.last_read)
      and shelving.after.holds(volume)
      and not shelving.before.holds(volume)
  })
}

// Each patron whose next volume has just arrived has a new notice of it.
pub spec fn tells_all_who_waited(before: State, after: State) -> Bool {
  every key: NoticeKey {
    if is_arrival(before, after, key) { after.notices.row(key)?.delivery == first_delivery(before) }
  }
}

// And no other notice is new.
pub spec fn tells_only_who_waited(before: State, after: State) -> Bool {
  every key: NoticeKey {
    if before.notices.row(key) is none and after.notices.row(key) is not none {
      is_arrival(before, after, key)
    }
  }
}

// Whether a change shelved, under this name, the volume just after the last that a patron read, and
// no linked name had it before.
pub spec fn is_arrival(before: State, after: State, key: NoticeKey) -> Bool {
  (patron, series, volume) = key
  is_on_shelf(after, series, volume)
    and not is_on_shelf(before, series, volume)
    and not is_held(before, series, volume)
    and any mark: Int {
      is_mark(before, series, patron, mark) and volume == next_after(after, series, mark)
    }
}

fn notices_name_their_records(before: State, after: State, edit tx: Tx) {
  kept = tx.keeps_rule(
    "a notice's record has its volume",
    after.notices.all_changes(before.notices, ((_, series, volume), was, now) => {
      was is not none
        or now is not some(notice)
        or (after.records.get(notice.record_id) is some(record) and record.brings(series, volume))
    }),
  )
  proved require kept
}

fn no_notice_is_reopened(before: State, after: State, edit tx: Tx) {
  kept = tx.keeps_rule(
    "a notice isn't reopened, and only its patron can remove one",
    after.notices.all_changes(before.notices, ((patron, _, _), was, now) => {
      match (was, now) {
        (_, none) => patron == tx.user_id
        (none, some(added)) => added.delivery == first_delivery(before)
        (some(earlier), some(later)) => may_become(earlier, later)
      }
    }),
  )
  proved require kept
}

// A notice starts in the queue, unless the server is catching up.
pub fn first_delivery(state: State) -> Delivery {
  if state.is_catching_up { :unconfirmed } else { :queued }
}

// A notice that's sent or canceled stays as it is, and one that the relay may have goes back in the
// queue only by `requeue`.
fn may_become(earlier: Notice, later: Notice) -> Bool {
  later.record_id == earlier.record_id and match earlier.delivery {
    :queued => true
    :unconfirmed => later.delivery is not :queued or later.requeues > earlier.requeues
    :failed => later.delivery is :failed | :queued | :failed_in_backup
    :failed_in_backup => later.delivery is :failed_in_backup | :unconfirmed
    :sent | :canceled => later == earlier
  }
}

fn only_staff_retry(before: State, after: State, edit tx: Tx) {
  kept = tx.keeps_rule(
    "only a librarian can have failed mail tried again",
    tx.role >= librarian_role or after.notices.all_changes(before.notices, (_, was, now) => {
      was?.delivery != :failed or now?.delivery != :queued
    }),
  )
  proved require kept
}

// Catching up

fn catching_up_ends_with_none_queued(before: State, after: State, edit tx: Tx) {
  tx.guard_rule(
    "catching up ends only once the queue is empty",
    after.is_catching_up or not before.is_catching_up or after.undelivered(:queued).is_empty(),
  )
}

fn catching_up_begins_with_none_failed(before: State, after: State, edit tx: Tx) {
  tx.guard_rule(
    "catching up begins only once no mail can be tried again",
    before.is_catching_up or not after.is_catching_up or after.undelivered(:failed).is_empty(),
  )
}
