// The stored data, and the rules that every change to it has to follow.
import json { Json }
import server/saved_state { Tx }
import server/store
import ./merge_rules { guard_merge }
import ./labels { Label, read_label }
import ./linked {
  next_after, furthest_follow, is_held, is_mark, is_on_shelf, joint_shelf, linked_keys,
}
import ./roles { librarian_role }
import ./series { SeriesName, is_legible, series_key }
import ./shelf { Shelf }
import ./volumes { Span, Volume }

// A catalogue record, as the script sent it. One whose label couldn't be read has no `span`, and is
// flagged.
pub data Record { series: SeriesName, label: Label, span: Span? }

pub fn Record.brings(self, series: Str, volume: Int) -> Bool {
  @span is some(span) and span.covers(volume) and series_key(@series) == series
}

pub data RecordIndexes { flagged: store.Index<Text>, series: store.Index<Text> }

pub RecordIndexes is store.Indexes<Text, Record> {
  fn add_keys(edit self, id: Text, record: Record) {
    if record.span is none { @flagged.add(id) }
    @series.add(series_key(record.series))
  }
}

// A patron's interest in one series, with its name as they typed it. `last_read` is 0 until they've
// started.
pub data Follow { series: SeriesName, last_read: Volume }

pub data FollowIndexes { patron: store.Index<Text> }

pub FollowIndexes is store.Indexes<(Text, Text), Follow> {
  fn add_keys(edit self, key: (Text, Text), _follow: Follow) { @patron.add(key.1) }
}

// A patron, the series as its record names it, and a volume. There's at most one notice for each.
pub type NoticeKey = (Text, Text, Int)

// `unconfirmed` means that the relay may have the mail, or may have had it before a restore.
// `canceled` means that the patron no longer wanted it when its turn came, or had a mail about that
// volume under a linked name. `failed_in_backup` means that it may have been tried again since a
// backup that's been restored, and is listed as failed.
pub type Delivery = queued | unconfirmed | sent | failed | canceled | failed_in_backup
pub Delivery is Json

pub fn Delivery.may_have_arrived(self) -> Bool { self is :sent | :unconfirmed | :failed_in_backup }

// The news, for one patron, that a record has brought their next volume.
pub type Notice {
  pub readonly record_id: Text,
  pub delivery: Delivery = :queued,

  // Only `requeue` can raise this, so it shows the rules how a notice came to be queued again.
  requeues: Int = 0,
}

pub Notice is store.Row { requeues as "put_backs" }
pub Notice is Equal

pub fn Notice.new(record_id: Str, delivery: Delivery = :queued) -> Notice {
  Notice { record_id, delivery }
}

// For a mail that the relay has put off. The rules allow an unconfirmed notice no other way into
// the queue, and main.stet says who may call this.
pub fn Notice.requeue(edit self) {
  if @delivery is not :unconfirmed { return }
  @delivery = :queued
  @requeues += 1
}

pub data NoticeIndexes { undelivered: store.Index<NoticeKey> }

pub NoticeIndexes is store.Indexes<NoticeKey, Notice> {
  fn add_keys(edit self, key: NoticeKey, notice: Notice) {
    if notice.delivery is not :sent | :canceled { @undelivered.add(key) }
  }
}

// Makes `name` another name of `series`. Both are as a librarian typed them, and `main` is the key
// of `series`.
pub data Link { name: SeriesName, series: SeriesName, main: Text }

pub const max_other_names = 20

pub data LinkIndexes { main: store.Index<Text> }

pub LinkIndexes is store.Indexes<Text, Link> {
  fn add_keys(edit self, _name: Text, link: Link) { @main.add(link.main) }
}

// In a key, a series is its `series_key`, and a patron is their member id.
pub type State {
  // By the catalogue's own id.
  pub records: store.Table<Text, Record, store.InMemory, RecordIndexes> = store.Table(),

  // By series.
  pub shelves: store.Table<Text, Shelf> = store.Table(),

  // By series and patron.
  pub follows: store.Table<(Text, Text), Follow, store.InMemory, FollowIndexes> = store.Table(),

  pub notices: store.Table<NoticeKey, Notice, store.InMemory, NoticeIndexes> = store.Table(),

  // By the other name.
  pub links: store.Table<Text, Link, store.InMemory, LinkIndexes> = store.Table(),

  // How many changes have merged series.
  merges: Int = 0,

  // Whether mail is being kept back after a restore (catch_up.stet).
  pub readonly is_catching_up: Bool = false,
}

pub State is store.Tables { merges as "repairs" }

pub fn State.new() -> State { State {} }

pub const database = saved_state.Database<State>.new()

pub fn State.shelf(self, series: Str) -> Shelf { @shelves.get(series) else Shelf {} }

pub fn State.other_name_count(self, main: Str) -> Int { @links.count_by(it => it.main, main) }

pub fn State.record_for(self, notice: Notice) -> Record {
  @records.get(notice.record_id) else panic("a record is never removed")
}

pub fn State.undelivered(self, delivery: Delivery) -> List<NoticeKey> {
  rows = @notices.all_by(it => it.undelivered).to_list()
  rows.filter_map(((key, notice)) => if notice.delivery == delivery { copy key } else { none })
}

// main.stet says who may call this.
pub fn State.set_catching_up(edit self, is_on: Bool) { @is_catching_up = is_on }

// Tells the rules that this change merges series. main.stet says who may call it.
pub fn State.count_merge(edit self) { @merges += 1 }

// Deletes a removed member's rows. The library calls it as that member.
pub fn State.remove_member(edit self, edit tx: Tx, _member_id: Str) {
  // A new table won't compile until it's listed here.
  State { records: _, shelves: _, follows: _, notices: _, links: _, merges: _, is_catching_up: _ } =
    self

  for key in @follows.all_with_key(it => it.patron, tx.user_id).keys() { @follows.remove(key) }
  _ = @notices.remove_range(:under(tx.user_id))
}

pub State is saved_state.Stored {
  keeps_members = true
  keeps_jobs = true

  // This runs after every change, whichever route or job made it. If a rule is broken, nothing is
  // saved. A rule with a `proved require` is also proved of every change.
  fn rules(before: State, after: State, edit tx: Tx) {
    // A new table won't compile until it's listed here.
    State { records, shelves, follows, notices, links, merges, is_catching_up } = after

    records_stay = records.all_changes(before.records, (_, was, now) => {
      now is not none and (was?.span is none or was == now)
    })

    kept_records_stay =
      tx.keeps_rule("a record is kept, and only a flagged one can change", records_stay)
    proved require kept_records_stay

    // server/api_keys gives a team's key this kind of id, and the cataloguers are the only team.
    only_the_script =
      records.all_changes(before.records, (_, _, _) => tx.user_id.starts_with("key:"))
    tx.guard_rule("only the script's key can save a record", only_the_script)

    labels_are_read = records.all_changes(before.records, (_, _, now) => {
      now is not some(record) or record.span == read_label(record.label)
    })

    kept_labels_are_read = tx.keeps_rule("a record's range is its label's", labels_are_read)
    proved require kept_labels_are_read

    // With `volumes_come_with_records`, this makes each shelf just what its series' records cover.
    records_are_shelved = records.all_changes(before.records, (_, _, now) => {
      now is not some(record) or is_shelved(after, record)
    })

    kept_records_are_shelved = tx.keeps_rule("a record's volumes are held", records_are_shelved)
    proved require kept_records_are_shelved

    // A volume that left the shelf could arrive again, and its reprint would count as new.
    volumes_stay = shelves.all_changes(before.shelves, (series, _, _) => {
      after.shelf(series).volumes.has_all(before.shelf(series).volumes)
    })

    kept_volumes_stay = tx.keeps_rule("a volume that's held stays held", volumes_stay)
    proved require kept_volumes_stay

    tx.guard_rule(
      "catching up ends only once the queue is empty",
      is_catching_up or not before.is_catching_up or after.undelivered(:queued).is_empty(),
    )

    tx.guard_rule(
      "catching up begins only once no mail can be tried again",
      before.is_catching_up or not is_catching_up or after.undelivered(:failed).is_empty(),
    )

    no_chains = links.all_changes(before.links, (name, _, now) => {
      now is not some(link) or (not links.has(link.main) and after.other_name_count(name) == 0)
    })

    tx.guard_rule("links make no chain", no_chains)
    tx.guard_rule(
      "a series has at most 20 other names",
      links.all_new_values(
        before.links,
        link => link.main,
        main => after.other_name_count(main) <= max_other_names,
      ),
    )

    // A merge moves other people's rows, and shelves volumes whose records came earlier. So it has
    // rules of its own in place of the rest.
    if merges != before.merges {
      records_are_untouched = records.all_changes(before.records, (_, _, _) => false)
      kept_records_are_untouched = tx.keeps_rule("a join changes no record", records_are_untouched)
      proved require kept_records_are_untouched
      return guard_merge(before, after, edit tx)
    }

    // An older row may have a name that isn't, and keeps it.
    names_are_legible = records.all_changes(before.records, (_, was, now) => {
      now is not some(record) or was?.series == record.series or is_legible(record.series)
    })
      and follows.all_changes(before.follows, (_, was, now) => {
        now is not some(follow) or was?.series == follow.series or is_legible(follow.series)
      })
      and links.all_changes(before.links, (_, _, now) => {
        now is not some(link) or (is_legible(link.name) and is_legible(link.series))
      })

    kept_names_are_legible = tx.keeps_rule("a new name is legible", names_are_legible)
    proved require kept_names_are_legible

    links_stay = links.all_changes(before.links, (_, _, _) => false)
    tx.guard_rule("only a librarian can change a link", links_stay or tx.role >= librarian_role)

    // So a link adds no mail, and undoing it has no other row to change.
    links_change_alone = links_stay
      or (records.all_changes(before.records, (_, _, _) => false)
        and shelves.all_changes(before.shelves, (_, _, _) => false)
        and follows.all_changes(before.follows, (_, _, _) => false)
        and notices.all_changes(before.notices, (_, _, _) => false))
    kept_links_change_alone = tx.keeps_rule("a link changes no other row", links_change_alone)
    proved require kept_links_change_alone

    volumes_come_with_records = shelves.all_changes(before.shelves, (series, _, _) => {
      earlier = before.shelf(series)
      after.shelf(series).volumes.all(volume => {
        earlier.holds(volume) or is_brought(before, after, series, volume)
      })
    })

    // A proof can't tell that `all_changes` finds a row, so the proof has its own wording.
    tx.guard_rule("a volume is shelved only with its record", volumes_come_with_records)
    if not tx.skips_proof {
      proved require new_volumes_have_records(before, after)
    }

    tx.guard_rule(
      "a notice is added only as its patron's next volume arrives",
      adds_only_arrivals(before, after),
    )

    if not tx.skips_proof {
      proved require tells_only_who_waited(before, after)

      // This is proved and never run, since it would have to look at all of a series' followers.
      proved require tells_all_who_waited(before, after)
    }

    names_its_record = notices.all_changes(before.notices, ((_, series, volume), was, now) => {
      was is not none
        or now is not some(notice)
        or (records.get(notice.record_id) is some(record) and record.brings(series, volume))
    })

    kept_names_its_record = tx.keeps_rule("a notice's record has its volume", names_its_record)
    proved require kept_names_its_record

    never_reopened = notices.all_changes(before.notices, ((patron, _, _), was, now) => {
      match (was, now) {
        (_, none) => patron == tx.user_id
        (none, some(added)) => added.delivery == first_delivery(before)
        (some(earlier), some(later)) => may_become(earlier, later)
      }
    })

    kept_never_reopened =
      tx.keeps_rule("a notice isn't reopened, and only its patron can remove one", never_reopened)
    proved require kept_never_reopened

    only_staff_retry = tx.role >= librarian_role
      or notices.all_changes(before.notices, (_, was, now) => {
        was?.delivery != :failed or now?.delivery != :queued
      })

    kept_only_staff_retry =
      tx.keeps_rule("only a librarian can have failed mail tried again", only_staff_retry)
    proved require kept_only_staff_retry

    only_own_follows =
      follows.all_changes(before.follows, ((_, patron), _, _) => patron == tx.user_id)
    kept_only_own_follows =
      tx.keeps_rule("a patron can change only their own follows", only_own_follows)
    proved require kept_only_own_follows

    tx.guard_rule(
      "a patron follows at most 1,000 series",
      follows.count_by(it => it.patron, tx.user_id) <= 1_000,
      message: "You can follow at most 1,000 series.",
    )
  }
}

// Each volume that's new on a shelf has a record of that series that covers it.
pub spec fn new_volumes_have_records(before: State, after: State) -> Bool {
  every series: Text {
    every volume: Int {
      if after.shelves.row(series)?.volumes.has(volume) == true
          and before.shelves.row(series)?.volumes.has(volume) != true {
        any id: Text {
          after.records.row(id) is some(record)
            and record.span is some(span)
            and span.covers(volume)
            and series_key(record.series) returns _
            and series_key(record.series) == series
        }
      }
    }
  }
}

pub fn is_shelved(state: State, record: Record) -> Bool {
  span = record.span else return true
  shelf = state.shelf(series_key(record.series))
  every volume in span.first..span.last + 1 { not span.covers(volume) or shelf.holds(volume) }
}

// Returns whether a change saved a record that covers this volume.
fn is_brought(before: State, after: State, series: Str, volume: Int) -> Bool {
  not after.records.all_changes(before.records, (_, _, now) => {
    not (now is some(record) and record.brings(series, volume))
  })
}

// Each patron whose next volume has just arrived has a new notice of it.
pub spec fn tells_all_who_waited(before: State, after: State) -> Bool {
  every key: NoticeKey {
    if is_arrival(before, after, key) { after.notices.row(key)?.delivery == first_delivery(before) }
  }
}

// And no other notice is new.
pub spec fn tells_only_who_waited(before: State, after: State) -> Bool {
  every key: NoticeKey {
    if before.notices.row(key) is none and after.notices.row(key) is not none {
      is_arrival(before, after, key)
    }
  }
}

// Whether a change shelved, under this name, the volume just after the last that a patron read, and
// no linked name had it before.
pub spec fn is_arrival(before: State, after: State, key: NoticeKey) -> Bool {
  (patron, series, volume) = key
  is_on_shelf(after, series, volume)
    and not is_on_shelf(before, series, volume)
    and not is_held(before, series, volume)
    and any mark: Int {
      is_mark(before, series, patron, mark) and volume == next_after(after, series, mark)
    }
}

// A notice starts in the queue, unless the server is catching up.
pub fn first_delivery(state: State) -> Delivery {
  if state.is_catching_up { :unconfirmed } else { :queued }
}

// A series' names, and their joint shelf on either side of a change.
data Shelving { names: List<Text>, before: Shelf, after: Shelf }

fn adds_only_arrivals(before: State, after: State) -> Bool {
  // One record can add 50,000 notices, so its series' shelves are read just once.
  var seen = Map<Text, Shelving>()
  after.notices.all_changes(before.notices, ((patron, series, volume), was, _) => {
    if was is not none { return true }
    shelving = seen.get_or_insert_by(series, () => {
      names = linked_keys(before, series)
      Shelving { before: joint_shelf(before, names), after: joint_shelf(after, names), names }
    })

    (_, follow) = furthest_follow(before, shelving.names, patron) else return false
    volume == shelving.after.next_unread(follow.last_read)
      and shelving.after.holds(volume)
      and not shelving.before.holds(volume)
  })
}

// A notice that's sent or canceled stays as it is, and one that the relay may have goes back in the
// queue only by `requeue`.
fn may_become(earlier: Notice, later: Notice) -> Bool {
  later.record_id == earlier.record_id and match earlier.delivery {
    :queued => true
    :unconfirmed => later.delivery is not :queued or later.requeues > earlier.requeues
    :failed => later.delivery is :failed | :queued | :failed_in_backup
    :failed_in_backup => later.delivery is :failed_in_backup | :unconfirmed
    :sent | :canceled => later == earlier
  }
}
