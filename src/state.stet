// The stored data. state_rules.stet has the rules for changing it.
part state_rules

import json { Json }
import server/saved_state { Tx }
import server/store
import ./labels { Label }
import ./series { SeriesName, series_key }
import ./shelf { Shelf }
import ./volumes { Span, Volume }

// A catalogue record, as the script sent it. One whose label couldn't be read has no `span`, and is
// flagged.
pub data Record { series: SeriesName, label: Label, span: Span? }

pub fn Record.brings(self, series: Str, volume: Int) -> Bool {
  @span is some(span) and span.covers(volume) and series_key(@series) == series
}

pub data RecordIndexes { flagged: store.Index<Text>, series: store.Index<Text> }

pub RecordIndexes is store.Indexes<Text, Record> {
  fn add_keys(edit self, id: Text, record: Record) {
    if record.span is none { @flagged.add(id) }
    @series.add(series_key(record.series))
  }
}

// A patron's interest in one series, with its name as they typed it. `last_read` is 0 until they've
// started.
pub data Follow { series: SeriesName, last_read: Volume }

pub data FollowIndexes { patron: store.Index<Text> }

pub FollowIndexes is store.Indexes<(Text, Text), Follow> {
  fn add_keys(edit self, key: (Text, Text), _follow: Follow) { @patron.add(key.1) }
}

// A patron, the series as its record names it, and a volume. There's at most one notice for each.
pub type NoticeKey = (Text, Text, Int)

// `unconfirmed` means that the relay may have the mail, or may have had it before a restore.
// `canceled` means that the patron no longer wanted it when its turn came, or had a mail about that
// volume under a linked name. `failed_in_backup` means that it may have been tried again since a
// backup that's been restored, and is listed as failed.
pub type Delivery = queued | unconfirmed | sent | failed | canceled | failed_in_backup
pub Delivery is Json

pub fn Delivery.may_have_arrived(self) -> Bool { self is :sent | :unconfirmed | :failed_in_backup }

// The news, for one patron, that a record has brought their next volume.
pub type Notice {
  pub readonly record_id: Text,
  pub delivery: Delivery = :queued,

  // Only `requeue` can raise this, so it shows the rules how a notice came to be queued again.
  requeues: Int = 0,
}

pub Notice is store.Row { requeues as "put_backs" }
pub Notice is Equal

pub fn Notice.new(record_id: Str, delivery: Delivery = :queued) -> Notice {
  Notice { record_id, delivery }
}

// For a mail that the relay has put off. The rules allow an unconfirmed notice no other way into
// the queue, and main.stet says who may call this.
pub fn Notice.requeue(edit self) {
  if @delivery is not :unconfirmed { return }
  @delivery = :queued
  @requeues += 1
}

pub data NoticeIndexes { undelivered: store.Index<NoticeKey> }

pub NoticeIndexes is store.Indexes<NoticeKey, Notice> {
  fn add_keys(edit self, key: NoticeKey, notice: Notice) {
    if notice.delivery is not :sent | :canceled { @undelivered.add(key) }
  }
}

// Makes `name` another name of `series`. Both are as a librarian typed them, and `main` is the key
// of `series`.
pub data Link { name: SeriesName, series: SeriesName, main: Text }

pub const max_other_names = 20

pub data LinkIndexes { main: store.Index<Text> }

pub LinkIndexes is store.Indexes<Text, Link> {
  fn add_keys(edit self, _name: Text, link: Link) { @main.add(link.main) }
}

// In a key, a series is its `series_key`, and a patron is their member id.
pub type State {
  // By the catalogue's own id.
  pub records: store.Table<Text, Record, store.InMemory, RecordIndexes> = store.Table(),

  // By series.
  pub shelves: store.Table<Text, Shelf> = store.Table(),

  // By series and patron.
  pub follows: store.Table<(Text, Text), Follow, store.InMemory, FollowIndexes> = store.Table(),

  pub notices: store.Table<NoticeKey, Notice, store.InMemory, NoticeIndexes> = store.Table(),

  // By the other name.
  pub links: store.Table<Text, Link, store.InMemory, LinkIndexes> = store.Table(),

  // How many changes have merged series.
  merges: Int = 0,

  // Whether mail is being kept back after a restore (catch_up.stet).
  pub readonly is_catching_up: Bool = false,
}

pub State is store.Tables { merges as "repairs" }

pub fn State.new() -> State { State {} }

pub const database = saved_state.Database<State>.new()

pub fn State.shelf(self, series: Str) -> Shelf { @shelves.get(series) else Shelf {} }

pub fn State.other_name_count(self, main: Str) -> Int { @links.count_by(it => it.main, main) }

pub fn State.record_for(self, notice: Notice) -> Record {
  @records.get(notice.record_id) else panic("a record is never removed")
}

pub fn State.undelivered(self, delivery: Delivery) -> List<NoticeKey> {
  rows = @notices.all_by(it => it.undelivered).to_list()
  rows.filter_map(((key, notice)) => if notice.delivery == delivery { copy key } else { none })
}

// main.stet says who may call this.
pub fn State.set_catching_up(edit self, is_on: Bool) { @is_catching_up = is_on }

// Tells the rules that this change merges series. main.stet says who may call it.
pub fn State.count_merge(edit self) { @merges += 1 }

// Deletes a removed member's rows. The library calls it as that member.
pub fn State.remove_member(edit self, edit tx: Tx, _member_id: Str) {
  // A new table won't compile until it's listed here.
  State { records: _, shelves: _, follows: _, notices: _, links: _, merges: _, is_catching_up: _ } =
    self

  for key in @follows.all_with_key(it => it.patron, tx.user_id).keys() { @follows.remove(key) }
  _ = @notices.remove_range(:under(tx.user_id))
}
