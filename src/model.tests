// Compares the whole server with a plain model of the library, which follows NOTES.md and shares no
// code with it.
import json { Json }
import server/scenarios { Checkpoint, TestClient, checkpoint, kill, set_peer, start, wait }
import ./scenes {
  Backup, cataloguer, catch_up_off, catch_up_on, copy_data, follow, join_as, link_names, log_in,
  restore_data, retry_mail, send_record, subjects, undelivered, unlink_name, waiting_rows,
  with_server,
}

with scenarios

// These are in the sheet's order. One series' name starts with the other's.
type Patron = ann | bo | cy

table Series | title: Str {
  saga       | "Saga"
  sequel     | "Saga 2"
  the_saga   | "The Saga"
}

// From volume 0 to volume 3, in half-volumes.
type Half = Int where 0 <= it <= 6

type Action =
  | mark(Patron, Series, Half)
  | drop(Patron, Series)
  | catalog(Series, Half)
  | catalog_range(Series, Half, Half)
  | catalog_refused(Series, Half)
  | retry(Patron?)
  | link(Series, Series)
  | unlink(Series)
  | leave_and_join(Patron)
  | crash
  | back_up
  | restore

// `forgotten` is a mail that had failed at the time of a backup that's been restored.
type Fate = sent | kept_back | failed | forgotten | canceled

data News { patron: Patron, series: Series, half: Int, fate: Fate }

fn News.subject(self) -> Text {
  "Now at the library: {@series.title}, volume {written(@half)}"
}

data Model {
  books: List<(Series, Int, Int)> = [],
  marks: Map<(Patron, Series), Int> = Map(),
  main_names: Map<Series, Series> = Map(),
  mails: List<(Patron, Text)> = [],
  is_catching_up: Bool = false,
  news: List<News> = [],
}

fn written(half: Int) -> Text {
  "{half / 2}" + if half % 2 == 1 { ".5" } else { "" }
}

fn Model.main(self, name: Series) -> Series { @main_names.get(name) else name }

fn Model.names(self, series: Series) -> List<Series> {
  Series.all.filter(name => @main(name) == @main(series))
}

fn Model.mark(self, patron: Patron, series: Series) -> Int? {
  @names(series).filter_map(name => @marks.get((patron, name))).max()
}

fn Model.is_catalogued(self, series: Series) -> Bool {
  @books.any(book => @names(series).has(book.0))
}

// Returns the status that it gets.
fn Model.link(edit self, name: Series, series: Series) -> Int {
  if name == series { return 400 }
  if @main(name) == series { return 204 }
  if @names(name).size > 1 or @main(series) != series { return 409 }
  @main_names[name] = series
  204
}

fn Model.holds(self, series: Series, half: Int) -> Bool {
  @books.any(((of, first, last)) => {
    @names(series).has(of)
      and (half == first or half == last or (half % 2 == 0 and first < half < last))
  })
}

fn Model.next(self, series: Series, last_read: Int) -> Int {
  var half = last_read + 1
  while half % 2 == 1 and not @holds(series, half) { half += 1 }
  half
}

fn Model.catalog(edit self, series: Series, first: Int, last: Int, is_refused: Bool) {
  fate: Fate = if @is_catching_up { :kept_back } else if is_refused { :failed } else { :sent }
  earlier = copy self
  @books.push((series, first, last))
  for patron in Patron.all {
    next = @next(series, @mark(patron, series) else continue)
    if not @holds(series, next) or earlier.holds(series, next) { continue }
    news = News { patron, series, half: next, fate }
    if fate is :sent { @mails.push((patron, news.subject())) }
    @news.push(news)
  }
}

// Returns how many mails are queued. They take their turns in the order of `news`.
fn Model.retry(edit self, only: Patron?) -> Int {
  var count = 0
  for at, news in copy @news {
    if only is some(patron) and patron != news.patron { continue }
    if news.fate is :forgotten { @news[at].fate = :kept_back }
    if news.fate is not :failed { continue }
    count += 1
    is_next =
      @mark(news.patron, news.series) is some(mark) and @next(news.series, mark) == news.half
    may_know = @news.any(other => {
      (other.patron, @main(other.series), other.half)
          == (news.patron, @main(news.series), news.half)
        and other.fate is :sent | :kept_back | :forgotten
    })

    @news[at].fate = if is_next and not may_know { :sent } else { :canceled }
    if @news[at].fate is :sent { @mails.push((news.patron, news.subject())) }
  }

  count
}

fn Model.undelivered(self) -> List<Text> {
  rows = @news.filter(news => news.fate is :kept_back | :failed | :forgotten).map(news => {
    delivery = if news.fate is :kept_back { "unconfirmed" } else { "failed" }
    "{news.patron.name} {news.series.title} {written(news.half)} {delivery}"
  })

  rows.sorted()
}

fn Model.waiting(self, series: Series) -> List<Text> {
  var rows = List<Text>()
  for wanted in 0..=8 {
    for patron in Patron.all {
      mark = @mark(patron, series) else continue
      if @next(series, mark) != wanted or @holds(series, wanted) { continue }
      title = @main(series).title
      rows.push("{title}|{written(wanted)}|{patron.name}@example.com|{written(mark)}")
    }
  }

  rows
}

data Followed is Json {
  series: Text,
  last_read: Text,
  next_unread: Text,
  is_held: Bool,
  is_catalogued: Bool,
}

// Of names that tie for the furthest mark, this has them all.
fn Model.follows(self, patron: Patron) -> List<Followed> {
  Series.all.filter_map(series => {
    mark = try @marks.get((patron, series))
    if mark != @mark(patron, series) { return none }
    next = @next(series, mark)
    Followed {
      series: series.title,
      last_read: written(mark),
      next_unread: written(next),
      is_held: @holds(series, next),
      is_catalogued: @is_catalogued(series),
    }
  })
}

fn Model.mains(self) -> List<Series> { Series.all.filter(name => @main(name) == name) }

data Catalogued is Json { series: Text, other_names: List<Text>, held: List<Text> }

fn Model.catalogue(self) -> List<Catalogued> {
  @mains().filter(main => @is_catalogued(main)).map(main => Catalogued {
    series: main.title,
    other_names: @names(main).filter(name => name != main).map(name => copy name.title),
    held: List.filled_by(7, half => half).filter(half => @holds(main, half)).map(written),
  })
}

data Unmatched is Json { series: Text, followers: Int }

fn Model.unmatched(self) -> List<Unmatched> {
  @mains().filter_map(main => {
    followers = Patron.all.count(patron => @mark(patron, main) is not none)
    if followers == 0 or @is_catalogued(main) { return none }
    Unmatched { series: main.title, followers }
  })
}

// The server's clients, and the model that it should agree with.
data Comparison {
  patrons: List<TestClient>,
  script: TestClient,
  admin: TestClient,
  since: Checkpoint,
  model: Model = Model {},

  // The data, and the model and the patrons' tokens as they were then.
  backup: (Backup, Model, List<TestClient>),

  // What the script and the librarians have done since then.
  to_repeat: List<Action> = [],
}

fn Comparison.new() -> Comparison {
  patrons = Patron.all.map(patron => join_as(patron.name))
  (script, admin) = (cataloguer(), log_in("admin"))
  Comparison {
    patrons,
    script,
    admin,
    since: checkpoint(),
    backup: (copy_data(), Model {}, patrons),
  }
}

fn Comparison.catalog(edit self, series: Series, first: Int, last: Int, is_refused: Bool = false) {
  if is_refused { set_peer("smtp", :status(550)) }
  label = if first == last { written(first) } else { "Omnibus {written(first)}–{written(last)}" }
  expect send_record(@script, "b{@model.books.size}", series.title, label).status() == 201
  @model.catalog(series, first, last, is_refused)
  wait(1s)  // The mail goes in this time.
  if is_refused { set_peer("smtp", :ok) }
}

fn Comparison.retry(edit self, only: Patron?) {
  since = checkpoint()
  queued = retry_mail(@admin, only.map(patron => "{patron.name}@example.com")).int_at("queued")
  wait(1s)

  // The queue may take them in any order, so the model takes the same one.
  @model.news.sort_by(
    news => subjects(since, news.patron.name).find(news.subject()) else Int.max_value()
  )
  expect queued == @model.retry(only)
}

// Takes the steps in README.md. The mail that has gone can't be taken back.
fn Comparison.restore(edit self) {
  (files, earlier, patrons) = copy @backup
  restore_data(files)
  start([catch_up_on])
  @patrons = patrons
  @model = Model { ..earlier, mails: @model.mails, is_catching_up: true }
  for edit news in @model.news {
    if news.fate is :failed { news.fate = :forgotten }
  }

  for action in replace(edit @to_repeat, []) { @act(action) }
  start([catch_up_off])
  @model.is_catching_up = false
  wait(1s)
}

fn Comparison.act(edit self, action: Action) {
  if action is :catalog(_, _)
      | :catalog_range(_, _, _)
      | :catalog_refused(_, _)
      | :link(_, _)
      | :unlink(_) {
    @to_repeat.push(action)
  }

  match action {
    :mark(patron, series, half) => {
      expect follow(@patrons[Int(patron)], series.title, written(half)).status() == 200
      for name in @model.names(series) {
        if name == series or (@model.marks.get((patron, name)) is some(mark) and mark > half) {
          @model.marks[(patron, name)] = half
        }
      }
    }
    :drop(patron, series) => {
      reply = @patrons[Int(patron)].delete("/follows?series={series.title.percent_encode()}")
      expect reply.status() == if @model.mark(patron, series) is none { 404 } else { 204 }
      for name in @model.names(series) { _ = @model.marks.swap_remove((patron, name)) }
    }
    :catalog(series, half) => @catalog(series, half, half)
    :catalog_range(series, a, b) => @catalog(series, min(a, b), max(a, b))
    :catalog_refused(series, half) => @catalog(series, half, half, is_refused: true)
    :retry(only) => @retry(only)
    :link(name, series) => {
      expect link_names(@admin, name.title, series.title).status() == @model.link(name, series)
    }
    :unlink(name) => {
      was_linked = @model.main_names.swap_remove(name) is not none
      expect unlink_name(@admin, name.title).status() == if was_linked { 204 } else { 404 }
    }
    :leave_and_join(patron) => {
      password = json.object().put("password", "{patron.name} password").finish()
      expect @patrons[Int(patron)].call("DELETE", "/me", password).status() == 204
      @model.marks.retain((key, _) => key.0 != patron)
      @model.news.retain(news => news.patron != patron)
      wait(12m, jumps: 2)  // An address is mailed at most five codes an hour.
      @patrons[Int(patron)] = join_as(patron.name)
    }
    :crash => {
      kill()
      start([])
    }
    :back_up => {
      @backup = (copy_data(), @model, @patrons)
      @to_repeat.clear()
    }
    :restore => @restore()
  }
}

fn Comparison.expect_agreement(self) {
  expect waiting_rows(@admin, "") == @model.mains().flat_map(series => @model.waiting(series))
  for series in Series.all {
    expect waiting_rows(@admin, "?series={series.title.percent_encode()}") == @model.waiting(series)
  }

  expect json.decode<List<Catalogued>>(@admin.get("/series").json_at("series"))
    == @model.catalogue()
  expect json.decode<List<Unmatched>>(@admin.get("/series/unmatched").json_at("series"))
    == @model.unmatched()

  expect undelivered(@admin) == @model.undelivered()

  for patron in Patron.all {
    listed = json.decode<List<Followed>>(@patrons[Int(patron)].get("/follows").json_at("follows"))
    expect listed == @model.follows(patron).filter(entry => listed.has(entry))
    for main in @model.mains() {
      shown = listed.count(entry => @model.names(main).any(name => name.title == entry.series))
      expect shown == if @model.mark(patron, main) is none { 0 } else { 1 }
    }

    mailed = subjects(@since, patron.name).filter(subject => subject != "Confirm your address")
    expect mailed == @model.mails.filter(mail => mail.0 == patron).map(mail => copy mail.1)
    expect Set.of(mailed).size == mailed.size
  }
}

type Actions = List<Action> where it.size <= 20

test "the sheet, the lists of follows and the mail agree with the model" (
  marks: [Half; 6],
  first_links: [(Series, Series); 2],
  actions: Actions,
) {
  set_time_limit(2m)
  with_server(() => {
    var both = Comparison()
    for at, half in marks {
      both.act(:mark(Patron.all[at / 2], Series.all[at % 2], half))
    }

    for (name, series) in first_links { both.act(:link(name, series)) }
    both.act(:back_up)
    for action in actions + [:restore] {
      both.act(action)
      both.expect_agreement()
    }
  })
}

test "they agree for every mark, on every shelf of volumes 1, 1.5, 2 and 2.5, and after a restore" {
  set_time_limit(2m)
  with_server(() => {
    var both = Comparison()
    for patron in Patron.all { both.act(:mark(patron, :saga, Int(patron) + 1)) }
    both.act(:back_up)
    for half in 2..=5 {
      if each(false, true) { both.act(:catalog(:saga, half)) }
    }

    for half in 0..=6 {
      both.act(:mark(:bo, :saga, half))
      both.expect_agreement()
    }

    both.act(:restore)
    both.expect_agreement()
  })
}

test "they agree whatever comes between a mail's failing and its being tried again" (
  actions: Actions,
) {
  set_time_limit(2m)
  with_server(() => {
    var both = Comparison()
    for series in Series.all {
      for patron in Patron.all { both.act(:mark(patron, series, 2)) }
      both.act(:catalog_refused(series, 4))
    }

    both.act(:back_up)
    for action in actions + [:retry(none), :restore, :retry(none)] {
      both.act(action)
      both.expect_agreement()
    }
  })
}
