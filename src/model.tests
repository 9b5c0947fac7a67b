// Compares the whole server with a plain model of the library, which follows NOTES.md and shares no
// code with it.
import csv
import json { Json }
import server/scenarios { Checkpoint, TestClient, checkpoint, kill, start, wait }
import ./scenes {
  Backup, cataloguer, catch_up_off, catch_up_on, copy_data, follow, log_in, put_back, send_record,
  sign_up, with_server,
}

with scenarios

// These are in the sheet's order. One series' name starts with the other's.
type Patron = ann | bo | cy

table Series | title: Str {
  saga       | "Saga"
  sequel     | "Saga 2"
}

// From volume 0 to volume 3, in half-volumes.
type Half = Int where 0 <= it <= 6

type Action =
  | mark(Patron, Series, Half)
  | drop(Patron, Series)
  | catalog(Series, Half)
  | catalog_range(Series, Half, Half)
  | leave_and_join(Patron)
  | crash
  | back_up
  | restore

data Undelivered is Json { patron: Text, series: Text, volume: Text, delivery: Text }

data Model {
  books: List<(Series, Int, Int)> = [],
  marks: Map<(Patron, Series), Int> = Map(),
  mails: List<(Patron, Text)> = [],
  is_catching_up: Bool = false,
  kept_back: List<Undelivered> = [],
}

fn written(half: Int) -> Text {
  "{half / 2}" + if half % 2 == 1 { ".5" } else { "" }
}

fn Model.holds(self, series: Series, half: Int) -> Bool {
  @books.any(((of, first, last)) => {
    of == series and (half == first or half == last or (half % 2 == 0 and first < half < last))
  })
}

fn Model.next(self, series: Series, last_read: Int) -> Int {
  var half = last_read + 1
  while half % 2 == 1 and not @holds(series, half) { half += 1 }
  half
}

fn Model.catalog(edit self, series: Series, first: Int, last: Int) {
  earlier = copy self
  @books.push((series, first, last))
  for patron in Patron.all {
    next = @next(series, @marks.get((patron, series)) else continue)
    if not @holds(series, next) or earlier.holds(series, next) { continue }
    if @is_catching_up {
      @kept_back.push(Undelivered {
        patron: "{patron.name}@example.com",
        series: series.title,
        volume: written(next),
        delivery: "unconfirmed",
      })
    } else {
      @mails.push((patron, "Now at the library: {series.title}, volume {written(next)}"))
    }
  }
}

data Waiting is csv.Csv { series: Text, waiting_for: Text, patron: Text, last_read: Text }

fn Model.waiting(self, series: Series) -> List<Waiting> {
  var rows = List<Waiting>()
  for wanted in 0..=8 {
    for patron in Patron.all {
      mark = @marks.get((patron, series)) else continue
      if @next(series, mark) != wanted or @holds(series, wanted) { continue }
      rows.push(Waiting {
        series: series.title,
        waiting_for: written(wanted),
        patron: "{patron.name}@example.com",
        last_read: written(mark),
      })
    }
  }

  rows
}

data Followed is Json { series: Text, last_read: Text, next_unread: Text, is_held: Bool }

fn Model.follows(self, patron: Patron) -> List<Followed> {
  Series.all.filter_map(series => {
    mark = try @marks.get((patron, series))
    next = @next(series, mark)
    Followed {
      series: series.title,
      last_read: written(mark),
      next_unread: written(next),
      is_held: @holds(series, next),
    }
  })
}

// The server's clients, and the model that it should agree with.
data Library {
  patrons: List<TestClient>,
  script: TestClient,
  admin: TestClient,
  since: Checkpoint,
  model: Model = Model {},

  // The data, and the model and the patrons' tokens as they were then.
  backup: (Backup, Model, List<TestClient>),
}

fn Library.new() -> Library {
  patrons = Patron.all.map(patron => sign_up(patron.name))
  (script, admin) = (cataloguer(), log_in("admin"))
  Library { patrons, script, admin, since: checkpoint(), backup: (copy_data(), Model {}, patrons) }
}

fn Library.catalog(edit self, series: Series, first: Int, last: Int) {
  label = if first == last { written(first) } else { "Omnibus {written(first)}–{written(last)}" }
  expect send_record(@script, "b{@model.books.size}", series.title, label).status() == 201
  @model.catalog(series, first, last)
  wait(1s)  // The mail goes in this time.
}

// Takes the steps in README.md. The mail that has gone can't be taken back.
fn Library.restore(edit self) {
  (files, earlier, patrons) = copy @backup
  books_since = copy @model.books[earlier.books.size..]
  put_back(files)
  start([catch_up_on])
  @patrons = patrons
  @model = Model { ..earlier, mails: @model.mails, is_catching_up: true }
  for (series, first, last) in books_since { @catalog(series, first, last) }
  start([catch_up_off])
  @model.is_catching_up = false
  wait(1s)
}

fn Library.act(edit self, action: Action) {
  match action {
    :mark(patron, series, half) => {
      expect follow(@patrons[Int(patron)], series.title, written(half)).status() == 200
      @model.marks[(patron, series)] = half
    }
    :drop(patron, series) => {
      reply = @patrons[Int(patron)].delete("/follows?series={series.title.percent_encode()}")
      was_following = @model.marks.swap_remove((patron, series)) is not none
      expect reply.status() == if was_following { 204 } else { 404 }
    }
    :catalog(series, half) => @catalog(series, half, half)
    :catalog_range(series, a, b) => @catalog(series, min(a, b), max(a, b))
    :leave_and_join(patron) => {
      password = json.object().put("password", "{patron.name} password").finish()
      expect @patrons[Int(patron)].call("DELETE", "/me", password).status() == 204
      @model.marks.retain((key, _) => key.0 != patron)
      @model.kept_back.retain(notice => notice.patron != "{patron.name}@example.com")
      wait(12m, jumps: 2)  // An address is mailed at most five codes an hour.
      @patrons[Int(patron)] = sign_up(patron.name)
    }
    :crash => {
      kill()
      start([])
    }
    :back_up => @backup = (copy_data(), @model, @patrons)
    :restore => @restore()
  }
}

fn Library.sheet(self, query: Str) -> List<Waiting> {
  csv.decode<Waiting>(@admin.get("/waiting.csv{query}").body, ',')
}

fn Library.expect_agreement(self) {
  expect @sheet("") == Series.all.flat_map(series => @model.waiting(series))
  for series in Series.all {
    expect @sheet("?series={series.title.percent_encode()}") == @model.waiting(series)
  }

  undelivered = json.decode<List<Undelivered>>(@admin.get("/undelivered").json_at("notices"))
  expect undelivered.size == @model.kept_back.size
  expect undelivered.all(notice => @model.kept_back.has(notice))

  for patron in Patron.all {
    listed = json.decode<List<Followed>>(@patrons[Int(patron)].get("/follows").json_at("follows"))
    expect listed == @model.follows(patron)

    subjects = @since.outgoing_calls("MAIL {patron.name}@example.com")
      .map(call => call.header("subject"))
      .filter(subject => subject != "Confirm your address")
    expect subjects == @model.mails.filter(mail => mail.0 == patron).map(mail => copy mail.1)
    expect Set.of(subjects).size == subjects.size
  }
}

type Actions = List<Action> where it.size <= 20

test "the sheet, the lists of follows and the mail agree with the model" (
  marks: [Half; 6],
  actions: Actions,
) {
  set_time_limit(2m)
  with_server(() => {
    var library = Library()
    for at, half in marks {
      library.act(:mark(Patron.all[at / 2], Series.all[at % 2], half))
    }

    library.act(:back_up)
    for action in actions + [:restore] {
      library.act(action)
      library.expect_agreement()
    }
  })
}

test "they agree for every mark, on every shelf of volumes 1, 1.5, 2 and 2.5, and after a restore" {
  set_time_limit(2m)
  with_server(() => {
    var library = Library()
    for patron in Patron.all { library.act(:mark(patron, :saga, Int(patron) + 1)) }
    library.act(:back_up)
    for half in 2..=5 {
      if each(false, true) { library.act(:catalog(:saga, half)) }
    }

    for half in 0..=6 {
      library.act(:mark(:bo, :saga, half))
      library.expect_agreement()
    }

    library.act(:restore)
    library.expect_agreement()
  })
}
