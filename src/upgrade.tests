// Starts the real server on rows that an earlier release saved.
import server/members
import server/rules
import server/saved_state { Tx }
import server/scenarios { checkpoint, kill, main_host, start, wait }
import server/store
import ./labels { Label }
import ./mail_queue { queue_mail }
import ./scenes {
  cataloguer, catch_up_off, catch_up_on, deliveries, follow, log_in, pages, send_record, subjects,
  unlink_name, waiting_rows, with_server,
}
import ./series { SeriesName }
import ./shelf { Shelf }
import ./state {
  Follow, FollowIndexes, Link, LinkIndexes, Notice, NoticeIndexes, NoticeKey, Record, RecordIndexes,
}
import ./volumes { Span, Volume }

with scenarios

// The server's tables without its rules, which would refuse these rows. The release that they're
// from matched names by their lower case, and so kept the styles of apostrophe apart.
type OldState {
  records: store.Table<Text, Record, store.InMemory, RecordIndexes> = store.Table(),
  shelves: store.Table<Text, Shelf> = store.Table(),
  follows: store.Table<(Text, Text), Follow, store.InMemory, FollowIndexes> = store.Table(),
  notices: store.Table<NoticeKey, Notice, store.InMemory, NoticeIndexes> = store.Table(),
  links: store.Table<Text, Link, store.InMemory, LinkIndexes> = store.Table(),
}

OldState is store.Tables

OldState is saved_state.Stored {
  keeps_members = true
  keeps_jobs = true
  fn rules(_before: OldState, _after: OldState, edit _tx: Tx) {}
}

const old_database = saved_state.Database<OldState>.new()

// Starts the server on new data, where Ann and Bo have joined and `add_rows` has run.
fn start_on_old_data(settings: [Text] = [], add_rows: saved_state.Edit<OldState>) {
  main_host().run_function(() => {
    save_old_data(add_rows) catch e { panic("the old data wasn't saved: {e}") }
  })

  start(settings + ["DATA=old"])
}

fn save_old_data(add_rows: saved_state.Edit<OldState>) {
  options = saved_state.Options { members: members.Options { names: :confirmed_emails } }
  with saved_state.Store = old_database.open_in("old", options) {
    for name in ["ann", "bo"] {
      address = "{name}@example.com"
      password = members.hash_password("{name} password", old_database)
      old_database.change(rules.no_caller(), (_, tx) => {
        member = members.add_account(edit tx, address, password, old_database)
        members.confirm_address(edit tx, member.id, address, members.allowed_by_app(), old_database)
      })
    }

    old_database.change(rules.no_caller(), add_rows)
    old_database.close()
  }
}

fn OldState.catalog(edit self, id: Str, series: SeriesName, label: Label, span: Span?) {
  @records.put(id, Record { series, label, span })
  var shelf = @shelves.get(series.lower_ascii()) else Shelf {}
  shelf.add(span else return)
  @shelves.put(series.lower_ascii(), shelf)
}

fn OldState.follow(edit self, patron: Str, series: SeriesName, last_read: Volume) {
  @follows.put((series.lower_ascii(), patron), Follow { series, last_read })
}

fn member_id(tx: Tx, name: Str) -> Text {
  (tx.members.by_name("{name}@example.com") else panic("they haven't joined")).id
}

const first = "Man'yoshu"
const second = "Man\u{2bc}yoshu"

// Ann follows the first spelling at 3, and the second has the records.
fn keep_apart(edit state: OldState, tx: Tx) {
  state.follow(member_id(tx, "ann"), first, 6)
  state.catalog("b1", second, "1-3", Span { first: 2, last: 6 })
  state.catalog("b2", second, "Special", none)
}

// Bo follows the second spelling at 2, and his mail about 3 is still queued.
fn queue_for_bo(edit state: OldState, edit tx: Tx) {
  bo = member_id(tx, "bo")
  state.follow(bo, second, 4)
  key: NoticeKey = (bo, second.lower_ascii(), 6)
  state.notices.put(key, Notice("b1"))
  queue_mail(edit tx, key)
}

test "the start merges two spellings, and keeps their records and volumes" {
  with_server(() => {
    since = checkpoint()
    start_on_old_data((state, tx) => keep_apart(edit state, tx))
    (ann, script, admin) = (log_in("ann"), cataloguer(), log_in("admin"))
    expect admin.get("/records/flagged").text_at("records.0.label") == "Special"
    expect ann.get("/series").json_at("series")
      == `[{"series":"Manʼyoshu","other_names":[],"held":["1","2","3"]}]`
    expect send_record(script, "b3", second, "4").status() == 201
    wait(5s)
    expect subjects(since, "ann") == ["Now at the library: {second}, volume 4"]

    // Volume 3 came under the other spelling, so this is a reprint.
    expect follow(ann, first, "2").json_at("is_held") == "true"
    expect send_record(script, "b4", first, "3").status() == 201
    wait(5s)
    expect subjects(since, "ann").size == 1
  })
}

test "a mail that was queued under an old spelling goes, once" {
  with_server(() => {
    since = checkpoint()
    start_on_old_data((state, tx) => {
      keep_apart(edit state, tx)
      queue_for_bo(edit state, edit tx)
    })

    wait(1m)
    expect subjects(since, "bo") == ["Now at the library: {second}, volume 3"]
    kill()
    start([])
    wait(1m)
    expect since.outgoing_calls("MAIL").size == 1
  })
}

test "a mail that was queued under an old spelling is kept back by a start that's catching up" {
  with_server(() => {
    since = checkpoint()
    start_on_old_data(settings: [catch_up_on], (state, tx) => {
      keep_apart(edit state, tx)
      queue_for_bo(edit state, edit tx)
    })

    wait(1m)
    start([catch_up_off])
    wait(1m)
    expect subjects(since, "bo") == []
    expect deliveries(log_in("admin")) == ["unconfirmed"]
  })
}

test "a record that was read as a large Roman numeral keeps its reading" {
  with_server(() => {
    start_on_old_data((state, _) => {
      state.catalog("b1", second, "Book CD", Span { first: 800, last: 800 })
    })

    (ann, script, admin) = (log_in("ann"), cataloguer(), log_in("admin"))
    again = send_record(script, "b1", second, "Book CD")
    expect again.status() == 200 and again.text_at("volumes") == "400"
    expect follow(ann, first, "399").json_at("is_held") == "true"
    expect admin.get("/records/flagged").int_at("records.size") == 0
  })
}

const blank = "\u{200b}"
const two_lines = "Saga\u{2028}Two"

test "names that are now refused are kept, and can be dropped and unlinked" {
  with_server(() => {
    // A release before the last one had another key for the blank name, so the start moves it.
    blank_key = each("", blank)
    start_on_old_data((state, tx) => {
      ann = member_id(tx, "ann")
      state.follow(ann, "Saga", 6)
      state.follows.put((blank_key, ann), Follow { series: blank, last_read: 0 })
      state.follows.put(("saga two", ann), Follow { series: two_lines, last_read: 4 })
      span = Span { first: 2, last: 2 }
      state.records.put("b1", Record { series: blank, label: "1", span })
      state.shelves.put(blank_key, Shelf { volumes: Set.of([2]) })
      state.links.put("saga two", Link { name: two_lines, series: "Saga", main: "saga" })
    })

    (ann, admin) = (log_in("ann"), log_in("admin"))
    expect pages(ann, "/follows?limit=1", "follows", "series") == [[blank], ["Saga"]]
    _ = send_record(cataloguer(), "b2", "Dune", "1")
    expect pages(ann, "/series?limit=1", "series", "series") == [[blank], ["Dune"]]
    expect pages(ann, "/series?limit=2", "series", "series") == [[blank, "Dune"]]
    expect admin.get("/links").text_at("links.0.name") == two_lines

    // This lowers her mark under the linked name too.
    expect follow(ann, "Saga", "1").status() == 200
    expect unlink_name(admin, two_lines).status() == 204
    expect waiting_rows(admin, "?series={two_lines.percent_encode()}")
      == ["{two_lines}|2|ann@example.com|1"]
    for name in [blank, two_lines] {
      expect ann.delete("/follows?series={name.percent_encode()}").status() == 204
    }

    expect pages(ann, "/follows?limit=1", "follows", "series") == [["Saga"]]
    expect admin.get("/links").int_at("links.size") == 0
  })
}
