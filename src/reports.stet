// What librarians can see of patrons. A removed patron is left out at once, though their rows are
// deleted a moment later.
import csv
import json { Json }
import server/http { Request, Response, Staff }
import server/members { Members }
import server/sheets
import server/verbs { Verbs }
import ./linked {
  first_listed, followers, is_catalogued, joint_shelf, linked_keys, main_key, main_spelling,
}
import ./paging { Paging, page_by_key }
import ./series { SeriesName, series_key }
import ./state { Delivery, State, database }
import ./volumes { volume_text }

pub fn add_routes(edit router: http.Router<Text>) {
  claim before http.Router.adds(_, route, _) { route.entry is :staff }

  router.read("GET /waiting.csv", download_waiting)
  router.read("GET /series/unmatched", list_unmatched)
  router.read("GET /undelivered", list_undelivered)
}

// A blank `series` is refused, and not taken to mean every series.
data WaitingFilter { series: SeriesName? }
WaitingFilter is http.Query { null_is_none = false }

fn download_waiting(_: Staff<Text>, request: Request, filter: WaitingFilter) -> Response {
  patrons = database.members()
  database.read(request, state => {
    var sheet = csv.Writer.for_people(',', [:words, :general, :words, :general])
    sheet.write_row(["series", "waiting_for", "patron", "last_read"])
    if filter.series is some(name) {
      write_waiting(edit sheet, state, patrons, main_key(state, series_key(name)))
    } else {
      for series in followed_series(state) { write_waiting(edit sheet, state, patrons, series) }
    }

    sheets.download("waiting.csv", sheet)
  })
}

// Returns the keys of their main names, in order.
fn followed_series(state: State) -> List<Text> {
  var found = List<Text>()
  for row in state.follows.all() {
    (series, _) = row.key()
    if found.last() != series { found.push(series) }
  }

  var mains = found.map(series => main_key(state, series))
  mains.sort()
  mains.dedup()
  mains
}

// Adds a row for each follower whose next volume isn't held, in order of that volume.
fn write_waiting(edit sheet: csv.Writer, state: State, patrons: Members, series: Str) {
  names = linked_keys(state, series)
  shelf = joint_shelf(state, names)
  var spellings = List<Text>(), waiting = List<(Int, Text, Int)>()
  for patron, follow in followers(state, names) {
    member = patrons.get(patron) else continue
    next = shelf.next_unread(follow.last_read)
    if shelf.holds(next) { continue }
    spellings.push(follow.series)
    waiting.push((next, member.name, follow.last_read))
  }

  // Every row has the same spelling, so that a spreadsheet can group them.
  spelling = spellings.first() else return
  name = main_spelling(state, series) else spelling
  for (next, email, last_read) in waiting.sorted() {
    sheet.write_row([name, volume_text(next), email, volume_text(last_read)])
  }
}

data UnmatchedView is Json { series: Text, followers: Int }

data UnmatchedPage { series: List<UnmatchedView>, next: Text? }
UnmatchedPage is Json { writes_null = true }

// A series that's followed and has no record may be one that the catalogue spells differently.
fn list_unmatched(_: Staff<Text>, request: Request, paging: Paging) -> UnmatchedPage {
  patrons = database.members()
  database.read(request, state => {
    page = page_by_key(
      paging,
      from => first_listed(state, from, state.follows.all().from(from).first()?.key().0),
      series => unmatched_view(state, patrons, series),
    )

    UnmatchedPage { series: page.items, next: page.next }
  })
}

fn unmatched_view(state: State, patrons: Members, series: Str) -> UnmatchedView? {
  names = linked_keys(state, series)
  if state.links.has(series) or is_catalogued(state, names) { return none }
  var follows = followers(state, names)
  follows.retain((patron, _) => patrons.get(patron) is not none)
  spellings = follows.map((_, follow) => copy follow.series)
  spelling = try spellings.first()
  UnmatchedView { series: main_spelling(state, series) else spelling, followers: follows.size }
}

data NoticeView is Json { patron: Text, series: Text, volume: Text, delivery: Delivery }

data NoticePage { notices: List<NoticeView>, next: Text? }
NoticePage is Json { writes_null = true }

// The server never repeats a mail that may have gone, so a librarian follows those up by hand.
fn list_undelivered(_: Staff<Text>, request: Request, paging: Paging) -> NoticePage {
  patrons = database.members()
  database.read(request, state => {
    rows = state.notices.all_by(it => it.undelivered)
    page = rows.page(paging.from, paging.limit, ((patron, _, volume), notice) => {
      NoticeView {
        patron: (try patrons.get(patron)).name,
        series: state.record_for(notice).series,
        volume: volume_text(volume),
        delivery: if notice.delivery is :failed_in_backup { :failed } else { notice.delivery },
      }
    })

    NoticePage { notices: page.items, next: page.next }
  })
}
