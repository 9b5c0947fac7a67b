// The list of series that the library has records of.
import json { Json }
import text_search
import server/http { Request, SignedIn }
import server/verbs { Verbs }
import ./linked { first_listed, joint_shelf, linked_keys, main_spelling }
import ./paging { Paging, page_by_key }
import ./series { series_key }
import ./state { State, database }
import ./volumes { volume_text }

pub fn add_routes(edit router: http.Router<Text>) { router.read("GET /series", list_catalogued) }

// A search compares as names do, and ignores accents too.
fn search_key(query: Str) -> Text { text_search.fold(series_key(query)) }

type SearchText = Text where not search_key(it).is_empty(), "can't be blank"

data Search { q: SearchText? }
Search is http.Query { null_is_none = false }

data SeriesView is Json { series: Text, other_names: List<Text>, held: List<Text> }

data SeriesPage { series: List<SeriesView>, next: Text? }
SeriesPage is Json { writes_null = true }

// Any member may read this, so it has to stay clear of the follows.
fn list_catalogued(
  _: SignedIn<Text>,
  request: Request,
  search: Search,
  paging: Paging,
) -> SeriesPage {
  wanted = search_key(search.q else "")
  database.read(request, state => {
    page = page_by_key(
      paging,
      from => first_listed(state, from, first_recorded(state, from)),
      series => catalogued_view(state, series, wanted),
    )

    SeriesPage { series: page.items, next: page.next }
  })
}

fn first_recorded(state: State, from: Text) -> Text? {
  state.records.all_by(it => it.series).from(from).first()?.walk_key()
}

fn catalogued_view(state: State, series: Text, wanted: Str) -> SeriesView? {
  if state.links.has(series) { return none }
  names = linked_keys(state, series)
  if not names.any(name => text_search.fold(name).contains(wanted)) { return none }
  records =
    names.filter_map(name => state.records.all_with_key(it => it.series, name).first()?.value())
  record = try records.first()
  SeriesView {
    series: main_spelling(state, series) else record.series,
    other_names: state.links.all_with_key(it => it.main, series).map(row => row.value().name),
    held: joint_shelf(state, names).volumes.keys().sorted().map(volume_text),
  }
}
