// The list of series that the library has records of.
import json { Json }
import server/http { Request, SignedIn }
import server/verbs { Verbs }
import ./paging { Paging, page_by_key }
import ./series { search_key }
import ./state { State, database }
import ./volumes { volume_text }

pub fn add_routes(edit router: http.Router<Text>) { router.read("GET /series", list_catalogued) }

type SearchText = Text where not search_key(it).is_empty(), "can't be blank"

data Search { q: SearchText? }
Search is http.Query { null_is_none = false }

data SeriesView is Json { series: Text, other_names: List<Text>, held: List<Text> }

data SeriesPage { series: List<SeriesView>, next: Text? }
SeriesPage is Json { writes_null = true }

// Any member may read this, so it has to stay clear of the follows.
fn list_catalogued(
  _: SignedIn<Text>,
  request: Request,
  search: Search,
  paging: Paging,
) -> SeriesPage {
  wanted = search_key(search.q else "")
  database.read(request, state => {
    page = page_by_key(
      paging,
      from => first_recorded(state, from),
      series => catalogued_view(state, series, wanted),
    )

    SeriesPage { series: page.items, next: page.next }
  })
}

fn first_recorded(state: State, from: Text) -> Text? {
  state.records.all_by(it => it.series).from(from).first()?.walk_key()
}

fn catalogued_view(state: State, series: Text, wanted: Str) -> SeriesView? {
  name = (try state.records.all_with_key(it => it.series, series).first()).value().series
  if not search_key(name).contains(wanted) { return none }
  held = state.shelf(series).volumes.keys().sorted().map(volume_text)
  SeriesView { series: name, other_names: [], held }
}
