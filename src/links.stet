// The routes with which librarians make one name another name of a series, and undo that. A link is
// a row of its own and moves no other, so undoing it leaves each name as it was.
import error
import json { Json }
import server/http { Request, Response, Staff }
import server/verbs { Verbs }
import ./paging { Paging }
import ./series { NewName, SeriesName, series_key }
import ./state { Link, State, database, max_other_names }

pub fn add_routes(edit router: http.Router<Text>) {
  claim before http.Router.adds(_, route, _) { route.entry is :staff }

  router.read("GET /links", list)
  router.write("PUT /links", link)
  router.write("DELETE /links", unlink)
}

data LinkView is Json { name: Text, series: Text }

data LinkPage { links: List<LinkView>, next: Text? }
LinkPage is Json { writes_null = true }

fn list(_: Staff<Text>, request: Request, paging: Paging) -> LinkPage {
  database.read(request, state => {
    rows = state.links.all()
    page = rows.page(paging.from, paging.limit, (_, row) => LinkView {
      name: row.name,
      series: row.series,
    })

    LinkPage { links: page.items, next: page.next }
  })
}

data Names is Json { name: NewName, series: NewName }

fn link(caller: Staff<Text>, request: Request, names: Names) -> Response {
  database.write(request, caller, (state, _) => {
    add_link(edit state, names.name, names.series)
    http.empty(204)
  })
}

pub fn add_link(edit state: State, name: SeriesName, series: SeriesName) {
  (other, main) = (series_key(name), series_key(series))
  if other == main { fail error.bad_request("those names already match") }
  if state.links.get(other) is some(known) {
    if known.main == main { return }
    fail error.conflict(code: "linked_elsewhere")
  }

  if state.other_name_count(other) > 0 { fail error.conflict(code: "name_has_other_names") }
  if state.links.has(main) { fail error.conflict(code: "series_is_another_name") }
  if state.other_name_count(main) >= max_other_names { fail error.conflict(code: "too_many_names") }
  state.links.insert(other, Link { name, series, main })
}

data OneName is http.Query { name: SeriesName }

fn unlink(caller: Staff<Text>, request: Request, wanted: OneName) -> Response {
  database.write(request, caller, (state, _) => {
    key = series_key(wanted.name)
    if not state.links.has(key) { fail error.not_found() }
    state.links.remove(key)
    http.empty(204)
  })
}
