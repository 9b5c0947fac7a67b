// The routes with which a patron follows a series, and marks the last volume that they read.
import error
import json { Json }
import server/http { Request, Response, SignedIn }
import server/verbs { Verbs }
import ./labels { Label, read_label }
import ./linked {
  furthest_follow, has_record, is_catalogued, is_held, next_after, is_mark, is_name_of, joint_shelf,
  linked_keys,
}
import ./paging { Paging }
import ./series { NewName, SeriesName, series_key }
import ./state { Follow, State, database }
import ./volumes { Volume, volume_text }

pub fn add_routes(edit router: http.Router<Text>) {
  router.read("GET /follows", list)
  router.write("PUT /follows", mark_read)
  router.write("DELETE /follows", unfollow)
}

data FollowView is Json {
  series: Text,
  last_read: Text,
  next_unread: Text,
  is_held: Bool,
  is_catalogued: Bool,
}

fn view(state: State, series: Str, follow: Follow) -> FollowView {
  claim describes(state, series, follow, result)

  names = linked_keys(state, series)
  shelf = joint_shelf(state, names)
  next = shelf.next_unread(follow.last_read)
  prove next == next_after(state, series, follow.last_read)
  FollowView {
    series: follow.series,
    last_read: volume_text(follow.last_read),
    next_unread: volume_text(next),
    is_held: shelf.holds(next),
    is_catalogued: is_catalogued(state, names),
  }
}

spec fn describes(state: State, series: Str, follow: Follow, shown: FollowView) -> Bool {
  next = next_after(state, series, follow.last_read)
  shown.series == follow.series
    and shown.last_read == volume_text(follow.last_read)
    and shown.next_unread == volume_text(next)
    and shown.is_held == is_held(state, series, next)
    and shown.is_catalogued == has_record(state, series)
}

data FollowPage { follows: List<FollowView>, next: Text? }
FollowPage is Json { writes_null = true }

fn list(caller: SignedIn<Text>, request: Request, paging: Paging) -> FollowPage {
  claim before page_of_follows(_, patron, _) { patron == caller.id }
  claim if succeeds {
    any page_of_follows returned page { page == result }
  }

  database.read(request, state => page_of_follows(state, caller.id, paging))
}

fn page_of_follows(state: State, patron: Text, paging: Paging) -> FollowPage {
  // It shows nothing but this patron's own follows, and what the library has of those series.
  claim every shown in result.follows {
    any series: Text {
      state.follows.row((series, patron)) is some(follow)
        and describes(state, series, follow, shown)
    }
  }

  // Of the names of one series, it shows just one with the furthest mark.
  rows = state.follows.all_with_key(it => it.patron, patron)
  page = rows.page(paging.from, paging.limit, ((series, _), _) => {
    furthest = try furthest_follow(state, linked_keys(state, series), patron)
    if furthest.0 == series { some(furthest.0) } else { none }
  })

  var follows = List<FollowView>()
  for series in page.items {
    follow = state.follows.get((series, patron)) else panic("it was just found")
    follows.push(view(state, series, follow))
  }

  FollowPage { follows, next: page.next }
}

data NewMark is Json { series: NewName, last_read: Label }

fn mark_read(caller: SignedIn<Text>, request: Request, mark: NewMark) -> Response {
  span = error.check_field("last_read", read_label(mark.last_read), "must be a volume number")
  database.write(request, caller, (state, tx) => {
    follow = Follow { series: mark.series, last_read: span.last }
    series = series_key(follow.series)
    set_mark(edit state, series, tx.user_id, follow)
    http.json_of(200, view(state, series, follow))
  })
}

// A patron is at their furthest mark, so a further one under a linked name has to come down too.
fn set_mark(edit state: State, series: Str, patron: Str, follow: Follow) {
  claim state.follows.row((series, patron)) == follow
  claim is_mark(state, series, patron, follow.last_read)

  // No other follow comes, goes or changes its name, and no other mark moves but those further
  // ones.
  claim every key: (Text, Text) {
    key == (series, patron)
      or state.follows.row(key)
        == if key.1 == patron and is_name_of(old state, series, key.0) {
          lowered((old state).follows.row(key), follow.last_read)
        } else {
          (old state).follows.row(key)
        }
  }

  names = linked_keys(state, series)
  for at, name in names {
    invariant every key: (Text, Text) {
      state.follows.row(key)
        == if key.1 == patron and names[..at].has(key.0) {
          lowered((old state).follows.row(key), follow.last_read)
        } else {
          (old state).follows.row(key)
        }
    }

    other = state.follows.get((name, patron)) else continue
    if other.last_read <= follow.last_read { continue }
    state.follows.put((name, patron), Follow { ..other, last_read: follow.last_read })
  }

  state.follows.put((series, patron), follow)
}

spec fn lowered(follow: Follow?, mark: Volume) -> Follow? {
  if follow is some(was) and was.last_read > mark {
    Follow { series: was.series, last_read: mark }
  } else {
    follow
  }
}

data OneSeries is http.Query { series: SeriesName }

fn unfollow(caller: SignedIn<Text>, request: Request, wanted: OneSeries) -> Response {
  database.write(request, caller, (state, tx) => {
    names = linked_keys(state, series_key(wanted.series))
    if furthest_follow(state, names, tx.user_id) is none { fail error.not_found() }
    for name in names { state.follows.remove((name, tx.user_id)) }
    http.empty(204)
  })
}
