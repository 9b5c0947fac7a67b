// The routes with which a patron follows a series.
import json { Json }
import server/http { Request, Response, SignedIn }
import server/verbs { Verbs }
import ./series { SeriesName, series_key }
import ./state { Follow, database }

pub fn add_routes(edit router: http.Router<Text>) { router.write("PUT /follows", follow_series) }

data Bookmark is Json { series: SeriesName }

fn follow_series(caller: SignedIn<Text>, request: Request, bookmark: Bookmark) -> Response {
  database.write(request, caller, (state, tx) => {
    state.follows.put((series_key(bookmark.series), tx.user_id), Follow { series: bookmark.series })
    http.json_of(200, bookmark)
  })
}
