// What librarians can see of patrons. A removed patron is left out at once, though their rows are
// deleted a moment later.
import json { Json }
import server/http { Request, Staff }
import server/verbs { Verbs }
import ./paging { Paging }
import ./state { Delivery, database }
import ./volumes { volume_text }

pub fn add_routes(edit router: http.Router<Text>) {
  router.read("GET /undelivered", list_undelivered)
}

data NoticeView is Json { patron: Text, series: Text, volume: Text, delivery: Delivery }

data NoticePage { notices: List<NoticeView>, next: Text? }
NoticePage is Json { writes_null = true }

// The server never repeats a mail that may have gone, so a librarian can follow these up by hand.
fn list_undelivered(_: Staff<Text>, request: Request, paging: Paging) -> NoticePage {
  patrons = database.members()
  database.read(request, state => {
    rows = state.notices.all_by(it => it.undelivered)
    page = rows.page(paging.from, paging.limit, ((patron, _, volume), notice) => {
      NoticeView {
        patron: (try patrons.get(patron)).name,
        series: state.record_for(notice).series,
        volume: volume_text(volume),
        delivery: notice.delivery,
      }
    })

    NoticePage { notices: page.items, next: page.next }
  })
}
