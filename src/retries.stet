// The route with which a librarian has failed mail tried again. The relay is known not to have
// taken that. Unconfirmed mail may have arrived, so it's left as it is.
import error
import json { Json }
import server/http { Request, Response, Staff }
import server/saved_state { Tx }
import server/verbs { Verbs }
import ./mailer { queue_mail }
import ./state { State, database }

pub fn add_routes(edit router: http.Router<Text>) {
  claim before http.Router.adds(_, route, _) { route.entry is :staff }

  // The limits leave room for 50,000 mails, which are all queued in one change.
  options = http.Options { cpu: 20s, memory: 2 << 30 }
  router.with(options, group => group.write("POST /undelivered/retry", retry))
}

// A null `patron` is refused, and not taken to mean every patron.
data Scope { patron: Text? }
Scope is Json { null_is_none = false }

data Retried is Json { queued: Int }

fn retry(caller: Staff<Text>, request: Request, scope: Scope) -> Response {
  database.write(request, caller, (state, tx) => {
    patron = if scope.patron is some(address) {
      some(error.found(tx.members.by_name(address)).id)
    } else {
      none
    }

    http.json_of(200, Retried { queued: try_again(edit state, edit tx, patron) })
  })
}

// Covers the patron with this id, or else every patron. Returns how many mails it queued.
fn try_again(edit state: State, edit tx: Tx, patron: Text?) -> Int {
  listed = state.notices.all_by(it => it.undelivered)
  keys = if patron is some(id) { listed.under(id).keys() } else { listed.keys() }
  var count = 0
  for key in keys {
    // A removed patron is off the list a moment before their rows go.
    if tx.members.get(key.0) is none { continue }
    match state.notices.get(key)?.delivery {
      some(:failed) => {
        _ = state.notices.update(key, notice => notice.delivery = :queued)
        queue_mail(edit tx, key)
        count += 1
      }

      // The list then shows why it wasn't queued.
      some(:failed_in_backup) =>
        _ = state.notices.update(key, notice => notice.delivery = :unconfirmed)
      else => {}
    }
  }

  count
}
