// The route with which a librarian has failed mail tried again. The relay is known not to have
// taken that. Unconfirmed mail may have arrived, so it's left as it is.
import error
import json { Json }
import server/http { Request, Response, Staff }
import server/saved_state { Tx }
import server/verbs { Verbs }
import ./mail_queue { queue_mail }
import ./state { NoticeKey, State, database }

pub fn add_routes(edit router: http.Router<Text>) {
  claim before http.Router.adds(_, route, _) { route.entry is :staff }

  // The limits leave room for 50,000 mails, which are all queued in one change.
  options = http.Options { cpu: 20s, memory: 2 << 30 }
  router.with(options, group => group.write("POST /undelivered/retry", retry))
}

// A null `patron` is refused, and not taken to mean every patron.
data Scope { patron: Text? }
Scope is Json { null_is_none = false }

data Retried is Json { queued: Int }

fn retry(caller: Staff<Text>, request: Request, scope: Scope) -> Response {
  database.write(request, caller, (state, tx) => {
    patron = if scope.patron is some(address) {
      some(error.found(tx.members.by_name(address)).id)
    } else {
      none
    }

    http.json_of(200, Retried { queued: retry_failed(edit state, edit tx, patron) })
  })
}

// Covers the patron with this id, or else every patron. Returns how many mails it queued.
fn retry_failed(edit state: State, edit tx: Tx, patron: Text?) -> Int {
  // No record, shelf, follow or link changes.
  claim identical(state.records, old state.records)
    and identical(state.shelves, old state.shelves)
    and identical(state.follows, old state.follows)
    and identical(state.links, old state.links)

  // Each failed mail that it covers is queued, about the same record as before.
  claim every key: NoticeKey {
    if is_retried(old state, old tx, patron, key) {
      state.notices.row(key)?.delivery == :queued
        and state.notices.row(key)?.record_id == (old state).notices.row(key)?.record_id
    }
  }

  // No other notice changes, but to say that it may have gone since a backup.
  claim every key: NoticeKey {
    is_retried(old state, old tx, patron, key)
      or state.notices.row(key) == (old state).notices.row(key)
      or ((old state).notices.row(key)?.delivery == :failed_in_backup
        and state.notices.row(key)?.delivery == :unconfirmed)
  }

  // Just those get a job.
  claim every key: NoticeKey {
    (any queue_mail(_, queued) returned _ { queued == key })
      == is_retried(old state, old tx, patron, key)
  }

  claim result == queue_mail.calls.size

  listed = state.notices.all_by(it => it.undelivered)
  keys = if patron is some(id) { listed.under(id).keys() } else { listed.keys() }
  var count = 0
  for at, key in keys {
    invariant every other: NoticeKey {
      (any queue_mail(_, queued) returned _ { queued == other })
        == (keys[..at].has(other) and is_retried(old state, old tx, patron, other))
    }

    invariant every other: NoticeKey {
      (state.notices.row(other)?.delivery == :failed)
        == ((old state).notices.row(other)?.delivery == :failed
          and not (keys[..at].has(other) and is_retried(old state, old tx, patron, other)))
    }

    // A removed patron is off the list a moment before their rows go.
    if tx.members.get(key.0) is none { continue }
    match state.notices.get(key)?.delivery {
      some(:failed) => {
        _ = state.notices.update(key, notice => notice.delivery = :queued)
        queue_mail(edit tx, key)
        count += 1
      }

      // The list then shows why it wasn't queued.
      some(:failed_in_backup) =>
        _ = state.notices.update(key, notice => notice.delivery = :unconfirmed)
      else => {}
    }
  }

  count
}

spec fn is_retried(state: State, tx: Tx, patron: Text?, key: NoticeKey) -> Bool {
  state.notices.row(key)?.delivery == :failed
    and (patron is none or patron == key.0)
    and tx.members.get(key.0) is not none
}
