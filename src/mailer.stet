// Takes each job from the mail queue, and makes a try at its notice's mail.
import smtp
import tasks
import server/http
import server/jobs { Queue }
import ./at_most_once { Outcome, requeue, save_outcome, save_unconfirmed }
import ./letter { arrival_letter, private_words }
import ./mail_queue { Mailing, Mailings }
import ./postbox { Postbox, ask }
import ./state { Delivery, NoticeKey, Record, State, database }
import ./still_wanted { is_repeat, is_still_wanted }

pub fn add_routes(edit router: http.Router<Text>, postbox: Postbox) {
  from postbox

  router.background(() => {
    // A try may have to wait out any trouble with the store. Its talk with the relay has limits of
    // its own.
    options = jobs.Options { try_timeout: forever, limits: tasks.Limits { cpu: :per_slice(10s) } }
    Mailings {}.run(database, :one_peer, job => deliver(postbox, job), save_outcome, options)
  })
}

// Returns how the notice ended, or none if this try has nothing to add to what's saved.
fn deliver(postbox: Postbox, job: jobs.Job<Mailing>) -> Outcome? {
  // A mail is requeued only if the relay is known not to have taken it.
  claim before requeue(requeued) {
    requeued == job.value.key()
      and (any Postbox.try_send_if returned verdict { verdict is :retry(_) | :busy(_) })
      and any save_unconfirmed(saved) returned true { saved == requeued }
  }

  // The postbox takes nothing for a go-ahead but this notice's being saved as unconfirmed.
  claim not (ask returned true)
    or any save_unconfirmed(saved) returned true { saved == job.value.key() }

  // A try makes one mail, and it's sent just if the relay says that it took that.
  claim Postbox.try_send_if.calls.size <= 1
  claim never uses network except [Postbox.try_send_if]
  claim if succeeds {
    (result == :sent) == any Postbox.try_send_if returned verdict { verdict is :done(_) }
  }

  // An unconfirmed mail fails only if this try completed it, and it's known not to have been taken.
  claim if succeeds and result == :failed(:unconfirmed) {
    (any save_unconfirmed(saved) returned true { saved == job.value.key() })
      and any Postbox.try_send_if returned verdict {
        verdict is :give_up(_, _) | :retry(_) | :busy(_)
      }
  }

  key = job.value.key()
  (record, is_wanted) = try queued_notice(database.state(), key)
  patron = try database.members().get(job.value.patron)
  if not is_wanted { return :canceled }
  address = smtp.Address.parse_international(patron.name) else return :failed(:queued)

  var left_as: Delivery = :queued
  verdict = postbox.try_send_if(
    job.idempotency_key,
    arrival_letter(postbox, address, record, job.value.volume),
    secret: private_words(record, job.value.volume),
    confirm: () => {
      // The relay gets the last line only once this notice is saved as unconfirmed.
      claim if succeeds and result {
        any save_unconfirmed(saved) returned true { saved == key }
      }

      if not save_unconfirmed(key) { return false }
      left_as = :unconfirmed
      true
    },
  )

  match verdict {
    :done(_) => :sent
    :give_up(_, _) => :failed(left_as)
    :outcome_unknown(_) => none
    :retry(problem) | :busy(problem) => {
      // Of two mails that set out together, the one that was held back hasn't failed.
      if left_as is :queued and is_repeat(database.state(), key) { return :canceled }
      if job.is_last_try { return :failed(left_as) }
      if left_as is :unconfirmed { requeue(key) }
      fail problem
    }
  }
}

// Returns a notice's record and whether it's still wanted, or none unless the notice is queued.
fn queued_notice(state: State, key: NoticeKey) -> (Record, Bool)? {
  notice = try state.notices.get(key)
  if notice.delivery is not :queued { return none }
  (state.record_for(notice), is_still_wanted(state, key))
}
