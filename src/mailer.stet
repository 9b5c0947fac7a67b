// Mails each notice at most once. A notice is saved as unconfirmed just before the relay gets the
// line that completes its mail, and is only tried again if the relay is known not to have taken it.
import backoff
import json { Json }
import smtp
import system
import tasks
import server/http
import server/jobs
import server/rules
import server/saved_state { Tx }
import ./linked {
  next_after, furthest_follow, is_held, is_mark, is_name_of, joint_shelf, linked_keys,
}
import ./postbox { Postbox, ask }
import ./state { Delivery, Notice, NoticeKey, Record, State, database }
import ./volumes { volume_text }

pub fn add_routes(edit router: http.Router<Text>, postbox: Postbox) {
  from postbox

  router.background(() => {
    // A try may have to wait out any trouble with the store. Its talk with the relay has limits of
    // its own.
    options = jobs.Options { try_timeout: forever, limits: tasks.Limits { cpu: :per_slice(10s) } }
    Mailings {}.run(database, :one_peer, job => deliver(postbox, job), save_outcome, options)
  })
}

data Mailing { patron: Text, series: Text, volume: Int }
Mailing is Json { is_saved = true }

fn Mailing.key(self) -> NoticeKey { (@patron, @series, @volume) }

data Mailings {}

Mailings is jobs.Queue {
  name = "notices"
  Value = Mailing
}

// Call this in the change that adds the notice, or queues a failed one. Series take turns, so that
// a popular one doesn't hold up the rest.
pub fn queue_mail(edit tx: Tx, key: NoticeKey) {
  claim jobs.Queue.add.calls.size == 1

  (patron, series, volume) = key
  Mailings {}.add(edit tx, series, Mailing { patron, series, volume })
}

// How a try ended. `turned_down` is a failure after this try saved the notice as unconfirmed.
type Outcome = sent | canceled | failed | turned_down

// A merge can leave a notice with two jobs. So a try that didn't complete the mail can't end an
// unconfirmed notice, which the other's may have sent.
table after_try(delivery: Delivery, outcome: Outcome) -> Delivery {
  :queued or :unconfirmed | :sent        => :sent
  :queued                 | :canceled    => :canceled
  :queued                 | :failed      => :failed
  :unconfirmed            | :turned_down => :failed
  _                       | _            => delivery
}

// Returns how the notice ended, or none if this try has nothing to add to what's saved.
fn deliver(postbox: Postbox, job: jobs.Job<Mailing>) -> Outcome? {
  // A mail goes back in the queue only if the relay is known not to have taken it.
  claim before requeue(requeued) {
    requeued == job.value.key()
      and (any Postbox.try_send_if returned verdict { verdict is :retry(_) | :busy(_) })
      and any let_go(marked) returned true { marked == requeued }
  }

  // The postbox takes nothing for a go-ahead but this notice's being saved as unconfirmed.
  claim not (ask returned true) or any let_go(marked) returned true { marked == job.value.key() }

  // A try makes one mail, and it's sent just if the relay says that it took that.
  claim Postbox.try_send_if.calls.size <= 1
  claim never uses network except [Postbox.try_send_if]
  claim if succeeds {
    (result == :sent) == any Postbox.try_send_if returned verdict { verdict is :done(_) }
  }

  // It's turned down only if this try completed it, and the postbox says that it wasn't taken.
  claim if succeeds and result == :turned_down {
    (any let_go(marked) returned true { marked == job.value.key() })
      and any Postbox.try_send_if returned verdict {
        verdict is :give_up(_, _) | :retry(_) | :busy(_)
      }
  }

  key = job.value.key()
  (record, is_wanted) = try queued_notice(database.state(), key)
  patron = try database.members().get(job.value.patron)
  if not is_wanted { return :canceled }
  address = smtp.Address.parse_international(patron.name) else return :failed

  var is_marked = false
  verdict = postbox.try_send_if(
    job.idempotency_key,
    letter(postbox, address, record, job.value.volume),
    secret: "{record.series} {record.label} {volume_text(job.value.volume)}",
    confirm: () => {
      // The relay gets the last line only once this notice is saved as unconfirmed.
      claim if succeeds and result {
        any let_go(marked) returned true { marked == key }
      }

      is_marked = let_go(key)
      is_marked
    },
  )

  failure: Outcome = if is_marked { :turned_down } else { :failed }
  match verdict {
    :done(_) => :sent
    :give_up(_, _) => failure
    :outcome_unknown(_) => none
    :retry(problem) | :busy(problem) => {
      // Of two mails that set out together, the one that was held back hasn't failed.
      if not is_marked and is_repeat(database.state(), key) { return :canceled }
      if job.is_last_try { return failure }
      if is_marked { requeue(key) }
      fail problem
    }
  }
}

// Returns a notice's record and whether it's still wanted, or none unless the notice is queued.
fn queued_notice(state: State, key: NoticeKey) -> (Record, Bool)? {
  notice = try state.notices.get(key)
  if notice.delivery is not :queued { return none }
  (state.record_for(notice), is_still_wanted(state, key))
}

// A mail may wait for days, and its volume may not be the patron's next one by then.
fn is_still_wanted(state: State, key: NoticeKey) -> Bool {
  claim result == (is_next(state, key) and not may_have_gone(state, key))

  (patron, series, volume) = key
  names = linked_keys(state, series)
  (_, follow) = furthest_follow(state, names, patron) else return false
  next = joint_shelf(state, names).next_unread(follow.last_read)
  prove next == next_after(state, series, follow.last_read)
  next == volume and not is_repeat(state, key)
}

// Two names may each have queued a mail about a volume before they were linked.
fn is_repeat(state: State, key: NoticeKey) -> Bool {
  claim result == may_have_gone(state, key)

  (patron, series, volume) = key
  linked_keys(state, series).any(name => {
    name != series
      and state.notices.get((patron, name, volume))?.delivery.may_have_arrived() == true
  })
}

spec fn is_next(state: State, key: NoticeKey) -> Bool {
  (patron, series, volume) = key
  any mark: Int {
    is_mark(state, series, patron, mark) and volume == next_after(state, series, mark)
  }
}

spec fn may_have_gone(state: State, key: NoticeKey) -> Bool {
  (patron, series, volume) = key
  any name: Text {
    name != series
      and is_name_of(state, series, name)
      and state.notices.row((patron, name, volume))?.delivery
        is some(:sent | :unconfirmed | :failed_in_backup)
  }
}

// Returns whether the mail may be completed.
fn let_go(key: NoticeKey) -> Bool {
  claim if succeeds and result {
    any mark_as_going(_, marked) returned true { marked == key }
  }

  database.change(rules.no_caller(), (state, _) => mark_as_going(edit state, key))
}

fn mark_as_going(edit state: State, key: NoticeKey) -> Bool {
  // A mail is completed just if it's queued, its patron still follows the series and has the volume
  // to read next, and no mail to them about that volume has gone under a linked name.
  claim result
    == ((old state).notices.row(key)?.delivery == :queued
      and is_next(old state, key)
      and not may_have_gone(old state, key))
  claim if result {
    (old state).notices.row(key)?.delivery == :queued
      and state.notices.row(key)?.delivery == :unconfirmed
  }

  // Nobody is told of a volume while there's a whole or held one that they should read first.
  claim every mark: Int {
    if result and is_mark(old state, key.1, key.0, mark) {
      mark < key.2 and every skipped in mark + 1..key.2 {
        skipped % 2 == 1 and not is_held(old state, key.1, skipped)
      }
    }
  }

  // Nor if the relay may have had a mail to them about it, under any of the series' names.
  claim every name: Text {
    if result and is_name_of(old state, key.1, name) {
      (old state).notices.row((key.0, name, key.2))?.delivery
        is not some(:sent | :unconfirmed | :failed_in_backup)
    }
  }

  if state.notices.get(key)?.delivery != :queued or not is_still_wanted(state, key) { return false }
  _ = state.notices.update(key, notice => notice.delivery = :unconfirmed)
  true
}

// Only this try knows that the relay didn't take the mail. So it goes on until that's saved, or
// until 5 s into a shutdown.
fn requeue(key: NoticeKey) {
  going = database.state().notices.get(key)
  as_cleanup(() => {
    backoff.retry_any_failure(
      () => database.change(rules.no_caller(), (state, _) => {
        claim state.notices.differs_only_at((old state).notices, key)

        requeue_once(edit state, key, going)
      }),
      max_attempts: system.no_limit,
      max_delay: 1s,
    )
  })
}

// A change that failed may have been saved all the same, and another job may have sent the mail
// since.
fn requeue_once(edit state: State, key: NoticeKey, going: Notice?) {
  _ = state.notices.update(key, notice => if notice == going { notice.requeue() })
}

// The notice may have gone with its patron's account.
fn save_outcome(edit state: State, edit _tx: Tx, mailing: Mailing, outcome: Outcome?) {
  // A mail that was completed becomes one that can be tried again only if it was turned down.
  claim every key: NoticeKey {
    if state.notices.row(key)?.delivery == :failed {
      (old state).notices.row(key)?.delivery is some(:queued | :failed)
        or (key == mailing.key() and outcome == :turned_down)
    }
  }

  // No outcome queues a notice.
  claim every key: NoticeKey {
    if state.notices.row(key)?.delivery == :queued {
      (old state).notices.row(key)?.delivery == :queued
    }
  }

  ended = outcome else return
  _ = state.notices.update(mailing.key(), notice => {
    notice.delivery = after_try(notice.delivery, ended)
  })
}

// It uses the catalogue's name for the series, and nothing that a patron typed.
fn letter(postbox: Postbox, to: smtp.Address, record: Record, volume: Int) -> smtp.Mail {
  title = "{record.series}, volume {volume_text(volume)}"
  postbox.letter(
    to,
    "Now at the library: {title}",
    """
      Your next unread volume has just been catalogued: {title}.
      Look for it under "{record.label}".

      You're getting this because you follow the series. Once you've read this volume, mark it as
      read, and we'll watch for the next one.
      """,
  )
}
