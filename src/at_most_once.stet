// What a try at a mail saves, so that the mail never goes twice. Its notice is saved as unconfirmed
// just before the relay gets the line that completes the mail. It's requeued, or saved as failed,
// only if the relay is known not to have taken that.
import backoff
import system
import server/rules
import server/saved_state { Tx }
import ./linked { is_held, is_mark, is_name_of }
import ./mail_queue { Mailing }
import ./state { Delivery, Notice, NoticeKey, State, database }
import ./still_wanted { is_next, is_still_wanted, may_have_gone }

// Returns whether it did so, and so whether the mail may be completed.
pub fn save_unconfirmed(key: NoticeKey) -> Bool {
  claim if succeeds and result {
    any set_unconfirmed(_, saved) returned true { saved == key }
  }

  database.change(rules.no_caller(), (state, _) => set_unconfirmed(edit state, key))
}

fn set_unconfirmed(edit state: State, key: NoticeKey) -> Bool {
  // A mail is completed just if it's queued, its patron still follows the series and has the volume
  // to read next, and no mail to them about that volume has gone under a linked name.
  claim result
    == ((old state).notices.row(key)?.delivery == :queued
      and is_next(old state, key)
      and not may_have_gone(old state, key))
  claim if result {
    (old state).notices.row(key)?.delivery == :queued
      and state.notices.row(key)?.delivery == :unconfirmed
  }

  // Nobody is told of a volume while there's a whole or held one that they should read first.
  claim every mark: Int {
    if result and is_mark(old state, key.1, key.0, mark) {
      mark < key.2 and every skipped in mark + 1..key.2 {
        skipped % 2 == 1 and not is_held(old state, key.1, skipped)
      }
    }
  }

  // Nor if the relay may have had a mail to them about it, under any of the series' names.
  claim every name: Text {
    if result and is_name_of(old state, key.1, name) {
      (old state).notices.row((key.0, name, key.2))?.delivery
        is not some(:sent | :unconfirmed | :failed_in_backup)
    }
  }

  if state.notices.get(key)?.delivery != :queued or not is_still_wanted(state, key) { return false }
  _ = state.notices.update(key, notice => notice.delivery = :unconfirmed)
  true
}

// Only this try knows that the relay didn't take the mail. So it goes on until that's saved, or
// until 5 s into a shutdown.
pub fn requeue(key: NoticeKey) {
  unconfirmed = database.state().notices.get(key)
  as_cleanup(() => {
    backoff.retry_any_failure(
      () => database.change(rules.no_caller(), (state, _) => {
        claim state.notices.differs_only_at((old state).notices, key)

        requeue_once(edit state, key, unconfirmed)
      }),
      max_attempts: system.no_limit,
      max_delay: 1s,
    )
  })
}

// A change that failed may have been saved all the same, and another job may have sent the mail
// since.
fn requeue_once(edit state: State, key: NoticeKey, unconfirmed: Notice?) {
  _ = state.notices.update(key, notice => if notice == unconfirmed { notice.requeue() })
}

// How a try ended. A failure has the state that this try left its notice in: unconfirmed if the
// relay turned down the completed mail, and queued if it never got that far.
pub type Outcome = sent | canceled | failed(left_as: Delivery)

// A merge can leave a notice with two jobs. So a try that didn't complete the mail can't end an
// unconfirmed notice, which the other's may have sent.
table after_try(delivery: Delivery, outcome: Outcome) -> Delivery {
  :queued or :unconfirmed | :sent                 => :sent
  :queued                 | :canceled             => :canceled
  :queued                 | :failed(:queued)      => :failed
  :unconfirmed            | :failed(:unconfirmed) => :failed
  _                       | _                     => delivery
}

// The notice may have gone with its patron's account.
pub fn save_outcome(edit state: State, edit _tx: Tx, mailing: Mailing, outcome: Outcome?) {
  // A mail that was completed becomes one that can be tried again only if it was turned down.
  claim every key: NoticeKey {
    if state.notices.row(key)?.delivery == :failed {
      (old state).notices.row(key)?.delivery is some(:queued | :failed)
        or (key == mailing.key() and outcome == :failed(:unconfirmed))
    }
  }

  // No outcome queues a notice.
  claim every key: NoticeKey {
    if state.notices.row(key)?.delivery == :queued {
      (old state).notices.row(key)?.delivery == :queued
    }
  }

  ended = outcome else return
  _ = state.notices.update(mailing.key(), notice => {
    notice.delivery = after_try(notice.delivery, ended)
  })
}
