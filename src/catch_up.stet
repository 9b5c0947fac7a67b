// A restored backup has forgotten the mail that was sent since it was taken. So a run with
// CATCH_UP=yes mails nobody about a volume, and saves its notices as unconfirmed, which nothing
// sends. A job that was already queued still runs, and finds nothing to do. The backup has also
// forgotten whether its failed mail was tried again, so none of that can be from then on.
import logging
import settings
import server/rules
import ./state { Delivery, database }

pub fn is_on_in_settings() -> Bool {
  value = settings.text("CATCH_UP") else return false
  if value != "yes" {
    fail settings.invalid("CATCH_UP", "it has to be yes, or else unset")
  }

  true
}

// Call this before serving. It saves nothing unless this run or the last one is for catching up.
pub fn begin_or_end(is_on: Bool) {
  if is_on {
    change_all(:failed, :failed_in_backup)

    // If a crash cuts the next step short, any later start finishes it.
    save_catching_up(true)
    logging.warn("CATCH_UP=yes, so this run mails nobody about a volume")
  }

  if not database.state().is_catching_up { return }
  change_all(:queued, :unconfirmed)
  if not is_on { save_catching_up(false) }
}

// The store limits the size of a change, and nothing limits the queue's.
const notices_per_change = 1_000

fn save_catching_up(is_on: Bool) {
  database.change(rules.no_caller(), (state, _) => state.set_catching_up(is_on))
}

fn change_all(from: Delivery, to: Delivery) {
  require (from, to) is (:failed, :failed_in_backup) | (:queued, :unconfirmed)

  for keys in database.state().undelivered(from).chunks(notices_per_change) {
    database.change(rules.no_caller(), (state, _) => {
      for key in keys {
        _ = state.notices.update(key, notice => if notice.delivery == from { notice.delivery = to })
      }
    })
  }
}
