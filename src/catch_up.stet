// A restored backup has forgotten the mail that was sent since it was taken. So a run with
// CATCH_UP=yes mails nobody about a volume, and saves its notices as unconfirmed, which nothing
// sends. A job that was already queued still runs, and finds nothing to do.
import logging
import settings
import server/rules
import ./state { NoticeKey, State, database }

pub fn is_wanted() -> Bool {
  value = settings.text("CATCH_UP") else return false
  if value != "yes" {
    fail settings.invalid("CATCH_UP", "it has to be yes, or else unset")
  }

  true
}

// Call this before serving. It saves nothing unless this run or the last one is for catching up.
pub fn begin_or_end(is_wanted: Bool) {
  // This is saved first, so that if a crash cuts the next step short, any later start finishes it.
  if is_wanted {
    save_catching_up(true)
    logging.warn("CATCH_UP=yes, so this run mails nobody about a volume")
  }

  if not database.state().is_catching_up { return }
  for keys in database.state().queued_notices().chunks(notices_per_change) {
    database.change(rules.no_caller(), (state, _) => keep_back(edit state, keys))
  }

  if not is_wanted { save_catching_up(false) }
}

// The store limits the size of a change, and nothing limits the queue's.
const notices_per_change = 1_000

fn save_catching_up(is_on: Bool) {
  database.change(rules.no_caller(), (state, _) => state.set_catching_up(is_on))
}

fn keep_back(edit state: State, keys: [NoticeKey]) {
  for key in keys {
    _ = state.notices.update(key, notice => {
      if notice.delivery is :queued { notice.delivery = :unconfirmed }
    })
  }
}
