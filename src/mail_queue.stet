// The queue of jobs, each of which has mailer.stet try one notice's mail.
import json { Json }
import server/jobs
import server/saved_state { Tx }
import ./state { NoticeKey }

pub data Mailing { patron: Text, series: Text, volume: Int }
pub Mailing is Json { is_saved = true }

pub fn Mailing.key(self) -> NoticeKey { (@patron, @series, @volume) }

pub data Mailings {}

pub Mailings is jobs.Queue {
  name = "notices"
  Value = Mailing
}

// Call this in the change that adds the notice, or queues a failed one. Series take turns, so that
// a popular one doesn't hold up the rest.
pub fn queue_mail(edit tx: Tx, key: NoticeKey) {
  claim jobs.Queue.add.calls.size == 1

  (patron, series, volume) = key
  Mailings {}.add(edit tx, series, Mailing { patron, series, volume })
}
