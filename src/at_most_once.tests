import server/saved_state

test "of two jobs for one notice, one that gives up doesn't hide the other's mail" {
  var state = State(), tx = saved_state.fake_tx("", Moment.epoch())
  mailing = Mailing { patron: "ann", series: "saga", volume: 8 }
  state.notices.put(mailing.key(), Notice("b1", :unconfirmed))
  save_outcome(edit state, edit tx, mailing, each(Outcome.failed(:queued), :canceled))
  expect state.notices.get(mailing.key())?.delivery == :unconfirmed
  save_outcome(edit state, edit tx, mailing, :sent)
  expect state.notices.get(mailing.key())?.delivery == :sent
}

test "requeueing a mail a second time doesn't queue it once another job has completed it" {
  var state = State()
  key: NoticeKey = ("ann", "saga", 8)
  unconfirmed = Notice("b1", :unconfirmed)
  state.notices.put(key, unconfirmed)
  requeue_once(edit state, key, unconfirmed)
  expect state.notices.get(key)?.delivery == :queued

  _ = state.notices.update(key, notice => notice.delivery = :unconfirmed)
  requeue_once(edit state, key, unconfirmed)
  expect state.notices.get(key)?.delivery == :unconfirmed
}
