// A mail is saved as unconfirmed before the relay gets its last line. These tests have the relay
// turn it down while the server can't save that.
import net
import tasks
import server/scenarios {
  Checkpoint, DiskFault, TestClient, becomes_true, checkpoint, day, move_clock, send_sigterm,
  set_disk_fault, start, wait,
}
import ./scenes {
  Library, ann_waits_for_4, deliveries, follow, retry_mail, saga_4, send_record, subjects,
  undelivered,
}
import ./stand_in { answer, last_line, pass_to_relay, to_stand_in, with_stand_in }

with scenarios

const try_later = "451 4.3.0 try later"

// Answers the last line of each of the first mails with one of `replies`, after a second, or hangs
// up if that's none. It passes later mail on to the scene's relay.
fn answer_in_turn(server: net.Conn, number: Int, replies: [Text?]) {
  if number >= replies.size { return pass_to_relay(server) }
  answer(server, [last_line], _ => {
    _ = tasks.sleep(1s)
    replies[number]
  })
}

// Begins `scene` when the relay has all of Ann's mail, and is half a second from its first reply.
fn with_unconfirmed_mail(replies: [Text?], scene: fn(Library)) {
  with_stand_in(
    (server, number) => answer_in_turn(server, number, replies),
    () => {
      library = ann_waits_for_4("Saga")
      start([to_stand_in])
      _ = send_record(library.script, "b1", "Saga", "Vol. 4")
      wait(500ms)
      expect deliveries(library.admin) == ["unconfirmed"]
      scene(library)
    },
  )
}

fn expect_one_mail(library: Library) {
  wait(10m, jumps: 10)
  expect subjects(library.since, "ann") == [saga_4]
  expect undelivered(library.admin) == []
}

test "a mail that's put off while the server can't write goes once it can" {
  with_unconfirmed_mail([try_later], library => {
    set_disk_fault(:full)
    wait(500ms + each(2s, 5m))
    set_disk_fault(:ok)
    expect_one_mail(library)
  })
}

test "a mail that's put off while another change waits 15 seconds for the disk still goes" {
  with_unconfirmed_mail([try_later], library => {
    set_disk_fault(:slow(15s))
    expect follow(library.ann, "Dune", "1").status() == 200
    set_disk_fault(:ok)
    expect_one_mail(library)
  })
}

test "a mail that gets no answer while the server can't write stays unconfirmed" {
  with_unconfirmed_mail([none], library => {
    set_disk_fault(:full)
    wait(2500ms)
    set_disk_fault(:ok)
    wait(1m)
    expect retry_mail(library.admin).int_at("queued") == 0
    wait(1h)
    expect deliveries(library.admin) == ["unconfirmed"]
    expect subjects(library.since, "ann") == []
  })
}

const disk_faults: List<DiskFault> = [:full, :error, :error_after(1), :slow(20s)]

test "whatever the disk does, and for however long, mail that's turned down is sent or failed" {
  set_time_limit(5m)
  is_final = each(false, true)
  with_unconfirmed_mail([if is_final { "550 no" } else { try_later }], library => {
    set_disk_fault(each(disk_faults), optional: true)
    wait(each(2s, 1m, 20m, day * 4), jumps: 20)
    set_disk_fault(:ok)
    if is_final {
      wait(2m)
      expect deliveries(library.admin) == ["failed"]
      expect retry_mail(library.admin).int_at("queued") == 1
    }

    expect_one_mail(library)
  })
}

test "a mail that's put off goes once, whichever write fails, unless the server stops" {
  set_time_limit(5m)
  with_unconfirmed_mail([try_later, try_later], library => {
    simulate(only: [:error, :slow], () => wait(6m, jumps: 10))
    wait(10m, jumps: 10)
    expect_one_mail(library)
  })
}

test "a mail whose three days run out while it can't be requeued still goes" {
  with_unconfirmed_mail([try_later, try_later], library => {
    wait(1s)
    move_clock(10m)
    expect becomes_true(5s, () => deliveries(library.admin) == ["unconfirmed"])
    set_disk_fault(:full)
    wait(day * 4, jumps: 20)
    set_disk_fault(:ok)
    expect_one_mail(library)
  })
}

test "a mail that's put off at its last try is listed as failed once that can be saved" {
  set_time_limit(2m)
  with_unconfirmed_mail([try_later, try_later], library => {
    wait(1s)
    move_clock(day * 4)
    expect becomes_true(5s, () => deliveries(library.admin) == ["unconfirmed"])
    set_disk_fault(:full)
    wait(each(2s, 1h))
    set_disk_fault(:ok)
    wait(2m)
    expect deliveries(library.admin) == ["failed"]
  })
}

test "a shutdown requeues a mail if it can, and isn't held up if it can't" {
  with_unconfirmed_mail([try_later], library => {
    set_disk_fault(:full)
    wait(1m)
    can_save = each(true, false)
    if can_save { set_disk_fault(:ok) }
    began = checkpoint().at
    send_sigterm()
    expect checkpoint().at - began < 10_000

    set_disk_fault(:ok)
    start([])
    if can_save { return expect_one_mail(library) }
    wait(1h, jumps: 10)
    expect deliveries(library.admin) == ["unconfirmed"] and subjects(library.since, "ann") == []
  })
}
