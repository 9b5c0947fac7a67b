import net
import server/scenarios { anonymous, checkpoint, start, wait }
import ./scenes {
  cataloguer, follow, log_in, refuse, retry_mail, send_record, sign_up, with_server,
  with_server_beside,
}

with scenarios

// After `start([to_refusing_relay])`, the relay answers each connection as `refuse` does.
fn with_refusing_relay(command: Str, reply: pure fn([Text]) -> Text, scene: fn()) {
  with_server_beside(() => serve_refusals(command, reply), scene)
}

const to_refusing_relay = "SMTP=127.0.0.1:2525"

fn serve_refusals(command: Str, reply: pure fn([Text]) -> Text) {
  listener = net.listen("127.0.0.1", 2525) catch e { panic("the relay can't listen: {e}") }
  while listener.next_client() is :ok(server) {
    refuse(server, command, heard => reply(heard)) catch _ {}
  }
}

// Has Ann mailed about volume 4, and returns what the librarians then see of that mail.
fn mail_ann(series: Str) -> Text {
  (ann, script, admin) = (sign_up("ann"), cataloguer(), log_in("admin"))
  _ = follow(ann, series, "3")
  start([to_refusing_relay])
  _ = send_record(script, "b1", series, "Book IV")
  wait(10s)
  admin.get("/undelivered").text_at("notices.0.delivery")
}

test "a refused mail is listed as failed, and the log has the relay's reason but not the series" {
  with_refusing_relay(
    each("RCPT", "."),
    _ => "550 mailbox unavailable",
    () => {
      since = checkpoint()
      expect mail_ann("Saga") == "failed"
      expect since.was_logged("mailbox unavailable")
      expect not since.was_logged("Saga") and not since.was_logged("saga")
    },
  )
}

test "a mail whose mailbox is refused after its last line is failed, and can be tried again" {
  reply = each(
    "550 5.1.1 unknown",
    "550 5.2.1 disabled",
    "552 5.2.2 mailbox full",
    "553 5.1.3 bad address",
  )
  with_refusing_relay(
    ".",
    _ => reply,
    () => {
      expect mail_ann("Saga") == "failed"
      expect retry_mail(log_in("admin")).body == `{"queued":1}`
    },
  )
}

test "a refusal that may be a sending limit leaves the mail in the queue" {
  (command, reply) = each(
    (".", "550 5.4.5 over quota"),
    (".", "550 5.7.1 policy"),
    (".", "550 5.1.8 bad sender"),
    (".", "452 4.2.2 full"),
    (".", "554 slow down"),
    ("MAIL", "550 no"),
  )

  with_refusing_relay(command, _ => reply, () => { expect mail_ann("Saga") == "queued" })
}

test "the relay's reason is logged at whichever step it refuses or puts off a notice or a code" {
  (command, code) = (each("EHLO", "MAIL", "RCPT", "DATA", "."), each(421, 451, 550, 552, 554))
  with_refusing_relay(
    command,
    _ => "{code}-over quota,\r\n{code} see the postmaster",
    () => {
      since = checkpoint()
      if each(false, true) {
        _ = mail_ann("Saga")
      } else {
        start([to_refusing_relay])
        _ = anonymous().post("/join/code", `{"email":"bo@example.com"}`)
        wait(10s)
      }

      expect since.was_logged("over quota") and since.was_logged("see the postmaster")
    },
  )
}

// A reply that quotes the mail, from its subject on.
fn quote_mail(heard: [Text]) -> Text {
  subject = heard.find_where(line => line.starts_with("Subject:")) else panic("there's no subject")
  heard[subject..].map(line => "554-{line}\r\n").join("") + "554 looks like spam"
}

test "a relay that quotes a notice doesn't get its series or its volume into the log" {
  (series, telltales) = each(
    ("Saga", ["Saga", "saga"]),
    ("Fate/Zero", ["Fate", "Zero"]),
    ("Yu-Gi-Oh!", ["Yu-", "-Gi", "-Oh"]),
    ("Pokémon", ["Pok", "mon,", "=C3", "utf-8?"]),
    ("ワンピース", ["ワン", "=E3", "utf-8?"]),
  )

  with_refusing_relay(".", quote_mail, () => {
    since = checkpoint()
    _ = mail_ann(series)
    expect since.was_logged("looks like spam")
    for text in telltales { expect not since.was_logged(text) }
    expect not since.was_logged("volume 4") and not since.was_logged("IV")
  })
}

test "a relay that quotes a code for joining doesn't get it into the log" {
  with_refusing_relay(".", quote_mail, () => {
    start([to_refusing_relay])
    since = checkpoint()
    _ = anonymous().post("/join/code", `{"email":"bo@example.com"}`)
    wait(10s)
    expect since.was_logged("use this code: …")
  })
}

test "SMTP=log prints a notice" {
  with_server(() => {
    script = cataloguer()
    _ = follow(sign_up("ann"), "Saga", "3")
    start(["SMTP=log"])
    since = checkpoint()
    _ = send_record(script, "b1", "Saga", "4")
    wait(1m)
    expect since.log_lines().count(line => line.contains("catalogued: Saga, volume 4")) == 1
    expect log_in("admin").get("/undelivered").int_at("notices.size") == 0
  })
}
