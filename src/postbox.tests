import net
import server/scenarios { anonymous, checkpoint, start, start_command, wait }
import ./scenes {
  Library, ann_waits_for_4, deliveries, log_in, retry_mail, send_record, undelivered, with_server,
}
import ./stand_in { answer, last_line, serve_stand_in, to_stand_in, with_stand_in }

with scenarios

// This stand-in refuses every mail in the same way.
fn with_refusing_stand_in(command: Str, reply: pure fn([Text]) -> Text, scene: fn()) {
  with_stand_in((server, _) => answer(server, [command], heard => reply(heard)), scene)
}

// Has Ann mailed about volume 4, and returns what the librarians then see of that mail.
fn mail_ann(series: Str) -> List<Text> {
  Library { script, admin, .. } = ann_waits_for_4(series)
  start([to_stand_in])
  _ = send_record(script, "b1", series, "Book IV")
  wait(10s)
  deliveries(admin)
}

test "a refused mail is listed as failed, and the log has the relay's reason but not the series" {
  with_refusing_stand_in(
    each("RCPT", last_line),
    _ => "550 mailbox unavailable",
    () => {
      since = checkpoint()
      expect mail_ann("Saga") == ["failed"]
      expect since.was_logged("mailbox unavailable")
      expect not since.was_logged("Saga") and not since.was_logged("saga")
    },
  )
}

test "a mail whose mailbox is refused after its last line is failed, and can be tried again" {
  reply = each(
    "550 5.1.1 unknown",
    "550 5.2.1 disabled",
    "552 5.2.2 mailbox full",
    "553 5.1.3 bad address",
  )
  with_refusing_stand_in(
    last_line,
    _ => reply,
    () => {
      expect mail_ann("Saga") == ["failed"]
      expect retry_mail(log_in("admin")).body == `{"queued":1}`
    },
  )
}

test "a refusal that may be a sending limit leaves the mail in the queue" {
  (command, reply) = each(
    (last_line, "550 5.4.5 over quota"),
    (last_line, "550 5.7.1 policy"),
    (last_line, "550 5.1.8 bad sender"),
    (last_line, "452 4.2.2 full"),
    (last_line, "554 slow down"),
    ("MAIL", "550 no"),
  )

  with_refusing_stand_in(command, _ => reply, () => { expect mail_ann("Saga") == ["queued"] })
}

// Replies with no status, with each that's near a defined one, and with odd spellings.
fn replies_with(code: Int) -> List<Text> {
  var texts: List<Text> = [
    "no",
    "",
    "4.2.2 no",
    "5.1.1",
    "5.1.1: no",
    "5.7.1: no",
    "5.1.01 no",
    "5.1 no",
    "5.7.1. no",
    "10.0.0.1 is blocked",
    "no (#5.7.1)",
    "5.1.351 no",
  ]

  for subject in 0..=7 {
    for detail in 0..=11 { texts.push("5.{subject}.{detail} no") }
  }

  texts.map(text => "{code} {text}")
    + ["{code}-5.1.1 no\r\n{code} such user", "{code}-no\r\n{code} 5.7.1 policy"]
}

// Gives each reply to one mail's address, and then to another's last line. A mail's number is in
// its address, since after "452 5.5.3" the library connects a second time for the same mail.
fn answer_each_twice(server: net.Conn, replies: [Text]) {
  answer(server, ["RCPT", last_line], heard => {
    number = heard.filter_map(line => (try line.strip_prefix("RCPT TO:<")).cut('@').0.to_int())[0]
    if number % 2 == 0 or heard.last() == last_line { replies[number / 2] } else { "250 ok" }
  })
}

// Sends a mail for each of those answers, and prints whether the postbox gave it up.
fn print_verdicts() -> u8 {
  postbox = postbox_from_settings() catch _ { return 2 }
  for number in 0..2 * replies_with(550).size {
    address = smtp.Address.parse("{number}@example.com") else panic("that's an address")
    letter = postbox.letter(address, "Saga", "It's here.")
    verdict = postbox.try_send_if(
      "0123456789abcdef0123456789abcdef",
      letter,
      secret: "",
      confirm: () => true,
    )
    Console.print(if verdict is :give_up(_, _) { "final" } else { "not final" })
  }

  0
}

// The mail library decides at the address, so this also fails if a new one decides differently.
test "a reply is final after the last line just if it's final at the address" {
  set_time_limit(2m)
  code = each(421, 450, 452, 500, 501, 503, 521, 530, 550, 551, 552, 553, 554, 555, 556, 571)
  replies = replies_with(code)
  scenarios.run(
    print_verdicts,
    autostart: false,
    settings: [to_stand_in, "MAIL_FROM=library@example.org"],
    beside: () => serve_stand_in((server, _) => answer_each_twice(server, replies)),
    () => {
      run = start_command("")
      expect run.wait_for_exit(1m) == 0
      verdicts = run.stdout().lines()
      expect verdicts.has("final") == (code >= 500 and code is not 503 | 530)
      for at, reply in replies {
        expect "{reply}: {verdicts[2 * at + 1]}" == "{reply}: {verdicts[2 * at]}"
      }
    },
  )
}

test "the relay's reason is logged at whichever step it refuses or puts off a notice or a code" {
  (command, code) = (each("EHLO", "MAIL", "RCPT", "DATA", last_line), each(421, 451, 550, 552, 554))
  with_refusing_stand_in(
    command,
    _ => "{code}-over quota,\r\n{code} see the postmaster",
    () => {
      since = checkpoint()
      if each(false, true) {
        _ = mail_ann("Saga")
      } else {
        start([to_stand_in])
        _ = anonymous().post("/join/code", `{"email":"bo@example.com"}`)
        wait(10s)
      }

      expect since.was_logged("over quota") and since.was_logged("see the postmaster")
    },
  )
}

// A reply that quotes the mail, from its subject on.
fn quote_mail(heard: [Text]) -> Text {
  subject = heard.find_where(line => line.starts_with("Subject:")) else panic("there's no subject")
  heard[subject..].map(line => "554-{line}\r\n").join("") + "554 looks like spam"
}

test "a relay that quotes a notice doesn't get its series or its volume into the log" {
  (series, telltales) = each(
    ("Saga", ["Saga", "saga"]),
    ("Fate/Zero", ["Fate", "Zero"]),
    ("Yu-Gi-Oh!", ["Yu-", "-Gi", "-Oh"]),
    ("Pokémon", ["Pok", "mon,", "=C3", "utf-8?"]),
    ("ワンピース", ["ワン", "=E3", "utf-8?"]),
  )

  with_refusing_stand_in(last_line, quote_mail, () => {
    since = checkpoint()
    _ = mail_ann(series)
    expect since.was_logged("looks like spam")
    for text in telltales { expect not since.was_logged(text) }
    expect not since.was_logged("volume 4") and not since.was_logged("IV")
  })
}

test "a relay that quotes a code for joining doesn't get it into the log" {
  with_refusing_stand_in(last_line, quote_mail, () => {
    start([to_stand_in])
    since = checkpoint()
    _ = anonymous().post("/join/code", `{"email":"bo@example.com"}`)
    wait(10s)
    expect since.was_logged("use this code: …")
  })
}

test "SMTP=log prints a notice" {
  with_server(() => {
    Library { script, admin, since, .. } = ann_waits_for_4("Saga")
    start(["SMTP=log"])
    _ = send_record(script, "b1", "Saga", "4")
    wait(1m)
    expect since.log_lines().count(line => line.contains("catalogued: Saga, volume 4")) == 1
    expect undelivered(admin) == []
  })
}
