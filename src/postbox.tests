import net
import streams
import server/scenarios { checkpoint, start, wait }
import ./scenes { cataloguer, follow, log_in, send_record, sign_up, with_server_beside }

with scenarios

// After `start([to_refusing_relay])`, the relay answers `command` with what `reply` makes of the
// lines that it has had. The command "." is the line that completes a mail.
fn with_refusing_relay(command: Str, reply: pure fn([Text]) -> Text, scene: fn()) {
  with_server_beside(() => serve_refusals(command, reply), scene)
}

const to_refusing_relay = "SMTP=127.0.0.1:2525"

fn serve_refusals(command: Str, reply: pure fn([Text]) -> Text) {
  listener = net.listen("127.0.0.1", 2525) catch e { panic("the relay can't listen: {e}") }
  while listener.next_client() is :ok(server) {
    refuse(server, command, reply) catch _ {}
  }
}

fn refuse(server: net.Conn, command: Str, reply: pure fn([Text]) -> Text) {
  var heard = List<Text>(), lines = streams.LineReader.new(2_000), is_in_mail = false
  server.add("220 ready\r\n")
  while server.next_line(edit lines) {
    line = lines.line().utf8_lossy()
    heard.push(line)
    if is_in_mail and line != "." { continue }
    is_in_mail = line == "DATA" and command != "DATA"
    if line.starts_with(command) {
      server.add("{reply(heard)}\r\n")
    } else if line == "STARTTLS" {
      server.add("220 go on\r\n")  // A scene's TLS leaves the bytes as they are.
    } else {
      server.add(if is_in_mail { "354 go on\r\n" } else { "250-relay\r\n250 STARTTLS\r\n" })
    }
  }
}

// Has Ann mailed about volume 4, and returns what the librarians then see of that mail.
fn mail_ann(series: Str) -> Text {
  (ann, script, admin) = (sign_up("ann"), cataloguer(), log_in("admin"))
  _ = follow(ann, series, "3")
  start([to_refusing_relay])
  _ = send_record(script, "b1", series, "Book IV")
  wait(10s)
  admin.get("/undelivered").text_at("notices.0.delivery")
}

test "a refused mail is listed as failed, and the log has the relay's reason but not the series" {
  with_refusing_relay(
    "RCPT",
    _ => "550 mailbox unavailable",
    () => {
      since = checkpoint()
      expect mail_ann("Saga") == "failed"
      expect since.was_logged("mailbox unavailable")
      expect not since.was_logged("Saga") and not since.was_logged("saga")
    },
  )
}
