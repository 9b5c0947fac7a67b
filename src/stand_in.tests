// A stand-in for the scene's own relay, which can't be slow at each step, word its own refusal, or
// refuse anything but an address. The server mails through it after `start([to_stand_in])`.
import net
import streams
import tasks
import server/scenarios { peer_port }
import ./scenes { with_server_beside }

const port = 2525
pub const to_stand_in = "SMTP=127.0.0.1:{port}"

// Takes one connection at a time, and gives `talk` each with its number, from 0.
pub fn serve_stand_in(talk: concurrent fn(net.Conn, Int)) {
  listener = net.listen("127.0.0.1", port) catch e { panic("the stand-in can't listen: {e}") }
  var number = 0
  while listener.next_client() is :ok(server) {
    talk(server, number)
    number += 1
  }
}

pub fn with_stand_in(talk: concurrent fn(net.Conn, Int), scene: fn()) {
  with_server_beside(() => serve_stand_in(talk), scene)
}

// Everything that the server sends through this stand-in takes `delay` to reach the relay.
pub fn with_slow_stand_in(delay: Duration, scene: fn()) {
  with_stand_in((server, _) => pass_to_relay(server, delay), scene)
}

// Passes a connection on to the scene's relay. It refuses the mailbox of the patron `except`
// itself.
pub fn pass_to_relay(server: net.Conn, delay: Duration = 0s, except: Text? = none) {
  relay = net.connect("127.0.0.1", peer_port(1)) catch e { panic("the relay is down: {e}") }
  _ = tasks.race(
    () => pass_replies(relay, server) catch _ {},
    () => pass_commands(server, relay, delay, except) catch _ {},
  )
}

fn pass_replies(relay: net.Conn, server: net.Conn) {
  while relay.next() is some(bytes) { server.add(bytes) }
}

fn pass_commands(server: net.Conn, relay: net.Conn, delay: Duration, except: Text?) {
  while server.next() is some(bytes) {
    _ = tasks.sleep(delay)
    is_refused = except is some(name) and bytes.starts_with("RCPT TO:<{name}@")
    if is_refused { server.add("550 full\r\n") } else { relay.add(bytes) }
  }
}

// The command that completes a mail.
pub const last_line = "."

// Plays a relay that answers `commands` with what `reply` makes of the lines that it has had, or
// hangs up if that's none. It accepts every other command, and passes nothing on.
pub fn answer(server: net.Conn, commands: [Str], reply: fn([Text]) -> Text?) {
  var heard = List<Text>(), lines = streams.LineReader.new(2_000), is_in_mail = false
  server.add("220 ready\r\n") catch _ { return }
  while (server.next_line(edit lines) catch _ { return }) {
    line = lines.line().utf8_lossy()
    heard.push(line)
    if is_in_mail and line != last_line { continue }
    is_chosen = commands.any(command => line.starts_with(command))
    is_in_mail = line == "DATA" and not is_chosen
    text = if is_chosen {
      reply(heard) else return
    } else if line == "STARTTLS" {
      "220 go on"  // A scene's TLS leaves the bytes as they are.
    } else if is_in_mail {
      "354 go on"
    } else {
      "250-relay\r\n250 STARTTLS"
    }

    server.add("{text}\r\n") catch _ { return }
  }
}
