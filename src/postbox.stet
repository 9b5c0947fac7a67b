// Sends mail through the relay, and logs why it refuses any. The mail library's `try_send`
// functions leave out the relay's own words, so these take their place.
import error
import logging
import settings
import smtp
import server/mail
import ./redaction { redact }

pub type Postbox { relay: mail.Relay, pub readonly sender: smtp.Address, only_prints: Bool }

pub fn postbox_from_settings() -> Postbox {
  sender = settings.parsed("MAIL_FROM", smtp.Address.parse, "an email address")
    else fail settings.invalid("MAIL_FROM", "it isn't set")
  Postbox { relay: relay_from_settings(), sender, only_prints: settings.text("SMTP") == "log" }
}

pub fn relay_from_settings() -> mail.Relay {
  relay = mail.relay("SMTP")
  if settings.has("SMTP_LOGIN") { relay.with_login_from_env("SMTP_LOGIN") } else { relay }
}

pub fn Postbox.letter(self, to: smtp.Address, subject: Str, text: Str) -> smtp.Mail {
  smtp.Mail {
    sender: smtp.Mailbox { name: "", address: @sender },
    to: [smtp.Mailbox { name: "", address: to }],
    subject,
    text,
  }
}

// This is the limit that `mail.try_send_smtp` has.
const options = mail.Options { command_timeout: 20s }

// Makes one try at a mail. `secret` is the part of it that has to stay out of the log.
pub fn Postbox.try_send(self, letter: smtp.Mail, secret: Str) -> error.Verdict<Text> {
  sent = mail.send(@relay, letter, options)
  log_refusal(sent, secret)
  mail.verdict(sent)
}

// Like `try_send`, but the relay gets the line that completes the mail only if `confirm` returns
// true. Otherwise the verdict is :retry. `id` is the same at each try, and makes the Message-ID.
pub fn Postbox.try_send_if(
  self,
  id: Str,
  take letter: smtp.Mail,
  secret: Str,
  confirm: fn() -> Bool fails error.Error,
) -> error.Verdict<Text> {
  claim mail.Session.send_raw.calls.size + mail.try_send_smtp_if.calls.size <= 1
  claim never uses network except [
    mail.Session.send_raw,
    mail.BodyWriter.write,
    mail.Session.close,
    mail.try_send_smtp_if,
    confirm,
  ]

  // It's done just if the library says so.
  claim if succeeds {
    (result is :done(_))
      == ((any mail.verdict returned verdict { verdict is :done(_) })
        or any mail.try_send_smtp_if returned verdict { verdict is :done(_) })
  }

  // It asks for another try only if the mail wasn't completed, or the library says to.
  claim if succeeds and result is :retry(_) | :busy(_) {
    mail.Session.send_raw failed _
      or (any mail.verdict returned verdict { verdict is :retry(_) | :busy(_) })
      or any mail.try_send_smtp_if returned verdict { verdict is :retry(_) | :busy(_) }
  }

  // SMTP=log wouldn't print the text of a raw mail, and it refuses nothing.
  if @only_prints {
    return mail.try_send_smtp_if(@relay, id, letter, confirm: confirm)
  }

  var text = ""
  (letter.with_ascii_domains() else letter).write(Clock.now(), id, edit text) catch e {
    return :give_up(error.other("the mail can't be written: {e}"), none)
  }

  // Only an international address isn't ASCII, and the library checks that the relay takes those.
  raw = mail.RawOptions { eight_bit: :allow }
  var session = mail.new_session(@relay, options)
  sent = session.send_raw(@sender, letter.to.map(to => copy to.address), raw, body => {
    // The library completes the mail only if this succeeds.
    claim if succeeds { ask returned true }

    body.write(text)
    if not ask(confirm) { fail error.other("the mail is no longer wanted") }
  }) catch e {
    return :retry(e)
  }

  session.close()
  log_refusal(sent, secret)
  if is_mailbox_refused(sent) { return :give_up(error.other("the mail was refused"), none) }
  mail.verdict(sent)
}

// `mail.verdict` takes a refusal of the mailbox as final only in reply to the address, but some
// relays wait for the whole mail.
fn is_mailbox_refused(sent: mail.SendResult) -> Bool {
  sent is :rejected(receipt)
    and receipt.stage is :end_of_data
    and blames_mailbox(receipt.code, receipt.message)
}

// The library doesn't export this rule, so a test compares the two.
fn blames_mailbox(code: Int, message: Str) -> Bool {
  if code == 550 and not message.starts_with("5.") { return true }
  match enhanced_status(message) {
    some((5, 1, 1..=4 | 6 | 10)) => true  // The address is wrong, or its owner has moved.
    some((5, 2, 1 | 2)) => true           // The mailbox is disabled or full.
    some((5, 0, 0)) | none => code is 501 | 550 | 551 | 553 | 556
    else => false
  }
}

expect blames_mailbox(550, "2.1.1 no") and not blames_mailbox(553, "2.1.1 no")

const digits_and_dots = ascii_set("0123456789.")

// Reads a status such as "5.1.1" from the start of a reply's text (RFC 3463).
fn enhanced_status(message: Str) -> (Int, Int, Int)? {
  numbers = message[..message.skip(0, digits_and_dots)].split('.').list()
  [class, subject, detail] = numbers else return none
  (try class.to_int(), try subject.to_int(), try detail.to_int())
}

// A claim can name this function's calls, but not a closure's.
pub fn ask(confirm: fn() -> Bool fails error.Error) -> Bool { confirm() }

fn log_refusal(sent: mail.SendResult, secret: Str) {
  :rejected(receipt) | :retry(receipt) = sent else return

  // A recipient's `message` is empty for a reply to the login, which may repeat the password.
  for reply in receipt.recipients {
    if reply.code < 400 { continue }
    reason = redact(reply.message, secret)
    logging.warn("the relay refused a mail", [("code", "{reply.code}"), ("reason", "{reason}")])
  }
}
