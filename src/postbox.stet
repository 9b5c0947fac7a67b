// The relay that mail goes through, and the address that it comes from.
import settings
import smtp
import server/mail

pub type Postbox { pub readonly relay: mail.Relay, pub readonly sender: smtp.Address }

pub fn postbox_from_settings() -> Postbox {
  sender = settings.parsed("MAIL_FROM", smtp.Address.parse, "an email address")
    else fail settings.invalid("MAIL_FROM", "it isn't set")
  Postbox { relay: relay_from_settings(), sender }
}

pub fn relay_from_settings() -> mail.Relay {
  relay = mail.relay("SMTP")
  if settings.has("SMTP_LOGIN") { relay.with_login_from_env("SMTP_LOGIN") } else { relay }
}

pub fn Postbox.letter(self, to: smtp.Address, subject: Str, text: Str) -> smtp.Mail {
  smtp.Mail {
    sender: smtp.Mailbox { name: "", address: @sender },
    to: [smtp.Mailbox { name: "", address: to }],
    subject,
    text,
  }
}
