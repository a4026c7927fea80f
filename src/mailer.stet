// Sends the service's email through the operator's SMTP relay.
import error
import settings
import smtp
import server/jobs
import server/mail
import server/members { Member }

pub type Mailer { relay: mail.Relay, sender: smtp.Address }

pub fn from_settings() -> Mailer {
  sender = settings.parsed("MAIL_FROM", text => smtp.Address.parse(text), "an email address")
    else fail settings.invalid("MAIL_FROM", "it isn't set")
  relay = mail.relay("SMTP")
  if settings.has("SMTP_LOGIN") {
    Mailer { relay: relay.with_login_from_env("SMTP_LOGIN"), sender }
  } else {
    Mailer { relay, sender }
  }
}

// For a job that emails a member. Trying again wouldn't mend a bad address, so the job is given up.
pub fn address_of(member: Member) -> smtp.Address {
  smtp.Address.parse_international(member.name)
    else fail jobs.give_up(error.other("the member's name isn't an email address"))
}

// Makes one attempt. Attempts that have the same `key` get the same Message-ID, so pass one only if
// they all send the same text.
pub fn try_send(to: smtp.Address, subject: Str, text: Str, key: Str = "") -> error.Verdict<Text> {
  mailer = settings.Given<Mailer>.get()
  email = smtp.Mail {
    sender: smtp.Mailbox { name: "Darkroom", address: mailer.sender },
    to: [smtp.Mailbox { name: "", address: to }],
    subject,
    text,
  }

  mail.try_send_smtp(mailer.relay, key, email)
}
