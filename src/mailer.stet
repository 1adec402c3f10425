// Sends mail through the relay, and decides what counts as refused for good.
import error
import logging
import smtp
import server/jobs
import server/mail
import ./mail_queue { Outcome }
import ./mail_settings

pub type Mailer {
  pub readonly relay: mail.Relay,
  pub readonly sender: smtp.Address,
  pub readonly site_url: Href,
}

// Fails if a setting is missing or wrong. To have the server refuse to start then, call this in
// main.
pub fn Mailer.new() -> Mailer {
  Mailer {
    relay: mail_settings.relay(),
    sender: mail_settings.sender(),
    site_url: mail_settings.site_url(),
  }
}

// Makes a job's try at mailing a manager, and fails if it's worth another. `key` is as in
// `try_send`.
pub fn Mailer.send_to_manager<Mail>(
  self,
  to: Str,
  subject: Str,
  text: Str,
  key: Str = "",
) -> Outcome<Mail> {
  verdict = @try_send(:manager, to, subject, text, key: key)
  if verdict is :give_up(reason, _) {
    logging.warn("a manager couldn't be mailed: {reason}")
    return :refused
  }

  jobs.require_sent(verdict)
  :done
}

pub type Recipient = manager | supervisor

// Makes one try at sending a mail to one person. Give a `key` only if each try sends the same mail.
pub fn Mailer.try_send(
  self,
  recipient: Recipient,
  to: Str,
  subject: Str,
  text: Str,
  key: Str = "",
) -> error.Verdict<Text> {
  address = smtp.Address.parse_international(to)
    else return :give_up(error.other("the account's address isn't valid"), none)
  domain = @sender.as_str().cut_last('@').1 else panic("an address has an @")
  message = smtp.Mail {
    sender: smtp.Mailbox { name: "", address: @sender },
    to: [smtp.Mailbox { name: "", address }],
    subject,
    text,
    message_id: if key.is_empty() { none } else { "{key}@{domain}" },
  }

  verdict_on(mail.send(@relay, message, mail.Options {}), recipient)
}

// The library tries some 550s again, such as "550 5.7.1", since they can also come from a wrong
// setting. For a manager's address they're all final, so that the center is told at once.
fn verdict_on(take sent: mail.SendResult, recipient: Recipient) -> error.Verdict<Text> {
  is_address_refused =
    sent is :rejected(receipt) and receipt.stage is :recipients and receipt.code == 550
  if recipient is :manager and is_address_refused {
    return :give_up(error.other("the relay answered 550 for their address"), none)
  }

  mail.verdict(sent)
}
