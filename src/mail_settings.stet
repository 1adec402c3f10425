// Reads the settings for sending mail:
// - SMTP: the mail relay's HOST:PORT. It has to offer TLS, unless it needs no login and has a local
//   address, such as 10.0.0.5 or mail.internal. To print each mail instead, on your own machine,
//   set it to log. `stet run` does that by itself if none of these is set.
// - SMTP_LOGIN: user:password@HOST, if the relay needs a login.
// - MAIL_FROM: the sender's address.
// - SITE_URL: where links lead, if a mail has any, such as https://app.example.com. To use it in
//   place of HOSTS as well, pass it as `public_url` in `http.Config`.
//
// To have the server refuse to start without them, call `mailer` in main too.
import error
import logging
import settings
import smtp
import web
import server/jobs
import server/mail
import server/members { Member }

pub type Mailer { pub readonly relay: mail.Relay, pub readonly sender: smtp.Address }

pub type Delivery = taken | refused

// Makes a job's try at mailing a manager, and fails if it's worth another. If the relay refuses the
// mail for good, it's up to the caller to tell the center. `key` is as in `try_send`.
pub fn Mailer.send_to_manager(self, to: Str, subject: Str, text: Str, key: Str = "") -> Delivery {
  (verdict, is_address_refused) = @try_send(to, subject, text, key: key)
  if is_address_refused {
    logging.warn("a manager couldn't be mailed: the relay answered 550 for their address")
    return :refused
  }

  if verdict is :give_up(reason, _) {
    logging.warn("a manager couldn't be mailed: {reason}")
    return :refused
  }

  jobs.require_sent(verdict)
  :taken
}

// Makes a job's try at mailing each supervisor whose id isn't in `told`. If the relay takes only
// some of the mails, this returns `told` for a new job. So one full mailbox neither holds up the
// others, nor has them mailed again.
pub fn Mailer.send_to_each(
  self,
  supervisors: [Member],
  told: [Text],
  subject: Str,
  text: Str,
) -> List<Text>? {
  if supervisors.is_empty() { fail error.other("there's no active supervisor to tell") }
  var now_told: List<Text> = told, failures = List<error.Verdict<Text>>()
  for member in supervisors {
    if told.has(member.id) { continue }
    (verdict, _) = @try_send(member.name, subject, text)
    if verdict is :done(_) { now_told.push(member.id) } else { failures.push(verdict) }
  }

  first_failure = try failures.first()
  if now_told == told {
    // The job is only given up if nobody's mail is worth another try.
    jobs.require_sent(failures.first_where(it => it is not :give_up(_, _)) else first_failure)
  }

  now_told
}

// Makes one try at sending a mail to one person. Give a `key` only if each try sends the same mail.
// The Bool says that the relay answered 550 for the address. The verdict is to try some of those
// again, such as "550 5.7.1", since they can also come from a wrong setting.
pub fn Mailer.try_send(
  self,
  to: Str,
  subject: Str,
  text: Str,
  key: Str = "",
) -> (error.Verdict<Text>, Bool) {
  address = smtp.Address.parse_international(to)
    else return (:give_up(error.other("the account's address isn't valid"), none), false)
  domain = @sender.as_str().cut_last('@').1 else panic("an address has an @")
  message = smtp.Mail {
    sender: smtp.Mailbox { name: "", address: @sender },
    to: [smtp.Mailbox { name: "", address }],
    subject,
    text,
    message_id: if key.is_empty() { none } else { "{key}@{domain}" },
  }

  sent = mail.send(@relay, message, mail.Options {})
  is_address_refused =
    sent is :rejected(receipt) and receipt.stage is :recipients and receipt.code == 550
  (mail.verdict(sent), is_address_refused)
}

// Fails if a setting is missing or wrong, with a message that names it.
pub fn mailer() -> Mailer {
  relay = relay_from_settings()
  sender = Env.get("MAIL_FROM") else if prints_mail() { "app@example.com" } else { "" }
  address = smtp.Address.parse(sender)
    else fail error.new(500, "mail: set MAIL_FROM to the sender's address, such as app@example.com")

  Mailer { relay, sender: address }
}

// Start a link with this, as in "{site_url}/items/{id}", which escapes the values.
pub fn site_url() -> Href {
  url = settings.url("SITE_URL") catch invalid { fail error.other("mail: {invalid}") }
  if url is some(public_url) { return "{public_url}" }
  if not prints_mail() {
    fail error.new(500, "mail: set SITE_URL to this app's address, for links in mail")
  }

  port = settings.port("PORT") catch invalid { fail error.other("mail: {invalid}") }
  base: Text = "http://127.0.0.1:{port else 8080}"
  web.join_url(base, "/")
}

fn prints_mail() -> Bool { has_no_settings() or Env.get("SMTP") == "log" }

fn has_no_settings() -> Bool {
  not (settings.has("SMTP")
    or settings.has("SMTP_LOGIN")
    or settings.has("MAIL_FROM")
    or settings.has("SITE_URL"))
}

fn relay_from_settings() -> mail.Relay {
  if has_no_settings() { return mail.log_relay("SMTP") }
  if settings.has("SMTP_LOGIN") { return mail.relay("SMTP").with_login_from_env("SMTP_LOGIN") }

  // relay_plain fails for a relay on any other machine.
  mail.relay_plain("SMTP") catch _ { mail.relay("SMTP") }
}
